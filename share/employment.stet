// What the owner records about an employee.
import time { Date }

// This catches a year that was typed with two digits.
pub type StartDate = Date where 1900 <= it.year <= 2200, "Enter a date from 1900 to 2200."

// `location` and `contract` are ids.
pub data Employment { location: Text, contract: Text, started_on: StartDate }
