// What the owner records about an employee.
import time { Date }

// A slip in the year could otherwise give someone centuries of service.
pub type StartDate = Date where 1900 <= it.year <= 2200, "Enter a date from 1900 to 2200."

// `location` and `contract` are ids.
pub data Employment { location: Text, contract: Text, started_on: StartDate }
