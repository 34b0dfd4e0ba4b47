// The locations and the contract types that a company has.

// A form shows the message that follows each `where`.
pub type CategoryName = Text
  where not it.is_blank() and it.char_count() <= 40, "Enter a name of up to 40 characters."

pub table Kind | noun: Str       | plural: Str {
  location     | "location"      | "locations"
  contract     | "contract type" | "contract types"
}

// One location, or one contract type.
pub data Category { key id: Text, name: CategoryName }

pub data Company { locations: List<Category> = [], contracts: List<Category> = [] }

pub fn Company.categories(self, kind: Kind) -> [Category] {
  match kind {
    :location => @locations
    :contract => @contracts
  }
}

// Everyone has both a location and a contract, so it takes one of each to describe anyone.
pub fn Company.has_nobody(self) -> Bool { @locations.is_empty() or @contracts.is_empty() }

pub fn Company.has(self, location: Str, contract: Str) -> Bool {
  @locations.any(it => it.id == location) and @contracts.any(it => it.id == contract)
}

// For looking up names. Each comes from these lists if it can, and otherwise from `other`.
pub fn Company.followed_by(self, other: Company) -> Company {
  Company { locations: @locations + other.locations, contracts: @contracts + other.contracts }
}

pub fn name_in(categories: [Category], id: Str) -> Text {
  categories.first_where(it => it.id == id)?.name else "(removed)"
}
