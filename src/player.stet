// The park names its players, since a name that they chose could carry a message for free.
pub table Player | title: Str {
  heron          | "Heron"
  carp           | "Carp"
  cricket        | "Cricket"
  sparrow        | "Sparrow"
}

// Why a visitor can't become a player at a place.
pub type JoinRefusal = full | playing

pub type Departure = goes_home | cut_off
