// When a group's smallest or largest value has to be looked up again.

import ./comparison { Comparison }

pub table Extreme | function: Str | order: Str {
  smallest        | "min"         | "ASC"
  largest         | "max"         | "DESC"
}

// How a value that's added must compare with the stored extreme to cause a fresh look. The value
// can't simply be stored, since another trigger may have changed its row already.
pub fn Extreme.stale_on_adding(self) -> Comparison {
  if self == :smallest { :less } else { :greater }
}

// The same, for a value that's removed.
pub fn Extreme.stale_on_removing(self) -> Comparison {
  if self == :smallest { :at_most } else { :at_least }
}

spec fn Extreme.is_of(self, stored: Int, values: [Int]) -> Bool {
  values.has(stored) and every value in values {
    if self == :smallest { stored <= value } else { stored >= value }
  }
}

// An addition causes a fresh look exactly when it changes the extreme.
pub proof fn adding_looks_if_needed(extreme: Extreme, stored: Int, values: [Int], added: Int) {
  require extreme.is_of(stored, values)
  claim extreme.stale_on_adding().holds(added, stored) != extreme.is_of(stored, values + [added])
}

// A removal causes a fresh look exactly when it takes the extreme, and otherwise leaves it right.
pub proof fn removing_looks_if_needed(extreme: Extreme, stored: Int, values: [Int], at: Int) {
  require extreme.is_of(stored, values), 0 <= at < values.size

  spec looks = extreme.stale_on_removing().holds(values[at], stored)
  claim looks == (values[at] == stored)
  claim looks or extreme.is_of(stored, values[..at] + values[at + 1..])
}
