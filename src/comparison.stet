pub table Comparison | operator: Str {
  equal              | "="
  not_equal          | "<>"
  less               | "<"
  at_most            | "<="
  greater            | ">"
  at_least           | ">="
}

// What SQL's operator means, for values that aren't NULL. Integers stand for any ordered values.
pub spec fn Comparison.holds(self, left: Int, right: Int) -> Bool {
  match self {
    :equal => left == right
    :not_equal => left != right
    :less => left < right
    :at_most => left <= right
    :greater => left > right
    :at_least => left >= right
  }
}
