// Whether a trigger is adding a row to its group, or removing one.

import ./row { Row }

// A value is counted while it has more than 0 rows. So its group's count of different values
// changes only if the step leaves it with `turning_point` rows.
pub table Direction | row: Row | sign: Str | turning_point: Int {
  adding            | :after   | "+"       | 1
  removing          | :before  | "-"       | 0
}

// The claims below are about one group. Integers stand for any values.
pub spec data Change { direction: Direction, value: Int }

spec fn Direction.step(self) -> Int {
  if @sign == "+" { 1 } else { -1 }
}

// The value's entry in the tally, once the triggers have heard of these changes.
spec fn tallied(changes: [Change], value: Int) -> Int {
  last = changes.last() else return 0
  tallied(changes[..changes.size - 1], value)
    + if last.value == value { last.direction.step() } else { 0 }
}

// What they have made of the count by then.
spec fn counted(changes: [Change]) -> Int {
  last = changes.last() else return 0
  has_turned = tallied(changes, last.value) == last.direction.turning_point
  counted(changes[..changes.size - 1]) + if has_turned { last.direction.step() } else { 0 }
}

// Whether more rows with the value were added than removed, in whatever order.
spec fn has_rows(changes: [Change], value: Int) -> Bool {
  changes.count(change => change.value == value and change.direction == :adding)
    > changes.count(change => change.value == value and change.direction == :removing)
}

// How many of the values below `limit` have rows.
spec fn with_rows(changes: [Change], limit: Int) -> Int {
  if limit <= 0 { return 0 }
  with_rows(changes, limit - 1) + if has_rows(changes, limit - 1) { 1 } else { 0 }
}

// Each value that has a row counts once, and no other counts, even if a row's removal is heard of
// before its addition.
pub proof fn counts_each_value_once(changes: [Change], limit: Int) {
  require every change in changes { 0 <= change.value < limit }
  claim counted(changes) == with_rows(changes, limit)

  if changes.last() is some(last) {
    counts_each_value_once(changes[..changes.size - 1], limit)
    tally_is_right(changes, last.value)
    only_last_value_turns(changes, limit)
  }
}

proof fn tally_is_right(changes: [Change], value: Int) {
  claim tallied(changes, value)
    == changes.count(change => change.value == value and change.direction == :adding)
      - changes.count(change => change.value == value and change.direction == :removing)

  if not changes.is_empty() { tally_is_right(changes[..changes.size - 1], value) }
}

proof fn only_last_value_turns(changes: [Change], limit: Int) {
  require not changes.is_empty()

  spec earlier = changes[..changes.size - 1]
  spec value = changes[changes.size - 1].value
  claim with_rows(changes, limit) - with_rows(earlier, limit)
    == if 0 <= value < limit {
      (if has_rows(changes, value) { 1 } else { 0 })
        - (if has_rows(earlier, value) { 1 } else { 0 })
    } else {
      0
    }

  if limit > 0 { only_last_value_turns(changes, limit - 1) }
}
