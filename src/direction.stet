// Whether a trigger is adding a row to its group, or removing one.

import ./terms { Row }

// A value is counted while it has more than 0 rows. So its group's count of different values
// changes only if the step leaves it with `turning_point` rows.
pub table Direction | row: Row | sign: Str | turning_point: Int {
  adding            | :after   | "+"       | 1
  removing          | :before  | "-"       | 0
}
