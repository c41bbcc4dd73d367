// What SQLite makes of a value, given the declared type of the column that it's stored in.

// What a column's upper-case `type` declares, by SQLite's rules, of which the first that matches
// wins. NUMERIC may hold anything, as a DATE holds text. ANY is NUMERIC too, except in a STRICT
// table.
pub const declared_as = """
  CASE
      WHEN instr(type, 'INT') THEN 'a number'
      WHEN instr(type, 'CHAR') OR instr(type, 'CLOB') OR instr(type, 'TEXT') THEN 'text'
      WHEN instr(type, 'BLOB') THEN NULL
      WHEN instr(type, 'REAL') OR instr(type, 'FLOA') OR instr(type, 'DOUB') THEN 'a number'
      WHEN type = 'ANY' THEN type
      WHEN type <> '' THEN 'NUMERIC'
    END
  """

// A condition that a column of a numeric type would store the value as a number. The CAST has
// SQLite convert it in the same way before comparing, and text comes after every number.
pub fn reads_as_number(value: Str) -> Text { "+{value} <= CAST(9e999 AS NUMERIC)" }
