// What a caller says about a source table, and about the summary that it wants.

import ./comparison { Comparison }
import ./helper
import ./period { Period }

// What a column holds. A `text_no_case` column is compared as by SQLite's NOCASE, and a `text`
// column byte by byte, whichever collation the source table gives it.
//
// `collation` says so where only text needs it: in a condition, and on a column of the package's
// own tables, which is BINARY unless it's told otherwise.
pub table Kind | declared_type: Str | collation: Str {
  integer      | "INTEGER"          | ""
  real         | "REAL"             | ""
  text         | "TEXT"             | " COLLATE BINARY"
  text_no_case | "TEXT"             | " COLLATE NOCASE"
  blob         | "BLOB"             | ""
}

// The same collation, but never left out. It's for grouping or sorting the source's values, since
// a column of any kind may hold text there, and would otherwise use the table's own collation.
pub fn Kind.value_collation(self) -> Str {
  if @collation.is_empty() { "COLLATE BINARY" } else { @collation.trim_start() }
}

// Where a column's value comes from, which decides what an update trigger has to watch.
pub type Origin =
  | plain
  // The INTEGER PRIMARY KEY, which can also be set under the name rowid.
  | row_id
  // GENERATED ALWAYS AS an expression that reads these columns.
  | generated(List<Text>)

pub data Column {
  name: Text,
  kind: Kind,
  is_nullable: Bool = true,
  // Whether the primary key or any unique index reads it, alone or with other columns.
  is_unique: Bool = false,
  origin: Origin = :plain,
}

// A column may be left out if it isn't unique and the summary has no use for it.
pub data Source { name: Text, columns: List<Column> }

// As in SQL, all but `count_rows` name a column and pass over its NULLs.
pub type Aggregate =
  | count_rows
  | count(Text)
  // How many different values there are. Two are the same if grouping would put them together.
  | count_distinct(Text)
  | sum(Text)
  | min(Text)
  | max(Text)

// One column of the summary table.
pub data Total { name: Text, aggregate: Aggregate }

pub type Value = integer(Int) | real(F64) | text(Text) | blob(List<u8>)

// Each Text names a column. As in SQL, a comparison with NULL is unknown, and so is its negation. A
// row is summarized only if the whole condition is true.
pub type Condition =
  | compare(Text, Comparison, Value)
  | compare_columns(Text, Comparison, Text)
  | is_one_of(Text, List<Value>)
  | is_null(Text)
  | negated(Condition)
  | all_of(List<Condition>)
  | any_of(List<Condition>)

pub table Operator | symbol: Str {
  plus             | "+"
  minus            | "-"
  times            | "*"
  divided_by       | "/"
}

// How a value is worked out from one row.
pub type Expression =
  // A column of the source, or an earlier computed value.
  | column(Text)
  | constant(Value)
  // Two integers give an integer, whose quotient rounds toward zero, and any other two numbers give
  // a real. A NULL, or a divisor of zero, gives NULL.
  | arithmetic(Expression, Operator, Expression)
  // The first value if the condition is true, and otherwise the second, or NULL if there's none.
  // Both are of one kind, but a text constant fits either kind of text.
  | choice(Condition, Expression, Expression?)
  // The period that a time is in, as text, at an offset from UTC of -840 to 840 minutes. A time is
  // Unix seconds, or text that begins with YYYY-MM-DD. Anything else gives NULL.
  | period(Period, Expression, Int)

// Its name can be used wherever a column's can.
pub data Computed { name: Text, expression: Expression }

pub data Summary {
  name: Text,
  source: Source,
  computed: List<Computed> = [],
  filter: Condition? = none,
  // With none, all the rows are one group.
  group_by: List<Text> = [],
  totals: List<Total>,
  // Whether to refuse inserts, and updates of unique columns, on a connection that hasn't run
  // PRAGMA recursive_triggers = ON. Turn it off only if nothing uses REPLACE on the source.
  guards_replace: Bool = true,
}

// Why a description was refused. Each Text is the name that's at fault.
pub type Problem =
  | unusable_name(Text)
  | duplicate_name(Text)
  | unknown_column(Text)
  | cannot_sum(Text)
  | cannot_compare(Text)
  | unusable_value(Text)
  | filter_too_deep
  | cannot_compute(Text, Flaw)

// What's wrong with a computed value.
pub type Flaw =
  // This is also what a use of the value itself, or of a later one, is called.
  | unknown_name(Text)
  | unusable_constant
  | not_a_number
  | mixed_kinds
  // What a filter would be refused for, if it were the choice's condition.
  | bad_condition(Problem)
  | not_a_time
  | offset_out_of_range
  | too_large

Problem is Shown {
  fn text(self) -> Text {
    match self {
      :unusable_name(name) => "\"{name}\" is empty, holds a NUL or is reserved by SQLite"
      :duplicate_name(name) => "the name \"{name}\" is used twice, and SQLite ignores case in names"
      :unknown_column(name) => "the source has no column \"{name}\""
      :cannot_sum(name) => "the column \"{name}\" doesn't hold numbers, so it can't be summed"
      :cannot_compare(name) => "the filter compares \"{name}\" with something of another kind"
      :unusable_value(name) => "the filter compares \"{name}\" with a NaN, or text that holds a NUL"
      :filter_too_deep => "the filter is nested more than 1000 deep, which SQLite doesn't allow"
      :cannot_compute(name, flaw) => "the computed value \"{name}\" {flaw}"
    }
  }
}

Flaw is Shown {
  fn text(self) -> Text {
    match self {
      :unknown_name(name) => "uses \"{name}\", which is no column or earlier computed value"
      :unusable_constant => "has a NaN, or text that holds a NUL"
      :not_a_number => "does arithmetic on text or a blob"
      :mixed_kinds => "chooses between values of different kinds"
      :bad_condition(problem) => "has a condition that would be refused as a filter: {problem}"
      :not_a_time => "takes the period of a real or a blob, which can't be a time"
      :offset_out_of_range => "has an offset that isn't from -840 to 840 minutes"
      :too_large => "takes more than 1000 operations, with the values that it uses written out"
    }
  }
}

pub fn Source.column(self, name: Str) -> Column fails Problem {
  claim succeeds == any column in @columns { column.name == name }
  claim if succeeds { @columns.has(result) and result.name == name }

  @columns.first_where(column => column.name == name) else fail :unknown_column(name)
}

pub fn Summary.check_names(self) fails Problem {
  claim succeeds == @has_usable_names()

  check_distinct([@source.name, @name])

  // Uninstalling drops the guard's table, even if none was made.
  check_distinct([@source.name, helper.guard_table(@name)])

  // It drops the tallies too. Those that find an extreme aren't known until there's a plan, so a
  // source with such a tally's name is left for the install to refuse.
  for total in @totals {
    :count_distinct(counted) = total.aggregate else continue
    tally = helper.tally_table(@name, counted)
    if tally.lower_ascii() == @source.name.lower_ascii() { fail :duplicate_name(tally) }
  }

  check_distinct(@source.columns.map(column => column.name) + @computed.map(value => value.name))
  check_distinct(@group_by + @totals.map(total => total.name))

  // Inside a trigger, a table named NEW or OLD would hide the row that changed. SQLite keeps
  // "sqlite_" for itself, and the helpers of a summary named "sqlite" would begin with it.
  folded = @name.lower_ascii()
  if folded is "new" | "old" | "sqlite" or folded.starts_with("sqlite_") {
    fail :unusable_name(@name)
  }
}

fn check_distinct(names: [Text]) fails Problem {
  claim succeeds == are_usable(names)

  var seen = Set<Text>()
  for at, name in names {
    invariant every folded: Text {
      seen.has(folded) == any earlier in 0..at { names[earlier].lower_ascii() == folded }
    }

    // SQLite takes a NUL for the end of the statement.
    if name.is_empty() or name.has('\0') { fail :unusable_name(name) }
    if seen.has(name.lower_ascii()) { fail :duplicate_name(name) }
    seen.add(name.lower_ascii())
  }
}

// The claims above are written in these terms.

// Whether SQLite would take them for the same name.
pub spec fn are_confused(a: Str, b: Str) -> Bool { a.lower_ascii() == b.lower_ascii() }

pub spec fn are_usable(names: [Text]) -> Bool {
  every at, name in names {
    name.size > 0
      and not name.bytes.has(0)
      and every earlier in 0..at { not are_confused(names[earlier], name) }
  }
}

pub spec fn Summary.has_usable_names(self) -> Bool {
  are_usable([@source.name, @name])
    and not are_confused(@source.name, "{@name}__guard")
    and (every total in @totals {
      if total.aggregate is :count_distinct(counted) {
        not are_confused(@source.name, "{@name}__tally_{counted}")
      }
    })
    and @name.lower_ascii() is not "new" | "old" | "sqlite"
    and not @name.lower_ascii().starts_with("sqlite_")
    and are_usable(@source.columns.map(column => column.name) + @computed.map(value => value.name))
    and are_usable(@group_by + @totals.map(total => total.name))
}
