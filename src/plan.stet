// Decides which columns the summary table has, and how each is kept current.

import ./description { Aggregate, Column, Kind, Problem, Source, Summary }
import ./extreme { Extreme }
import ./filter { Piece }

pub type Upkeep =
  // These are adjusted by a difference.
  | row_count
  | value_count(Column)
  | integer_sum(Column)
  // This takes a fresh look at the group when a value that reaches it comes or goes.
  | extreme(Extreme, Column)
  // This takes one for every value. A difference would leave its rounding error behind for good.
  | real_sum(Column)

// A column of the summary table, other than a grouping column.
pub data Cell { name: Text, upkeep: Upkeep, is_hidden: Bool }

pub data Plan {
  name: Text,
  source: Source,
  // This is empty if every row is summarized.
  filter: List<Piece>,
  keys: List<Column>,
  cells: List<Cell>,
  // No name that the caller gave to a column of the summary begins with this.
  hidden_prefix: Text,
}

pub fn Plan.new(summary: Summary) -> Plan fails Problem {
  summary.check_names()
  source = summary.source
  keys = summary.group_by.map(name => source.column(name))
  asked = summary.totals.map(total => Cell {
    name: total.name,
    upkeep: choose_upkeep(source, total.aggregate),
    is_hidden: false,
  })

  hidden_prefix = unused_prefix(summary.group_by + asked.map(cell => cell.name))
  Plan {
    name: summary.name,
    source,
    filter: if summary.filter is some(condition) { filter.compile(source, condition) } else { [] },
    keys,
    cells: with_hidden_counts(asked, hidden_prefix),
    hidden_prefix,
  }
}

fn choose_upkeep(source: Source, aggregate: Aggregate) -> Upkeep fails Problem {
  match aggregate {
    :count_rows => :row_count
    :count(name) => :value_count(source.column(name))
    :sum(name) => {
      column = source.column(name)
      match column.kind {
        :integer => :integer_sum(column)
        :real => :real_sum(column)
        :text | :text_no_case | :blob => fail :cannot_sum(name)
      }
    }
    :min(name) => :extreme(:smallest, source.column(name))
    :max(name) => :extreme(:largest, source.column(name))
  }
}

// Only a count of rows can tell that a group has been emptied, and only a count of values can tell
// a sum of 0 from a sum of nothing, which is NULL.
fn with_hidden_counts(asked: [Cell], prefix: Str) -> List<Cell> {
  var cells = copy asked
  if not cells.any(cell => cell.upkeep == :row_count) {
    cells.push(Cell { name: "{prefix}rows", upkeep: :row_count, is_hidden: true })
  }

  for cell in asked {
    :integer_sum(column) = cell.upkeep else continue
    upkeep = Upkeep.value_count(column)
    if column.is_nullable and not cells.any(other => other.upkeep == upkeep) {
      cells.push(Cell { name: "{prefix}count_{column.name}", upkeep, is_hidden: true })
    }
  }

  cells
}

// Returns more underscores than any of the names begins with.
fn unused_prefix(names: [Text]) -> Text {
  "_".repeat((names.map(name => name.bytes.skip(0, "_")).max() else 0) + 1)
}

pub fn Upkeep.kind(self) -> Kind {
  match self {
    :row_count | :value_count(_) | :integer_sum(_) => :integer
    :extreme(_, column) => column.kind
    :real_sum(_) => :real
  }
}

pub fn Upkeep.column(self) -> Column? {
  match self {
    :row_count => none
    :value_count(column) | :integer_sum(column) | :extreme(_, column) | :real_sum(column) => column
  }
}

pub fn Upkeep.takes_fresh_looks(self) -> Bool {
  match self {
    :row_count | :value_count(_) | :integer_sum(_) => false
    :extreme(_, _) | :real_sum(_) => true
  }
}

// The cell that counts the values of a nullable column that's summed.
pub fn Plan.count_of(self, column: Column) -> Cell {
  @cells.first_where(cell => cell.upkeep == :value_count(column))
    else panic("every sum of a nullable column has a count")
}

// The source's columns whose values the summary is worked out from.
pub fn Plan.read_columns(self) -> List<Column> {
  var columns = List<Column>()
  totaled = @cells.filter_map(cell => cell.upkeep.column())
  for column in @keys + totaled + @filter.filter_map(piece => piece.read_column()) {
    columns.push_unique(column)
  }

  columns
}
