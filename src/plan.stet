// Decides which columns the summary table has, and how each is kept current.

import ./computed { has_no_hidden_nulls, has_only_source_inputs, is_scope_of }
import ./description { Aggregate, Column, Kind, Problem, Source, Summary, are_confused, are_usable }
import ./extreme { Extreme }
import ./filter { Piece }
import ./scope { Scope, leads_to }
import ./soundness { can_total, is_sound, known_from }

pub type Upkeep =
  // These are adjusted by a difference.
  | row_count
  | value_count(Column)
  | integer_sum(Column)
  // So is this, when the column's tally says that a value has come or gone.
  | distinct_count(Column)
  // This takes a fresh look at the group when a value that reaches it comes or goes.
  | extreme(Extreme, Column)
  // This takes one for every value. A difference would leave its rounding error behind for good.
  | real_sum(Column)

// A column of the summary table, other than a grouping column.
pub data Cell { name: Text, upkeep: Upkeep, is_hidden: Bool }

pub data Plan {
  name: Text,
  source: Source,
  // Each Column below is one of these, and so may be a computed value.
  scope: Scope,
  // This is empty if every row is summarized.
  filter: List<Piece>,
  keys: List<Column>,
  cells: List<Cell>,
  // No name that the caller gave to a column of the summary begins with this.
  hidden_prefix: Text,
}

pub fn Plan.new(summary: Summary) -> Plan fails Problem {
  claim succeeds == is_sound(summary)

  // The totals come first, as they were asked for, and all that follows them is hidden.
  claim if succeeds {
    result.cells.size >= summary.totals.size and every at, cell in result.cells {
      if at < summary.totals.size {
        cell.name == summary.totals[at].name
          and not cell.is_hidden
          and keeps(cell.upkeep, summary.totals[at].aggregate)
      } else {
        cell.is_hidden
      }
    }
  }

  claim if succeeds {
    has_needed_counts(result.cells) and has_no_spare_counts(result.cells)
  }

  // It groups by the columns that were named, and its filter reads those that the condition names.
  claim if succeeds {
    result.keys.size == summary.group_by.size
      and every at, key in result.keys { key.name == summary.group_by[at] }
  }

  claim if succeeds {
    every name: Text {
      filter.reads(result.filter, name)
        == (summary.filter is some(condition) and filter.mentions(condition, name))
    }
  }

  // Each column that it reads is a computed value, or one that was described, with the same kind,
  // nullability and origin.
  claim if succeeds {
    is_scope_of(result.scope.entries, summary.source, summary.computed)
      and has_only_source_inputs(result.scope.entries, summary.source)
  }

  claim if succeeds {
    result.name == summary.name and result.source == summary.source and every column: Column {
      if result.reads(column) { result.scope.has(column) }
    }
  }

  // A computed value has the kind that its parts give, and counts as nullable if it can give NULL.
  claim if succeeds {
    result.scope.known() == known_from(summary.source, summary.computed)
      and has_no_hidden_nulls(result.scope.entries)
  }

  // SQLite can't confuse a total's name, hidden or not, with that of another column of the summary.
  claim if succeeds {
    are_named_apart(result.cells) and every cell in result.cells {
      every key in result.keys { not are_confused(key.name, cell.name) }
    }
  }

  summary.check_names()
  scope = computed.resolve(summary.source, summary.computed)
  keys = summary.group_by.map(name => scope.column(name))
  asked = summary.totals.map(total => Cell {
    name: total.name,
    upkeep: choose_upkeep(scope, total.aggregate),
    is_hidden: false,
  })

  hidden_prefix = unused_prefix(summary.group_by + asked.map(cell => cell.name))
  cells = with_hidden_counts(asked, hidden_prefix)
  prove every at, cell in asked {
    cell.name
      == (summary.group_by + summary.totals.map(total => total.name))[summary.group_by.size + at]
  }

  proof hidden_names_keep_apart(cells, asked, hidden_prefix, scope)
  Plan {
    name: summary.name,
    source: summary.source,
    scope,
    filter: if summary.filter is some(condition) { filter.compile(scope, condition) } else { [] },
    keys,
    cells,
    hidden_prefix,
  }
}

fn choose_upkeep(scope: Scope, aggregate: Aggregate) -> Upkeep fails Problem {
  claim succeeds == can_total(scope.known(), aggregate)
  claim if succeeds { keeps(result, aggregate) }
  claim if succeeds and result.column() is some(column) { scope.has(column) }

  match aggregate {
    :count_rows => :row_count
    :count(name) => :value_count(scope.column(name))
    :count_distinct(name) => :distinct_count(scope.column(name))
    :sum(name) => {
      column = scope.column(name)
      match column.kind {
        :integer => :integer_sum(column)
        :real => :real_sum(column)
        :text | :text_no_case | :blob => fail :cannot_sum(name)
      }
    }
    :min(name) => :extreme(:smallest, scope.column(name))
    :max(name) => :extreme(:largest, scope.column(name))
  }
}

// Only a count of rows can tell that a group has been emptied, and only a count of values can tell
// a sum of 0 from a sum of nothing, which is NULL.
fn with_hidden_counts(asked: [Cell], prefix: Str) -> List<Cell> {
  proved require every cell in asked { not cell.is_hidden }
  claim extends(result, asked)
  claim has_needed_counts(result) and has_no_spare_counts(result)
  claim every cell in result {
    if cell.is_hidden { has_hidden_name(cell, prefix) }
  }

  var cells = copy asked
  if not cells.any(cell => cell.upkeep == :row_count) {
    cells.push(Cell { name: "{prefix}rows", upkeep: :row_count, is_hidden: true })
  }

  for cell in asked {
    invariant extends(cells, asked) and has_no_spare_counts(cells)

    :integer_sum(column) = cell.upkeep else continue
    upkeep = Upkeep.value_count(column)
    if column.is_nullable and not cells.any(other => other.upkeep == upkeep) {
      cells.push(Cell { name: "{prefix}count_{column.name}", upkeep, is_hidden: true })
    }
  }

  cells
}

// Returns more underscores than any of the names begins with.
fn unused_prefix(names: [Text]) -> Text {
  claim every byte in result.bytes { byte == '_' }
  claim every name in names { not result.bytes.is_prefix_of(name.bytes) }

  "_".repeat((names.map(name => name.bytes.skip(0, "_")).max() else 0) + 1)
}

pub fn Upkeep.kind(self) -> Kind {
  match self {
    :row_count | :value_count(_) | :integer_sum(_) | :distinct_count(_) => :integer
    :extreme(_, column) => column.kind
    :real_sum(_) => :real
  }
}

pub fn Upkeep.column(self) -> Column? {
  match self {
    :row_count => none
    :value_count(column) | :integer_sum(column) | :distinct_count(column) => column
    :extreme(_, column) | :real_sum(column) => column
  }
}

pub fn Upkeep.takes_fresh_looks(self) -> Bool {
  match self {
    :row_count | :value_count(_) | :integer_sum(_) | :distinct_count(_) => false
    :extreme(_, _) | :real_sum(_) => true
  }
}

// The cell that counts the values of a nullable column that's summed.
pub fn Plan.count_of(self, column: Column) -> Cell {
  @cells.first_where(cell => cell.upkeep is :value_count(counted) and counted == column)
    else panic("every sum of a nullable column has a count")
}

// The columns and computed values that the summary groups by, totals or filters on.
pub fn Plan.read_columns(self) -> List<Column> {
  claim every column: Column { result.has(column) == @reads(column) }

  var columns = List<Column>()
  totaled = @cells.filter_map(cell => cell.upkeep.column())
  for column in @keys + totaled + @filter.filter_map(piece => piece.read_column()) {
    columns.push_unique(column)
  }

  columns
}

// The source's columns that the summary is worked out from.
pub fn Plan.inputs(self) -> List<Column> {
  claim every column: Column {
    result.has(column)
      == any used in @read_columns() { leads_to(@scope.entries, used.name, column) }
  }

  var columns = List<Column>()
  named = @read_columns()
  for at, used in named {
    invariant every column: Column {
      columns.has(column)
        == any done in 0..at { leads_to(@scope.entries, named[done].name, column) }
    }

    columns = computed.merged(columns, @scope.entry_of(used).term.inputs)
  }

  columns
}

// The claims above are written in these terms.

// Whether the upkeep works out that aggregate, of that column, in a way that's exact for its kind.
spec fn keeps(upkeep: Upkeep, aggregate: Aggregate) -> Bool {
  match upkeep {
    :row_count => aggregate is :count_rows
    :value_count(column) => aggregate is :count(name) and name == column.name
    :distinct_count(column) => aggregate is :count_distinct(name) and name == column.name
    :integer_sum(column) =>
      aggregate is :sum(name) and name == column.name and column.kind is :integer
    :real_sum(column) => aggregate is :sum(name) and name == column.name and column.kind is :real
    :extreme(:smallest, column) => aggregate is :min(name) and name == column.name
    :extreme(:largest, column) => aggregate is :max(name) and name == column.name
  }
}

spec fn Plan.reads(self, column: Column) -> Bool {
  @keys.has(column)
    or (any piece in @filter {
      piece is :column(tested, _) | :list_test(tested, _) and tested == column
    })
    or any cell in @cells {
      match cell.upkeep {
        :row_count => false
        :value_count(totaled) | :distinct_count(totaled) => totaled == column
        :integer_sum(totaled) | :real_sum(totaled) | :extreme(_, totaled) => totaled == column
      }
    }
}

spec fn extends(cells: [Cell], asked: [Cell]) -> Bool {
  cells.size >= asked.size and every at, cell in cells {
    if at < asked.size { cell == asked[at] } else { cell.is_hidden }
  }
}

spec fn has_needed_counts(cells: [Cell]) -> Bool {
  (any cell in cells { cell.upkeep is :row_count })
    and every cell in cells { has_its_count(cell, cells) }
}

spec fn has_its_count(cell: Cell, cells: [Cell]) -> Bool {
  if cell.upkeep is :integer_sum(column) and column.is_nullable {
    any other in cells { other.upkeep is :value_count(counted) and counted == column }
  }
}

// A hidden cell is a count that no other cell keeps, of the rows or of a nullable column that's
// summed.
spec fn has_no_spare_counts(cells: [Cell]) -> Bool {
  every at, cell in cells {
    if cell.is_hidden {
      (every other in 0..cells.size { other == at or cells[other].upkeep != cell.upkeep })
        and match cell.upkeep {
          :row_count => true
          :value_count(column) => column.is_nullable
            and any sum in cells { sum.upkeep is :integer_sum(summed) and summed == column }
          else => false
        }
    }
  }
}

spec fn has_hidden_name(cell: Cell, prefix: Str) -> Bool {
  cell.name.bytes
    == prefix.bytes
      + if cell.upkeep is :value_count(column) {
        "count_".bytes + column.name.bytes
      } else {
        "rows".bytes
      }
}

spec fn are_named_apart(cells: [Cell]) -> Bool {
  every at, cell in cells {
    every earlier in 0..at { not are_confused(cells[earlier].name, cell.name) }
  }
}

proof fn hidden_names_keep_apart(cells: [Cell], asked: [Cell], prefix: Str, scope: Scope) {
  require extends(cells, asked), has_no_spare_counts(cells), are_named_apart(asked)
  require every cell in cells {
    if cell.is_hidden { has_hidden_name(cell, prefix) }
  }

  require every byte in prefix.bytes { byte == '_' }
  require every cell in asked { not prefix.bytes.is_prefix_of(cell.name.bytes) }
  require are_usable(scope.entries.map(entry => entry.column.name))
  require every cell in cells {
    if cell.upkeep is :value_count(column) { scope.has(column) }
  }

  claim are_named_apart(cells)

  prove every at, cell in cells {
    every earlier in 0..at { not are_confused(cells[earlier].name, cell.name) }
  } by {
    // A hidden name has the prefix, which none of the caller's has.
    if at >= asked.size and earlier < asked.size {
      differs_from_asked(cell, cells[earlier].name, prefix)
    }

    // Two hidden names count different things.
    if earlier >= asked.size { differs_from_hidden(cell, cells[earlier], prefix, scope) }
  }
}

proof fn differs_from_asked(hidden: Cell, name: Str, prefix: Str) {
  require has_hidden_name(hidden, prefix), not prefix.bytes.is_prefix_of(name.bytes)
  require every byte in prefix.bytes { byte == '_' }
  claim not are_confused(name, hidden.name)
}

proof fn differs_from_hidden(a: Cell, b: Cell, prefix: Str, scope: Scope) {
  require has_hidden_name(a, prefix), has_hidden_name(b, prefix), a.upkeep != b.upkeep
  require are_usable(scope.entries.map(entry => entry.column.name))
  require a.upkeep is :row_count or (a.upkeep is :value_count(column) and scope.has(column))
  require b.upkeep is :row_count or (b.upkeep is :value_count(column) and scope.has(column))
  claim not are_confused(b.name, a.name)
}
