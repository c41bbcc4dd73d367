// Which tallies a summary has, and the statements for all of them. tally.stet says what one is.

import ./description { Column }
import ./direction { Direction }
import ./fresh_look { can_index }
import ./plan { Plan }
import ./schema { Table }
import ./tally

// SQLite allows no more queries in one UNION ALL.
const max_united = 500

// The columns and computed values whose different values are counted, or whose extremes no index
// can find. Each has one tally.
fn tallied_columns(plan: Plan) -> List<Column> {
  claim every column: Column {
    result.count(tallied => tallied == column)
      == if plan.cells.any(
        cell => cell.upkeep == :distinct_count(column)
          or (cell.upkeep is :extreme(_, sought)
            and sought == column
            and not can_index(plan, column))
      ) {
        1
      } else {
        0
      }
  }

  var columns = List<Column>()
  for cell in plan.cells {
    match cell.upkeep {
      :distinct_count(column) => columns.push_unique(column)
      :extreme(_, column) if not can_index(plan, column) => columns.push_unique(column)
      else => {}
    }
  }

  columns
}

pub fn create(plan: Plan) -> List<Text> {
  tallied_columns(plan).flat_map(column => tally.create(plan, column))
}

pub fn tables(plan: Plan) -> List<Table> {
  tallied_columns(plan).map(column => tally.table_of(plan, column))
}

pub fn fill(plan: Plan) -> List<Text> {
  tallied_columns(plan).flat_map(column => tally.fill(plan, column))
}

// More rows for the check.
pub fn report(plan: Plan) -> List<Text> {
  queries = tallied_columns(plan).map(column => tally.select_wrong_groups(plan, column))
  queries.chunks(max_united).map(batch => "SELECT * FROM (\n{batch.join("\nUNION ALL\n")}\n)")
}

// The step that adjusts the row's group has to come next, before a trigger on the summary can
// change a tally again.
pub fn adjust(plan: Plan, direction: Direction) -> List<Text> {
  tallied_columns(plan).flat_map(column => tally.adjust(plan, column, direction))
}
