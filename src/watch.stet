// Which names an UPDATE OF trigger has to list. SQLite fires one by the names in the SET clause,
// and not by the values that change.

import ./description { Column, Problem, Source }

const row_id_aliases: List<Text> = ["rowid", "oid", "_rowid_"]

// Returns every name by which an UPDATE can change one of the columns.
pub fn names_that_set(source: Source, columns: [Column]) -> List<Text> fails Problem {
  var names = List<Text>()
  for column in with_inputs(source, columns) {
    match column.origin {
      :plain => names.push_unique(column.name)
      :row_id => {
        names.push_unique(column.name)
        for alias in row_id_names(source) { names.push_unique(alias) }
      }
      :generated(_) => {}
    }
  }

  names
}

// SQLite's own names for the rowid, apart from any that a column has taken.
pub fn row_id_names(source: Source) -> List<Text> {
  row_id_aliases.filter(
    alias => not source.columns.any(column => column.name.lower_ascii() == alias)
  )
}

// Returns the columns, and all that they're generated from, however indirectly.
fn with_inputs(source: Source, columns: [Column]) -> List<Column> fails Problem {
  var reached = copy columns, unseen = Set.of(source.columns.map(column => column.name)), at = 0
  while at < reached.size {
    decreases unseen.size + reached.size - at

    if reached[at].origin is :generated(inputs) {
      for name in copy inputs {
        input = source.column(name)
        if unseen.swap_remove(name) { reached.push(input) }
      }
    }

    at += 1
  }

  reached
}
