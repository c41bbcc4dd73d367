// Which names an UPDATE OF trigger has to list. SQLite fires one by the names in the SET clause,
// and not by the values that change.

import ./description { Column, Problem, Source }
import ./soundness { describes_all_inputs }

pub const row_id_aliases: List<Text> = ["rowid", "oid", "_rowid_"]

// Returns every name by which an UPDATE can change one of the columns.
pub fn names_that_set(source: Source, columns: [Column]) -> List<Text> fails Problem {
  claim if describes_all_inputs(source) and columns.all(column => source.columns.has(column)) {
    succeeds
  }

  claim if succeeds {
    every name: Text {
      result.has(name) == any column in with_inputs(source, columns) { sets(source, name, column) }
    }
  }

  claim if succeeds {
    every column in columns { column.origin is :generated(_) or result.has(column.name) }
  }

  reached = with_inputs(source, columns)
  var names = List<Text>()
  for column in reached {
    match column.origin {
      :plain => names.push_unique(column.name)
      :row_id => {
        names.push_unique(column.name)
        for alias in row_id_names(source) { names.push_unique(alias) }
      }
      :generated(_) => {}
    }
  }

  names
}

// Returns every name by which an UPDATE can make one row collide with another.
pub fn names_that_collide(source: Source) -> List<Text> fails Problem {
  claim if describes_all_inputs(source) { succeeds }
  claim if succeeds {
    every name: Text {
      result.has(name)
        == (row_id_names(source).has(name)
          or names_that_set(
            source,
            source.columns.filter(column => column.is_unique or column.origin is :row_id),
          ).has(name))
    }
  }

  // No unique column can be set behind the guard's back.
  claim if succeeds {
    every column in source.columns {
      if column.is_unique and column.origin is not :generated(_) { result.has(column.name) }
    }
  }

  unique = source.columns.filter(column => column.is_unique or column.origin == :row_id)
  var names = names_that_set(source, unique)
  for name in row_id_names(source) { names.push_unique(name) }
  names
}

// SQLite's own names for the rowid, apart from any that a column has taken.
fn row_id_names(source: Source) -> List<Text> {
  claim every name: Text {
    result.has(name)
      == (name is "rowid" | "oid" | "_rowid_"
        and every column in source.columns { column.name.lower_ascii() != name })
  }

  row_id_aliases.filter(
    alias => not source.columns.any(column => column.name.lower_ascii() == alias)
  )
}

// Returns the columns, and all that they're generated from, however indirectly.
pub fn with_inputs(source: Source, columns: [Column]) -> List<Column> fails Problem {
  claim if describes_all_inputs(source) and columns.all(column => source.columns.has(column)) {
    succeeds
  }

  claim if succeeds { adds_only_inputs(result, columns, source) }
  claim if succeeds {
    every column in result { has_inputs_of(result, column) }
  }

  var reached = copy columns, unseen = Set.of(source.columns.map(column => column.name)), at = 0
  while at < reached.size {
    decreases unseen.size + reached.size - at
    invariant adds_only_inputs(reached, columns, source)

    // Each column before `at` has had its inputs added.
    invariant every done in 0..at { has_inputs_of(reached, reached[done]) }
    invariant every column in source.columns {
      unseen.has(column.name) or has_named(reached, column.name)
    }

    origin = copy reached[at].origin
    if origin is :generated(inputs) {
      for index, name in inputs {
        invariant every done in 0..index { has_named(reached, inputs[done]) }

        input = source.column(name)
        if unseen.swap_remove(name) { reached.push(input) }
      }
    }

    at += 1
  }

  reached
}

// The claims above are written in these terms.

// Whether "SET name = …" writes straight to the column.
spec fn sets(source: Source, name: Text, column: Column) -> Bool {
  match column.origin {
    :plain => name == column.name
    :row_id => name == column.name or row_id_names(source).has(name)
    :generated(_) => false
  }
}

// Whether `reached` is the columns, followed by source columns that are each an input of an earlier
// one.
spec fn adds_only_inputs(reached: [Column], columns: [Column], source: Source) -> Bool {
  reached.size >= columns.size and every at, column in reached {
    if at < columns.size {
      column == columns[at]
    } else {
      source.columns.has(column) and any earlier in 0..at {
        reached[earlier].origin is :generated(inputs) and inputs.has(column.name)
      }
    }
  }
}

spec fn has_inputs_of(reached: [Column], column: Column) -> Bool {
  if column.origin is :generated(inputs) {
    every name in inputs { has_named(reached, name) }
  }
}

spec fn has_named(columns: [Column], name: Str) -> Bool {
  any column in columns { column.name == name }
}
