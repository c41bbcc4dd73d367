// Writes the SQLite triggers that keep a table of counts, sums and extremes current as the rows of
// its source table change. It only returns SQL, which the caller runs.

pub module

import ./src/comparison
import ./src/description
import ./src/fresh_look
import ./src/mismatch
import ./src/period
import ./src/plan { Plan }
import ./src/recount
import ./src/replace_guard
import ./src/schema
import ./src/soundness { describes_all_inputs, is_sound }
import ./src/tallies
import ./src/triggers
import ./src/uninstall

pub type Aggregate = description.Aggregate
pub type Column = description.Column
pub type Comparison = comparison.Comparison
pub type Computed = description.Computed
pub type Condition = description.Condition
pub type Expression = description.Expression
pub type Flaw = description.Flaw
pub type Kind = description.Kind
pub type Operator = description.Operator
pub type Origin = description.Origin
pub type Period = period.Period
pub type Problem = description.Problem
pub type Source = description.Source
pub type Summary = description.Summary
pub type Total = description.Total
pub type Value = description.Value

// What was decided about a column of the summary table, other than a grouping column.
pub data Decision {
  column: Text,
  // Whether it's a count that was added for the upkeep's sake.
  is_hidden: Bool,
  // Whether it's ever worked out again from its group's values, which are read from the source or,
  // for some extremes, from a tally. If not, it's adjusted by differences.
  takes_fresh_looks: Bool,
}

// Each Text is one statement, with no semicolon at its end.
pub data Statements {
  decisions: List<Decision>,
  // Fails if the source's schema contradicts the description. It changes nothing in the database.
  refuse_mismatches: List<Text>,
  create_table: Text,
  // These also create the tallies, for counts of different values and for extremes that no index of
  // the source can find. If a group is a column that's described as a real, they first add the
  // summary's columns that come after it.
  create_indexes: List<Text>,
  // Replaces whatever the summary holds, so it also mends one that has gone wrong. Run it in one
  // transaction, or a write that comes between its statements can leave a group stored twice.
  fill: List<Text>,
  create_triggers: List<Text>,
  // This is empty if the Summary's guards_replace is false.
  create_replace_guard: List<Text>,
  // Returns no rows if the summary is right. Otherwise it returns each 'stored' row that's wrong
  // and each 'expected' row that's missing, as that word and then the summary's columns. A group
  // whose tally is wrong gets an 'expected' row that says so in its last column.
  check: Text,
  // Drops all that `install` made. Dropping just the table would make writes to the source fail.
  // It fails first if a table with one of its names is yours, so stop at the first error.
  uninstall: List<Text>,
}

pub fn generate(summary: Summary) -> Statements fails Problem {
  // A description with a mistake is refused, and one with none is accepted.
  claim if succeeds { is_sound(summary) }
  claim if is_sound(summary) and describes_all_inputs(summary.source) { succeeds }

  // The decisions report the totals in order, and then the hidden counts.
  claim if succeeds {
    result.decisions.size >= summary.totals.size and every at, decision in result.decisions {
      if at < summary.totals.size {
        decision.column == summary.totals[at].name and not decision.is_hidden
      } else {
        decision.is_hidden and not decision.takes_fresh_looks
      }
    }
  }

  planned = Plan.new(summary)
  (create_table, add_columns) = schema.create_table(planned)
  Statements {
    decisions: planned.cells.map(cell => Decision {
      column: cell.name,
      is_hidden: cell.is_hidden,
      takes_fresh_looks: cell.upkeep.takes_fresh_looks(),
    }),
    refuse_mismatches: mismatch.refuse(planned),
    create_table,
    create_indexes: add_columns
      + schema.create_group_index(planned)
      + fresh_look.create_indexes(planned)
      + tallies.create(planned),
    fill: recount.fill(planned),
    create_triggers: triggers.create_triggers(planned),
    create_replace_guard: if summary.guards_replace { replace_guard.create(planned) } else { [] },
    check: recount.check(planned),
    uninstall: uninstall.statements(planned),
  }
}

// All that sets the summary up, in order. Run it in one transaction, or a write that comes between
// the fill and the triggers will be missed.
pub fn Statements.install(self) -> List<Text> {
  @refuse_mismatches
    + [@create_table]
    + @create_indexes
    + @fill
    + @create_triggers
    + @create_replace_guard
}

// Joins statements into one text, for a migration file or a driver that runs scripts.
pub fn script(statements: [Text]) -> Text { statements.map(sql => "{sql};\n").join("\n") }

expect script(["SELECT 1", "SELECT 2"]) == "SELECT 1;\n\nSELECT 2;\n"
