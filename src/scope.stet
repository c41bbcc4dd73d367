// What each name in a description stands for: a column of the source, or a computed value.

import ./description { Column, Kind, Operator, Problem, Source, Value }
import ./filter { Piece }
import ./period { Period }
import ./soundness { Known }

// An expression that has been checked, with each earlier value that it uses put in its place.
pub type Formula =
  | column(Column)
  | constant(Value)
  // The Kind is what it gives.
  | arithmetic(Kind, Formula, Operator, Formula)
  // The values that its condition names are left for the scope to look up.
  | choice(List<Piece>, Formula, Formula?)
  | period(Period, Formula, Int)

// The formulas whose value it may give unchanged: a choice's alternatives, or else itself.
pub fn Formula.outcomes(self) -> List<Formula> {
  :choice(_, first, second) = self else return [self]
  first.outcomes() + if second is some(other) { other.outcomes() } else { [] }
}

pub data Term {
  formula: Formula,
  kind: Kind,
  // Whether it can only give text constants, which fit either kind of text.
  fits_any_text: Bool = false,
  // The source's columns that it reads.
  inputs: List<Column>,
  // How large it is, once it's written out in full.
  operations: Size = 0,
} where not fits_any_text or kind == :text

// A computed value is given a Column too, so that it can be planned for like any other.
pub data Entry { column: Column, term: Term, is_computed: Bool } where column.kind == term.kind

pub data Scope { entries: List<Entry> }

pub fn Scope.new(source: Source) -> Scope {
  Scope {
    entries: source.columns.map(column => Entry {
      column,
      term: Term { formula: :column(column), kind: column.kind, inputs: [column] },
      is_computed: false,
    }),
  }
}

pub fn Scope.find(self, name: Str) -> read Entry? {
  @entries.first_where(entry => entry.column.name == name)
}

pub fn Scope.column(self, name: Str) -> Column fails Problem {
  entry = @find(name) else fail :unknown_column(name)
  entry.column
}

pub fn Scope.entry_of(self, column: Column) -> read Entry {
  @find(column.name) else panic("a plan's columns all come from its scope")
}

// Whether its values are sure to be of its kind. A column of the source may hold any, as a DATETIME
// holds both seconds and text, but a rowid is always an integer.
pub fn Scope.keeps_to_kind(self, column: Column) -> Bool {
  @entry_of(column).term.formula.outcomes().all(outcome => match outcome {
    :column(stored) => stored.origin == :row_id and stored.kind == :integer
    else => true
  })
}

// The claims about a scope are written in these terms.

pub spec fn Scope.has(self, column: Column) -> Bool {
  any entry in @entries { entry.column == column }
}

// Whether working out the name reads that column of the source.
pub spec fn leads_to(entries: [Entry], name: Str, column: Column) -> Bool {
  entries.first_where(entry => entry.column.name == name) is some(entry)
    and entry.term.inputs.has(column)
}

pub spec fn Scope.known(self) -> [Known] {
  @entries.map(entry => Known {
    name: entry.column.name,
    kind: entry.column.kind,
    fits_any_text: entry.term.fits_any_text,
    operations: entry.term.operations,
  })
}
