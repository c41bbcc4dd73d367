// The rows that a statement can read, and how it names their columns.

import ./list { Place }
import ./quote

pub type Row =
  // One of the source table's.
  | source
  // One that's being put in an index.
  | indexed
  // One that a fresh look reads through an index. Its lists have to be written as that index's are.
  | member(Place)
  // The one that a trigger fired for, as it was and as it is.
  | before
  | after
  // What the fill is adding to a group.
  | difference

// Only an index leaves the row unnamed, since SQLite reads a bare "name" as a string if no column
// has it.
pub fn Row.alias(self) -> Str {
  match self {
    :source => "source"
    :indexed => ""
    :member(_) => "member"
    :before => "OLD"
    :after | :difference => "NEW"
  }
}

// What the row calls the column. A difference comes from a view, where SQLite would rename a column
// called true or false, so its names have a prefix.
pub fn Row.name_of(self, column: Str) -> Text {
  if self is :difference { "_{column}" } else { "{column}" }
}

pub fn Row.field(self, column: Str) -> Text {
  quoted = quote.name(@name_of(column))
  if self is :indexed { quoted } else { "{@alias()}.{quoted}" }
}

// A size for SQL that's the same whether it was written for a member or for an indexed row. They
// differ only in the member's alias before each field, so that isn't counted. Nor is the same text
// in a name or a constant, which has to stay so, since installed indexes were written by this size.
pub fn size_in_index(sql: Str) -> Int {
  qualifier = "{Row.member(:index).alias()}."
  sql.size - sql.count(qualifier) * qualifier.size
}

pub fn Row.place(self) -> Place {
  match self {
    :source => :query
    :indexed => :index
    :member(place) => place
    :before | :after | :difference => :trigger
  }
}
