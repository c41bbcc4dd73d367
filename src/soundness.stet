// What makes a description sound, for the claims about which ones are accepted. This is written
// apart from the code that checks a description, so that a slip there can't change it.

import ./description { Aggregate, Condition, Kind, Source, Summary, Value }

pub spec fn is_sound(summary: Summary) -> Bool {
  summary.has_usable_names()
    and (every name in summary.group_by { kind_of(summary.source, name) is not none })
    and (every total in summary.totals { can_total(summary.source, total.aggregate) })
    and if summary.filter is some(condition) { can_test(summary.source, condition, 1000) }
}

// Whether each column that a generated one is made from is described too.
pub spec fn describes_all_inputs(source: Source) -> Bool {
  every column in source.columns {
    if column.origin is :generated(inputs) {
      every name in inputs { kind_of(source, name) is not none }
    }
  }
}

pub spec fn can_total(source: Source, aggregate: Aggregate) -> Bool {
  match aggregate {
    :count_rows => true
    :count(name) | :min(name) | :max(name) => kind_of(source, name) is not none
    :sum(name) => kind_of(source, name) is some(kind) and is_number(kind)
  }
}

// Whether the condition means something, and is nested no more than `levels` deep.
pub spec fn can_test(source: Source, condition: Condition, levels: Int) -> Bool {
  decreases max(levels, 0)

  levels > 0 and match condition {
    :compare(name, _, value) => kind_of(source, name) is some(kind) and suits(value, kind)
    :compare_columns(left, _, right) => kind_of(source, left) is some(a)
      and kind_of(source, right) is some(b)
      and is_number(a) == is_number(b)
      and is_text(a) == is_text(b)
    :is_one_of(name, values) => kind_of(source, name) is some(kind)
      and every value in values { suits(value, kind) }
    :is_null(name) => kind_of(source, name) is not none
    :negated(inner) => can_test(source, inner, levels - 1)
    :all_of(parts) | :any_of(parts) => every part in parts { can_test(source, part, levels - 1) }
  }
}

pub spec fn suits(value: Value, kind: Kind) -> Bool {
  match value {
    :integer(_) => is_number(kind)
    :real(number) => is_number(kind) and not number.is_nan()
    :text(text) => is_text(kind) and not text.bytes.has(0)
    :blob(_) => kind is :blob
  }
}

spec fn kind_of(source: Source, name: Str) -> Kind? {
  source.columns.first_where(column => column.name == name)?.kind
}

spec fn is_number(kind: Kind) -> Bool { kind is :integer | :real }

spec fn is_text(kind: Kind) -> Bool { kind is :text | :text_no_case }
