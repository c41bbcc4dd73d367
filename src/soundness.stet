// What makes a description sound, for the claims about which ones are accepted. This is written
// apart from the code that checks a description, so that a slip there can't change it.

import ./description { Aggregate, Computed, Condition, Expression, Kind, Source, Summary, Value }

// What can be told of a column or a computed value from its description.
pub spec data Known { name: Text, kind: Kind, fits_any_text: Bool, operations: Int }

pub spec fn is_sound(summary: Summary) -> Bool {
  known = known_from(summary.source, summary.computed)
  summary.has_usable_names()
    and can_compute_all(summary.source, summary.computed)
    and (every name in summary.group_by { kind_of(known, name) is not none })
    and (every total in summary.totals { can_total(known, total.aggregate) })
    and if summary.filter is some(condition) { can_test(known, condition, 1000) }
}

pub spec fn known_from(source: Source, values: [Computed]) -> [Known] {
  last = values.last() else return source.columns.map(column => Known {
    name: column.name,
    kind: column.kind,
    fits_any_text: false,
    operations: 0,
  })

  earlier = known_from(source, values[..values.size - 1])
  earlier + [
    Known {
      name: last.name,
      kind: kind_given(earlier, last.expression),
      fits_any_text: gives_constant_text(earlier, last.expression),
      operations: operations_in(earlier, last.expression),
    },
  ]
}

// Whether each value means something, given the source's columns and the values before it.
pub spec fn can_compute_all(source: Source, values: [Computed]) -> Bool {
  every at, value in values {
    earlier = known_from(source, values[..at])
    can_compute(earlier, value.expression) and operations_in(earlier, value.expression) <= 1000
  }
}

pub spec fn can_compute(known: [Known], expression: Expression) -> Bool {
  match expression {
    :column(name) => kind_of(known, name) is not none
    :constant(value) => suits(value, kind_given(known, expression))
    :arithmetic(left, _, right) => can_compute(known, left)
      and can_compute(known, right)
      and is_number(kind_given(known, left))
      and is_number(kind_given(known, right))
    :choice(condition, first, second) => can_test(known, condition, 1000)
      and can_compute(known, first)
      and if second is some(other) { can_compute(known, other) and are_alike(known, first, other) }
    :period(_, time, offset) => can_compute(known, time)
      and kind_given(known, time) is :integer | :text | :text_no_case
      and -840 <= offset <= 840
  }
}

spec fn are_alike(known: [Known], a: Expression, b: Expression) -> Bool {
  kind_given(known, a) == kind_given(known, b)
    or (is_text(kind_given(known, a))
      and is_text(kind_given(known, b))
      and (gives_constant_text(known, a) or gives_constant_text(known, b)))
}

pub spec fn gives_constant_text(known: [Known], expression: Expression) -> Bool {
  match expression {
    :column(name) => known.first_where(named => named.name == name)?.fits_any_text else false
    :constant(value) => value is :text(_)
    :arithmetic(_, _, _) | :period(_, _, _) => false
    :choice(_, first, second) => gives_constant_text(known, first)
      and if second is some(other) { gives_constant_text(known, other) }
  }
}

// This only matters for an expression that means something.
pub spec fn kind_given(known: [Known], expression: Expression) -> Kind {
  match expression {
    :column(name) => kind_of(known, name) else :blob
    :constant(:integer(_)) => :integer
    :constant(:real(_)) => :real
    :constant(:text(_)) | :period(_, _, _) => :text
    :constant(:blob(_)) => :blob
    :choice(_, first, second) => if second is some(other) and gives_constant_text(known, first) {
      kind_given(known, other)
    } else {
      kind_given(known, first)
    }
    :arithmetic(left, _, right) => if kind_given(known, left) is :integer
        and kind_given(known, right) is :integer {
      :integer
    } else {
      :real
    }
  }
}

// An earlier value's operations count each time that it's used.
pub spec fn operations_in(known: [Known], expression: Expression) -> Int {
  claim result >= 0

  match expression {
    :column(name) => operations_of(known, name)
    :constant(_) => 0
    :period(_, time, _) => 1 + 10 * operations_in(known, time)
    :arithmetic(left, _, right) => 1 + operations_in(known, left) + operations_in(known, right)
    :choice(condition, first, second) => 1
      + operations_named(known, condition)
      + operations_in(known, first)
      + if second is some(other) { operations_in(known, other) } else { 0 }
  }
}

pub spec fn operations_named(known: [Known], condition: Condition) -> Int {
  claim result >= 0

  match condition {
    :compare(name, _, _) | :is_one_of(name, _) | :is_null(name) => operations_of(known, name)
    :compare_columns(left, _, right) => operations_of(known, left) + operations_of(known, right)
    :negated(inner) => operations_named(known, inner)
    :all_of(parts) | :any_of(parts) => parts.sum(part => operations_named(known, part))
  }
}

// Whether each column that a generated one is made from is described too.
pub spec fn describes_all_inputs(source: Source) -> Bool {
  every column in source.columns {
    if column.origin is :generated(inputs) {
      every name in inputs {
        any input in source.columns { input.name == name }
      }
    }
  }
}

pub spec fn can_total(known: [Known], aggregate: Aggregate) -> Bool {
  match aggregate {
    :count_rows => true
    :count(name) | :count_distinct(name) | :min(name) | :max(name) =>
      kind_of(known, name) is not none
    :sum(name) => kind_of(known, name) is some(kind) and is_number(kind)
  }
}

// Whether the condition means something, and is nested no more than `levels` deep.
pub spec fn can_test(known: [Known], condition: Condition, levels: Int) -> Bool {
  decreases max(levels, 0)

  levels > 0 and match condition {
    :compare(name, _, value) => kind_of(known, name) is some(kind) and suits(value, kind)
    :compare_columns(left, _, right) => kind_of(known, left) is some(a)
      and kind_of(known, right) is some(b)
      and is_number(a) == is_number(b)
      and is_text(a) == is_text(b)
    :is_one_of(name, values) => kind_of(known, name) is some(kind)
      and every value in values { suits(value, kind) }
    :is_null(name) => kind_of(known, name) is not none
    :negated(inner) => can_test(known, inner, levels - 1)
    :all_of(parts) | :any_of(parts) => every part in parts { can_test(known, part, levels - 1) }
  }
}

pub spec fn suits(value: Value, kind: Kind) -> Bool {
  match value {
    :integer(_) => is_number(kind)
    :real(number) => is_number(kind) and not number.is_nan()
    :text(text) => is_text(kind) and not text.bytes.has(0)
    :blob(_) => kind is :blob
  }
}

spec fn kind_of(known: [Known], name: Str) -> Kind? {
  known.first_where(named => named.name == name)?.kind
}

pub spec fn operations_of(known: [Known], name: Str) -> Int {
  max(known.first_where(named => named.name == name)?.operations else 0, 0)
}

spec fn is_number(kind: Kind) -> Bool { kind is :integer | :real }

spec fn is_text(kind: Kind) -> Bool { kind is :text | :text_no_case }
