// Works out computed values for one row, from the rules alone. It uses neither the package's code
// nor SQLite.

import summarytriggers { Comparison, Computed, Condition, Expression, Operator, Period, Value }
import time { Date }

// The row's values by name, where none is NULL, and the values that can be computed from them.
pub data Row { columns: Map<Text, Value?>, computed: List<Computed> }

pub data Inexact {}

// Each text that the tests use and that's a time of day, and its Unix seconds.
table text_time(text: Str) -> Int? {
  "2027-01-01 03:00:00"       => 1798772400
  "2027-01-03T23:30:00-02:00" => 1799026200
  else                        => none
}

pub fn Row.value(self, name: Str) -> Value? fails Inexact {
  if @columns.get(name) is some(stored) { return stored }
  @work_out(@expression_of(name) else panic("the name is described"))
}

fn Row.expression_of(self, name: Str) -> Expression? {
  @computed.first_where(value => value.name == name)?.expression
}

fn Row.work_out(self, expression: Expression) -> Value? fails Inexact {
  match expression {
    :column(name) => @value(name)
    :constant(value) => value
    :arithmetic(left, operator, right) => {
      (a, b) = (@work_out(left), @work_out(right))
      if @is_real(expression) { return of_reals(as_real(try a), operator, as_real(try b)) }
      (x, y) = (as_integer(a), as_integer(b))
      of_integers(try x, operator, try y)
    }
    :choice(condition, first, second) => if @truth(condition) == true {
      @work_out(first)
    } else {
      @work_out(try second)
    }
    :period(period, time, offset) => :text(try period_of(period, try @work_out(time), offset))
  }
}

// None of the table's columns is a real.
fn Row.is_real(self, expression: Expression) -> Bool {
  match expression {
    :column(name) => @expression_of(name) is some(named) and @is_real(named)
    :constant(value) => value is :real(_)
    :arithmetic(left, _, right) => @is_real(left) or @is_real(right)
    :choice(_, first, _) => @is_real(first)
    :period(_, _, _) => false
  }
}

fn as_integer(value: Value?) -> Int? fails Inexact {
  :integer(number) = try value else fail Inexact {}
  number
}

fn of_integers(a: Int, operator: Operator, b: Int) -> Value? fails Inexact {
  exact = match operator {
    :plus => a.checked_add(b)
    :minus => a.checked_sub(b)
    :times => a.checked_mul(b)
    :divided_by if b == 0 => return none
    :divided_by => a.checked_div(b)
  }

  :integer(exact else fail Inexact {})
}

// The only text that the tests put among numbers is 'abc'.
fn as_real(value: Value) -> F64 {
  match value {
    :integer(number) => F64(number)
    :real(number) => number
    :text(_) | :blob(_) => 0.0
  }
}

fn of_reals(a: F64, operator: Operator, b: F64) -> Value? {
  number = match operator {
    :plus => a + b
    :minus => a - b
    :times => a * b
    :divided_by if b == 0.0 => return none
    :divided_by => a / b
  }

  if number.is_nan() { none } else { :real(number) }
}

fn date_at(seconds: Int) -> Date? {
  try Date.of(1970, 1, 1)?.plus_days(seconds.floor_div(86_400))
}

pub fn period_of(period: Period, time: Value, offset: Int) -> Text? {
  day = match time {
    :integer(seconds) if date_at(seconds) is not none => try date_at(seconds + offset * 60)
    :text(text) => Date.parse(text) else try date_at((try text_time(text)) + offset * 60)
    else => return none
  }

  match period {
    :day => "{day}"
    :week => "{try day.plus_days(-(day.day_number() + 3).floor_mod(7))}"
    :month => "{day.year.zero_pad(4)}-{day.month.zero_pad(2)}"
    :year => day.year.zero_pad(4)
  }
}

// Every name is worked out, whatever the other terms come to. None is unknown.
pub fn Row.truth(self, condition: Condition) -> Bool? fails Inexact {
  match condition {
    :compare(name, comparison, value) => holds(try @value(name), comparison, value)
    :compare_columns(left, comparison, right) => {
      (a, b) = (@value(left), @value(right))
      holds(try a, comparison, try b)
    }
    :is_one_of(name, values) => {
      tested = @value(name)
      if values.is_empty() { false } else { values.has(try tested) }
    }
    :is_null(name) => @value(name) is none
    :negated(inner) => not try @truth(inner)
    :all_of(parts) | :any_of(parts) => {
      (truths, settling) = (parts.map(part => @truth(part)), condition is :any_of(_))
      if truths.has(settling) { settling } else if truths.has(none) { none } else { not settling }
    }
  }
}

// Numbers come before text.
fn holds(a: Value, comparison: Comparison, b: Value) -> Bool {
  (is_less, is_greater) = match (a, b) {
    (:text(x), :text(y)) => (x < y, x > y)
    (:text(_), _) => (false, true)
    (_, :text(_)) => (true, false)
    (:integer(x), :integer(y)) => (x < y, x > y)
    else => (as_real(a) < as_real(b), as_real(a) > as_real(b))
  }

  match comparison {
    :equal => not is_less and not is_greater
    :not_equal => is_less or is_greater
    :less => is_less
    :at_most => not is_greater
    :greater => is_greater
    :at_least => not is_less
  }
}
