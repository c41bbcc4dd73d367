// The SQL for the day, week, month or year of a time.

// `size` is how much of YYYY-MM-DD is kept. 0000-01-01 is a Saturday, and the week that it's in
// can't be written that way, so `first_day` is the first of that month that has a period.
pub table Period | size: Int | modifiers: Str             | first_day: Int {
  day            | 10        | ""                         | 1
  week           | 10        | ", '-6 days', 'weekday 1'" | 3
  month          | 7         | ""                         | 1
  year           | 4         | ""                         | 1
}

// The years 0000 to 9999, in Unix seconds.
const first_second = -62_167_219_200
const last_second = 253_402_300_799

// SQLite's functions read much that isn't a time, such as 'now', '12:30' and '2026-02-30', so they
// only see text that begins with a real date. The SQL is kept flat, since SQLite can't nest much.
pub fn Period.of(self, time: Str, offset_minutes: Int) -> Text {
  // A time has to be in range both before and after it's shifted.
  offset = offset_minutes * 60
  earliest = max(first_second, first_second + (@first_day - 1) * 86_400 - offset)
  in_range = "BETWEEN {earliest} AND {min(last_second, last_second - offset)}"

  // SQLite would round 23:59:59.9999 into the next day.
  rounded_down = "replace({time}, '.9', '.0')"
  date = "substr({time}, 1, 10)"
  has_clock = "{time} GLOB '*:*'"
  start = corrected(
    [
      "CASE WHEN typeof({time}) = 'integer' AND {time} {in_range}",
      "THEN date({time} + {offset}, 'unixepoch'{@modifiers})",
      "WHEN {corrected("date({date} || ' 00:00', '+0 days')")} IS NOT {date} THEN NULL",
      "WHEN strftime('%s', {rounded_down}) + 0 {in_range} AND {has_clock}",
      "THEN date({rounded_down}, '{offset_minutes} minutes'{@modifiers})",
      "WHEN {date} >= '0000-01-0{@first_day}' AND NOT {has_clock}",
      "THEN date({time}{@modifiers}) END",
    ].join("\n      ")
  )

  if @size == 10 { start } else { "substr({start}, 1, {@size})" }
}

// Of all the days in range, this is the one that SQLite 3.40 writes wrongly.
fn corrected(date: Str) -> Text { "replace({date}, '0300-02-29', '0300-03-01')" }
