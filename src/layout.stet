// How the parts of a statement are laid out as text.

import ./quote

pub fn trigger_body(steps: [Text]) -> Text {
  "BEGIN\n{steps.map(step => "  {step};\n").join("\n")}END"
}

// A branch of a CASE in a trigger, which undoes the statement that fired it.
pub fn refusal(condition: Str, message: Str) -> Text {
  "    WHEN {condition}\n      THEN RAISE(ABORT, {quote.text(message)})\n"
}

// Puts each item on a line of its own.
pub fn listed(items: [Text], margin: Str = "  ") -> Text {
  items.map(item => "{margin}{item}").join(",\n")
}

pub fn where_all(conditions: [Text], lead: Str = "\n  ") -> Text {
  if conditions.is_empty() { "" } else { "{lead}WHERE {conditions.join(" AND ")}" }
}
