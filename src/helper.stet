// The names of the indexes, triggers and other tables that belong to a summary. Each begins with
// the summary's own name.

import ./quote

// This one is quoted.
pub fn name(summary: Str, role: Str) -> Text { quote.name(unquoted(summary, role)) }

// These two aren't, since they're also compared with the names of the caller's tables.

pub fn guard_table(summary: Str) -> Text { unquoted(summary, "guard") }

pub fn tally_table(summary: Str, column: Str) -> Text { unquoted(summary, "tally_{column}") }

fn unquoted(summary: Str, role: Str) -> Text { "{summary}__{role}" }
