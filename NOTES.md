# Notes

## Open questions about the spec
- **Must rule 1 hold when SQLite misreports a write?** Today it doesn't, in the three cases that README.md lists under "What can spoil a summary". The likeliest is a BEFORE UPDATE or BEFORE DELETE trigger that changes its own row, whose result SQLite calls undefined. To refuse that, every update and delete would have to record its row in a table and look it up again, and the description would have to name a key. That would slow all writes, so it's left to the check.
- **Which database?** SPEC.md names none, and triggers aren't portable. The package writes SQLite's SQL. Postgres would need other triggers, and locks around each recalculation.
- **What is a filter?** It's a tree of conditions, and not a piece of SQL, so that the package knows exactly which columns it reads.
- **Is a sum of real numbers adjusted by a difference?** No. Rounding errors would pile up, so it's added up afresh on each change, which takes time in proportion to the group.

## Rules that must always hold
1. After any insert, update or delete, my summary says what adding up the source from scratch would say. A write that can't be summed exactly is refused. The only exceptions are the writes that SQLite misreports, in the first question above, and rule 6 holds for those too.
2. A row is counted in its own group and no other, and a group with no rows isn't in my summary.
3. When a group's smallest or largest value goes, the next one takes its place.
4. An update runs the update trigger if it sets a column that the summary depends on, and not otherwise.
5. I get every total that I asked for, and a hidden count only where the upkeep needs one.
6. The check returns nothing if my summary is right, and something if it's wrong.
7. No name or value that I pass in can be run as SQL.

## Other rules that a user would notice
- A description has to spell a column's name the same way each time. Two names that differ only in ASCII case are refused, as SQLite would confuse them.
- A summary can't be named `new`, `old` or `sqlite`, or begin with `sqlite_`. Its triggers, indexes and guard table are named `NAME__…`, so its source can't be named `NAME__guard`.
- A hidden count's name begins with more underscores than any of the caller's names in the summary does.
- With no grouping columns, the summary has one row, or none when no row passes the filter.
- If a summary reads no column that can be set, it has no update trigger. An update that leaves the values as they were doesn't write to the summary.
- The REPLACE guard has an update trigger of its own, which runs before an update of a unique column or the rowid. It never writes to the summary.
- A `text_no_case` group keeps the spelling that it was opened with, even after that row has gone.
- A filter can compare numbers with numbers, text with text and blobs with blobs. Two text columns are compared by the first one's kind. A NaN, or text that holds a NUL, is refused.
- A real number in a filter is written in decimal, and means what it would in your own SQL. SQLite 3.40 reads a few, such as 981.358587, one bit away from the same number bound by a driver, so `:equal` misses those rows.
- A filter that's nested too deeply for the SQLite in use fails when it's installed, and one that's over 1000 deep is refused at once.
- A sum of integers has to fit in 64 bits after each row that's added or removed, and so do the partial sums in the fill and the check, or the statement fails.
- The check compares sums of real numbers exactly. A newer SQLite may round them differently, and the fill then mends them.
- `UPDATE OR REPLACE` fails with "constraint failed" if it replaces a row by a unique index, and that deletion changes the source again, as a cascade does. SQLite refuses that on any table with a delete trigger.
