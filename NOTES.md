# Notes

## Open questions about the spec
- Should a group that's described as an integer refuse a whole real, such as 2.0? Its INTEGER type, which keeps a join quick, shows that as 2. The ticket only has it refuse text, and a refusal would stop a REAL column that's described as an integer from holding any whole number. So it's accepted.
- Is a slower join acceptable on the few real groups that README.md says have no type? No type that can be given to them keeps both 2.0 and 9007199254740993, and keeping the values came first.

## Rules that must always hold
1. After any insert, update or delete, my summary says what working out each row and adding up from scratch would say. With `recursive_triggers` on, that holds whatever an AFTER trigger on the summary inserts, updates or deletes in the source. A write that can't be summed exactly is refused. The only exceptions are those under "What can spoil a summary" in README.md, and rule 6 holds for those too. The owner has accepted those, and no others may be added.
2. A row is counted in its own group and no other, and a group with no rows isn't in my summary.
3. When a group's smallest or largest value goes, the next one takes its place.
4. An update runs the update trigger if it sets a column that the summary depends on, and not otherwise. That includes each column that a used computed value reads, in any condition or branch. An unused value adds nothing.
5. I get every total that I asked for, and a hidden count only where the upkeep needs one. A sum of a computed integer needs one only if some part of it can give NULL.
6. The check returns nothing if my summary is right, and something if it's wrong.
7. No name, value or constant that I pass in can be run as SQL.
8. The install fails if my table contradicts my description, or a condition in it, in a way that README.md lists under "What the install checks", and never for a description that matches. Checking that changes no row of the source, needs none of its other triggers, and adds nothing to a write.
9. A write's cost doesn't grow with the number of groups or rows, whenever `ANALYZE` was last run, except for a sum of real numbers. That reads only its own group, unless a group reads an undeclared rowid. My statistics are left alone.
10. A computed value depends on its row alone, and never on the clock or the machine's time zone. My table gains no columns.
11. If integer arithmetic that a row needs would overflow, or is given something other than an integer or NULL, the write is refused, and so is an install or a fill over that row. Every row needs what the filter names. Only a row that passes the filter needs its groups and totals, and a choice needs only its condition and the value that it takes.
12. In a count of different values, a buyer counts once in each group where they have a row that passes the filter, and in no other. NULL isn't a buyer, and two are the same if grouping by that column would put them together.
13. A summary with no count of different values gets no table, statement or refusal for the sake of one.
14. My groups, and smallest and largest values, come back as they're stored, whatever their described kind, and a fill leaves the summary right and the database sound. Text that an integer group can't keep is refused.
15. The uninstall never drops a table that it can tell is mine, or anything in an attached database. It removes a summary that an earlier version installed.
16. A write with a list of 1,000 values takes at most about five times as long as with one comparison.

## Other rules that a user would notice
- The package writes SQL for SQLite alone.
- A filter or a computed value is a tree, and never a piece of SQL, so that the package knows exactly which columns it reads.
- A sum of real numbers is added up afresh on each change, and never adjusted by a difference. Loading 20,000 rows into one group takes about 17 seconds, so install the summary after a bulk load.
- A real in a filter means what its decimal would in your own SQL, within the limit that README.md gives.
- A description has to spell a column's name the same way each time. Two names that differ only in ASCII case are refused, as SQLite would confuse them.
- A summary can't be named `new`, `old` or `sqlite`, or begin with `sqlite_`. Its triggers, indexes and other tables are named `NAME__…`, so its source can't be named `NAME__guard`, or `NAME__tally_COLUMN` if it counts that column's different values.
- The install reports one mismatch at a time.
- The install, the fill and the uninstall work through a TEMP view named `NAME__each_row_of_SOURCE`, which a failure leaves on the connection until it's rolled back or run again.
- A hidden count's name begins with more underscores than any of the caller's names in the summary does.
- With no grouping columns, the summary has one row, or none when no row passes the filter.
- If a summary reads no column that can be set, it has no update trigger. An update that leaves the values as they were doesn't write to the summary, and nor does one that only changes what a computed value is worked out from, and not the value.
- The REPLACE guard has an update trigger of its own, which runs before an update of a unique column or the rowid. It never writes to the summary.
- A `text_no_case` group keeps the spelling that it was opened with, even after that row has gone. So does a group that has had both 2 and 2.0.
- A filter can compare numbers with numbers, text with text and blobs with blobs. Two text columns are compared by the first one's kind. A NaN, or text that holds a NUL, is refused.
- A filter that's nested too deeply for SQLite 3.40 fails when it's installed, as README.md says. One that's over 1000 deep is refused at once.
- A sum of integers has to fit in 64 bits after each row that's added or removed, and so do the partial sums in the fill and the check, or the statement fails.
- The check compares sums of real numbers exactly. A newer SQLite may round them differently, and the fill then mends them.
- An `UPDATE OR REPLACE` that replaces a row by a unique index fails with "constraint failed" if that deletion changes the source again, as a cascade does. It can fail with "UNIQUE constraint failed" if it also sets a column of another unique index, and leaves the row's entry there as it was. SQLite 3.40 does both on any table with a delete trigger.
- The triggers, the fill and the check name the package's indexes. If one is dropped, the statements that need it fail with "no such index".
- If a summary has columns named `rowid`, `oid` and `_rowid_`, all three, its triggers can only hint at the index on its groups. SQLite 3.40 takes the hint, but doesn't have to.
- A trigger on the summary sees a new group inserted with its first row already counted. It sees an update of the source as a removal and then an addition, and an emptied group as updated to zero and then deleted.
- If another trigger changes a row before the summary has heard of it, a trigger on the summary can see that row's group opened with a count below zero, closed, and opened again.
- A mistake in a computed value is refused even if nothing uses the value. A total may have a computed value's name, as it may a column's.
- A condition needs every value that it names, even where its other terms settle it. Arithmetic needs both of its numbers, even if one is NULL.
- A value that can only give text constants fits either kind of text in a choice, as a constant does. Anywhere else it's `:text`, and so is a period.
- A fraction of a second is dropped, so 23:59:59.9999 is still in its day. 24:00 is in the next.
- If a row that can't be worked out gets into the source behind the triggers' back, the check returns an `expected` row that says so in its last column.
- The week of 0000-01-01 and 0000-01-02 is NULL, since its Monday can't be written as YYYY-MM-DD.
- Different values are told apart as they're stored, as `GROUP BY` does. In a column with no type, 2 and 2.0 are one value, and 2 and '2' are two.
- The tally behind a count of different values is part of the summary, as a hidden count is. If it's wrong, the check returns an `expected` row for the group that says so in its last column, even while the totals are still right.
- A column that a fresh look's filter reads can't be overwritten in place, even if the filter only asks whether it's NULL.
- The check and the fill work on a summary that an earlier version installed, unless a tally now finds one of its extremes. They then fail with "no such table" until it's installed again.
