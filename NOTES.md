# Notes

## Open questions about the spec
- May the SQL change, to mend a fault that breaks rules 1 to 3? An integer group's text isn't refused if the summary has a filter, and a group or a total needs integer arithmetic that the filter doesn't name. For example, filter on `cents > 0`, sum `cents` times 2, group by a `shop` of no type that's described as an integer, and insert the shop '2'. It's counted under 2. The check finds that, but the fill can't mend it. The fault is older than the tidying that found it, which had to leave the SQL as it was. Swapping the two lists of branches in `fault.first_fault` would mend it.

## Rules that must always hold
1. After any insert, update or delete, my summary says what working out each row and adding up from scratch would say. So a row is counted in its own group and no other, an emptied group is gone, the next value takes the place of an extreme that goes, and a count of different values counts each once. Groups and extremes come back as they're stored, whatever their described kind, except that an integer group shows 2.0 as 2. With `recursive_triggers` on, all of that holds whatever an AFTER trigger on the summary inserts, updates or deletes in the source. The only exceptions are those under "What can spoil a summary" in README.md. The owner has accepted those, and no others may be added.
2. What can't be kept exactly is refused, in a write, an install or a fill. That's a sum of integers, or integer arithmetic that a row needs, which would overflow or is given something other than an integer or NULL, and text that an integer group can't keep.
3. The check returns nothing if my summary is right, and something if it's wrong, even in the exceptions to rule 1. A fill leaves the summary right and the database sound.
4. An update runs the update trigger if it sets a column that the summary depends on, and not otherwise. That includes each column that a used computed value reads, in any condition or branch. An unused value adds nothing.
5. I get every total that I asked for, and a hidden count only where the upkeep needs one.
6. No name, value or constant that I pass in can be run as SQL.
7. The install fails if my table contradicts my description, or a condition in it, in a way that README.md lists under "What the install checks", and never for a description that matches. Checking that changes no row of the source, needs none of its other triggers, and adds nothing to a write.
8. A write's cost doesn't grow with the number of groups or rows, whenever `ANALYZE` was last run, and my statistics are left alone. The exception is a sum of real numbers, which reads only its own group, unless a group reads an undeclared rowid. With a list of 1,000 values, a write takes at most about five times as long as with one comparison.
9. A computed value depends on its row alone, and never on the clock or the machine's time zone. My table gains no columns.
10. The uninstall never drops a table that it can tell is mine, or anything in an attached database. It removes a summary that an earlier version installed.

## Other rules that a user would notice
- A description has to spell a column's name the same way each time. Two names that differ only in ASCII case count as one name that's used twice.
- A summary can't be named `new`, `old` or `sqlite`, or begin with `sqlite_`. Its triggers, indexes and other tables are named `NAME__…`, so its source can't be named `NAME__guard`, or `NAME__tally_COLUMN` if it counts that column's different values.
- The install reports one mismatch at a time.
- The install, the fill and the uninstall work through a TEMP view named `NAME__each_row_of_SOURCE`, which a failure leaves on the connection until it's rolled back or run again.
- A hidden count's name begins with more underscores than any of the caller's names in the summary does.
- With no grouping columns, the summary has one row, or none when no row passes the filter.
- If a summary reads no column that can be set, it has no update trigger. An update that leaves the values as they were doesn't write to the summary, and nor does one that only changes what a computed value is worked out from, and not the value.
- The REPLACE guard has an update trigger of its own, which runs before an update of a unique column or the rowid. It never writes to the summary.
- A `text_no_case` group keeps the spelling that it was opened with, even after that row has gone. So does a group that has had both 2 and 2.0.
- A filter can compare numbers with numbers, text with text and blobs with blobs. Two text columns are compared by the first one's kind.
- A sum of integers has to fit in 64 bits after each row that's added or removed, and so do the partial sums in the fill and the check, or the statement fails.
- The check compares sums of real numbers exactly. A newer SQLite may round them differently, and the fill then mends them.
- An `UPDATE OR REPLACE` that replaces a row by a unique index fails with "constraint failed" if that deletion changes the source again, as a cascade does. It can fail with "UNIQUE constraint failed" if it also sets a column of another unique index, and leaves the row's entry there as it was. SQLite 3.40 does both on any table with a delete trigger.
- If a summary has columns named `rowid`, `oid` and `_rowid_`, all three, its triggers can only hint at the index on its groups. SQLite 3.40 takes the hint, but doesn't have to.
- A trigger on the summary sees a new group inserted with its first row already counted. It sees an update of the source as a removal and then an addition, and an emptied group as updated to zero and then deleted.
- If another trigger changes a row before the summary has heard of it, a trigger on the summary can see that row's group opened with a count below zero, closed, and opened again.
- A mistake in a computed value is refused even if nothing uses the value. A total may have a computed value's name, as it may a column's.
- A condition needs every value that it names, even where its other terms settle it. Arithmetic needs both of its numbers, even if one is NULL.
- A value that can only give text constants fits either kind of text in a choice, as a constant does. Anywhere else it's `:text`, and so is a period.
- A fraction of a second is dropped, so 23:59:59.9999 is still in its day. 24:00 is in the next.
- If a row that can't be worked out gets into the source behind the triggers' back, the check returns an `expected` row that says so in its last column.
- The week of 0000-01-01 and 0000-01-02 is NULL, since its Monday can't be written as YYYY-MM-DD.
- A column that a fresh look's filter reads can't be overwritten in place, even if the filter only asks whether it's NULL.
- The check and the fill work on a summary that an earlier version installed, unless a tally now finds one of its extremes. They then fail with "no such table" until it's installed again.
