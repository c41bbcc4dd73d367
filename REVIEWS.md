# Reviews

## 2027-01-09, of 88da3e2
I called `generate` from a program of my own, and ran its SQL on SQLite 3.40.1 with the pragma on. Below, `orders` has `id INTEGER PRIMARY KEY` unless it says otherwise.

### Bugs, worst first
**1. A smallest or largest value, or a group, is wrong in a column whose type doesn't settle its kind.**
- Input: `placed DATETIME`, described as `:text`, with no groups and `:max("placed")`. Insert the Unix seconds 999999999, and then 1773014400.
- Right: 1773014400, as `SELECT max(placed)` gives. README.md says that each total gives what its aggregate would, and that a DATETIME column may hold both seconds and text, whichever kind it's described as. It does say that the kind is trusted there, but it invites this description.
- Got: the text '999999999', with no error. The fill then stores the text '1773014400', and the check still reports the group, so nothing makes it pass (rule 6 in NOTES.md).

These go wrong too:
- `sku STRING`, described as `:text`, with '9' and then '10' inserted, both as text. The largest is '9', where SQLite's is 10.
- `placed DATE`, described as `:text` and grouped by, with '20260311' inserted. The count is right, but the check reports the group, even after a fill.
- `b` with no type, described as `:text` and grouped by, with 2 and '2' inserted. They make one group, though `:count_distinct("b")` counts two, and the ticket says that the two must agree. The fill then fails with "UNIQUE constraint failed".
- `m DECIMAL`, described as `:real`, with `:max("m")`. Insert 0.5 and 9007199254740995. The largest is 9007199254740996.0, and the check passes. Delete that row, and the largest stays, where it should be 0.5.

Describing the DATETIME column as `:integer` gave the right answers.

**2. A BEFORE trigger on the summary can spoil it, in a way that isn't listed.**
- Input: a summary `s` of `:sum("cents")` as `spent`, by customer, and `CREATE TRIGGER cap BEFORE UPDATE ON s WHEN NEW.spent > 1000 BEGIN SELECT RAISE(FAIL, 'over the limit'); END`. Insert orders by 'ann' of 900 and then 200.
- Right: the second order is undone, or the sum is 1100. Rule 1 in NOTES.md allows only the exceptions under "What can spoil a summary". Those cover an AFTER trigger that stops, and a BEFORE trigger on the summary that writes to the source, and this is neither.
- Got: the error, but both orders are kept, and the sum is 900. The check finds it. The same happens if the trigger only inserts into another table, which README.md expressly allows, and that breaks a constraint under `INSERT OR FAIL INTO orders`. `RAISE(ABORT)` is fine.

**3. The largest `rowid` makes each write slower than the last.**
- Input: `CREATE TABLE orders (c TEXT)`, with a column `rowid` described as `:integer` and `:row_id`, grouped by `c`, and `:max("rowid")` for each customer's latest order. Insert 40,000 rows for one customer.
- Right: a steady cost (rule 9 in NOTES.md), or else a failed install, since README.md says that it fails if the table lacks a totaled column.
- Got: it installs, and the totals are right, but the inserts take 91 s. With a declared `id` they take 0.3 s. One insert takes 1,171 of SQLite's steps at 100 rows, and 100,171 at 10,000.

### Gaps for the owner to decide
I tried each of these. All but the last are named in README.md or NOTES.md, and could still hurt a user.
- **A migration that rebuilds the source** (create, copy, drop, rename), as many tools do to alter a SQLite table, drops the triggers. Later writes succeed and the summary stands still. With a fresh look, the check and the fill then fail with "no such index". README.md says only that the definition is trusted not to change.
- **Some common times have no period:** 1773014400.25, milliseconds, '2026-03-09 10:00:00+00' and '2026-03-09T10:00:00+0530'. They all go in the NULL group, and the check passes. '20260311' in a DATETIME column goes in 1970-08-23.
- **A sum of reals takes text for a number.** '12,50', '$3' and '' add up to 12.0, and the check passes.
- **The install doesn't notice a key or an input that was left out of the description.** Leave out a unique column or the INTEGER PRIMARY KEY, and `UPDATE OR REPLACE` without the pragma gets past the guard: one row is counted as two. Leave out an input of a generated column, and a sum stays at 6 when it should be 10. The check finds these.
- **A sum of reals is slow in a large group.** 20,000 inserts took 8 s, and each one reads the whole group.
- **A filter for exactly 981.358587 misses a row** where a driver bound that number, and the check passes.
- **A BEFORE UPDATE trigger that changes its own row** left a group with no rows and a sum of -5. The owner has already accepted this one.
- **`uninstall` drops any table with the summary's name.** If the install fails because your own table has that name, and you run `uninstall` to clean up, your table is gone.

### What else I tried, and found right
- About 20,000 random histories, with each summary compared after each write with a model in Python. They had computed values, filters and counts of different values, over WITHOUT ROWID and wide tables, columns added with defaults, RTRIM, UTF-16, conflict clauses, upserts, `UPDATE … FROM` and `RETURNING`. Three went wrong, all with an upsert on a table whose INTEGER PRIMARY KEY is `ON CONFLICT REPLACE`. That's SQLite's fault: the same writes corrupt the table's indexes with no summary installed.
- The cost of deletes and of the check at two sizes, for about 5,000 random summaries, with and without an early `ANALYZE`.
- About 2,900 summaries with awkward names for tables, columns and totals.
- The deepest arithmetic, choices and filters that install: the writes, the check and the fill still run. So does a choice of 999 alternatives.
- Buyers per day over a million orders: 8 s to install, 7 s to check, and 4 s to update 100,000.
- A summary of a summary, a dump and restore, `VACUUM`, an attached database, and dropping a parent table that cascades.
