# Reviews

## 2027-01-09, of 88da3e2
I called `generate` from a program of my own, and ran its SQL on SQLite 3.40.1 with the pragma on. Below, `orders` has `id INTEGER PRIMARY KEY` unless it says otherwise.

### Bugs, worst first
**1. A smallest or largest value, or a group, is wrong in a column whose type doesn't settle its kind.**
- Input: `placed DATETIME`, described as `:text`, with no groups and `:max("placed")`. Insert the Unix seconds 999999999, and then 1773014400.
- Right: 1773014400, as `SELECT max(placed)` gives. README.md says that each total gives what its aggregate would, and that a DATETIME column may hold both seconds and text, whichever kind it's described as. It does say that the kind is trusted there, but it invites this description.
- Got: the text '999999999', with no error. The fill then stores the text '1773014400', and the check still reports the group, so nothing makes it pass (rule 6 in NOTES.md).

These go wrong too:
- `sku STRING`, described as `:text`, with '9' and then '10' inserted, both as text. The largest is '9', where SQLite's is 10.
- `placed DATE`, described as `:text` and grouped by, with '20260311' inserted. The count is right, but the check reports the group, even after a fill.
- `b` with no type, described as `:text` and grouped by, with 2 and '2' inserted. They make one group, though `:count_distinct("b")` counts two, and the ticket says that the two must agree. The fill then fails with "UNIQUE constraint failed".
- `m DECIMAL`, described as `:real`, with `:max("m")`. Insert 0.5 and 9007199254740995. The largest is 9007199254740996.0, and the check passes. Delete that row, and the largest stays, where it should be 0.5.

Describing the DATETIME column as `:integer` gave the right answers.

**2. A BEFORE trigger on the summary can spoil it, in a way that isn't listed.**
- Input: a summary `s` of `:sum("cents")` as `spent`, by customer, and `CREATE TRIGGER cap BEFORE UPDATE ON s WHEN NEW.spent > 1000 BEGIN SELECT RAISE(FAIL, 'over the limit'); END`. Insert orders by 'ann' of 900 and then 200.
- Right: the second order is undone, or the sum is 1100. Rule 1 in NOTES.md allows only the exceptions under "What can spoil a summary". Those cover an AFTER trigger that stops, and a BEFORE trigger on the summary that writes to the source, and this is neither.
- Got: the error, but both orders are kept, and the sum is 900. The check finds it. The same happens if the trigger only inserts into another table, which README.md expressly allows, and that breaks a constraint under `INSERT OR FAIL INTO orders`. `RAISE(ABORT)` is fine.

**3. The largest `rowid` makes each write slower than the last.**
- Input: `CREATE TABLE orders (c TEXT)`, with a column `rowid` described as `:integer` and `:row_id`, grouped by `c`, and `:max("rowid")` for each customer's latest order. Insert 40,000 rows for one customer.
- Right: a steady cost (rule 9 in NOTES.md), or else a failed install, since README.md says that it fails if the table lacks a totaled column.
- Got: it installs, and the totals are right, but the inserts take 91 s. With a declared `id` they take 0.3 s. One insert takes 1,171 of SQLite's steps at 100 rows, and 100,171 at 10,000.

### Gaps for the owner to decide
I tried each of these. All but the last are named in README.md or NOTES.md, and could still hurt a user.
- **A migration that rebuilds the source** (create, copy, drop, rename), as many tools do to alter a SQLite table, drops the triggers. Later writes succeed and the summary stands still. With a fresh look, the check and the fill then fail with "no such index". README.md says only that the definition is trusted not to change.
- **Some common times have no period:** 1773014400.25, milliseconds, '2026-03-09 10:00:00+00' and '2026-03-09T10:00:00+0530'. They all go in the NULL group, and the check passes. '20260311' in a DATETIME column goes in 1970-08-23.
- **A sum of reals takes text for a number.** '12,50', '$3' and '' add up to 12.0, and the check passes.
- **The install doesn't notice a key or an input that was left out of the description.** Leave out a unique column or the INTEGER PRIMARY KEY, and `UPDATE OR REPLACE` without the pragma gets past the guard: one row is counted as two. Leave out an input of a generated column, and a sum stays at 6 when it should be 10. The check finds these.
- **A sum of reals is slow in a large group.** 20,000 inserts took 8 s, and each one reads the whole group.
- **A filter for exactly 981.358587 misses a row** where a driver bound that number, and the check passes.
- **A BEFORE UPDATE trigger that changes its own row** left a group with no rows and a sum of -5. The owner has already accepted this one.
- **`uninstall` drops any table with the summary's name.** If the install fails because your own table has that name, and you run `uninstall` to clean up, your table is gone.

### What else I tried, and found right
- About 20,000 random histories, with each summary compared after each write with a model in Python. They had computed values, filters and counts of different values, over WITHOUT ROWID and wide tables, columns added with defaults, RTRIM, UTF-16, conflict clauses, upserts, `UPDATE … FROM` and `RETURNING`. Three went wrong, all with an upsert on a table whose INTEGER PRIMARY KEY is `ON CONFLICT REPLACE`. That's SQLite's fault: the same writes corrupt the table's indexes with no summary installed.
- The cost of deletes and of the check at two sizes, for about 5,000 random summaries, with and without an early `ANALYZE`.
- About 2,900 summaries with awkward names for tables, columns and totals.
- The deepest arithmetic, choices and filters that install: the writes, the check and the fill still run. So does a choice of 999 alternatives.
- Buyers per day over a million orders: 8 s to install, 7 s to check, and 4 s to update 100,000.
- A summary of a summary, a dump and restore, `VACUUM`, an attached database, and dropping a parent table that cascades.

## 2027-01-09, of 220689b
A second review of the same code, so the bugs above still stand. I looked at recovering from a spoiled summary, at long filters, and at what a summary does to the rest of its database. The setup is as above.

### Bugs, worst first
**1. After a value is overwritten in place, the fill leaves a sum of reals wrong, and the check then passes.**
- Input: `:sum("kg")` of a REAL column, with no groups and a filter on `status` being 'paid'. Insert (1, 'paid', 1.0) and (2, 'open', 20.0). Overwrite order 2's status with 'paid' by `sqlite3_blob_write`, which is `blobopen` in Python. Run the fill.
- Right: 21.0. README.md lists this write, and says that the summary is wrong "until you run `fill`", and that the check finds it. Rule 1 in NOTES.md says that rule 6 holds for it too.
- Got: the check finds it at first. But the fill stores 1.0, and the check then returns nothing. Deleting order 2 fails with "database disk image is malformed".

Overwriting 'paid' with 'open' leaves 21.0 where 1.0 is right, and the check passes there too. With `:max("cents")` the fill is right, but the delete fails in the same way. A sum of integers is fine. `REINDEX` and another fill gave 21.0.

**2. A long list in a filter makes every write about a hundred times slower.**
- Input: `:count_rows` and `:sum("cents")` by customer, with the filter `:is_one_of("sku", …)` of 1,000 texts, 'SKU-0' to 'SKU-999'. Insert 100,000 orders in one statement, half of them with a listed sku. Then run `UPDATE orders SET cents = cents + 1`.
- Right: a few seconds. With one comparison as the filter, the two take 0.8 s and 0.5 s. The fill applies the same list to the same rows in 0.03 s. Nothing warns of this cost.
- Got: the right totals, after 69 s and 119 s. Even an order that the filter leaves out takes 9,121 of SQLite's steps. With 5,000 texts, a largest value and a count of different values, an insert takes 20 ms and an update 36 ms.

Lists in a choice are slow too: an insert takes 7 ms when the group is a choice of 250 alternatives, each a list of five numbers.

**3. A row that can't be summed, once it's in the source, can't be deleted or corrected, and the fill fails.**
- Input: `:sum("cents")` by customer, and then `CREATE TRIGGER skip AFTER INSERT ON orders WHEN NEW.customer = 'import' BEGIN SELECT RAISE(IGNORE); END`. Insert an order by 'import' of 12.5. Drop that trigger, and set the order's cents to 1250, or delete it.
- Right: the row can be put right, and the fill then mends the summary. README.md lists this case as wrong only "until you run `fill`". Neither write would leave anything that can't be summed.
- Got: the check finds it. But the update, the delete, a `REPLACE` and the fill all fail with "can't sum a value of cents that isn't an integer". The way out that I found is to uninstall, correct the row and install again.

**4. A BEFORE trigger on a child table can spoil the summary, in a way that isn't listed.** It's akin to bug 2 of the last review, but there's no trigger of the user's on the summary or the source.
- Input: `:sum("cents")` by customer, with orders by 'ann' of 900 and 200. Foreign keys are on, and `items` refers to `orders` with `ON DELETE CASCADE DEFERRABLE INITIALLY DEFERRED`. A BEFORE DELETE trigger on `items` runs `RAISE(FAIL, 'shipped')` for a shipped item, and the first order has one. In one transaction, delete that order, and get the error. Mark the item as not shipped, delete it, delete the order again, and commit.
- Right: 200. Of triggers that stop, rule 1 in NOTES.md excepts only an AFTER trigger.
- Got: one order is left, and the sum is 1100. The check finds it. A key that isn't deferred is fine, and so is `RAISE(ABORT)`.

### Gaps for the owner to decide
I tried each of these.
- **A sum of reals can differ from `GROUP BY`'s, even where that's exact.** Insert 19.99, -19.99, 5.01, -5.01, 0.1 and -0.1, as charges and their refunds. SQLite's sum is 0.0, the summary's is -3.55e-15, and the check passes. README.md says that each total gives what its aggregate would, and that rounding errors can't pile up.
- **A filter can silently match nothing in a column whose type doesn't settle its kind.** Describe `zip STRING` as `:text`, filter on its being '90210', and insert '90210'. `WHERE zip = '90210'` finds the row, but the summary is empty, and the check passes. Whoever mends bug 1 of the last review should try this too.
- **Changing a summary as README.md says stops any summary of it.** After the lower one's `uninstall` and a new install, writes succeed and the upper one stands still. Its check finds it.
- **`uninstall` reaches into an attached database.** If an attached archive has a summary of that name and the main database has none, the archive's is dropped. If the main one has it with `guards_replace: false`, the archive loses its guard.
- **The fill deletes your own rows** that refer to the summary's groups with `ON DELETE CASCADE`, even if the summary was right. README.md mentions only that it fires your triggers.
- **With `PRAGMA journal_mode = OFF`, one refusal can block every later insert.** Inside a transaction, and without `recursive_triggers`, an insert is refused but its row stays. Inserts are then refused on a new connection that has the pragma on, even after a fill. SQLite doesn't promise to undo anything in that mode, but people use it for bulk loads, and README.md says that a refused statement is undone.
- **The largest of a computed value stops `sqlite3_blob_write` on a column that the summary doesn't read,** with "cannot open indexed column for writing". The largest of a plain column doesn't.

### What else I tried, and found right
- About 23,000 random histories, compared with a `GROUP BY`, and with the same writes on a database with no summary. They had STRICT tables, chains of generated columns, composite and descending keys, foreign keys in a cycle, savepoints, and triggers on the summary that write to FTS5. Twenty went wrong, each at an `UPDATE OR REPLACE` of the id on a table whose foreign keys lead back to it, which README.md lists. The check found the six that I looked at.
- About 8,000 more, with triggers that change their own row first or stop early. The check found every wrong summary, and the fill mended it.
- Thirteen pragmas, such as `trusted_schema = OFF` and `reverse_unordered_selects`. Renaming, adding and dropping columns that the summary doesn't read, and renaming another table.
- The cost of a write after an `ANALYZE` of skewed rows, many ties or only NULLs.
- Wide summaries: 490 sums of nullable values work, and 497 fail at the install. A chain of 999 additions takes 7 s to generate.
- The largest and smallest reals in a filter, and README.md's three examples in a new project that adds the package.
