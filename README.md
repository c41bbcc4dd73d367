# summarytriggers
This package keeps a table of totals up to date in SQLite, so that you can read what each customer has spent without adding up their orders. You describe your table and the counts, sums and extremes that you want. It gives you the SQL for a summary table, and for the triggers that keep it right as rows are inserted, updated and deleted. You run that SQL with any driver or migration tool. It's tested on SQLite 3.40.

## An example
Add the package with `stet add DIR you/summarytriggers`, where DIR is this folder. This program prints a script that creates a table of orders, installs a summary of the paid ones, writes some orders and reads the totals.

```stet
import you/summarytriggers { Column, Source, Summary, Total, generate, script }

const customer_totals = Summary {
  name: "customer_totals",
  source: Source {
    name: "orders",
    columns: [
      Column { name: "id", kind: :integer, origin: :row_id },
      Column { name: "customer", kind: :text },
      Column { name: "status", kind: :text },
      Column { name: "cents", kind: :integer },
    ],
  },
  filter: :compare("status", :equal, :text("paid")),
  group_by: ["customer"],
  totals: [
    Total { name: "orders", aggregate: :count_rows },
    Total { name: "spent", aggregate: :sum("cents") },
    Total { name: "largest", aggregate: :max("cents") },
  ],
}

fn main() {
  Console.print(script([
    "PRAGMA recursive_triggers = ON",
    "CREATE TABLE orders (id INTEGER PRIMARY KEY, customer TEXT, status TEXT, cents INTEGER)",
  ]))

  Console.print(script(["BEGIN IMMEDIATE"] + generate(customer_totals).install() + ["COMMIT"]))
  Console.print(script([
    "INSERT INTO orders VALUES (1, 'Ann', 'paid', 900), (2, 'Ann', 'paid', 250)",
    "INSERT INTO orders VALUES (3, 'Bo', 'paid', 400), (4, 'Bo', 'paid', 700)",
    "UPDATE orders SET status = 'refunded' WHERE id = 4",
    "SELECT customer, orders, spent, largest FROM customer_totals ORDER BY customer",
  ]))
}
```

Save it as src/main.stet, and run `stet run src/main.stet | sqlite3 -bail`. It prints:

```
Ann|2|1150|900
Bo|1|400|400
```

Bo's refunded order has left his count and his sum, and his next largest order has taken its place. Leave off the pipe to read the SQL. demo/main.stet is a longer example, which runs in the same way.

**Run `PRAGMA recursive_triggers = ON` on every connection that writes to your table.** Without it, SQLite hides the rows that `REPLACE` deletes from all triggers, so a guard refuses inserts and changes to unique columns. The pragma also lets your own triggers fire themselves. If you can't have that, and nothing uses `REPLACE` on the table, set `guards_replace: false` in the Summary.

## Describing your table
Your table is called the *source*. Describe each column that the summary reads, and each that's unique.
- `kind` is what it holds: `:integer`, `:real`, `:text`, `:text_no_case` or `:blob`.
- Set `is_nullable: false` if it's NOT NULL, and `is_unique: true` if a key or a unique index reads it.
- `origin` is `:row_id` for an INTEGER PRIMARY KEY, or `:generated(["price", "quantity"])` for a generated column, whose inputs you have to describe too.
- If your table declares no id, you can describe `rowid`, `oid` or `_rowid_` with the origin `:row_id`. No index can hold a group or a computed value that reads one of those, so a tally then finds the extremes, and a sum of reals in such a group reads every row.

## Totals
Each total gives what the same aggregate would in a `GROUP BY`. NULLs form a group of their own, a sum of no values is NULL, and a group with no rows disappears. A total is either adjusted by a difference, or takes a *fresh look* at its group's values.

| Aggregate | How it's kept |
|-|-|
| `:count_rows`, `:count(column)` | It's adjusted. If you don't count the rows, a hidden `_rows` does. |
| `:count_distinct(column)` | It's adjusted when a value's first row comes or its last row goes. |
| `:sum(column)` of integers | It's adjusted. A nullable column that you don't count gets a hidden `_count_column`. |
| `:min(column)`, `:max(column)` | It takes a fresh look when the extreme is removed or beaten, which is one seek in an index. |
| `:sum(column)` of reals | It takes a fresh look at the whole group on every change, so rounding errors can't pile up. |

**A sum of reals is slow in a large group.** Loading 20,000 rows into one takes about 17 seconds, so keep money in integers, and install after a bulk load. It adds from the smallest value up, so it may give -3.55e-15 where your own query gives 0.0.

**Sums and arithmetic on reals take text such as 'abc' for 0.** Nothing is refused, and the check agrees, so keep text out of those columns with a CHECK or a STRICT table.

**A count of different values** works on any kind. NULL isn't a value, so a group with only NULLs counts 0, but empty text is one. Two values are the same if grouping would put them together, as it does 2 and 2.0, and 'ann' and 'Ann' in a `:text_no_case` column.

Each column that's counted this way gets a *tally*, a table such as `customer_totals__tally_status` that says how many rows have each value in each group. It takes a row and an index entry for each of those, and keeps a write to a few seeks. Don't write to it yourself.

## Reading the summary
**Groups and extremes are your values as they're stored,** whatever their described kind. In a DATETIME column 999999999 stays an integer, and with no type 2 and '2' are different. So those columns of the summary mostly have no type, and convert nothing: look up the group '90210' as text, and not as 90210. The exception is an `:integer` group, which shows a whole real such as 2.0 as 2.

Looking up a group takes one seek. So does joining on it, if the group comes first in the comparison, so that its collation is used. But in these two cases SQLite reads through the groups, unless you write a `+`:
- **You join from a numeric column to a group of text or blobs.** DATE counts as numeric, so join a DATE column to a group of days by `summary.day = +calendar.day`.
- **You join from a number to a `:real` group that has no type,** which needs `summary.rate = +other.rate`. A real group takes your column's type. It has none if your column has none, if it's a choice among columns, or if it is or comes after a group that's `:text_no_case` or is named `true` or `false`.

## Filters
A filter is built from `:compare(column, comparison, value)`, `:compare_columns(a, comparison, b)`, `:is_one_of(column, values)`, `:is_null(column)`, `:negated(filter)`, `:all_of(filters)` and `:any_of(filters)`, with SQL's rules for NULL. It's never a piece of SQL. The comparisons are `:equal`, `:not_equal`, `:less`, `:at_most`, `:greater` and `:at_least`, and a value is `:integer(1)`, `:real(0.5)`, `:text("a")` or `:blob([0])`.

**A long `:is_one_of` is cheap.** With 1,000 values a write takes two to four times as long as with one comparison. The time only grows in step with the list if a fresh look depends on it, and it tests a period or another large computed value. An `:any_of` always tries its terms one by one.

**A real means what its decimal would in your own SQL.** SQLite 3.40 reads about 1 in 4,000 numbers of six decimal places, such as 981.358587, one bit away from the same number bound by a driver. A bound value at the filter's boundary is then on the wrong side of it, and the check agrees with the filter.

## Computed values
A Summary's `computed` lists values that are worked out from each row. Each can be used wherever a column can, and in a later value. Your table gains no columns. For example, `Computed { name: "day", expression: :period(:day, :column("placed"), 0) }` lets you group by "day".

| Expression | What it gives |
|-|-|
| `:column(name)` | A column of the source, or an earlier computed value. |
| `:constant(value)` | A value, written as in a filter. |
| `:arithmetic(a, operator, b)` | `:plus`, `:minus`, `:times` or `:divided_by`. By their described kinds, two integers give an integer, and any other two numbers a real. An integer quotient rounds toward zero. A NULL, or a divisor of zero, gives NULL. |
| `:choice(condition, first, second)` | The first if the condition, which is any filter, is true. Otherwise the second, or NULL if that's `none`. Both are of one kind, but a text constant fits either kind of text. |
| `:period(period, time, offset)` | The time's `:day` ('2026-03-11'), `:week` (its Monday, '2026-03-09'), `:month` ('2026-03') or `:year` ('2026'), at an offset from UTC of -840 to 840 minutes. |

**A time** is an integer of Unix seconds, or text that begins with a real date as YYYY-MM-DD and that SQLite reads as a time. It's in UTC unless the text gives a zone. Anything else gives NULL, as does a time outside the years 0000 to 9999, before or after its offset. A date with no time of day isn't shifted, and there's no summer time.

**A time is read by what's stored,** whichever kind it's described as, so a DATETIME column may hold both seconds and text. Beware that a DATE column stores '20260311' as a number, which is then a day in 1970. Write '2026-03-11'.

A sum of a computed integer gets a hidden count only if some part of it can give NULL: a nullable column, a choice with no second value, or a divisor that could be zero.

## Limits on size
`generate` refuses a filter that's over 1000 deep, and a computed value of more than 1000 operations. Each `:arithmetic`, `:choice` and `:period` is one. An earlier value's operations count again each time that it's named, even in a condition, and those inside a period's time count ten times.

SQLite 3.40 fails the install with "parser stack overflow" if either is nested too deeply.
- **A filter** can be about 20 levels deep, or 12 if each has more than seven terms. With a list of three or more values inside it, count on 15 and 9. It shares that room with the values that it names.
- **A value,** counting the earlier values in it, has room for one of these, or a mix in proportion: 60 operations each in the next one's first number, 20 in its second number, 10 choices each in the next one's first value, 5 in its condition, or 3 periods. A choice that's another's second value takes no room, so there can be hundreds of alternatives.
- **Choices that test lists** have less room. There can be 9 in first values if their lists have 3 to 16 values, 7 with longer lists, and 3 if each is what the next one's longer list tests.

## The statements
`generate` returns these, or fails with a `Problem` if the description has a mistake. A mistake in a computed value is `:cannot_compute(name, flaw)`, or for its name `:unusable_name` or `:duplicate_name`.

| Name | What it does |
|-|-|
| `install()` | Gives the next six, in order. Run them in one transaction, and roll it back if one fails. |
| `refuse_mismatches` | Fails if your table contradicts the description. |
| `create_table` | Creates the summary: the groups, your totals, and then any hidden counts. The columns after a `:real` group may be added by `create_indexes`. |
| `create_indexes` | Indexes the summary's groups, and the source for each value that takes fresh looks. Keep those, or the other statements fail with "no such index". It also creates the tallies, and an empty index that guards the others against overwriting in place. |
| `fill` | Adds up the rows that are there now. To mend a summary and its tallies, run it again in one transaction. It fails first if a row can't be worked out. Then it deletes and inserts every group, which fires your triggers on the summary, and **deletes your own rows** that refer to a group with `ON DELETE CASCADE`. |
| `create_triggers` | Creates the insert, delete and update triggers. |
| `create_replace_guard` | Creates the guard that refuses a connection without the pragma. |
| `check` | Returns no rows if the summary is right, and otherwise the `stored` and `expected` rows that differ. A group whose tally is wrong gets an `expected` row that says so in its last column, even while its totals are right. |
| `uninstall` | Drops all that the install made. |
| `decisions` | Says of each total whether it's hidden, and whether it takes fresh looks. |

## What the install checks
The summary depends on the columns that it groups by, totals or filters on, on those that its used computed values read in any condition or branch, and on all that those are described as generated from. The install fails, with a message that names the column and says what's wrong, if one of them is:
- generated and not described so, or described as generated when it isn't
- declared as text, and described as `:integer` or `:real`
- declared as an integer or a real, and described as `:text` or `:text_no_case`

It fails too, and names the column, if a condition that the summary uses compares a column with text that the column would store as a number. A STRING or DATE column stores '90210' or '2026' that way, so the condition would never find it. That covers the filter and each used choice, a computed value that passes on the column or the text, and a `:year`. Declare the column as TEXT, or write '2026-01-01'.

A declared type is read by SQLite's rules for affinity, so VARCHAR(10) is text and BIGINT is an integer. The install also fails if the table lacks a column that's grouped by, totaled, filtered on or read by a used value, unless it's the rowid.

**The rest is trusted:**
- the kind, where the type doesn't settle it, as with DATE, DECIMAL, BOOLEAN, ANY, BLOB or no type
- `:blob`, the choice between `:integer` and `:real`, and the choice between `:text` and `:text_no_case`
- which columns a generated one is made from
- `is_nullable`, `is_unique`, and the choice between `:row_id` and `:plain`
- all that you say of a column that the summary doesn't depend on
- that the table's definition doesn't change after the install

A mistake there can make the summary wrong with no error, so run `check` in your own tests.

## Writes that are refused
Each write is checked for these faults, and an install or a fill fails over them too. A statement that's refused, for one of them or by the guard, is undone, and the rest of its transaction stands.
- A sum of integers would overflow, or be given something other than an integer or NULL.
- Integer arithmetic that the row needs would overflow, or be given such a value. Every row needs what the filter names. Only a row that passes the filter needs its groups and totals, and a choice needs only its condition and the value that it takes.
- The row passes the filter, and its `:integer` group holds text such as '2', which the summary would turn into a number. Only a column with no type, a BLOB or a STRICT table's ANY can hold such text. A known bug lets it through if the summary has both a filter and integer arithmetic, as NOTES.md describes.

SQLite also refuses some `UPDATE OR REPLACE` statements once a table has a summary, which NOTES.md lists.

**With `PRAGMA journal_mode = OFF`, a refused write isn't undone.** A refusal by the guard can then block every later insert, even with `recursive_triggers` on, until you uninstall and install again.

## What can spoil a summary
In these cases the triggers are told something untrue, or nothing, or are interrupted. The write succeeds and the summary is wrong, until you run `fill`. `check` finds it.
- **A BEFORE UPDATE or BEFORE DELETE trigger changes its own row,** itself or through other triggers, in a column that the summary reads. SQLite calls the result undefined, and reports the row's earlier values twice, so they're subtracted twice. Make the change in an AFTER trigger. A BEFORE trigger may change other rows, or columns that the summary doesn't read.
- **`UPDATE OR REPLACE` gives a row another row's id, and deleting that row changes the first,** by `ON DELETE SET NULL` or a trigger on any table. The cause is the same. Delete the other row in a statement of its own.
- **Another trigger stops without undoing the write,** by `RAISE(IGNORE)`, `RAISE(FAIL)`, or breaking a constraint under `OR FAIL`. SQLite keeps the row, and skips the triggers that haven't run. That covers BEFORE triggers too, on any table, such as the summary or one that a cascade reaches. `RAISE(ABORT)` is safe.
- **A trigger on the summary writes back to the source, and is a BEFORE trigger or runs without the pragma.** With the pragma on, an AFTER trigger on the summary may insert, update and delete in the source. Any trigger on the summary may write to other tables.
- **A value is overwritten in place,** by `sqlite3_blob_write`, which fires no triggers. If the summary takes fresh looks, SQLite refuses that for each column that they depend on: the groups, the filter's columns and the values looked at.

**The largest of a computed value stops all overwriting in place,** in any column of the source. So does any other fresh look at a computed value or in a computed group, and some at an undeclared rowid.

## Uninstalling
The uninstall only drops from the main database, and never from an attached one. It works after the source has been rebuilt or dropped, and does nothing if there's no summary.

**A table counts as the summary's if it has exactly the columns that the install gives it,** by name and in order, and none is a primary key, NOT NULL, generated or given a default. If a table with the name of the summary, its guard or a tally doesn't, the uninstall fails and names it, before it drops anything. So stop at the first error, as `sqlite3 -bail` does. The rule's limit is that a table of yours with just those plain columns can't be told apart, and is dropped. If you've added a column to the summary, drop that column first.

**Uninstall and install again:**
- to change a summary. Run the old description's `uninstall`.
- after rebuilding the source, as many migration tools do, or reinstalling a summary that is the source. Either drops the triggers, so writes succeed and the summary stands still.
- to correct a row that got in behind the triggers' back and can't be summed. Until you uninstall, it can't be updated or deleted, and the fill fails.
- after updating this package. Until then a summary keeps the tables, indexes and triggers of the version that installed it, with their faults.

## What's proved
The proofs are about the decisions that the SQL is written from. None is about the SQL itself, so none says that your totals stay right. They take your description of the table as true. That `generate` never panics is only tested.
- **A description with a mistake is refused.** Which `Problem` you get is only tested, and so is refusing a generated column whose inputs aren't all described. The mistakes are:
  - a name that's empty, reserved, used twice or holds a NUL
  - an unknown name in a group, a total, a condition or a computed value
  - a sum of text or blobs
  - a condition that compares different kinds or is over 1000 deep, or a constant that's a NaN or holds a NUL
  - a computed value that uses itself or a later value, or has parts of the wrong kind, an offset out of range, or more than 1000 operations
- **One with no mistake is accepted,** if the inputs of its generated columns are all described. SQLite may still refuse to install it.
- **You get each total that you asked for,** in order and never marked as hidden. A sum is adjusted by differences only if it's of integers. That `decisions` says which totals take fresh looks is only tested.
- **The rows are always counted,** and so are the values of each nullable integer column that's summed. A hidden count is added only if you haven't asked for that count yourself, and no other column is added.
- **A computed integer that can be NULL is treated as nullable,** so its sum never lacks a count. That's proved of the package's own form of your expression. Turning yours into that form is only tested, and so is leaving the count out when it can't be NULL.
- **A hidden count's name differs from every other column's** in the summary, even when case is ignored.
- **The summary reads exactly the columns that you group by, total or filter on.** For a computed value, those are the columns behind all of its conditions and branches. Each column keeps the kind, nullability and origin that you gave it, and a computed value has the kind that its parts give.
- **A column is watched under exactly the names by which an update can change it.** For a generated column, those are its inputs' names, however indirect. For an INTEGER PRIMARY KEY they include `rowid`, `oid` and `_rowid_`, unless a column has taken the name. The REPLACE guard watches the rowid and the columns that you describe as unique.
- **A smallest or largest value gets a fresh look exactly when a new value beats it or a removed value equals it.** Otherwise it's still right. That's proved for integers, one change at a time. Other kinds are only tested, and so are changes that another trigger puts out of order.
- **A count of different values counts each value that has a row once, and no other,** in whatever order rows are added and removed. That's proved of the rule for one group that starts empty. Leaving out NULLs, telling which values are the same, finding the group and the fill are only tested. It's also proved that each counted column has exactly one tally.
- **A quoted name or text reads back as itself,** and can't end its quotes early.

## What's only tested
The SQL itself is only tested, on a real SQLite by way of Python. The tests show that it follows those decisions and quotes all that it should, that the totals stay right, that the check finds wrong ones, that mismatches and inexact writes are refused, and that the uninstall drops only its own tables.
- Random summaries are compared with a plain `GROUP BY` after every write of a random history. The histories have upserts, `REPLACE`, connections without the pragma, generated columns, unique indexes, foreign keys, other collations, and triggers of your own on the source and on the summary.
- Computed values are compared with a model that uses no SQL, and periods with Stet's own calendar. Groups and extremes are tried with random types, kinds and values, and lists are compared with `IN` in each of SQLite's encodings.
- A write's cost is counted in SQLite's steps. It doesn't grow with the rows or the groups, whenever `ANALYZE` was last run, except for a sum of reals. The times on this page were only measured by hand.
- In each case under "What can spoil a summary", the summary goes wrong, the check finds it, and the fill mends it.
