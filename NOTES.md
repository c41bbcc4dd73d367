# Notes

## Open questions about the spec
- **Which database?** SPEC.md names none, and triggers aren't portable. The package writes SQLite's SQL. Postgres would need other triggers, and locks around each recalculation.
- **What is a filter?** It's a tree of conditions, and not a piece of SQL, so that the package knows exactly which columns it reads.
- **Is a sum of real numbers adjusted by a difference?** No. Rounding errors would pile up, so it's added up afresh on each change, which takes time in proportion to the group.

## Rules that must always hold
1. After any insert, update or delete, my summary says what adding up the source from scratch would say. A write that can't be summed exactly is refused.
2. A row is counted in its own group and no other, and a group with no rows isn't in my summary.
3. When a group's smallest or largest value goes, the next one takes its place.
4. An update runs the update trigger if it sets a column that the summary depends on, and not otherwise.
5. I get every total that I asked for, and a hidden count only where the upkeep needs one.
6. The check returns nothing if my summary is right, and something if it's wrong.
7. No name or value that I pass in can be run as SQL.
