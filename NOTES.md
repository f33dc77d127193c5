# Notes

## Open questions
- SPEC.md says that functions are "passed in whenever they're needed". That's taken to mean the functions that group, add and remove, which are passed each time totals are read. A dimension's key is given once and kept, so that adding a record doesn't need every dimension's key again.
- SPEC.md doesn't say what happens to a group that has no records left. It disappears, as it would in a recount, and asking for its total gives the starting value.
- SPEC.md asks for ordered keys, but a float key can be NaN. Such a record is kept, sorts after all others, and passes no filter on that dimension but `:all`.

## What must always hold
1. A chart's totals match a recount of the records that pass every other dimension's filter. Its own filter never changes them.
2. It doesn't matter in which order I filter different dimensions.
3. If I move a boundary and move it back, I get the totals that I had.
4. Moving a boundary revisits only the records that cross it, after a binary search.
5. A record counts from when it's added until it's removed, and the id of a removed record never finds another.

Rules 1 to 3 assume that removing exactly undoes adding, and that additions can be reordered.

## Other rules
- A range whose ends are the wrong way round passes nothing, and so does a bound that's NaN. Neither is an error.
- Records can't be edited. To change one, remove it and add the new one, which gets a new id.
- A dimension can't be removed. Filtering it by `:all` takes away its effect.
- A removed record stays in memory for a while, since totals may still have to subtract it. There are never more of those than of current records.
- A crossfilter reuses the room of removed records, but never gives it back. A recount, `selected` and `remove_where` take time for the most records that it has ever held.
