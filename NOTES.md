# Notes

## Open questions
- Should every mix-up of crossfilters be caught with no help from the caller? Two that have had the same calls with different records can only be told apart by a random number, and using Random would make every importer grant it, and rule out changing a crossfilter in pure code. So the package uses no port, and such a pair can still give a wrong answer in silence unless one has been given a tag by `distinguish`.
- Which matters more when a large table is bound to a key: SPEC.md's cost of a move, or noticing a mix-up? Each call that's given a dimension, or its totals, compares the key's bound arguments with the crossfilter's own, which takes time in proportion to their size. Trusting the history would take constant time, but then one crossfilter's `price_in(_, :usd)` could pass for another's `price_in(_, :eur)`, and filter it wrongly in silence. So they're compared.
- SPEC.md says that functions are "passed in whenever they're needed". That's taken to mean the functions that group, add and remove, which are passed each time totals are read. A dimension's key is given once and kept, so that adding a record doesn't need every dimension's key again.
- SPEC.md doesn't say what happens to a group that has no records left. It disappears, as it would in a recount, and asking for its total gives the starting value.
- SPEC.md asks for ordered keys, but a float key can be NaN. Such a record is kept, sorts after all others, and passes no filter on that dimension but `:all`.
- SPEC.md says that dimensions stay sorted, and that each record keeps a mask of the filters it fails. Each dimension has one sorted order, but up to 1 in 256 records may be waiting to go in, which they do before any move, and about 1 in 64 may have been removed and not yet swept out. The masks are stored by filter, with a bit for each record. When more than 1 in 128 records cross, the masks are gone over 64 records at a time, but no other record is read.

## What must always hold
1. A chart's totals match a recount of the records that pass every other dimension's filter. Its own filter never changes them.
2. It doesn't matter in which order I filter different dimensions.
3. If I move a boundary and move it back, I get the totals that I had.
4. Moving a boundary revisits only the records that cross it, after a binary search.
5. A record counts from when it's added until it's removed, and the id of a removed record never finds another.
6. A dimension, an id or totals that I use with a crossfilter that has another history never give a wrong answer, unless two 32-bit hashes happen to be equal. Its own are always accepted.

Rules 1 to 3 assume that removing exactly undoes adding, and that additions can be reordered.

## Other rules
- A range whose ends are the wrong way round passes nothing, and so does a bound that's NaN. Neither is an error.
- Records can't be edited. To change one, remove it and add the new one, which gets a new id.
- A dimension can't be removed. Filtering it by `:all` takes away its effect.
- A removed record stays in memory for a while, since totals may still have to subtract it. There are never more of those than of current records.
- A crossfilter reuses the room of removed records once there are a quarter as many of those as of current ones, but never gives it back. A recount, `selected` and `remove_where` take a little time for the most records that it has ever held.
- Totals add and remove records in no fixed order, and skip one that has crossed and come back since they were last read.
