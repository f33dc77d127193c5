# Notes

## Open questions
- Is it enough that rule 6 goes by the history from before a dimension was added? Two new crossfilters may each be given a key that `==` can't tell from the other's, and only then go their own ways. Each has to accept its own dimension, and nothing sets the other's apart from that, so it can give a wrong answer. README.md gives this as the limit, and says to call `distinguish` first.

## What must always hold
1. A chart's totals match a recount of the records that pass every other dimension's filter, after any filters, arrivals, replacements and removals. Its own filter never changes them.
2. It doesn't matter in which order I filter different dimensions.
3. If I move a boundary and move it back, I get the totals that I had.
4. On average, a move and the next read cost binary searches plus work for the current records that cross, apart from the limit on large totals in README.md. On a tag dimension, those are the records that have a key which crosses it, and a change to or from `:all_of` or `:none_of` may also look at those that have a listed key. Setting the same filter again is no change, whatever the order and repeats of its list.
5. A record counts from when it's added until it's removed, and the id of a removed record never finds another.
6. A dimension, an id or totals that I use with a crossfilter that has another history never give a wrong answer, unless two 32-bit hashes happen to be equal. Its own are always accepted. For a dimension, that's the history up to when it was added, and after another one it's refused even if the key is the same.
7. However many keys a record has, it's never counted twice in one group, or listed twice.
8. Short of a recount, totals never add or remove a record that went on passing by another key.
9. A record keeps one id from when it's added until it's removed, and that id finds what was last put there.
10. Replacing a record never changes another record, or the order of the others in a list.
11. A total never holds two records that weren't in the crossfilter at the same time.

Rules 1 to 3 assume that removing exactly undoes adding, and that additions can be reordered. Rule 8 is about moves, since totals have to swap a record that's replaced for its replacement.

## Other rules
- A record passes a filter on a tag dimension if one of its keys passes by itself. The exceptions are `:all`, which passes every record, `:all_of`, which needs every listed key, and `:none_of`, which passes just what `:one_of` fails. The order and repeats of its keys mean nothing.
- A grouping that gives a list of groups counts a record once, in full, in each different one, and nowhere if the list is empty.
- A list from one end of a tag dimension places a record by its nearest key that passes the filter, or by its nearest of all under `:all`, `:all_of` and `:none_of`. Records with no keys come last from either end.
- Telling look-alike crossfilters apart is up to the caller, by `distinguish`. The package uses no port, so it needs no grant.
- Each call that's given a dimension, or its totals, compares the key's bound arguments with the crossfilter's own, however large they are.
- A dimension's key is given once and kept. The functions that group, add and remove are passed each time totals are read.
- A group that has no records left disappears, and asking for its total gives the starting value.
- The size of a total adds to a read's cost only where README.md says, under "Large totals". A group that has lately emptied may still count as one of the chart's groups there.
- A NaN key sorts after all others. It passes only `:all`, any `:none_of`, and `:all_of` with an empty list.
- Records may wait to be sorted in or swept out, and masks are stored by filter, but no answer may show it. Up to 1 in 256 records wait to go in, which they do before any move, and about 1 in 64 to go out. A move takes those out early if they're most of what it passes over, beyond a few for each boundary. When more than 1 in 128 cross, the masks are gone over 64 records at a time, but no other record is read.
- A range whose ends are the wrong way round passes nothing, and so does a bound that's NaN. Neither is an error.
- Any record can be replaced by its id, any number of times. If the id finds nothing, the answer is no and nothing changes. The current filters judge the replacement at once. Lists place it by its new keys, and among ties by when the record was first added.
- On average, a replacement costs about what a removal and an arrival do, and it counts as one of each toward the fractions below. Programs that never replace a record pay nothing for it.
- A replacement is part of a crossfilter's history even if it equals the old record, since records can't be compared.
- Totals that were read by `current` can't then be read by `current_in_each`, or the other way round. That counts as passing another grouping, and usually panics.
- A dimension can't be removed. Filtering it by `:all` takes away its effect.
- A removed or replaced record stays in memory for a while, since totals may still have to subtract it. There are never more of those than of current records.
- A crossfilter reuses the room of removed records once there are a quarter as many of those as of current ones, but never gives it back. A recount, `selected` and `remove_where` take a little time for the most records that it has ever held.
- Apart from rule 11, totals add and remove records in no fixed order. They skip one that has crossed and come back since they were last read.
