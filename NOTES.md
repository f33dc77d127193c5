# Notes

## What must always hold
1. A chart's totals match a recount of the records that pass every other dimension's filter, after any filters, arrivals, replacements and removals. So its own filter never changes them, the order in which I filter different dimensions doesn't matter, and moving a boundary back gives me the totals that I had. This assumes that removing exactly undoes adding, and that additions can be reordered.
2. On average, a move and the next read cost binary searches plus work for the current records that cross, apart from the limit on large totals in README.md. On a tag dimension, those are the records that have a key which crosses it, and a change to or from `:all_of` or `:none_of` may also look at those that have a listed key. Short of a recount, a move never has totals add or remove a record that went on passing by another key. Setting the same filter again is no change, whatever the order and repeats of its list.
3. A record counts, and keeps one id, from when it's added until it's removed. That id finds what was last put there, and after the removal it never finds anything. Replacing a record never changes another, or the order of the others in a list.
4. However many keys a record has, it's never counted twice in one group, or listed twice.
5. A total never holds two records that weren't in the crossfilter at the same time.
6. A dimension, an id or totals that I use with a crossfilter that has another history never give a wrong answer, unless two 32-bit hashes happen to be equal. Its own are always accepted. For a dimension, that's the history from before it was added, and after another one it's refused even if the key is the same.

## Other rules
- The package uses no port, so it needs no grant.
- A range whose ends are the wrong way round passes nothing, and so does a bound that's NaN. Neither is an error.
- A dimension can't be removed. Filtering it by `:all` takes away its effect.
- A group that has no records left disappears, and asking for its total gives the starting value. If it has only lately emptied, it may still count as one of the chart's groups under "Large totals" in README.md.
- Apart from rule 5, totals add and remove records in no fixed order. They skip one that has crossed and come back since they were last read.
- Totals that were read by `current` usually panic if they're then read by `current_in_each`, or the other way round.
- A replacement is part of a crossfilter's history even if it equals the old record, since records can't be compared.
- Records may wait to be sorted in or swept out, but no answer may show it. Up to 1 in 256 wait to go in, and about 1 in 64 to go out. A replacement counts as one of each. A move sweeps early if removed records are most of what it passes over, beyond a few for each boundary.
- When more than 1 in 128 records cross, a move goes over all the masks, 64 records at a time, but reads no other record.
- There are never more removed or replaced records in memory than current ones.
- A crossfilter reuses the room of removed records once there are a quarter as many of those as of current ones, but never gives it back. A recount, `selected` and `remove_where` take a little time for the most records that it has ever held.
