# Reviews

## 2027-01-07, at df665ad
I found no wrong total, list or id where the package is used as README.md says. The three bugs below are about cost, memory and noticing a mix-up.

### What I tried
- About 900,000 random steps beside a plain model of my own, from 2 records to over 70,000: every filter, arrivals, removals, replacements (of one record many times, of waiting and of removed ones), late dimensions, stale charts, and going back to a copy. The keys were floats, tuples, lists and records, with NaNs inside them, -0.0 and infinities, on both kinds of dimension. Every chart, list and id matched.
- Optional records and groups, `()` and i128 keys, and the largest count for a list.
- Times with 1,000 and a million records: 10 groups or a million, many ties, filters of 100,000 keys, `replace` beside `remove` and `add`, and shrinking to 10 records. Peak memory before and after replacements.
- README.md's example in a new project, by `stet add` and `stet release`. It prints what it says.

### Bugs, worst first
**1. A move pays for the old versions of a record that was replaced often.**
- Input: a `Crossfilter<List<Int>>` with one tag dimension whose key is the record, and a million records `[i % 100]`. Replace record 0 by the 1,000 tags from 1000 to 1999, 15,000 times. Then filter by `:below(1000)` and `:all` in turn. Only record 0 crosses.
- Right answer: about 0.01 ms a move, as it takes after one replacement, with just the same records. README.md gives the cost as binary searches plus the keys of the records that cross, and rule 4 in NOTES.md agrees. NOTES.md lets removed records wait to be swept out, but README.md allows for them only in the cost of a list.
- It did: 135 ms a move, every time, so 500 such moves would take over a minute. With 20 tags it's 2.3 ms against 0.003 ms. Removing and adding the record does the same. The answers are right.

**2. Replacements take more memory than README.md says.**
- Input: a million records `{ key: Int, text: Text, tags: List<Int> }` with no tags, and a dimension on `key`. Replace each twice, in order, by one of the same size.
- Right answer: "up to about 30 bytes more for each", which is about 30 MB (Correcting a record).
- It did: the peak went from 95 to 145 MB with empty texts, from 314 to 417 MB with texts of 200 bytes, and from 1,091 to 1,388 MB with 1,000 bytes. That's 50 to 300 bytes each. NOTES.md does say that old records stay for a while, so it may be the sentence that's wrong.

**3. Another crossfilter's dimension is accepted, and selects the wrong records, if their keys differ only in a Set's order.**
- Input: `fn rank_in(sale: Sale, order: Set<Text>) -> Int { order.keys().find(sale.region) else 99 }`. Call `a.distinguish(1)` and `b.distinguish(2)`. Give `a` the dimension `rank_in(_, Set<Text>.of(["north", "south", "west"]))`, and `b` the same with that list reversed. Add sales in the north, south and west to `b`, and filter `b` by `a`'s dimension, with `:exactly(0)`.
- Right answer: a panic. Rule 6 in NOTES.md and README.md's table of mix-ups both promise a panic or the right answer.
- It did: no panic, and all three sales were selected. By either key, just one has the rank 0.

### Known gaps that could hurt, for the owner to decide
README.md or NOTES.md names each of these. I saw them all, and the first five give no warning.
1. **Reloading or undoing leaves old totals standing.** Add sales of 10, 20 and 40 in a batch, and read a total of 70. Put a new crossfilter in its place, with 20, 40 and 80. The same Totals still says 70, and not 140. Likewise, save a copy, replace the 10 by 1,000, read, go back to the copy, and replace it by 100. The total stays 1,060, and not 160.
2. **After an undo, an old id can remove another record.** Save a copy, add X, go back to the copy, and add Y. X's id finds Y, and removes it.
3. **A total that's a plain Set of order numbers loses orders, but only at scale.** Of 100,000 records, replace the next 10,000 between reads, keeping their numbers. The set is right for two rounds, has 95,001 after the third and 55,001 after the seventh. With 100 a round it stayed right, so a small test won't show it.
4. **A changed grouping can go unnoticed.** Chart 95, 60, 30 and 5 in bins of 10, and then read the same Totals with bins of 50. It still gives bins of 10. And two keys that each have a NaN bound to them are taken for each other, with wrong selections as in bug 3.
5. **Correcting a NaN doesn't mend a sum of floats.** Add a NaN to 100 ones, read, and replace it by 1.0. The sum stays NaN, and doesn't become 101. README.md only says that such sums drift.
6. **A key is called on a record that has already been corrected.** With 1,000 records and the key `cents / quantity`, add one whose quantity is 0, and replace it by a good one. Both calls succeed, and the next `filter` panics. README.md only says that a key may be called later.
7. **Old records are limited by their number, and not their size.** With a million records of one tag each, replacing one by a record of 1,000 tags 100,000 times took the peak from 135 MB to 1.5 GB.

## 2027-01-07, a second review, at 83612dd
The code is the same as above, so those bugs stand, and I looked elsewhere. I found no wrong total, list or id either. The two bugs below are about the earlier states that totals keep.

### What I tried
- Sixteen types of key, on both kinds of dimension, beside a model that only sees ranks that I gave the keys by hand. They included dates, moments, durations, decimals, F32s, Chars, arrays, Frozen and boxed floats with NaNs, Ints and u64s at their limits, and texts with NULs, accents and emoji. Over 63,000 random steps, with 5 to 80,000 records, every chart and list matched.
- That comparison again as a JavaScript library and as a Wasm one, with 16,000 steps each and up to 40,000 records. It matched.
- A small dashboard in a web page, whose figures were right. That was in the simulated browser, as there's no Chromium here.
- 200 tasks, eight at a time, that add to, filter, replace in and read one shared crossfilter. Also whole runs inside a canceled task and an isolated one, and an id as a Map's key across a replacement. All were right.
- The costs of large totals, of undoing moves of several sizes, of 300 dimensions, of a million batches of one record, and of removing the lowest record again and again.
- The demo, and README.md's figures for test/session.stet (1.3 s and 329 MB here) and for a tag dimension's ten bytes a key. They hold.

### Bugs, worst first
**1. If each total is large, a slightly longer drag takes hundreds of times as long, and nine times the memory.**
- Input: a log explorer that keeps a histogram of latencies for each path, to show percentiles. There are 100,000 requests, and request i has the second `i`, the path `i % 200` and the latency `i * 7919 % 60_000`, with dimensions of seconds and paths. The chart is `Totals.of(path, List.filled(60_000, 0))`, grouped by path, and `add` and `remove` change one bin by 1. Filter seconds by `:range(0, 3600)` and read. Then slide that window 150 times by a fixed step, and read after each.
- Right answer: about the same time for a step of 560, where 1,120 records cross, as for one of 540, where 1,080 do. SPEC.md says that a move costs a binary search plus work for the records that cross, and README.md gives the cost of `current` as the crossings since the last call. It mentions the copies of earlier states, but only as a saving.
- It did: 0.08 ms a drag and a peak of 104 MB at 540, but 28 ms and 937 MB at 560. With 10,000 bins it's 0.06 ms and 27 MB against 5 ms and 172 MB. The window never goes back, so no copy is ever of use, and there's no way to turn them off. The totals that I checked were right.

**2. Undoing or repeating a large move often visits every record that crosses, though README.md says it visits none.**
- Input: the Ints from 0 to 999,999, a dimension on the number, and `Totals.of_selected` that's been read once. Filter by `:at_least(low)` and `:all` in turn, three times each, and count the calls of `add` and `remove` in each read. No record arrives, leaves or is replaced.
- Right answer: none after the first move. README.md says that "undoing or repeating a large move visits no records", and the only size that it gives for a large move is over 1 in 128 records.
- It did: what the table shows. The cost is never more than the crossings, so it may be the sentence that's wrong.

| Grouped by | `low` | Records visited in the six reads |
|-|-:|-|
| `n % 10` | 260,000 | 260,000, and then none, as promised |
| `n % 10` | 240,000 | 240,000 each time, and likewise for 10,000 and 100,000 |
| `n / 100` | 990,000 | 990,000, 990,000, 0, 990,000, 0, 990,000 |
| `n` | 990,000 | 990,000 each time |

### Other costs that could hurt, for the owner to decide
README.md allows for the first two, and says nothing of the last two.
1. **Setting the same `:all_of` again isn't free.** If a million records have tag 1 and ten also have tag 2, each `filter` by `:all_of([1, 2])` takes 58 ms, though none crosses. A caller that sets every filter on each frame would pay that.
2. **Taking records off one end slows the list.** With a million records of 20 tags each, `lowest(tag, 10)` takes 0.004 ms. But listing the lowest and removing it, 10,000 times, takes 0.38 ms a turn.
3. **In a web page, each event that adds or replaces a record pays for all the records.** With a million, a click that adds one takes about 90 ms more than one that does nothing, and a click that moves a boundary past one takes 2 to 4 ms more. Making 400 of either call in one click takes next to nothing. This is how Stet's pages work, and a plain List is as slow to add to, but README.md's costs don't hold there.
4. **Making a tag dimension briefly takes about four times what it keeps.** With a million records of ten Int tags each, memory went from 109 MB to a peak of 528 MB, and settled at 212 MB.
