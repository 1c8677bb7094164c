# Notes

## Open questions
None.

## Decided
The owner has accepted these as built. Their figures are from before the example had a `may_change` column.
- **What "worsens the slowest tenth" means.** It could be that tenth's average, its percentiles or each visit in it. A change is recommended only if it passes all three. Against the step before it, the average has to fall, and no percentile from the 90th up may rise. Against today, nobody who is in the slowest tenth, before or after, may lose a tick. A slow visitor may still give back part of an earlier step's gain, and that can be seconds: in one draw for the example, a step slowed 99 of the slowest 500, by up to 2.5 s. Forbidding that too left a 150-file page at 12.5 s, where it now reaches 9.2 s.
- **Whose visits are protected.** Only those that were simulated. For a second draw from the same mix, each of the example's steps still lowered the slowest tenth's average, and none left a slow visitor behind today's time. But the two smallest steps raised a few of that tenth's times by rank. Steps aren't tried on a second draw.
- **How much of "tick for tick" every run checks.** It checks the slowest tenth and the spread, today and after the last step, so a bug in the lanes could still give wrong advice without `--check`. Checking the slowest tenth after every step would make a run about 10% slower. Checking every visit after every step would close the gap, and take three times as long.
- **When an early fetch is requested.** The spec doesn't say. Here it's when the document's first byte arrives, as with a `Link: rel=preload` header, since a browser can't learn of it sooner.
- **Where the connections come from.** The spec gives none. The built-in mix is made up, and `--connections` replaces it with measured ones.
- **`--trim` never outranks rule 5 or 7.** Its first pass judges a file by the average alone, and that list is used whenever it keeps those rules. If it doesn't, the pass is made again, and a file also stays if the list without it would break one. The report doesn't say why a file stayed.
- **The advice may slow the median visitor,** or any visit outside the slowest tenth, as the tables show.

## Rules that always hold
1. No file is requested before it's discovered or declared an early fetch.
2. Each file delivers exactly its size in bytes.
3. A visitor's downloads never get more than that visitor's bandwidth, and their scripts run one at a time.
4. Times match the plain version tick for tick.
5. A change that worsens the slowest tenth of visits is never recommended, swaps included. Nor is a list that `--trim` has shortened, if it worsens that tenth against today.
6. A chain of waits accounts for every tick of its visit, once.
7. No step, list or saved page changes what `may_change` forbids, or adds an early fetch beyond `--max-early`.
8. The list of what to ship and the saved page are exactly the plan whose times are reported as "changed".
9. Bad input or a failed check saves nothing, and a failed save leaves what was at its path intact.
10. With `--trim MS`, the slowest tenth's average under the "changed" plan is never more than MS above the last step's, before rounding.
11. Every column of a file that's accepted is read and obeyed.
12. A save never replaces the mix, or an edit made to the page while the search ran.

## Other rules
- Files that are ready for the main thread get it in the order they're listed, and none is interrupted. A file that costs 0 ms still waits its turn.
- Processing time is rounded up to a whole tick.
- Bandwidth is dealt in rounds, each of which offers every active download as many bytes as its weight. Bits short of a round carry over to the next tick, unless the link goes idle.
- A download takes at least one tick, even if it's empty. What it doesn't use of its last tick's share goes to nobody.
- Each kind of connection gets its share of the visitors, rounded up or down. The seed decides which, with odds that match the fraction, and the visitors' values within its ranges. So a kind whose share is less than one visitor may get none.
- A wrong word in a column of fixed words is refused even in the document's `may_change`.
- Of the allowed changes to one file, each step takes the one that lowers the slowest tenth's average most. A change to several files is taken instead if it gains four times as much, or if no single file gains enough. The document's own fetch is never changed.
- A change to several files that names both an early fetch and a priority leaves out a file that may take only one of them, even if it already has the other. `--max-early` is applied to the files that remain.
- Of changes that gain the same, the one that does most for those who are slow now wins, and then the one to the earlier row. For swaps that's the stopped file's row, and then the other's. After that, keeping a priority beats changing it, and a lower one beats a higher.
- A shorter list worsens the slowest tenth if anyone who is in that tenth, today or under the list, is slower than today, or if a percentile from the 90th up is above today's. It may gain nothing. Against the last step, only the average is limited.
- A tenth is rounded up. Visits that tie with one in the slowest tenth are protected too.
- A percentile is the least time that at least that share of visits are within. Averages are rounded down.
- Slow visits have the same chain if it goes through the same files. The two commonest chains are shown, each by its middle visit.
- The page is saved before the report is printed, so it's saved even if the report is lost. Its lines end in LF, and a name is quoted only where CSV needs that.
- It's `--save`'s own path that has to hold what was read. So a hard link to the page is still saved if the page's name was removed or given to a new file, since that loses nothing.
