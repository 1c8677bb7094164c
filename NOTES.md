# Notes

## Rules that always hold
1. No file is requested before it's discovered or declared an early fetch.
2. Each file delivers exactly its size in bytes.
3. A visitor's downloads never get more than that visitor's bandwidth, and their scripts run one at a time.
4. Times match the plain version tick for tick.
5. Nothing that worsens the slowest tenth of visits is ever recommended, whether it's a step, a swap or a list that `--trim` has shortened.
   - The tenth is rounded up, and visits that tie with one in it are protected too.
   - Nobody who is in that tenth, today or afterward, may be a tick slower than today.
   - A step has to lower the tenth's average, and may raise no percentile from the 90th up, against the step before it.
   - A shorter list may raise none of those percentiles above today's, and may gain nothing. Against the last step only its average is limited, to at most `--trim` ms more, before rounding.
   - Nothing else is protected. A slow visitor may give back seconds of an earlier step's gain, and any visit outside the tenth may get slower, even the median. Only the visitors who were simulated count, and steps aren't tried on a second draw.
6. A chain of waits accounts for every tick of its visit, once.
7. No step, list or saved page changes what `may_change` forbids, or adds an early fetch beyond `--max-early`.
8. The list of what to ship and the saved page are exactly the plan whose times are reported as "changed".
9. Bad input or a failed check saves nothing, and a failed save leaves what was at its path intact.
10. A save never replaces the mix, or an edit made to the page while the search ran. It's `--save`'s own path that has to hold what was read, so a hard link to the page is still saved if the page's name was removed or given to a new file.
11. Every column of a file that's accepted is read and obeyed.

## Other rules
### Input
- A wrong word in a column of fixed words is refused even in the document's `may_change`.
- Each kind of connection gets its share of the visitors, rounded up or down. The seed decides which, with odds that match the fraction, and the visitors' values within its ranges. So a kind whose share is less than one visitor may get none.

### Loading a page
- Files that are ready for the main thread get it in the order they're listed, and none is interrupted. A file that costs 0 ms still waits its turn.
- Processing time is rounded up to a whole tick.
- Bandwidth is dealt in rounds, each of which offers every active download as many bytes as its weight. Bits short of a round carry over to the next tick, unless the link goes idle.
- A download takes at least one tick, even if it's empty. What it doesn't use of its last tick's share goes to nobody.

### Choosing a step
- Of the allowed changes to one file, each step takes the one that lowers the slowest tenth's average most. A change to several files is taken instead if it gains four times as much, or if no single file gains enough.
- A change to several files that names both an early fetch and a priority leaves out a file that may take only one of them, even if it already has the other. `--max-early` is applied to the files that remain.
- Of changes that gain the same, the one that does most for those who are slow now wins, and then the one to the earlier row. For swaps that's the stopped file's row, and then the other's. After that, keeping a priority beats changing it, and a lower one beats a higher.

### The report and the saved page
- A percentile is the least time that at least that share of visits are within. Averages are rounded down.
- Slow visits have the same chain if it goes through the same files. The two commonest chains are shown, each by its middle visit.
- The report doesn't say why a file stayed on the list despite `--trim`.
- The page is saved before the report is printed, so it's saved even if the report is lost. Its lines end in LF, and a name is quoted only where CSV needs that.
