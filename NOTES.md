# Notes

## Rules that always hold
1. No file is requested before it's discovered or declared an early fetch.
2. Each file delivers exactly its size in bytes.
3. A visitor's downloads never get more than that visitor's bandwidth, and their scripts run one at a time.
4. Times match the plain version tick for tick.
5. Nothing that worsens the slowest tenth of visits is ever recommended, whether it's a step, a swap or a list that `--trim` has shortened.
   - The tenth is rounded up, and visits that tie with one in it are protected too.
   - Nobody who is in that tenth, today or afterward, may be a tick slower than today.
   - A step has to lower the tenth's average, and may raise no percentile from the 90th up, against the step before it.
   - A shorter list may raise none of those percentiles above today's, and may gain nothing. Against the last step only its average is limited, to at most `--trim` ms more, before rounding.
   - Nothing else is protected. A slow visitor may give back seconds of an earlier step's gain, and any visit outside the tenth may get slower, even the median. Only the visitors who were simulated count, and steps aren't tried on a second draw.
6. A chain of waits accounts for every tick of its visit, once.
7. No step, list or saved page changes what `may_change` forbids, or adds an early fetch beyond `--max-early`.
8. The list of what to ship and the saved page are exactly the plan whose times are reported as "changed".
9. Bad input or a failed check saves nothing, and a failed save leaves what was at its path intact.
10. A save never replaces the mix, or an edit made to the page while the search ran. It's `--save`'s own path that has to hold what was read, so a hard link to the page is still saved if the page's name was removed or given to a new file.
11. Every column of a file that's accepted is read and obeyed.

## Other rules
### Input
- A wrong word in a column of fixed words is refused with a list of the allowed ones, even in the document's `may_change`.
- Only spaces and tabs pad a column's name, in the page or the mix. Anything else makes it unknown, and the message spells out what can't be seen, as in `"may_change\x0a"` or `"early\u{00a0}"`.
- `--max-early` and `--trim` take any whole number from 0.
- Each kind of connection gets its share of the visitors, rounded up or down. The seed decides which, with odds that match the fraction, and the visitors' values within its ranges. So a kind whose share is less than one visitor may get none.

### Loading a page
- Files that are ready for the main thread get it in the order they're listed, and none is interrupted. A file that costs 0 ms still waits its turn.
- Processing time is rounded up to a whole tick.
- Bandwidth is dealt in rounds, each of which offers every active download as many bytes as its weight. Bits short of a round carry over to the next tick, unless the link goes idle.
- A download takes at least one tick, even if it's empty. What it doesn't use of its last tick's share goes to nobody.

### Choosing a step
- Of the allowed changes to one file, each step takes the one that lowers the slowest tenth's average most. A change to several files is taken instead if it gains four times as much, or if no single file gains enough.
- A change to several files leaves out each file that may not take all that it names, even if the file already has the part that it may not change. `--max-early` is applied to the files that remain, and counts early fetches that may not change.
- Swaps are tried only when no other step is left and there are exactly `--max-early` early fetches. One file stops being early and keeps its priority, and another becomes early, at any priority that it may take. The allowed swap that gains most is taken as one step, and the search goes on.
- Of changes that gain the same, the one that does most for those who are slow now wins, and then the one to the earlier row. For swaps that's the stopped file's row, and then the other's. After that, keeping a priority beats changing it, and a lower one beats a higher.

### `--trim`
- It goes through the list in the page's order, and judges each file by the average alone, with the earlier ones that were left out already gone. A file goes whole or not at all, and `--min-gain` doesn't apply.
- If the list from that pass breaks rule 5 or 7, the pass is made again from the whole list, and a file then also stays if the list without it would break one. The report doesn't say why a file stayed.
- The chains "after the changes" are the shorter list's too, even if it's empty. If there are no steps, or nothing is left out, the report is as it would be without the option.

### The report
- "What to ship" is only printed if there are steps.
- A percentile is the least time that at least that share of visits are within. Averages are rounded down.
- Slow visits have the same chain if it goes through the same files. The two commonest chains are shown, each by its middle visit.

### Saving
- The page is saved before the report is printed, so it's saved even if the report is lost, and `--save /dev/stdout` prints it first. With no steps, it's saved as it is today.
- Its rows keep their order, with every column, defaults spelled out, no padding, and `needed` as it was typed. Lines end in LF, and a name is quoted only where CSV needs that.
- A failed save names its path. If the page there is gone or doesn't hold just what was read, it says that it changed during the run. A page that was only touched is saved.
- Saving to the mix is bad input, and is refused before the search. If the mix only comes to be at the path during the search, the save fails.
