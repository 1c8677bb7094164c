# Notes

## Open questions
- **What "worsens the slowest tenth" means.** It could be that tenth's average, its threshold or each visit in it. The program takes the strictest reading: no visit that is in the slowest tenth, before a change or after it, may lose even a tick. So it turns down a change that helps most of the slow visits at the expense of a few.
- **When an early fetch is requested.** The spec doesn't say. Here it's when the document's first byte arrives, as with a `Link: rel=preload` header, since a browser can't learn of it sooner.
- **Where the connections come from.** The spec gives none. The built-in mix is made up, and `--connections` replaces it with measured ones.

## Rules that always hold
1. No file is requested before it's discovered or declared an early fetch.
2. Each file delivers exactly its size in bytes.
3. A visitor's downloads never get more than that visitor's bandwidth, and their scripts run one at a time.
4. Times match the plain version tick for tick.
5. A change that worsens the slowest tenth of visits is never recommended.
6. A chain of waits accounts for every tick of its visit, once.

## Other rules
- Files that are ready for the main thread get it in the order they're listed, and none is interrupted. A file that costs 0 ms still waits its turn.
- Processing time is rounded up to a whole tick.
- Bandwidth is dealt in rounds, each of which offers every active download as many bytes as its weight. Bits short of a round carry over to the next tick, unless the link goes idle.
- A download takes at least one tick, even if it's empty. What it doesn't use of its last tick's share goes to nobody.
- Each kind of connection gets its share of the visitors to within one. The seed only decides their values within its ranges.
- An unknown column in either CSV file is refused.
