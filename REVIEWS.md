# Reviews

## 2027-01-08, after `--trim`
I found one bug, which is about speed. I found no wrong time, wrong advice or panic.

### Bug: one empty file turns a 12-second run into nearly six minutes
The input is a generated 1,000-file homepage with one more row, for a beacon that the page doesn't need and whose answer has no body.

    . test/helpers.sh
    make_marketplace 1 1000 16667000 12
    echo beacon.gif,image,0,0,f0,no,low,no >> page.csv
    tmp/slowload page.csv

- **Right:** a report in about the time that the same page takes with a beacon of 1 byte, which is 12 s for 32 steps. A size of 0 is allowed, and real pages have such requests. README.md does warn of empty files, but says "some ten times slower".
- **Seen:** 347 s for 31 steps, on four cores with AVX-512. That's 30 times as long, and nothing is printed meanwhile to say that one row is the reason. The gap grows with the page: for 300 files, 0.8 s became 5.8.
- **A milder case:** with `hero.jpg,image,1100000,20,f0,yes,low,no` in place of the beacon, it took 76 s for 33 steps. At 500,000 bytes it took 21 s for 54. README.md says that this takes "several MB".

### For the owner to decide
1. **Should the report say why a file stayed despite `--trim`?** This is NOTES.md's open question. Take the page below, one kind of connection (400 kbit/s, 20 ms, 4x slowdown) and `--max-early 1 --trim 0`. The list keeps `a: stop fetching early`, though the time is 161 ms with that line or without it. It's there to keep to the limit, which I think is right. But someone who drops it by hand, as the ticket describes, goes over the limit unawares.

       file,kind,bytes,cost_ms,revealed_by,needed,priority,early
       index,document,1000,20,,yes,high,
       a,image,5000,20,index,no,low,yes
       b,script,2000,10,index,yes,high,

2. **May the advice slow the typical visitor?** NOTES.md allows it. For `make_marketplace 27 60 1800000 25`, the median goes from 2,243 ms to 2,402, while the 90th percentile goes from 11,117 to 7,653. The tables show it, but nothing points it out.
3. **Should `--save` refuse to replace work that it hasn't read?** With `--save` naming the page itself, a row that I added during the run was lost without a word, and a run can take minutes. With `--save` naming the `--connections` file, the page replaced the mix, and the exit code was 0.
4. **Should `--visitors` stop short of a billion?** Ten million took 1 GB and 69 s on the example, with `--trim`. At that rate, the most that `--help` offers needs 100 GB. I didn't run that.

### What I tried
- **A model of my own,** a tick at a time, on 5,480 random pages of 2 to 35 files, all with `--check`. They had many ties, empty files, costs and round trips of 0, and 1 to 70 visitors. It agreed on the spread, each step's figures and rules, that no change to one file was left, the list to ship, the "Left out" line and the saved page. There were 409 swaps and 2,115 shortened lists, and 95 pages needed `--trim`'s second pass.
- **Numbers of every magnitude,** on 3,765 pages of up to 120 files. None gave a panic or a warning, and each saved page's "today" was its report's "changed".
- **Visitors who weren't simulated.** For about 1,600 plans, with and without `--trim`, a second draw's p90, p99 and slowest were never worse than today's.
- **Input:** a byte-order mark, CR LF, UTF-16, blank rows, doubled rows and columns, a row cut short at each of its last bytes, awkward names, and the ends of the options' ranges. Each was read rightly or refused with 2.
- **Files:** a page from a pipe, and saving through a link, to standard output, to a folder and to a full disk.
- **Shapes:** 300 files that are all alike (1.4 s), a chain 300 deep (13 s), and a 30 MB video (1 s).
