# Reviews

## 2027-01-08, after `--trim`
I found one bug, which is about speed. I found no wrong time, wrong advice or panic.

### Bug: one empty file turns a 12-second run into nearly six minutes
The input is a generated 1,000-file homepage with one more row, for a beacon that the page doesn't need and whose answer has no body.

    . test/helpers.sh
    make_marketplace 1 1000 16667000 12
    echo beacon.gif,image,0,0,f0,no,low,no >> page.csv
    tmp/slowload page.csv

- **Right:** a report in about the time that the same page takes with a beacon of 1 byte, which is 12 s for 32 steps. A size of 0 is allowed, and real pages have such requests. README.md does warn of empty files, but says "some ten times slower".
- **Seen:** 347 s for 31 steps, on four cores with AVX-512. That's 30 times as long, and nothing is printed meanwhile to say that one row is the reason. The gap grows with the page: for 300 files, 0.8 s became 5.8.
- **A milder case:** with `hero.jpg,image,1100000,20,f0,yes,low,no` in place of the beacon, it took 76 s for 33 steps. At 500,000 bytes it took 21 s for 54. README.md says that this takes "several MB".

### For the owner to decide
1. **Should the report say why a file stayed despite `--trim`?** This is NOTES.md's open question. Take the page below, one kind of connection (400 kbit/s, 20 ms, 4x slowdown) and `--max-early 1 --trim 0`. The list keeps `a: stop fetching early`, though the time is 161 ms with that line or without it. It's there to keep to the limit, which I think is right. But someone who drops it by hand, as the ticket describes, goes over the limit unawares.

       file,kind,bytes,cost_ms,revealed_by,needed,priority,early
       index,document,1000,20,,yes,high,
       a,image,5000,20,index,no,low,yes
       b,script,2000,10,index,yes,high,

2. **May the advice slow the typical visitor?** NOTES.md allows it. For `make_marketplace 27 60 1800000 25`, the median goes from 2,243 ms to 2,402, while the 90th percentile goes from 11,117 to 7,653. The tables show it, but nothing points it out.
3. **Should `--save` refuse to replace work that it hasn't read?** With `--save` naming the page itself, a row that I added during the run was lost without a word, and a run can take minutes. With `--save` naming the `--connections` file, the page replaced the mix, and the exit code was 0.
4. **Should `--visitors` stop short of a billion?** Ten million took 1 GB and 69 s on the example, with `--trim`. At that rate, the most that `--help` offers needs 100 GB. I didn't run that.

### What I tried
- **A model of my own,** a tick at a time, on 5,480 random pages of 2 to 35 files, all with `--check`. They had many ties, empty files, costs and round trips of 0, and 1 to 70 visitors. It agreed on the spread, each step's figures and rules, that no change to one file was left, the list to ship, the "Left out" line and the saved page. There were 409 swaps and 2,115 shortened lists, and 95 pages needed `--trim`'s second pass.
- **Numbers of every magnitude,** on 3,765 pages of up to 120 files. None gave a panic or a warning, and each saved page's "today" was its report's "changed".
- **Visitors who weren't simulated.** For about 1,600 plans, with and without `--trim`, a second draw's p90, p99 and slowest were never worse than today's.
- **Input:** a byte-order mark, CR LF, UTF-16, blank rows, doubled rows and columns, a row cut short at each of its last bytes, awkward names, and the ends of the options' ranges. Each was read rightly or refused with 2.
- **Files:** a page from a pipe, and saving through a link, to standard output, to a folder and to a full disk.
- **Shapes:** 300 files that are all alike (1.4 s), a chain 300 deep (13 s), and a 30 MB video (1 s).

## 2027-01-08, a second look
I looked where the review above didn't, and found one more bug, in reading a page's header.

### Bug: a line break in an optional column's name drops that column without a word
A spreadsheet exports a header like this if the cell ends in a line break, which is hard to see there.

    file,kind,bytes,cost_ms,revealed_by,needed,"may_change
    "
    index.html,document,9000,10,,yes,nothing
    app.js,script,20000,30,index.html,yes,nothing
    hero.jpg,image,12000,8,app.js,yes,nothing

Run `tmp/slowload page.csv --check --save page.csv`.

- **Right:** either "No change is recommended", as without the line break, or a refusal with exit code 2. NOTES.md says that an unknown column is refused, and that nothing changes what `may_change` forbids (rule 7).
- **Seen:** exit code 0, no warning, a passed `--check`, and this list. The saved page has `both` in every row, so the user's limits are lost too.

      What to ship
        app.js: fetch early, high priority
        hero.jpg: fetch early, low priority
        Early fetches: 0 today, 2 after.

- **The other optional columns go the same way.** With `early`, a page that has one early fetch is reported as having none, and `--max-early 1` adds a second. With `priority`, the example's "today" times are wrong: its p90 is 11,692 ms, and not 11,628. For that column I also tried a line break before the name, CR LF, CR and a form feed, with the same result. A required column with a line break is refused.

### For the owner to decide
- **Should very slow links be quicker to search, or be named in README's Speed section?** `make_marketplace 1 1000 16667000 12` takes 9 s for 31 steps. With the row `2g,5,30,70,600,2000,6,12` added to the built-in mix, it takes 168 s for 37. I don't count that as a bug, since those visits last about an hour, and README.md warns of very large numbers. But its only example of a link is a very fast one.

### What I tried
- **Changes to several files, ties, histograms and chains of waits.** A model of my own made the whole search, on 10,704 random pages of 3 to 14 files, many with `may_change` or `--max-early`. It agreed on all 26,028 steps, of which 1,942 were chosen as a change to several files and 250 were swaps. It also agreed on each histogram's counts, the average waits, and every line of 21,457 chains.
- **Larger pages, with no empty files.** `--check --trim 1` passed on 863 pages of up to 2,100 files, with deep and flat shapes, and from none to nearly all of the files early. On those of 40 files or more, at most 8 files could change.
- **Other machines.** One page's report was the same on 1 to 4 cores. Six were the same under valgrind, which has no AVX-512.
- **The mix.** 26 rows with oddly written or oversized numbers were each read rightly or refused. Round trips drawn from 0 to 9 ms came out evenly, with both ends. Mixes with one fixed connection, satellite links or very slow devices took up to 5 s for 300 files, and 54 s for 1,000.
- **Names.** Each of 2,034 characters, at a name's ends and in its middle, was saved rightly or refused.
- **Saving** over a private file, through a dangling link and a loop of links, to a named pipe, to a 255-byte name, past a limit on file size and with standard output closed. Each save was whole, or failed and said so.
