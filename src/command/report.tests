// What the command prints.
import server/scenarios { CommandResult, run_command }
import /src/main {
  advice_in, mix_header, one_phone, shop, slower_phone, small_mix, small_page, ten_visitors,
  twenty_visitors, with_files,
}

// By hand, the phone takes 100 + 100 + 20 for the document, and 100 + 50 + 28 for the script.
// Fetching the script early hides its round trip and the document's parsing.
test "the whole report" with scenarios {
  expected = """
    2 files, 1,500 bytes, 10 visitors. Times are in ms.

    Time until the page is usable
               fastest  p25  median  p75  p90  p99  slowest
      today         47   47      47   47   47  398      398
      changed       32   32      32   32   32  278      278

    Visits by that time
      from   to  today                            changed
        20   49      9  ########################        9  ########################
        50   99      0                                  0
       100  199      0                                  0
       200  499      1  ###                             1  ###

    Recommended changes, to make in this order, with the slowest tenth's average after each
      step  slowest tenth  gain  median  change
                      398            47  as it is today
         1            278   120      32  app.js: fetch early

    What to ship
      app.js: fetch early
      Early fetches: 0 today, 1 after.

    What the slowest tenth waits for today, on average
      round trips         200
      downloads           150
      a busy main thread    0
      processing           48

      The chain behind 1 of the 1 slowest visit, as in this one
      (80 kbit/s, 100 ms round trip, 4x slowdown, usable at 398)
      from  for  file    wait
         0  100  index   round trip
       100  100  index   download 1,000 bytes
       200   20  index   parse
       220  100  app.js  round trip
       320   50  app.js  download 500 bytes
       370   28  app.js  run

    What the slowest tenth waits for after the changes, on average
      round trips         200
      downloads            50
      a busy main thread    0
      processing           28

      The chain behind 1 of the 1 slowest visit, as in this one
      (80 kbit/s, 100 ms round trip, 4x slowdown, usable at 278)
      from  for  file    wait
         0  100  index   round trip
       100  100  app.js  round trip
       200   50  app.js  download 500 bytes
       250   28  app.js  run

    """
  with_files(small_page, small_mix, () => {
    expect run_command("page.csv {ten_visitors}") == CommandResult { stdout: expected }
  })
}

test "says so when nothing gains enough" with scenarios {
  with_files(small_page, small_mix, () => {
    output = run_command("page.csv {ten_visitors} --min-gain 121").stdout
    expect output.contains("No change is recommended.") and not output.contains("changed")
    expect not output.contains("What to ship")
  })
}

test "lists what to ship in the page's order, with each file once" with scenarios {
  with_files(shop, one_phone, () => {
    expect advice_in(run_command("page.csv {ten_visitors}").stdout) == """
                      2,490           243  as it is today
           1          2,000   490     219  app.js: fetch early, high priority
           2          1,727   273     196  hero.jpg: fetch early, normal priority
           3          1,465   262     150  list.json: fetch early
           4          1,422    43     148  ads.js: low priority
           5          1,375    47     146  list.json: low priority

      What to ship
        app.js: fetch early, high priority
        list.json: fetch early, low priority
        hero.jpg: fetch early, normal priority
        ads.js: low priority
        Early fetches: 0 today, 3 after.
      """
  })
}

test "--check adds its verdict to the same report" with scenarios {
  with_files(small_page, small_mix, () => {
    command = "page.csv {twenty_visitors}"
    verdict = "\nEvery visit matches the plain version tick for tick, today and after each step.\n"
    expect run_command(command + " --check")
      == CommandResult { stdout: run_command(command).stdout + verdict }
  })
}

test "one visitor is enough, and the seed chooses them" with scenarios {
  with_files(small_page, small_mix, () => {
    first = run_command("page.csv --visitors 1")
    expect first.stdout.starts_with("2 files, 1,500 bytes, 1 visitor.")
    expect run_command("page.csv --visitors 1 --seed 1") == first
    expect run_command("page.csv --visitors 1 --seed 2").stdout != first.stdout
  })
}

test "a measured mix that takes turns between phones and offices keeps its phones" with scenarios {
  rows = "phone,1,80,80,100,100,4,4\noffice,1,800,800,10,10,1,1\n".repeat(40)
  with_files(small_page, mix_header + rows, () => {
    output = run_command("page.csv --connections mix.csv --visitors 40").stdout
    expect output.contains("4x slowdown, usable at 398")
  })
}

test "an empty file takes its tick, and its share of that tick's bandwidth" with scenarios {
  page = """
    file,kind,bytes,cost_ms,revealed_by,needed,priority,early,may_change
    index.html,document,9000,10,,yes,high,no,
    a.css,style,6000,2,index.html,no,high,no,nothing
    b.css,style,6000,2,index.html,no,high,no,nothing
    c.css,style,6000,2,index.html,no,high,no,nothing
    d.css,style,6000,2,index.html,no,high,no,nothing
    flags.json,data,0,0,index.html,yes,low,no,nothing
    beacon.gif,image,0,0,index.html,no,low,no,
    app.js,script,20000,30,flags.json,yes,normal,no,priority
    hero.jpg,image,12000,8,app.js,yes,low,no,
    """
  expected = """
    9 files, 65,000 bytes, 10 visitors. Times are in ms.

    Time until the page is usable
               fastest  p25  median  p75  p90    p99  slowest
      today        146  146     146  146  146  2,093    2,093
      changed      121  121     121  121  121  1,672    1,672

    Visits by that time
       from     to  today                            changed
        100    199      9  ########################        9  ########################
        200    499      0                                  0
        500    999      0                                  0
      1,000  1,999      0                                  1  ###
      2,000  4,999      1  ###                             0

    Recommended changes, to make in this order, with the slowest tenth's average after each
      step  slowest tenth  gain  median  change
                    2,093           146  as it is today
         1          1,672   421     121  hero.jpg: fetch early, normal priority

    What to ship
      hero.jpg: fetch early, normal priority
      Early fetches: 0 today, 1 after.

    What the slowest tenth waits for today, on average
      round trips           800
      downloads           1,101
      a busy main thread      0
      processing            192

      The chain behind 1 of the 1 slowest visit, as in this one
      (400 kbit/s, 200 ms round trip, 4x slowdown, usable at 2,093)
       from  for  file        wait
          0  200  index.html  round trip
        200  181  index.html  download 9,000 bytes
        381   40  index.html  parse
        421  200  flags.json  round trip
        621    1  flags.json  download 0 bytes, beside a.css, b.css and 3 more
        622  200  app.js      round trip
        822  679  app.js      download 20,000 bytes, beside a.css, b.css and 2 more
      1,501  120  app.js      run
      1,621  200  hero.jpg    round trip
      1,821  240  hero.jpg    download 12,000 bytes
      2,061   32  hero.jpg    decode

    What the slowest tenth waits for after the changes, on average
      round trips         600
      downloads           880
      a busy main thread    0
      processing          192

      The chain behind 1 of the 1 slowest visit, as in this one
      (400 kbit/s, 200 ms round trip, 4x slowdown, usable at 1,672)
       from  for  file        wait
          0  200  index.html  round trip
        200  181  index.html  download 9,000 bytes
        381   40  index.html  parse
        421  200  flags.json  round trip
        621    1  flags.json  download 0 bytes, beside a.css, b.css and 4 more
        622  200  app.js      round trip
        822  698  app.js      download 20,000 bytes, beside a.css, b.css and 3 more
      1,520  120  app.js      run
      1,640   32  hero.jpg    decode

    Every visit matches the plain version tick for tick, today and after each step.

    """
  with_files(page, slower_phone, () => {
    expect run_command("page.csv {ten_visitors} --check") == CommandResult { stdout: expected }
  })
}
