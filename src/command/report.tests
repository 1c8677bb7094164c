// What the command prints.
import server/scenarios { CommandResult, run_command }
import /src/main {
  advice_in, long_header, mix_header, one_phone, shop, small_mix, small_page, ten_visitors,
  twenty_visitors, with_files,
}

// By hand, the phone takes 100 + 100 + 20 for the document, and 100 + 50 + 28 for the script.
// Fetching the script early hides its round trip and the document's parsing.
test "the whole report" with scenarios {
  expected = """
    2 files, 1,500 bytes, 10 visitors. Times are in ms.

    Time until the page is usable
               fastest  p25  median  p75  p90  p99  slowest
      today         47   47      47   47   47  398      398
      changed       32   32      32   32   32  278      278

    Visits by that time
      from   to  today                            changed
        20   49      9  ########################        9  ########################
        50   99      0                                  0
       100  199      0                                  0
       200  499      1  ###                             1  ###

    Recommended changes, to make in this order, with the slowest tenth's average after each
      step  slowest tenth  gain  median  change
                      398            47  as it is today
         1            278   120      32  app.js: fetch early

    What to ship
      app.js: fetch early
      Early fetches: 0 today, 1 after.

    What the slowest tenth waits for today, on average
      round trips         200
      downloads           150
      a busy main thread    0
      processing           48

      The chain behind 1 of the 1 slowest visit, as in this one
      (80 kbit/s, 100 ms round trip, 4x slowdown, usable at 398)
      from  for  file    wait
         0  100  index   round trip
       100  100  index   download 1,000 bytes
       200   20  index   parse
       220  100  app.js  round trip
       320   50  app.js  download 500 bytes
       370   28  app.js  run

    What the slowest tenth waits for after the changes, on average
      round trips         200
      downloads            50
      a busy main thread    0
      processing           28

      The chain behind 1 of the 1 slowest visit, as in this one
      (80 kbit/s, 100 ms round trip, 4x slowdown, usable at 278)
      from  for  file    wait
         0  100  index   round trip
       100  100  app.js  round trip
       200   50  app.js  download 500 bytes
       250   28  app.js  run

    """
  with_files(small_page, small_mix, () => {
    expect run_command("page.csv {ten_visitors}") == CommandResult { stdout: expected }
  })
}

test "says so when nothing gains enough" with scenarios {
  with_files(small_page, small_mix, () => {
    output = run_command("page.csv {ten_visitors} --min-gain 121").stdout
    expect output.contains("No change is recommended.") and not output.contains("changed")
    expect not output.contains("What to ship")
  })
}

test "a step that gains just --min-gain is taken" with scenarios {
  page = """
    {long_header}
    index.html,document,10000,5,,yes,high,no
    app.js,script,20000,30,index.html,yes,high,no
    """
  expected = """
    2 files, 30,000 bytes, 10 visitors. Times are in ms.

    Time until the page is usable
               fastest  p25  median  p75  p90  p99  slowest
      today         87   87      87   87   87  840      840
      changed       78   78      78   78   78  720      720

    Visits by that time
      from   to  today                            changed
        50   99      9  ########################        9  ########################
       100  199      0                                  0
       200  499      0                                  0
       500  999      1  ###                             1  ###

    Recommended changes, to make in this order, with the slowest tenth's average after each
      step  slowest tenth  gain  median  change
                      840            87  as it is today
         1            720   120      78  app.js: fetch early

    What to ship
      app.js: fetch early
      Early fetches: 0 today, 1 after.

    What the slowest tenth waits for today, on average
      round trips         400
      downloads           300
      a busy main thread    0
      processing          140

      The chain behind 1 of the 1 slowest visit, as in this one
      (800 kbit/s, 200 ms round trip, 4x slowdown, usable at 840)
      from  for  file        wait
         0  200  index.html  round trip
       200  100  index.html  download 10,000 bytes
       300   20  index.html  parse
       320  200  app.js      round trip
       520  200  app.js      download 20,000 bytes
       720  120  app.js      run

    What the slowest tenth waits for after the changes, on average
      round trips         400
      downloads           200
      a busy main thread    0
      processing          120

      The chain behind 1 of the 1 slowest visit, as in this one
      (800 kbit/s, 200 ms round trip, 4x slowdown, usable at 720)
      from  for  file        wait
         0  200  index.html  round trip
       200  200  app.js      round trip
       400  200  app.js      download 20,000 bytes
       600  120  app.js      run

    """
  with_files(page, one_phone, () => {
    expect run_command("page.csv {ten_visitors} --min-gain 120")
      == CommandResult { stdout: expected }
  })
}

test "lists what to ship in the page's order, with each file once" with scenarios {
  with_files(shop, one_phone, () => {
    expect advice_in(run_command("page.csv {ten_visitors}").stdout) == """
                      2,490           243  as it is today
           1          2,000   490     219  app.js: fetch early, high priority
           2          1,727   273     196  hero.jpg: fetch early, normal priority
           3          1,465   262     150  list.json: fetch early
           4          1,422    43     148  ads.js: low priority
           5          1,375    47     146  list.json: low priority

      What to ship
        app.js: fetch early, high priority
        list.json: fetch early, low priority
        hero.jpg: fetch early, normal priority
        ads.js: low priority
        Early fetches: 0 today, 3 after.
      """
  })
}

test "shows the two commonest chains, each by its middle visit" with scenarios {
  page = """
    {long_header}
    index.html,document,8000,10,,yes,high,no
    hero.jpg,image,60000,5,index.html,yes,normal,no
    ads.js,script,5000,40,index.html,no,normal,no
    app.js,script,9000,120,index.html,yes,normal,no
    """
  mix = mix_header + """
    office,36,20000,20000,20,20,1,1
    old phone,1,4000,4000,80,80,7.5,7.5
    older phone,1,4000,4000,80,80,9.25,9.25
    cheap phone,1,4000,4000,100,100,8,8
    train,1,400,400,150,150,1,1
    """
  expected = """
    4 files, 82,000 bytes, 40 visitors. Times are in ms.

    Time until the page is usable
               fastest  p25  median  p75  p90    p99  slowest
      today        220  220     220  220  220  1,955    1,955
      changed      164  164     164  164  164  1,796    1,796

    Visits by that time
       from     to  today                            changed
        100    199      0                                 36  ########################
        200    499     36  ########################        0
        500    999      0                                  0
      1,000  1,999      4  ###                             4  ###

    Recommended changes, to make in this order, with the slowest tenth's average after each
      step  slowest tenth  gain  median  change
                    1,705           220  as it is today
         1          1,337   368     164  app.js: fetch early

    What to ship
      app.js: fetch early
      Early fetches: 0 today, 1 after.

    What the slowest tenth waits for today, on average
      round trips         205
      downloads           456
      a busy main thread  235
      processing          808

      The chain behind 3 of the 4 slowest visits, as in this one
      (4,000 kbit/s, 100 ms round trip, 8x slowdown, usable at 1,606)
      from  for  file        wait
         0  100  index.html  round trip
       100   16  index.html  download 8,000 bytes
       116   80  index.html  parse
       196  100  app.js      round trip
       296   46  app.js      download 9,000 bytes, beside hero.jpg, ads.js
       342  304  app.js      queue behind ads.js
       646  960  app.js      run

      The chain behind 1 of the 4 slowest visits, as in this one
      (400 kbit/s, 150 ms round trip, 1x slowdown, usable at 1,955)
       from    for  file        wait
          0    150  index.html  round trip
        150    160  index.html  download 8,000 bytes
        310     10  index.html  parse
        320    150  hero.jpg    round trip
        470  1,480  hero.jpg    download 60,000 bytes, beside app.js, ads.js
      1,950      5  hero.jpg    decode

    What the slowest tenth waits for after the changes, on average
      round trips         185
      downloads           383
      a busy main thread    0
      processing          769

      The chain behind 3 of the 4 slowest visits, as in this one
      (4,000 kbit/s, 100 ms round trip, 8x slowdown, usable at 1,178)
      from  for  file        wait
         0  100  index.html  round trip
       100  100  app.js      round trip
       200   18  app.js      download 9,000 bytes
       218  960  app.js      run

      The chain behind 1 of the 4 slowest visits, as in this one
      (400 kbit/s, 150 ms round trip, 1x slowdown, usable at 1,796)
       from    for  file        wait
          0    150  index.html  round trip
        150    163  index.html  download 8,000 bytes, beside app.js
        313     10  index.html  parse
        323    150  hero.jpg    round trip
        473  1,318  hero.jpg    download 60,000 bytes, beside ads.js, app.js
      1,791      5  hero.jpg    decode

    """
  with_files(page, mix, () => {
    expect run_command("page.csv --connections mix.csv --visitors 40")
      == CommandResult { stdout: expected }
  })
}

test "--check adds its verdict to the same report" with scenarios {
  with_files(small_page, small_mix, () => {
    command = "page.csv {twenty_visitors}"
    verdict = "\nEvery visit matches the plain version tick for tick, today and after each step.\n"
    expect run_command(command + " --check")
      == CommandResult { stdout: run_command(command).stdout + verdict }
  })
}

test "one visitor is enough, and the seed chooses them" with scenarios {
  with_files(small_page, small_mix, () => {
    first = run_command("page.csv --visitors 1")
    expect first.stdout.starts_with("2 files, 1,500 bytes, 1 visitor.")
    expect run_command("page.csv --visitors 1 --seed 1") == first
    expect run_command("page.csv --visitors 1 --seed 2").stdout != first.stdout
  })
}

test "a measured mix that takes turns between phones and offices keeps its phones" with scenarios {
  rows = "phone,1,80,80,100,100,4,4\noffice,1,800,800,10,10,1,1\n".repeat(40)
  with_files(small_page, mix_header + rows, () => {
    output = run_command("page.csv --connections mix.csv --visitors 40").stdout
    expect output.contains("4x slowdown, usable at 398")
  })
}
