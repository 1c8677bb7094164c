// --trim, and the shorter list that it gives.
import server/scenarios { CommandResult, run_command }
import /src/main {
  advice_in, long_header, mix_header, one_phone, shop, small_mix, small_page, ten_visitors,
  twenty_visitors, with_files,
}

// The slowest tenth of `twenty_visitors` is two phones, so its average can end in a half.
const two_phones = mix_header
  + "office,18,20000,20000,20,20,1,1\nphone,1,1000,1000,150,150,3,3\nold phone,1,800,800,200,200,4,4\n"

test "--trim takes any whole number from 0" with scenarios {
  with_files(shop, one_phone, () => {
    command = "page.csv {ten_visitors}"
    expect advice_in(run_command("{command} --trim {Int.max_value()}").stdout).ends_with("""
      What to ship
        Early fetches: 0 today, 0 after.
        Left out: app.js, list.json, hero.jpg, ads.js. The slowest tenth's average is 2,490.
      """)
    result = run_command("{command} --trim {each("-1", "1.5", "5ms", "few")}")
    expect result.exit_code == 2 and result.stdout == "" and result.stderr.contains("--trim")
  })
}

test "--trim changes nothing if there are no steps, or nothing is left out" with scenarios {
  with_files(small_page, small_mix, () => {
    command = "page.csv {ten_visitors} --min-gain {each(10, 121)}"
    expect run_command("{command} --trim 119") == run_command(command)
  })
}

test "--trim 0 leaves out a file that later steps made useless, and keeps its step" with scenarios {
  page = """
    {long_header}
    index.html,document,10000,10,,yes,high,no
    site.css,style,30000,5,index.html,yes,high,no
    app.js,script,60000,50,index.html,yes,normal,no
    list.json,data,20000,10,app.js,yes,normal,no
    hero.jpg,image,70000,10,list.json,yes,low,no
    ads.js,script,30000,60,index.html,no,normal,no
    chat.js,script,50000,40,app.js,no,normal,no
    """
  with_files(page, two_phones, () => {
    expect advice_in(run_command("page.csv {twenty_visitors} --trim 0").stdout) == """
                      3,200           304  as it is today
           1          2,490   710     260  hero.jpg: fetch early
           2          2,355   135     254  chat.js: low priority
           3          2,317    38     253  list.json: high priority
           4          2,250    67     184  app.js, list.json, hero.jpg: fetch early, high priority
           5          2,156    94     180  ads.js: low priority
           6          2,053   103     179  site.css: fetch early, normal priority

      What to ship
        site.css: fetch early, normal priority
        app.js: fetch early, high priority
        list.json: fetch early, high priority
        hero.jpg: fetch early, high priority
        ads.js: low priority
        Early fetches: 0 today, 4 after.
        Left out: chat.js. The slowest tenth's average is 2,053.
      """
  })
}

test "--trim compares averages before rounding" with scenarios {
  page = """
    {long_header}
    index.html,document,20000,10,,yes,high,no
    site.css,style,30000,5,index.html,yes,high,no
    app.js,script,90000,30,index.html,yes,normal,no
    list.json,data,20000,5,app.js,yes,normal,no
    hero.jpg,image,30000,10,list.json,yes,low,no
    ads.js,script,100000,20,index.html,no,normal,yes
    chat.js,script,20000,40,app.js,no,normal,no
    """
  with_files(page, two_phones, () => {
    // The last step reaches 1,971, and without site.css it's 2,017.5.
    command = "page.csv {twenty_visitors}"
    expect run_command("{command} --trim 46") == run_command(command)
    expect advice_in(run_command("{command} --trim 47").stdout).ends_with("""
      What to ship
        app.js: fetch early, high priority
        list.json: fetch early
        hero.jpg: fetch early, normal priority
        ads.js: stop fetching early, low priority
        Early fetches: 1 today, 3 after.
        Left out: site.css. The slowest tenth's average is 2,017.
      """)
  })
}

test "--trim is what's given up in all, and works after a swap" with scenarios {
  page = """
    {long_header}
    index.html,document,10000,10,,yes,high,no
    site.css,style,10000,5,index.html,yes,high,no
    app.js,script,60000,30,index.html,yes,normal,no
    list.json,data,5000,5,app.js,yes,normal,no
    hero.jpg,image,30000,10,list.json,yes,low,no
    ads.js,script,60000,20,index.html,no,normal,no
    chat.js,script,80000,40,index.html,no,normal,no
    """
  with_files(page, two_phones, () => {
    expect advice_in(run_command("page.csv {twenty_visitors} --max-early 1 --trim 10").stdout)
      .ends_with("""
        What to ship
          app.js: high priority
          hero.jpg: fetch early
          ads.js: low priority
          chat.js: low priority
          Early fetches: 0 today, 1 after.
          Left out: site.css, list.json. The slowest tenth's average is 1,625.
        """)
  })
}

test "half of a swap that gains nothing stays on the list, to keep to --max-early" with scenarios {
  page = """
    {long_header}
    index.html,document,1000,20,,yes,high,no
    banner.jpg,image,5000,20,index.html,no,low,yes
    app.js,script,2000,10,index.html,yes,high,no
    """
  mix = mix_header + "office,9,20000,20000,5,5,1,1\nphone,1,400,400,20,20,4,4\n"
  expected = """
    3 files, 8,000 bytes, 10 visitors. Times are in ms.

    Time until the page is usable
               fastest  p25  median  p75  p90  p99  slowest
      today         42   42      42   42   42  221      221
      changed       36   36      36   36   36  161      161

    Visits by that time
      from   to  today                            changed
        20   49      9  ########################        9  ########################
        50   99      0                                  0
       100  199      0                                  1  ###
       200  499      1  ###                             0

    Recommended changes, to make in this order, with the slowest tenth's average after each
      step  slowest tenth  gain  median  change
                      221            42  as it is today
         1            161    60      36  banner.jpg: stop fetching early; app.js: fetch early

    What to ship
      banner.jpg: stop fetching early
      app.js: fetch early
      Early fetches: 1 today, 1 after.

    What the slowest tenth waits for today, on average
      round trips          40
      downloads            61
      a busy main thread    0
      processing          120

      The chain behind 1 of the 1 slowest visit, as in this one
      (400 kbit/s, 20 ms round trip, 4x slowdown, usable at 221)
      from  for  file        wait
         0   20  index.html  round trip
        20   21  index.html  download 1,000 bytes, beside banner.jpg
        41   80  index.html  parse
       121   20  app.js      round trip
       141   40  app.js      download 2,000 bytes
       181   40  app.js      run

    What the slowest tenth waits for after the changes, on average
      round trips          20
      downloads            21
      a busy main thread    0
      processing          120

      The chain behind 1 of the 1 slowest visit, as in this one
      (400 kbit/s, 20 ms round trip, 4x slowdown, usable at 161)
      from  for  file        wait
         0   20  index.html  round trip
        20   21  index.html  download 1,000 bytes, beside app.js
        41   80  index.html  parse
       121   40  app.js      run

    """
  with_files(page, mix, () => {
    expect run_command("page.csv {ten_visitors} --max-early 1 --trim 0")
      == CommandResult { stdout: expected }
  })
}

test "an empty list is still reported as changed" with scenarios {
  page = """
    {long_header}
    index.html,document,10000,10,,yes,high,no
    site.css,style,20000,5,index.html,yes,high,no
    app.js,script,90000,30,index.html,yes,normal,no
    list.json,data,20000,5,app.js,yes,normal,no
    hero.jpg,image,50000,10,list.json,yes,low,no
    ads.js,script,30000,60,index.html,no,normal,no
    chat.js,script,50000,20,app.js,no,normal,no
    """
  with_files(page, two_phones, () => {
    output = run_command("page.csv {twenty_visitors} --trim 1000").stdout
    expect output.contains("changed      267  267     267  267  267  3,500    3,500\n")
    expect output.contains("after the changes, on average\n  round trips           700\n")
    expect advice_in(output) == """
                      3,130           267  as it is today
           1          2,630   500     231  hero.jpg: fetch early
           2          2,275   355     195  list.json: fetch early, low priority

      What to ship
        Early fetches: 0 today, 0 after.
        Left out: list.json, hero.jpg. The slowest tenth's average is 3,130.
      """
  })
}

test "the shorter list is what's reported as changed, checked and saved" with scenarios {
  page = """
    {long_header}
    index.html,document,10000,10,,yes,high,no
    site.css,style,30000,5,index.html,yes,high,no
    app.js,script,60000,30,index.html,yes,normal,no
    list.json,data,5000,10,app.js,yes,normal,no
    hero.jpg,image,70000,10,list.json,yes,low,no
    ads.js,script,60000,60,index.html,no,normal,yes
    chat.js,script,20000,40,app.js,no,normal,no
    """
  expected = """
    7 files, 255,000 bytes, 20 visitors. Times are in ms.

    Time until the page is usable
               fastest  p25  median  p75  p90    p99  slowest
      today        268  268     268  268  268  3,400    3,400
      changed      159  159     159  159  159  2,301    2,301

    Visits by that time
       from     to  today                            changed
        100    199      0                                 18  ########################
        200    499     18  ########################        0
        500    999      0                                  0
      1,000  1,999      0                                  1  ##
      2,000  4,999      2  ###                             1  ##

    Recommended changes, to make in this order, with the slowest tenth's average after each
      step  slowest tenth  gain  median  change
                    3,030           268  as it is today
         1          2,591   439     229  hero.jpg: fetch early
         2          2,056   535     159  app.js, list.json, hero.jpg: fetch early, high priority
         3          1,951   105     154  ads.js: stop fetching early, low priority
         4          1,918    33     153  site.css: fetch early, normal priority

    What to ship
      app.js: fetch early, high priority
      list.json: fetch early, high priority
      hero.jpg: fetch early, high priority
      Early fetches: 1 today, 4 after.
      Left out: site.css, ads.js. The slowest tenth's average is 2,056.

    What the slowest tenth waits for today, on average
      round trips           700
      downloads           2,035
      a busy main thread     85
      processing            210

      The chain behind 2 of the 2 slowest visits, as in this one
      (1,000 kbit/s, 150 ms round trip, 3x slowdown, usable at 2,661)
       from    for  file        wait
          0    150  index.html  round trip
        150     80  index.html  download 10,000 bytes
        230     30  index.html  parse
        260    150  app.js      round trip
        410  1,091  app.js      download 60,000 bytes, beside ads.js, site.css
      1,501     70  app.js      queue behind ads.js
      1,571     90  app.js      run
      1,661    150  list.json   round trip
      1,811     80  list.json   download 5,000 bytes, beside chat.js
      1,891     30  list.json   parse
      1,921    150  hero.jpg    round trip
      2,071    560  hero.jpg    download 70,000 bytes
      2,631     30  hero.jpg    decode

    What the slowest tenth waits for after the changes, on average
      round trips           350
      downloads           1,531
      a busy main thread      0
      processing            175

      The chain behind 2 of the 2 slowest visits, as in this one
      (1,000 kbit/s, 150 ms round trip, 3x slowdown, usable at 1,811)
       from    for  file        wait
          0    150  index.html  round trip
        150    150  app.js      round trip
        300  1,361  app.js      download 60,000 bytes, beside hero.jpg, ads.js and 2 more
      1,661     90  app.js      run
      1,751     30  list.json   parse
      1,781     30  hero.jpg    decode

    Every visit matches the plain version tick for tick, today and after each step.

    """
  with_files(page, two_phones, () => {
    expect run_command("page.csv {twenty_visitors} --trim 200 --save new.csv --check")
      == CommandResult { stdout: expected }
    again = run_command("new.csv {twenty_visitors} --min-gain 1000 --trim 200").stdout
    expect again.contains("today      159  159     159  159  159  2,301    2,301\n")
    expect again.contains("No change is recommended.") and not again.contains("Left out")
  })
}
