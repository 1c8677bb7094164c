// What --save writes, and what it leaves when it fails.
import server/scenarios { CommandResult, read_file, run_command, write_file }
import /src/main {
  advice_in, long_header, moon, one_phone, orphan_page, shop, slower_phone, small_mix, small_page,
  small_run, ten_visitors, tiles, with_files,
}

const shipped_shop = """
  {long_header},may_change
  index.html,document,10000,5,,yes,high,no,both
  site.css,style,17000,5,index.html,yes,low,no,both
  app.js,script,42000,60,index.html,yes,high,no,both
  list.json,data,7000,10,app.js,yes,high,no,both
  hero.jpg,image,19000,5,list.json,yes,low,yes,both
  ads.js,script,53000,50,index.html,no,low,no,both

  """

test "the saved page's times today are the report's changed ones" with scenarios {
  with_files(shop, one_phone, () => {
    (path, options) = (each("new.csv", "page.csv"), "{ten_visitors} --max-early 1")
    first = run_command("page.csv {options} --check")
    expect run_command("page.csv {options} --check --save {path}") == first
    expect first.stdout.contains("changed      198  198     198  198  198  1,594    1,594\n")
    expect read_file(path) == shipped_shop

    // With no step left, it's saved as it is today.
    second = run_command("{path} {options} --save again.csv").stdout
    expect second.contains("today      198  198     198  198  198  1,594    1,594\n")
    expect second.contains("No change is recommended.")
    expect read_file("again.csv") == shipped_shop
  })
}

test "a page that's left alone is saved over itself" with scenarios {
  page = """
    {long_header}
    index.html,document,9000,10,,yes,normal,no
    app.js,script,20000,30,index.html,yes,normal,no
    hero.jpg,image,12000,8,app.js,yes,normal,no

    """
  with_files(page, slower_phone, () => {
    report = run_command("page.csv {ten_visitors}")
    expect run_command("page.csv {ten_visitors} --save page.csv") == report
    expect advice_in(report.stdout) == """
                      1,612           125  as it is today
           1          1,192   420     100  hero.jpg: fetch early
           2          1,072   120      88  app.js: fetch early, high priority

      What to ship
        app.js: fetch early, high priority
        hero.jpg: fetch early
        Early fetches: 0 today, 2 after.
      """
    expect run_command("page.csv {ten_visitors}").stdout
      .contains("today       88   88      88   88   88  1,072")
  })
}

test "--save /dev/stdout prints the page in its saved layout, and then the report" with scenarios {
  page = "needed, file, kind, bytes, cost_ms, revealed_by\r\n"
    + "yes, index.html, document, 9000, 10,\r\n"
    + "no, app.js, script, 20000, 30, index.html\r\n"
    + "yes,\"hero,2x.jpg\", image, 12000, 8, app.js\r\n"
  expected = """
    file,kind,bytes,cost_ms,revealed_by,needed,priority,early,may_change
    index.html,document,9000,10,,yes,normal,no,both
    app.js,script,20000,30,index.html,no,high,yes,both
    "hero,2x.jpg",image,12000,8,app.js,yes,low,yes,both
    3 files, 41,000 bytes, 10 visitors. Times are in ms.

    Time until the page is usable
               fastest  p25  median  p75  p90    p99  slowest
      today        125  125     125  125  125  1,202    1,202
      changed       87   87      87   87   87    765      765

    Visits by that time
       from     to  today                            changed
         50     99      0                                  9  ########################
        100    199      9  ########################        0
        200    499      0                                  0
        500    999      0                                  1  ###
      1,000  1,999      1  ###                             0

    Recommended changes, to make in this order, with the slowest tenth's average after each
      step  slowest tenth  gain  median  change
                    1,202           125  as it is today
         1            882   320     100  hero,2x.jpg: fetch early
         2            802    80      88  app.js: fetch early, high priority
         3            765    37      87  hero,2x.jpg: low priority

    What to ship
      app.js: fetch early, high priority
      hero,2x.jpg: fetch early, low priority
      Early fetches: 0 today, 2 after.

    What the slowest tenth waits for today, on average
      round trips         600
      downloads           410
      a busy main thread    0
      processing          192

      The chain behind 1 of the 1 slowest visit, as in this one
      (800 kbit/s, 200 ms round trip, 4x slowdown, usable at 1,202)
       from  for  file         wait
          0  200  index.html   round trip
        200   90  index.html   download 9,000 bytes
        290   40  index.html   parse
        330  200  app.js       round trip
        530  200  app.js       download 20,000 bytes
        730  120  app.js       run
        850  200  hero,2x.jpg  round trip
      1,050  120  hero,2x.jpg  download 12,000 bytes
      1,170   32  hero,2x.jpg  decode

    What the slowest tenth waits for after the changes, on average
      round trips         400
      downloads           213
      a busy main thread    0
      processing          152

      The chain behind 1 of the 1 slowest visit, as in this one
      (800 kbit/s, 200 ms round trip, 4x slowdown, usable at 765)
      from  for  file         wait
         0  200  index.html   round trip
       200  200  app.js       round trip
       400  213  app.js       download 20,000 bytes, beside hero,2x.jpg
       613  120  app.js       run
       733   32  hero,2x.jpg  decode

    """
  with_files(page, one_phone, () => {
    expect run_command("page.csv {ten_visitors} --save /dev/stdout")
      == CommandResult { stdout: expected }
  })
}

test "bad input saves nothing" with scenarios {
  with_files(small_page, moon, () => {
    write_file("orphan.csv", orphan_page)
    input = each(
      "orphan.csv",
      "page.csv --connections mix.csv",
      "page.csv --max-early -1",
      "page.csv --trim -1",
    )
    expect run_command("{input} --save new").exit_code == 2 and read_file("new") is none
    expect run_command("{input} --save page.csv").exit_code == 2
      and read_file("page.csv") == small_page
  })
}

test "a failed save names its path, after the whole report" with scenarios {
  with_files(tiles, one_phone, () => {
    command = "page.csv {ten_visitors} --max-early 4"
    expect run_command("{command} --save missing/new.csv") == CommandResult {
      exit_code: 3,
      stdout: run_command(command).stdout,
      stderr: "slowload: the page wasn't saved: missing/new.csv: no such file or folder\n",
    }
  })
}

test "a full disk leaves the page intact" with scenarios {
  with_files(shop, one_phone, () => {
    scenarios.set_disk_fault(:full)
    result = run_command("page.csv {ten_visitors} --save page.csv")
    expect result.exit_code == 3 and result.stderr.contains("page.csv")
    expect result.stdout.contains("What to ship") and read_file("page.csv") == shop
  })
}

test "a crash or a failing disk leaves the old page or the new one" with scenarios {
  with_files(
    small_page,
    small_mix,
    () => scenarios.check_all_or_nothing("{small_run} --save page.csv"),
  )
}
