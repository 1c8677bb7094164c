// These tests run the real main on a simulated machine.
import file_details
import sim
import server/scenarios {
  CommandResult, main_host, read_file, read_file_bytes, run_command, write_file,
}

const page_header = "file,kind,bytes,cost_ms,revealed_by,needed\n"
const small_page = page_header + "index,document,1000,5,,yes\napp.js,script,500,7,index,yes\n"
const mix_header = "name,share,min_kbps,max_kbps,min_rtt_ms,max_rtt_ms,min_slowdown,max_slowdown\n"

const small_mix = mix_header + "office,9,800,800,10,10,1,1\nphone,1,80,80,100,100,4,4\n"
const small_run = "page.csv --connections mix.csv --visitors 2"

// The slowest tenth of `ten_visitors` is the phone.
const one_phone = mix_header + "office,9,20000,20000,20,20,1,1\nphone,1,800,800,200,200,4,4\n"
const slower_phone = mix_header + "office,9,20000,20000,20,20,1,1\nphone,1,400,400,200,200,4,4\n"

// Its visits are too long to simulate.
const moon = mix_header + "far,1,800,800,600000000,600000000,1,1\n"

// Nothing reveals its last file.
const orphan_page = small_page + "lost.js,script,1,1,,no\n"

// Runs `scene` on a machine that has these as page.csv and mix.csv.
fn with_files(page: Str, mix: Str, scene: fn()) {
  scenarios.run(main, autostart: false, files: [("page.csv", page), ("mix.csv", mix)], scene)
}

fn refusal(message: Str) -> CommandResult {
  CommandResult { exit_code: 2, stderr: "slowload: {message}\n" }
}

// By hand, the phone takes 100 + 100 + 20 for the document, and 100 + 50 + 28 for the script.
// Fetching the script early hides its round trip and the document's parsing.
test "the whole report" with scenarios {
  expected = """
    2 files, 1,500 bytes, 10 visitors. Times are in ms.

    Time until the page is usable
               fastest  p25  median  p75  p90  p99  slowest
      today         47   47      47   47   47  398      398
      changed       32   32      32   32   32  278      278

    Visits by that time
      from   to  today                            changed
        20   49      9  ########################        9  ########################
        50   99      0                                  0
       100  199      0                                  0
       200  499      1  ###                             1  ###

    Recommended changes, to make in this order, with the slowest tenth's average after each
      step  slowest tenth  gain  median  change
                      398            47  as it is today
         1            278   120      32  app.js: fetch early

    What to ship
      app.js: fetch early
      Early fetches: 0 today, 1 after.

    What the slowest tenth waits for today, on average
      round trips         200
      downloads           150
      a busy main thread    0
      processing           48

      The chain behind 1 of the 1 slowest visit, as in this one
      (80 kbit/s, 100 ms round trip, 4x slowdown, usable at 398)
      from  for  file    wait
         0  100  index   round trip
       100  100  index   download 1,000 bytes
       200   20  index   parse
       220  100  app.js  round trip
       320   50  app.js  download 500 bytes
       370   28  app.js  run

    What the slowest tenth waits for after the changes, on average
      round trips         200
      downloads            50
      a busy main thread    0
      processing           28

      The chain behind 1 of the 1 slowest visit, as in this one
      (80 kbit/s, 100 ms round trip, 4x slowdown, usable at 278)
      from  for  file    wait
         0  100  index   round trip
       100  100  app.js  round trip
       200   50  app.js  download 500 bytes
       250   28  app.js  run

    """
  with_files(small_page, small_mix, () => {
    expect run_command("page.csv {ten_visitors}") == CommandResult { stdout: expected }
  })
}

test "says so when nothing gains enough" with scenarios {
  with_files(small_page, small_mix, () => {
    output = run_command("page.csv {ten_visitors} --min-gain 121").stdout
    expect output.contains("No change is recommended.") and not output.contains("changed")
    expect not output.contains("What to ship")
  })
}

test "one visitor is enough, and the seed chooses them" with scenarios {
  with_files(small_page, small_mix, () => {
    first = run_command("page.csv --visitors 1")
    expect first.stdout.starts_with("2 files, 1,500 bytes, 1 visitor.")
    expect run_command("page.csv --visitors 1 --seed 1") == first
    expect run_command("page.csv --visitors 1 --seed 2").stdout != first.stdout
  })
}

test "--check adds its verdict to the same report" with scenarios {
  with_files(small_page, small_mix, () => {
    command = "page.csv {twenty_visitors}"
    verdict = "\nEvery visit matches the plain version tick for tick, today and after each step.\n"
    expect run_command(command + " --check")
      == CommandResult { stdout: run_command(command).stdout + verdict }
  })
}

test "bad input exits with 2, and says where" with scenarios {
  mostly_near = mix_header + "near,99,800,800,9,9,1,1\nfar,1,800,800,600000000,600000000,1,1\n"
  with_files(small_page, each(moon, mostly_near), () => {
    write_file("orphan.csv", orphan_page)
    expect run_command("missing") == refusal("missing: no such file or folder")
    expect run_command("orphan.csv") == refusal("orphan.csv: line 4: nothing reveals lost.js")
    expect run_command("page.csv --connections page.csv")
      == refusal("page.csv: line 1: unknown column \"file\"")
    expect run_command("page.csv --connections mix.csv")
      == refusal("a visit could take over 1,000,000,000 ms, which is too long to simulate")
    expect run_command("page.csv --visitors 0").exit_code == 2
  })
}

test "a damaged page is refused or reported on" (position: u16, new_byte: u8?) {
  var input = copy small_page.bytes
  index = Int(position) % input.size
  if new_byte is some(byte) { input[index] = byte } else { input.truncate(index) }
  (page, plan) = page_csv.parse(input.utf8_lossy()) catch _ { return }
  study = Study { page, visitors: audience.draw(audience.default_connections(), 3, 1), min_gain: 1 }
  expect report.of(study, study.advise(plan)).contains("today")
}

test "a measured mix that takes turns between phones and offices keeps its phones" with scenarios {
  rows = "phone,1,80,80,100,100,4,4\noffice,1,800,800,10,10,1,1\n".repeat(40)
  with_files(small_page, mix_header + rows, () => {
    output = run_command("page.csv --connections mix.csv --visitors 40").stdout
    expect output.contains("4x slowdown, usable at 398")
  })
}

const long_header = "file,kind,bytes,cost_ms,revealed_by,needed,priority,early"

const shop = """
  {long_header}
  index.html,document,10000,5,,yes,high,no
  site.css,style,17000,5,index.html,yes,normal,no
  app.js,script,42000,60,index.html,yes,normal,no
  list.json,data,7000,10,app.js,yes,normal,no
  hero.jpg,image,19000,5,list.json,yes,low,no
  ads.js,script,53000,50,index.html,no,normal,no

  """

const ten_visitors = "--connections mix.csv --visitors 10"

// Returns the rows of a report's table of steps, and its list of what to ship.
fn advice_in(report: Str) -> Text {
  (_, some(rest)) = report.cut_text("median  change\n") else panic("there are steps")
  rest.cut_text("\n\nWhat the slowest tenth").0
}

test "lists what to ship in the page's order, with each file once" with scenarios {
  with_files(shop, one_phone, () => {
    expect advice_in(run_command("page.csv {ten_visitors}").stdout) == """
                      2,490           243  as it is today
           1          2,000   490     219  app.js: fetch early, high priority
           2          1,727   273     196  hero.jpg: fetch early, normal priority
           3          1,465   262     150  list.json: fetch early
           4          1,422    43     148  ads.js: low priority
           5          1,375    47     146  list.json: low priority

      What to ship
        app.js: fetch early, high priority
        list.json: fetch early, low priority
        hero.jpg: fetch early, normal priority
        ads.js: low priority
        Early fetches: 0 today, 3 after.
      """
  })
}

test "changes only what may_change allows" with scenarios {
  page = """
    {long_header},may_change
    index.html,document,10000,5,,yes,high,no,{each("", "nothing")}
    site.css,style,19000,5,index.html,yes,normal,no,
    app.js,script,59000,40,index.html,yes,normal,no,both
    list.json,data,13000,10,app.js,yes,normal,no,early
    hero.jpg,image,27000,5,list.json,yes,low,no,priority
    ads.js,script,34000,50,index.html,no,normal,no,nothing
    """
  with_files(page, one_phone, () => {
    result = run_command("page.csv {ten_visitors} --check")
    expect result.exit_code == 0 and result.stderr == ""
    expect advice_in(result.stdout) == """
                      2,660           246  as it is today
           1          2,251   409     212  app.js: fetch early, high priority
           2          2,078   173     169  list.json: fetch early
           3          1,965   113     166  site.css: low priority

      What to ship
        site.css: low priority
        app.js: fetch early, high priority
        list.json: fetch early
        Early fetches: 0 today, 2 after.
      """
  })
}

test "another word in may_change is bad input, even for the document" with scenarios {
  page = "{long_header},may_change\nindex.html,document,10000,5,,yes,high,no,maybe"
  with_files(page, one_phone, () => {
    expect run_command("page.csv") == refusal(
      "page.csv: line 2: may_change: must be one of the allowed values "
        + "(both, priority, early, nothing)"
    )
  })
}

const tiles = """
  {long_header}
  index.html,document,10000,5,,yes,high,no
  app.js,script,20000,40,index.html,yes,high,yes
  tile-1.jpg,image,6000,2,app.js,yes,normal,no
  tile-2.jpg,image,7000,2,app.js,yes,normal,no
  tile-3.jpg,image,8000,2,app.js,yes,normal,no
  """

test "a change to several files isn't tried if it would break --max-early" with scenarios {
  with_files(tiles, one_phone, () => {
    expect advice_in(run_command("page.csv {ten_visitors} --max-early 2").stdout) == """
                      1,178           120  as it is today
           1          1,111    67     117  tile-3.jpg: fetch early, low priority

      What to ship
        tile-3.jpg: fetch early, low priority
        Early fetches: 1 today, 2 after.
      """
    expect advice_in(run_command("page.csv {ten_visitors} --max-early 4").stdout) == """
                      1,178           120  as it is today
           1            819   359      92  tile-1.jpg, tile-2.jpg, tile-3.jpg: fetch early, low priority

      What to ship
        tile-1.jpg: fetch early, low priority
        tile-2.jpg: fetch early, low priority
        tile-3.jpg: fetch early, low priority
        Early fetches: 1 today, 4 after.
      """
  })
}

test "a page that's over --max-early gets steps that make no file early" with scenarios {
  page = """
    {long_header},may_change
    index.html,document,10000,5,,yes,high,no,
    site.css,style,17000,5,index.html,yes,normal,yes,priority
    app.js,script,42000,60,index.html,yes,normal,no,
    list.json,data,7000,10,app.js,yes,normal,no,
    hero.jpg,image,19000,5,list.json,yes,low,no,
    ads.js,script,53000,50,index.html,no,normal,yes,
    """
  with_files(page, one_phone, () => {
    expect advice_in(run_command("page.csv {ten_visitors} --max-early 0").stdout) == """
                      2,430           238  as it is today
           1          2,170   260     226  app.js: high priority
           2          1,995   175     220  ads.js: stop fetching early, low priority
           3          1,971    24     220  site.css: low priority
           4          1,958    13     220  list.json: high priority

      What to ship
        site.css: low priority
        app.js: high priority
        list.json: high priority
        ads.js: stop fetching early, low priority
        Early fetches: 2 today, 1 after.
      """
  })
}

test "--max-early takes any whole number from 0" with scenarios {
  with_files(shop, one_phone, () => {
    command = "page.csv {ten_visitors}"
    expect run_command("{command} --max-early {Int.max_value()}") == run_command(command)
    result = run_command("{command} --max-early {each("-1", "1.5", "few")}")
    expect result.exit_code == 2 and result.stdout == "" and result.stderr.contains("--max-early")
  })
}

test "at --max-early, swaps one early fetch for another" with scenarios {
  with_files(shop, one_phone, () => {
    result = run_command("page.csv {ten_visitors} --max-early 1 --check")
    expect result.exit_code == 0 and result.stderr == ""
    expect advice_in(result.stdout) == """
                      2,490           243  as it is today
           1          2,000   490     219  app.js: fetch early, high priority
           2          1,892   108     218  ads.js: low priority
           3          1,836    56     216  site.css: low priority
           4          1,823    13     216  list.json: high priority
           5          1,594   229     198  app.js: stop fetching early; hero.jpg: fetch early

      What to ship
        site.css: low priority
        app.js: high priority
        list.json: high priority
        hero.jpg: fetch early
        ads.js: low priority
        Early fetches: 0 today, 1 after.
      """
  })
}

const shipped_shop = """
  {long_header},may_change
  index.html,document,10000,5,,yes,high,no,both
  site.css,style,17000,5,index.html,yes,low,no,both
  app.js,script,42000,60,index.html,yes,high,no,both
  list.json,data,7000,10,app.js,yes,high,no,both
  hero.jpg,image,19000,5,list.json,yes,low,yes,both
  ads.js,script,53000,50,index.html,no,low,no,both

  """

test "the saved page's times today are the report's changed ones" with scenarios {
  with_files(shop, one_phone, () => {
    (path, options) = (each("new.csv", "page.csv"), "{ten_visitors} --max-early 1")
    first = run_command("page.csv {options} --check")
    expect run_command("page.csv {options} --check --save {path}") == first
    expect first.stdout.contains("changed      198  198     198  198  198  1,594    1,594\n")
    expect read_file(path) == shipped_shop

    // With no step left, it's saved as it is today.
    second = run_command("{path} {options} --save again.csv").stdout
    expect second.contains("today      198  198     198  198  198  1,594    1,594\n")
    expect second.contains("No change is recommended.")
    expect read_file("again.csv") == shipped_shop
  })
}

test "bad input saves nothing" with scenarios {
  with_files(small_page, moon, () => {
    write_file("orphan.csv", orphan_page)
    input = each(
      "orphan.csv",
      "page.csv --connections mix.csv",
      "page.csv --max-early -1",
      "page.csv --trim -1",
    )
    expect run_command("{input} --save new").exit_code == 2 and read_file("new") is none
    expect run_command("{input} --save page.csv").exit_code == 2
      and read_file("page.csv") == small_page
  })
}

test "a failed save names its path, after the whole report" with scenarios {
  with_files(tiles, one_phone, () => {
    command = "page.csv {ten_visitors} --max-early 4"
    expect run_command("{command} --save missing/new.csv") == CommandResult {
      exit_code: 3,
      stdout: run_command(command).stdout,
      stderr: "slowload: the page wasn't saved: missing/new.csv: no such file or folder\n",
    }
  })
}

test "a full disk leaves the page intact" with scenarios {
  with_files(shop, one_phone, () => {
    scenarios.set_disk_fault(:full)
    result = run_command("page.csv {ten_visitors} --save page.csv")
    expect result.exit_code == 3 and result.stderr.contains("page.csv")
    expect result.stdout.contains("What to ship") and read_file("page.csv") == shop
  })
}

test "a crash or a failing disk leaves the old page or the new one" with scenarios {
  with_files(
    small_page,
    small_mix,
    () => scenarios.check_all_or_nothing("{small_run} --save page.csv"),
  )
}

test "--trim takes any whole number from 0" with scenarios {
  with_files(shop, one_phone, () => {
    command = "page.csv {ten_visitors}"
    expect advice_in(run_command("{command} --trim {Int.max_value()}").stdout).ends_with("""
      What to ship
        Early fetches: 0 today, 0 after.
        Left out: app.js, list.json, hero.jpg, ads.js. The slowest tenth's average is 2,490.
      """)
    result = run_command("{command} --trim {each("-1", "1.5", "5ms", "few")}")
    expect result.exit_code == 2 and result.stdout == "" and result.stderr.contains("--trim")
  })
}

test "--trim changes nothing if there are no steps, or nothing is left out" with scenarios {
  with_files(small_page, small_mix, () => {
    command = "page.csv {ten_visitors} --min-gain {each(10, 121)}"
    expect run_command("{command} --trim 119") == run_command(command)
  })
}

const twenty_visitors = "--connections mix.csv --visitors 20"

// The slowest tenth of `twenty_visitors` is two phones, so its average can end in a half.
const two_phones = mix_header
  + "office,18,20000,20000,20,20,1,1\nphone,1,1000,1000,150,150,3,3\nold phone,1,800,800,200,200,4,4\n"

test "--trim 0 leaves out a file that later steps made useless, and keeps its step" with scenarios {
  page = """
    {long_header}
    index.html,document,10000,10,,yes,high,no
    site.css,style,30000,5,index.html,yes,high,no
    app.js,script,60000,50,index.html,yes,normal,no
    list.json,data,20000,10,app.js,yes,normal,no
    hero.jpg,image,70000,10,list.json,yes,low,no
    ads.js,script,30000,60,index.html,no,normal,no
    chat.js,script,50000,40,app.js,no,normal,no
    """
  with_files(page, two_phones, () => {
    expect advice_in(run_command("page.csv {twenty_visitors} --trim 0").stdout) == """
                      3,200           304  as it is today
           1          2,490   710     260  hero.jpg: fetch early
           2          2,355   135     254  chat.js: low priority
           3          2,317    38     253  list.json: high priority
           4          2,250    67     184  app.js, list.json, hero.jpg: fetch early, high priority
           5          2,156    94     180  ads.js: low priority
           6          2,053   103     179  site.css: fetch early, normal priority

      What to ship
        site.css: fetch early, normal priority
        app.js: fetch early, high priority
        list.json: fetch early, high priority
        hero.jpg: fetch early, high priority
        ads.js: low priority
        Early fetches: 0 today, 4 after.
        Left out: chat.js. The slowest tenth's average is 2,053.
      """
  })
}

test "--trim compares averages before rounding" with scenarios {
  page = """
    {long_header}
    index.html,document,20000,10,,yes,high,no
    site.css,style,30000,5,index.html,yes,high,no
    app.js,script,90000,30,index.html,yes,normal,no
    list.json,data,20000,5,app.js,yes,normal,no
    hero.jpg,image,30000,10,list.json,yes,low,no
    ads.js,script,100000,20,index.html,no,normal,yes
    chat.js,script,20000,40,app.js,no,normal,no
    """
  with_files(page, two_phones, () => {
    // The last step reaches 1,971, and without site.css it's 2,017.5.
    command = "page.csv {twenty_visitors}"
    expect run_command("{command} --trim 46") == run_command(command)
    expect advice_in(run_command("{command} --trim 47").stdout).ends_with("""
      What to ship
        app.js: fetch early, high priority
        list.json: fetch early
        hero.jpg: fetch early, normal priority
        ads.js: stop fetching early, low priority
        Early fetches: 1 today, 3 after.
        Left out: site.css. The slowest tenth's average is 2,017.
      """)
  })
}

test "the shorter list is what's reported as changed, checked and saved" with scenarios {
  page = """
    {long_header}
    index.html,document,10000,10,,yes,high,no
    site.css,style,30000,5,index.html,yes,high,no
    app.js,script,60000,30,index.html,yes,normal,no
    list.json,data,5000,10,app.js,yes,normal,no
    hero.jpg,image,70000,10,list.json,yes,low,no
    ads.js,script,60000,60,index.html,no,normal,yes
    chat.js,script,20000,40,app.js,no,normal,no
    """
  expected = """
    7 files, 255,000 bytes, 20 visitors. Times are in ms.

    Time until the page is usable
               fastest  p25  median  p75  p90    p99  slowest
      today        268  268     268  268  268  3,400    3,400
      changed      159  159     159  159  159  2,301    2,301

    Visits by that time
       from     to  today                            changed
        100    199      0                                 18  ########################
        200    499     18  ########################        0
        500    999      0                                  0
      1,000  1,999      0                                  1  ##
      2,000  4,999      2  ###                             1  ##

    Recommended changes, to make in this order, with the slowest tenth's average after each
      step  slowest tenth  gain  median  change
                    3,030           268  as it is today
         1          2,591   439     229  hero.jpg: fetch early
         2          2,056   535     159  app.js, list.json, hero.jpg: fetch early, high priority
         3          1,951   105     154  ads.js: stop fetching early, low priority
         4          1,918    33     153  site.css: fetch early, normal priority

    What to ship
      app.js: fetch early, high priority
      list.json: fetch early, high priority
      hero.jpg: fetch early, high priority
      Early fetches: 1 today, 4 after.
      Left out: site.css, ads.js. The slowest tenth's average is 2,056.

    What the slowest tenth waits for today, on average
      round trips           700
      downloads           2,035
      a busy main thread     85
      processing            210

      The chain behind 2 of the 2 slowest visits, as in this one
      (1,000 kbit/s, 150 ms round trip, 3x slowdown, usable at 2,661)
       from    for  file        wait
          0    150  index.html  round trip
        150     80  index.html  download 10,000 bytes
        230     30  index.html  parse
        260    150  app.js      round trip
        410  1,091  app.js      download 60,000 bytes, beside ads.js, site.css
      1,501     70  app.js      queue behind ads.js
      1,571     90  app.js      run
      1,661    150  list.json   round trip
      1,811     80  list.json   download 5,000 bytes, beside chat.js
      1,891     30  list.json   parse
      1,921    150  hero.jpg    round trip
      2,071    560  hero.jpg    download 70,000 bytes
      2,631     30  hero.jpg    decode

    What the slowest tenth waits for after the changes, on average
      round trips           350
      downloads           1,531
      a busy main thread      0
      processing            175

      The chain behind 2 of the 2 slowest visits, as in this one
      (1,000 kbit/s, 150 ms round trip, 3x slowdown, usable at 1,811)
       from    for  file        wait
          0    150  index.html  round trip
        150    150  app.js      round trip
        300  1,361  app.js      download 60,000 bytes, beside hero.jpg, ads.js and 2 more
      1,661     90  app.js      run
      1,751     30  list.json   parse
      1,781     30  hero.jpg    decode

    Every visit matches the plain version tick for tick, today and after each step.

    """
  with_files(page, two_phones, () => {
    expect run_command("page.csv {twenty_visitors} --trim 200 --save new.csv --check")
      == CommandResult { stdout: expected }
    again = run_command("new.csv {twenty_visitors} --min-gain 1000 --trim 200").stdout
    expect again.contains("today      159  159     159  159  159  2,301    2,301\n")
    expect again.contains("No change is recommended.") and not again.contains("Left out")
  })
}

test "--trim is what's given up in all, and works after a swap" with scenarios {
  page = """
    {long_header}
    index.html,document,10000,10,,yes,high,no
    site.css,style,10000,5,index.html,yes,high,no
    app.js,script,60000,30,index.html,yes,normal,no
    list.json,data,5000,5,app.js,yes,normal,no
    hero.jpg,image,30000,10,list.json,yes,low,no
    ads.js,script,60000,20,index.html,no,normal,no
    chat.js,script,80000,40,index.html,no,normal,no
    """
  with_files(page, two_phones, () => {
    expect advice_in(run_command("page.csv {twenty_visitors} --max-early 1 --trim 10").stdout)
      .ends_with("""
        What to ship
          app.js: high priority
          hero.jpg: fetch early
          ads.js: low priority
          chat.js: low priority
          Early fetches: 0 today, 1 after.
          Left out: site.css, list.json. The slowest tenth's average is 1,625.
        """)
  })
}

test "an empty list is still reported as changed" with scenarios {
  page = """
    {long_header}
    index.html,document,10000,10,,yes,high,no
    site.css,style,20000,5,index.html,yes,high,no
    app.js,script,90000,30,index.html,yes,normal,no
    list.json,data,20000,5,app.js,yes,normal,no
    hero.jpg,image,50000,10,list.json,yes,low,no
    ads.js,script,30000,60,index.html,no,normal,no
    chat.js,script,50000,20,app.js,no,normal,no
    """
  with_files(page, two_phones, () => {
    output = run_command("page.csv {twenty_visitors} --trim 1000").stdout
    expect output.contains("changed      267  267     267  267  267  3,500    3,500\n")
    expect output.contains("after the changes, on average\n  round trips           700\n")
    expect advice_in(output) == """
                      3,130           267  as it is today
           1          2,630   500     231  hero.jpg: fetch early
           2          2,275   355     195  list.json: fetch early, low priority

      What to ship
        Early fetches: 0 today, 0 after.
        Left out: list.json, hero.jpg. The slowest tenth's average is 3,130.
      """
  })
}

// Every row has the same cell in the last column.
fn page_with_column(name: Str, cell: Str) -> Text {
  """
    file,kind,bytes,cost_ms,revealed_by,needed,"{name}"
    index.html,document,9000,10,,yes,{cell}
    app.js,script,20000,30,index.html,yes,{cell}
    hero.jpg,image,12000,8,app.js,yes,{cell}

    """
}

test "a line break in a column's name is refused and shown, and nothing is saved" with scenarios {
  (name, cell, shown) =
    each(("may_change\n", "nothing", `may_change\x0a`), ("\r\nearly", "no", `\x0d\x0aearly`))
  page = page_with_column(name, cell)
  with_files(page, one_phone, () => {
    expect run_command("page.csv {ten_visitors} --check --max-early 1 --save page.csv")
      == refusal("page.csv: line 1: unknown column \"{shown}\"")
    expect read_file("page.csv") == page
  })
}

test "spaces and tabs around a column's name are padding" with scenarios {
  with_files(page_with_column(" may_change\t", "nothing"), slower_phone, () => {
    output = run_command("page.csv {ten_visitors}").stdout
    expect output.contains("today      125  125     125  125  125  1,612    1,612\n")
    expect output.contains("No change is recommended.")
  })
}

fn remove_file(name: Str) { main_host().run_function(() => io.remove("./{name}")) }

type Alias = itself | dots | symlink | linked_folder | hard_link

// Returns this kind of name for a file in the working folder.
fn Alias.make(self, name: Str) -> Text {
  remove_file("link")
  main_host().run_function(() => {
    match self {
      :itself => {}
      :dots => io.make_folders("sub")
      :symlink => file_details.make_symlink(system.any_path(name), "link")
      :linked_folder => file_details.make_symlink(".", "link")
      :hard_link => file_details.make_hard_link("./{name}", "link")
    }
  })

  match self {
    :itself => "{name}"
    :dots => "./sub/../{name}"
    :symlink | :hard_link => "link"
    :linked_folder => "link/{name}"
  }
}

type Edit = touch | append | same_size | empty | not_text | replace | remove

fn Edit.make(self) {
  main_host().run_function(() => match self {
    :touch => io.open_to_write("page.csv").write_at(0, small_page)
    :append => io.append_lines("page.csv", "new.js,script,1,1,index,yes\n")
    :same_size => io.open_to_write("page.csv").write_at(0, small_page.replace("500", "600"))
    :empty => io.open_to_write("page.csv").resize(0)
    :not_text => io.open_to_write("page.csv").write_at(0, [255])
    :replace => {
      io.save("draft", small_page.replace("500", "600"))
      io.rename("draft", "page.csv")
    }
    :remove => io.remove("page.csv")
  })
}

const shipped_small_page = """
  {long_header},may_change
  index,document,1000,5,,yes,normal,no,both
  app.js,script,500,7,index,yes,normal,yes,both

  """

// Runs `small_run` once for each of its file operations that comes after the page is read, and
// before the new one has been written out under any name. `meanwhile` acts just before it.
fn at_each_moment(
  prepare: fn() -> Text,
  meanwhile: concurrent fn(),
  judge: fn(Str, CommandResult),
) {
  report = run_command(small_run).stdout
  var moments = 0
  for operation in 1..100 {
    write_file("page.csv", small_page)
    path = prepare()
    (result, was_in_time) = sim.pause_at_file_operation(
      operation,
      1m,
      () => run_command("{small_run} --save {path}"),
      _ => {
        is_written = main_host()
          .edit_disk(disk => disk.files.any((_, held) => held == shipped_small_page.bytes))
        if not is_written { meanwhile() }
        not is_written
      },
    )

    if was_in_time != true { break }
    if result.stdout != report { continue }
    judge(path, result)
    moments += 1
  }

  expect moments >= 3
}

test "a save never replaces an edit to the page, under any name" with scenarios {
  (alias, change) = (each(Alias.all), each(Edit.all))
  with_files(small_page, small_mix, () => {
    change.make()
    edited = read_file_bytes("page.csv")
    write_file("page.csv", small_page)
    at_each_moment(
      () => alias.make("page.csv"),
      () => change.make(),
      (path, result) => {
        // A hard link still holds what was read if the page's own name goes to another file, or
        // none.
        if change is :touch or (alias is :hard_link and change is :replace | :remove) {
          expect result.exit_code == 0 and result.stderr == ""
          expect read_file(if alias is :hard_link { "link" } else { "page.csv" })
            == shipped_small_page
        } else {
          expect result.exit_code == 3
          expect result.stderr
            == "slowload: the page wasn't saved: {path}: it changed during the run\n"
        }

        if change is not :touch { expect read_file_bytes("page.csv") == edited }
      },
    )
  })
}

test "any other file is replaced, whatever becomes of it or the page" with scenarios {
  change = each(Edit.all)
  with_files(small_page, small_mix, () => {
    at_each_moment(
      () => {
        remove_file("other.csv")
        "other.csv"
      },
      () => {
        change.make()
        write_file("other.csv", "something else")
      },
      (_, result) => {
        expect result.exit_code == 0 and read_file("other.csv") == shipped_small_page
      },
    )
  })
}

test "of two runs that save one page at once, neither undoes the other" with scenarios {
  with_files(shop, one_phone, () => {
    command = "page.csv {ten_visitors} --save page.csv --max-early"
    scenarios.check_concurrent("{command} 1", "{command} 2", busy: ["changed during the run"])
  })
}

test "a page that's left alone is saved over itself" with scenarios {
  page = """
    {long_header}
    index.html,document,9000,10,,yes,normal,no
    app.js,script,20000,30,index.html,yes,normal,no
    hero.jpg,image,12000,8,app.js,yes,normal,no

    """
  with_files(page, slower_phone, () => {
    report = run_command("page.csv {ten_visitors}")
    expect run_command("page.csv {ten_visitors} --save page.csv") == report
    expect advice_in(report.stdout) == """
                      1,612           125  as it is today
           1          1,192   420     100  hero.jpg: fetch early
           2          1,072   120      88  app.js: fetch early, high priority

      What to ship
        app.js: fetch early, high priority
        hero.jpg: fetch early
        Early fetches: 0 today, 2 after.
      """
    expect run_command("page.csv {ten_visitors}").stdout
      .contains("today       88   88      88   88   88  1,072")
  })
}

test "--save doesn't replace the mix" with scenarios {
  with_files(shop, slower_phone, () => {
    expect run_command("page.csv {ten_visitors} --save ./mix.csv")
      == refusal("--save: ./mix.csv is the mix of connections")
    expect read_file("mix.csv") == slower_phone
  })
}

fn read_through_links(path: Str) -> Text {
  main_host().run_function(() => io.read_text(system.any_path(path)))
}

test "no name or link lets --save replace the mix, and that's refused before the visitors are drawn"
    with scenarios {
  (alias, is_mix_aliased) = (each(Alias.all), each(true, false))

  // Drawing from `moon` would lead to another refusal.
  mix = each(small_mix, moon)
  with_files(small_page, mix, () => {
    (name, other_name) = ("mix.csv", alias.make("mix.csv"))
    (source, path) = if is_mix_aliased { (other_name[..], name) } else { (name, other_name[..]) }
    expect run_command("page.csv --connections {source} --save {path}")
      == refusal("--save: {path} is the mix of connections")
    expect read_file(name) == mix and read_through_links(path) == mix
  })
}

test "a copy of the mix is just another file" with scenarios {
  with_files(small_page, small_mix, () => {
    write_file("copy", small_mix)
    expect run_command("{small_run} --save copy").exit_code == 0
    expect read_file("copy") == shipped_small_page
  })
}

test "the mix isn't replaced if it only comes to be at the path during the search" with scenarios {
  is_moved = each(true, false)
  with_files(small_page, small_mix, () => {
    // The first operation that's too late for the refusal as bad input ends the test.
    var operation = 0
    loop {
      operation += 1
      write_file("mix.csv", small_mix)
      (result, _) = sim.pause_at_file_operation(
        operation,
        1m,
        () => run_command("{small_run} --save new"),
        _ => {
          main_host().run_function(() => {
            if is_moved {
              io.rename("mix.csv", "new")
            } else {
              file_details.make_symlink("mix.csv", "new")
            }
          })
        },
      )

      expect read_through_links("new") == small_mix and result.exit_code is 2 | 3
      remove_file("new")
      if result.exit_code == 3 {
        expect result.stderr
          == "slowload: the page wasn't saved: new: it's the mix of connections\n"
        expect result.stdout.contains("What to ship")
        return
      }
    }
  })
}

test "an empty file takes its tick, and its share of that tick's bandwidth" with scenarios {
  page = """
    file,kind,bytes,cost_ms,revealed_by,needed,priority,early,may_change
    index.html,document,9000,10,,yes,high,no,
    a.css,style,6000,2,index.html,no,high,no,nothing
    b.css,style,6000,2,index.html,no,high,no,nothing
    c.css,style,6000,2,index.html,no,high,no,nothing
    d.css,style,6000,2,index.html,no,high,no,nothing
    flags.json,data,0,0,index.html,yes,low,no,nothing
    beacon.gif,image,0,0,index.html,no,low,no,
    app.js,script,20000,30,flags.json,yes,normal,no,priority
    hero.jpg,image,12000,8,app.js,yes,low,no,
    """
  expected = """
    9 files, 65,000 bytes, 10 visitors. Times are in ms.

    Time until the page is usable
               fastest  p25  median  p75  p90    p99  slowest
      today        146  146     146  146  146  2,093    2,093
      changed      121  121     121  121  121  1,672    1,672

    Visits by that time
       from     to  today                            changed
        100    199      9  ########################        9  ########################
        200    499      0                                  0
        500    999      0                                  0
      1,000  1,999      0                                  1  ###
      2,000  4,999      1  ###                             0

    Recommended changes, to make in this order, with the slowest tenth's average after each
      step  slowest tenth  gain  median  change
                    2,093           146  as it is today
         1          1,672   421     121  hero.jpg: fetch early, normal priority

    What to ship
      hero.jpg: fetch early, normal priority
      Early fetches: 0 today, 1 after.

    What the slowest tenth waits for today, on average
      round trips           800
      downloads           1,101
      a busy main thread      0
      processing            192

      The chain behind 1 of the 1 slowest visit, as in this one
      (400 kbit/s, 200 ms round trip, 4x slowdown, usable at 2,093)
       from  for  file        wait
          0  200  index.html  round trip
        200  181  index.html  download 9,000 bytes
        381   40  index.html  parse
        421  200  flags.json  round trip
        621    1  flags.json  download 0 bytes, beside a.css, b.css and 3 more
        622  200  app.js      round trip
        822  679  app.js      download 20,000 bytes, beside a.css, b.css and 2 more
      1,501  120  app.js      run
      1,621  200  hero.jpg    round trip
      1,821  240  hero.jpg    download 12,000 bytes
      2,061   32  hero.jpg    decode

    What the slowest tenth waits for after the changes, on average
      round trips         600
      downloads           880
      a busy main thread    0
      processing          192

      The chain behind 1 of the 1 slowest visit, as in this one
      (400 kbit/s, 200 ms round trip, 4x slowdown, usable at 1,672)
       from  for  file        wait
          0  200  index.html  round trip
        200  181  index.html  download 9,000 bytes
        381   40  index.html  parse
        421  200  flags.json  round trip
        621    1  flags.json  download 0 bytes, beside a.css, b.css and 4 more
        622  200  app.js      round trip
        822  698  app.js      download 20,000 bytes, beside a.css, b.css and 3 more
      1,520  120  app.js      run
      1,640   32  hero.jpg    decode

    Every visit matches the plain version tick for tick, today and after each step.

    """
  with_files(page, slower_phone, () => {
    expect run_command("page.csv {ten_visitors} --check") == CommandResult { stdout: expected }
  })
}

test "more than ten million visitors are refused at once, with the range" with scenarios {
  with_files(small_page, small_mix, () => {
    // The page is never looked for.
    expect run_command("missing --visitors {each(10_000_001, 1_000_000_000, 0)}")
      == refusal("--visitors must be 1 to 10000000 (see --help)")
    expect run_command("missing --visitors 10000000") == refusal("missing: no such file or folder")
    expect run_command("--help").stdout.contains("visitors to simulate (1 to 10000000)")
  })
}
