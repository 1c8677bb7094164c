// may_change, --max-early and swaps.
import server/scenarios { run_command }
import /src/main { advice_in, long_header, one_phone, shop, ten_visitors, tiles, with_files }

test "changes only what may_change allows" with scenarios {
  page = """
    {long_header},may_change
    index.html,document,10000,5,,yes,high,no,{each("", "nothing")}
    site.css,style,19000,5,index.html,yes,normal,no,
    app.js,script,59000,40,index.html,yes,normal,no,both
    list.json,data,13000,10,app.js,yes,normal,no,early
    hero.jpg,image,27000,5,list.json,yes,low,no,priority
    ads.js,script,34000,50,index.html,no,normal,no,nothing
    """
  with_files(page, one_phone, () => {
    result = run_command("page.csv {ten_visitors} --check")
    expect result.exit_code == 0 and result.stderr == ""
    expect advice_in(result.stdout) == """
                      2,660           246  as it is today
           1          2,251   409     212  app.js: fetch early, high priority
           2          2,078   173     169  list.json: fetch early
           3          1,965   113     166  site.css: low priority

      What to ship
        site.css: low priority
        app.js: fetch early, high priority
        list.json: fetch early
        Early fetches: 0 today, 2 after.
      """
  })
}

test "--max-early takes any whole number from 0" with scenarios {
  with_files(shop, one_phone, () => {
    command = "page.csv {ten_visitors}"
    expect run_command("{command} --max-early {Int.max_value()}") == run_command(command)
    result = run_command("{command} --max-early {each("-1", "1.5", "few")}")
    expect result.exit_code == 2 and result.stdout == "" and result.stderr.contains("--max-early")
  })
}

test "a change to several files isn't tried if it would break --max-early" with scenarios {
  with_files(tiles, one_phone, () => {
    expect advice_in(run_command("page.csv {ten_visitors} --max-early 2").stdout) == """
                      1,178           120  as it is today
           1          1,111    67     117  tile-3.jpg: fetch early, low priority

      What to ship
        tile-3.jpg: fetch early, low priority
        Early fetches: 1 today, 2 after.
      """
    expect advice_in(run_command("page.csv {ten_visitors} --max-early 4").stdout) == """
                      1,178           120  as it is today
           1            819   359      92  tile-1.jpg, tile-2.jpg, tile-3.jpg: fetch early, low priority

      What to ship
        tile-1.jpg: fetch early, low priority
        tile-2.jpg: fetch early, low priority
        tile-3.jpg: fetch early, low priority
        Early fetches: 1 today, 4 after.
      """
  })
}

test "a page that's over --max-early gets steps that make no file early" with scenarios {
  page = """
    {long_header},may_change
    index.html,document,10000,5,,yes,high,no,
    site.css,style,17000,5,index.html,yes,normal,yes,priority
    app.js,script,42000,60,index.html,yes,normal,no,
    list.json,data,7000,10,app.js,yes,normal,no,
    hero.jpg,image,19000,5,list.json,yes,low,no,
    ads.js,script,53000,50,index.html,no,normal,yes,
    """
  with_files(page, one_phone, () => {
    expect advice_in(run_command("page.csv {ten_visitors} --max-early 0").stdout) == """
                      2,430           238  as it is today
           1          2,170   260     226  app.js: high priority
           2          1,995   175     220  ads.js: stop fetching early, low priority
           3          1,971    24     220  site.css: low priority
           4          1,958    13     220  list.json: high priority

      What to ship
        site.css: low priority
        app.js: high priority
        list.json: high priority
        ads.js: stop fetching early, low priority
        Early fetches: 2 today, 1 after.
      """
  })
}

test "at --max-early, swaps one early fetch for another" with scenarios {
  with_files(shop, one_phone, () => {
    result = run_command("page.csv {ten_visitors} --max-early 1 --check")
    expect result.exit_code == 0 and result.stderr == ""
    expect advice_in(result.stdout) == """
                      2,490           243  as it is today
           1          2,000   490     219  app.js: fetch early, high priority
           2          1,892   108     218  ads.js: low priority
           3          1,836    56     216  site.css: low priority
           4          1,823    13     216  list.json: high priority
           5          1,594   229     198  app.js: stop fetching early; hero.jpg: fetch early

      What to ship
        site.css: low priority
        app.js: high priority
        list.json: high priority
        hero.jpg: fetch early
        ads.js: low priority
        Early fetches: 0 today, 1 after.
      """
  })
}
