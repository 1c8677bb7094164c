// Whole reports that show the model's corners.
import server/scenarios { CommandResult, run_command }
import /src/main { long_header, mix_header, one_phone, slower_phone, ten_visitors, with_files }

test "a byte waits for a whole round, and processing is rounded up to a tick" with scenarios {
  page = """
    {long_header}
    index.html,document,1,3,,yes,high,no
    """
  mix = mix_header + "phone,1,3,3,150,150,2.5,2.5\n"
  expected = """
    1 file, 1 byte, 1 visitor. Times are in ms.

    Time until the page is usable
             fastest  p25  median  p75  p90  p99  slowest
      today      201  201     201  201  201  201      201

    Visits by that time
      from   to  today
       200  499      1  ########################

    No change is recommended. None that was tried takes 10 ms off the
    slowest tenth's average without hurting some of it.

    What the slowest tenth waits for today, on average
      round trips         150
      downloads            43
      a busy main thread    0
      processing            8

      The chain behind 1 of the 1 slowest visit, as in this one
      (3 kbit/s, 150 ms round trip, 2.5x slowdown, usable at 201)
      from  for  file        wait
         0  150  index.html  round trip
       150   43  index.html  download 1 byte
       193    8  index.html  parse

    Every visit matches the plain version tick for tick, today and after each step.

    """
  with_files(page, mix, () => {
    expect run_command("page.csv --connections mix.csv --visitors 1 --check")
      == CommandResult { stdout: expected }
  })
}

test "an image can reveal a needed file, and is then needed too" with scenarios {
  page = """
    {long_header}
    index.html,document,10000,10,,yes,high,no
    logo.svg,image,6000,5,index.html,no,low,no
    brand.woff2,font,24000,8,logo.svg,yes,normal,no
    app.js,script,30000,40,index.html,yes,normal,no
    ads.js,script,50000,50,index.html,no,normal,no
    """
  expected = """
    5 files, 120,000 bytes, 10 visitors. Times are in ms.

    Time until the page is usable
               fastest  p25  median  p75  p90    p99  slowest
      today        121  121     121  121  121  1,672    1,672
      changed      107  107     107  107  107  1,094    1,094

    Visits by that time
       from     to  today                            changed
        100    199      9  ########################        9  ########################
        200    499      0                                  0
        500    999      0                                  0
      1,000  1,999      1  ###                             1  ###

    Recommended changes, to make in this order, with the slowest tenth's average after each
      step  slowest tenth  gain  median  change
                    1,672           121  as it is today
         1          1,435   237     121  brand.woff2: fetch early, low priority
         2          1,210   225     112  ads.js: low priority
         3          1,133    77     108  app.js: high priority
         4          1,113    20     108  brand.woff2: normal priority
         5          1,094    19     107  logo.svg: fetch early, normal priority

    What to ship
      logo.svg: fetch early, normal priority
      brand.woff2: fetch early
      app.js: high priority
      ads.js: low priority
      Early fetches: 0 today, 2 after.

    What the slowest tenth waits for today, on average
      round trips         600
      downloads           980
      a busy main thread    0
      processing           92

      The chain behind 1 of the 1 slowest visit, as in this one
      (800 kbit/s, 200 ms round trip, 4x slowdown, usable at 1,672)
       from  for  file         wait
          0  200  index.html   round trip
        200  100  index.html   download 10,000 bytes
        300   40  index.html   parse
        340  200  logo.svg     round trip
        540  540  logo.svg     download 6,000 bytes, beside app.js, ads.js
      1,080   20  logo.svg     decode
      1,100  200  brand.woff2  round trip
      1,300  340  brand.woff2  download 24,000 bytes, beside ads.js
      1,640   32  brand.woff2  decode

    What the slowest tenth waits for after the changes, on average
      round trips         400
      downloads           494
      a busy main thread    0
      processing          200

      The chain behind 1 of the 1 slowest visit, as in this one
      (800 kbit/s, 200 ms round trip, 4x slowdown, usable at 1,094)
      from  for  file        wait
         0  200  index.html  round trip
       200  100  index.html  download 10,000 bytes
       300   40  index.html  parse
       340  200  app.js      round trip
       540  394  app.js      download 30,000 bytes, beside brand.woff2, ads.js
       934  160  app.js      run

    Every visit matches the plain version tick for tick, today and after each step.

    """
  with_files(page, one_phone, () => {
    expect run_command("page.csv {ten_visitors} --check") == CommandResult { stdout: expected }
  })
}

test "an empty file takes its tick, and its share of that tick's bandwidth" with scenarios {
  page = """
    file,kind,bytes,cost_ms,revealed_by,needed,priority,early,may_change
    index.html,document,9000,10,,yes,high,no,
    a.css,style,6000,2,index.html,no,high,no,nothing
    b.css,style,6000,2,index.html,no,high,no,nothing
    c.css,style,6000,2,index.html,no,high,no,nothing
    d.css,style,6000,2,index.html,no,high,no,nothing
    flags.json,data,0,0,index.html,yes,low,no,nothing
    beacon.gif,image,0,0,index.html,no,low,no,
    app.js,script,20000,30,flags.json,yes,normal,no,priority
    hero.jpg,image,12000,8,app.js,yes,low,no,
    """
  expected = """
    9 files, 65,000 bytes, 10 visitors. Times are in ms.

    Time until the page is usable
               fastest  p25  median  p75  p90    p99  slowest
      today        146  146     146  146  146  2,093    2,093
      changed      121  121     121  121  121  1,672    1,672

    Visits by that time
       from     to  today                            changed
        100    199      9  ########################        9  ########################
        200    499      0                                  0
        500    999      0                                  0
      1,000  1,999      0                                  1  ###
      2,000  4,999      1  ###                             0

    Recommended changes, to make in this order, with the slowest tenth's average after each
      step  slowest tenth  gain  median  change
                    2,093           146  as it is today
         1          1,672   421     121  hero.jpg: fetch early, normal priority

    What to ship
      hero.jpg: fetch early, normal priority
      Early fetches: 0 today, 1 after.

    What the slowest tenth waits for today, on average
      round trips           800
      downloads           1,101
      a busy main thread      0
      processing            192

      The chain behind 1 of the 1 slowest visit, as in this one
      (400 kbit/s, 200 ms round trip, 4x slowdown, usable at 2,093)
       from  for  file        wait
          0  200  index.html  round trip
        200  181  index.html  download 9,000 bytes
        381   40  index.html  parse
        421  200  flags.json  round trip
        621    1  flags.json  download 0 bytes, beside a.css, b.css and 3 more
        622  200  app.js      round trip
        822  679  app.js      download 20,000 bytes, beside a.css, b.css and 2 more
      1,501  120  app.js      run
      1,621  200  hero.jpg    round trip
      1,821  240  hero.jpg    download 12,000 bytes
      2,061   32  hero.jpg    decode

    What the slowest tenth waits for after the changes, on average
      round trips         600
      downloads           880
      a busy main thread    0
      processing          192

      The chain behind 1 of the 1 slowest visit, as in this one
      (400 kbit/s, 200 ms round trip, 4x slowdown, usable at 1,672)
       from  for  file        wait
          0  200  index.html  round trip
        200  181  index.html  download 9,000 bytes
        381   40  index.html  parse
        421  200  flags.json  round trip
        621    1  flags.json  download 0 bytes, beside a.css, b.css and 4 more
        622  200  app.js      round trip
        822  698  app.js      download 20,000 bytes, beside a.css, b.css and 3 more
      1,520  120  app.js      run
      1,640   32  hero.jpg    decode

    Every visit matches the plain version tick for tick, today and after each step.

    """
  with_files(page, slower_phone, () => {
    expect run_command("page.csv {ten_visitors} --check") == CommandResult { stdout: expected }
  })
}
