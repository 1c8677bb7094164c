// What the command reads, and what it refuses.
import server/scenarios { read_file, run_command, write_file }
import /src/audience
import /src/main {
  long_header, mix_header, moon, one_phone, orphan_page, refusal, slower_phone, small_mix,
  small_page, ten_visitors, with_files,
}
import /src/page_csv
import /src/report
import /src/search { Study }

test "bad input exits with 2, and says where" with scenarios {
  mostly_near = mix_header + "near,99,800,800,9,9,1,1\nfar,1,800,800,600000000,600000000,1,1\n"
  with_files(small_page, each(moon, mostly_near), () => {
    write_file("orphan.csv", orphan_page)
    expect run_command("missing") == refusal("missing: no such file or folder")
    expect run_command("orphan.csv") == refusal("orphan.csv: line 4: nothing reveals lost.js")
    expect run_command("page.csv --connections page.csv")
      == refusal("page.csv: line 1: unknown column \"file\"")
    expect run_command("page.csv --connections mix.csv")
      == refusal("a visit could take over 1,000,000,000 ms, which is too long to simulate")
    expect run_command("page.csv --visitors 0").exit_code == 2
  })
}

test "a file has to be listed below the one that reveals it" with scenarios {
  page = """
    file,kind,bytes,cost_ms,revealed_by,needed
    index.html,document,9000,10,,yes
    hero.jpg,image,12000,8,app.js,yes
    app.js,script,20000,30,index.html,yes

    """
  with_files(page, small_mix, () => {
    expect run_command("page.csv")
      == refusal("page.csv: line 3: app.js reveals hero.jpg, and has to be listed above it")
  })
}

test "a range in the mix can't be backward" with scenarios {
  page = "file,kind,bytes,cost_ms,revealed_by,needed\nindex.html,document,9000,10,,yes\n"
  with_files(page, mix_header + "phone,1,900,400,200,200,4,4\n", () => {
    expect run_command("page.csv --connections mix.csv")
      == refusal("mix.csv: line 2: min_kbps is above max_kbps")
  })
}

test "more than ten million visitors are refused at once, with the range" with scenarios {
  with_files(small_page, small_mix, () => {
    // The page is never looked for.
    expect run_command("missing --visitors {each(10_000_001, 1_000_000_000, 0)}")
      == refusal("--visitors must be 1 to 10000000 (see --help)")
    expect run_command("missing --visitors 10000000") == refusal("missing: no such file or folder")
    expect run_command("--help").stdout.contains("visitors to simulate (1 to 10000000)")
  })
}

test "another word in may_change is bad input, even for the document" with scenarios {
  page = "{long_header},may_change\nindex.html,document,10000,5,,yes,high,no,maybe"
  with_files(page, one_phone, () => {
    expect run_command("page.csv") == refusal(
      "page.csv: line 2: may_change: must be one of the allowed values "
        + "(both, priority, early, nothing)"
    )
  })
}

test "a damaged page is refused or reported on" (position: u16, new_byte: u8?) {
  var input = copy small_page.bytes
  index = Int(position) % input.size
  if new_byte is some(byte) { input[index] = byte } else { input.truncate(index) }
  (page, plan) = page_csv.parse(input.utf8_lossy()) catch _ { return }
  study = Study { page, visitors: audience.draw(audience.default_connections(), 3, 1), min_gain: 1 }
  expect report.of(study, study.advise(plan)).contains("today")
}

// Every row has the same cell in the last column.
fn page_with_column(name: Str, cell: Str) -> Text {
  """
    file,kind,bytes,cost_ms,revealed_by,needed,"{name}"
    index.html,document,9000,10,,yes,{cell}
    app.js,script,20000,30,index.html,yes,{cell}
    hero.jpg,image,12000,8,app.js,yes,{cell}

    """
}

test "a line break in a column's name is refused and shown, and nothing is saved" with scenarios {
  (name, cell, shown) =
    each(("may_change\n", "nothing", `may_change\x0a`), ("\r\nearly", "no", `\x0d\x0aearly`))
  page = page_with_column(name, cell)
  with_files(page, one_phone, () => {
    expect run_command("page.csv {ten_visitors} --check --max-early 1 --save page.csv")
      == refusal("page.csv: line 1: unknown column \"{shown}\"")
    expect read_file("page.csv") == page
  })
}

test "spaces and tabs around a column's name are padding" with scenarios {
  with_files(page_with_column(" may_change\t", "nothing"), slower_phone, () => {
    output = run_command("page.csv {ten_visitors}").stdout
    expect output.contains("today      125  125     125  125  125  1,612    1,612\n")
    expect output.contains("No change is recommended.")
  })
}
