const header = "file,kind,bytes,cost_ms,revealed_by,needed,priority,early\n"
const top = header + "index,document,100,1,,yes,,\n"

fn complaint(text: Str) -> Text {
  _ = parse(text) catch e { return "{e}" }
  "accepted"
}

test "reads each column" {
  (page, plan) = parse(top + "app.js, script, 2000, 30, index, no, high, yes\n")
  expect page.files[1] == File {
    name: "app.js",
    kind: :script,
    bytes: 2000,
    cost: 30,
    revealed_by: 0,
    is_needed: false,
    is_marked_needed: false,
  }

  expect plan == [Fetch {}, Fetch { priority: :high, is_early: true }]
}

test "the columns for the plan are optional" {
  (_, plan) = parse("file,kind,bytes,cost_ms,revealed_by,needed\nindex,document,1,1,,yes")
  expect plan == [Fetch { priority: :normal, is_early: false }]
}

test "may_change is optional, and both by default" {
  (page, _) = parse(
    "file,kind,bytes,cost_ms,revealed_by,needed,may_change\nindex,document,1,1,,yes,\n"
      + Freedom.all.map(word => "{word},font,1,1,index,no,{word}\n").join("")
  )
  expect page.files.map(file => file.may_change) == [:both, :both, :priority, :early, :nothing]
  expect parse(top).0.files[0].may_change == :both
}

test "whatever leads to a needed file is needed" {
  (page, _) = parse(
    top
      + "a,script,1,1,index,no,,\nb,data,1,1,a,no,,\nc,font,1,1,b,yes,,\n"
      + "d,image,1,1,c,no,,\n"
  )
  expect page.files.map(file => file.is_needed) == [true, true, true, true, false]
}

test "refuses a file that could never be discovered" {
  expect complaint(top + "a,script,1,1,,no,,") == "line 3: nothing reveals a"
  expect complaint(top + "a,script,1,1,a,no,,")
    == "line 3: a reveals a, and has to be listed above it"
  expect complaint(top + "a,script,1,1,b,no,,\nb,script,1,1,a,no,,")
    == "line 3: b reveals a, and has to be listed above it"
}

test "refuses a wrong first file" {
  expect complaint(header) == "there are no rows"
  expect complaint(header + "a,script,1,1,,yes,,")
    == "line 2: the first file has to be the document"
  expect complaint(header + "a,document,1,1,a,yes,,") == "line 2: nothing can reveal the document"
  expect complaint(header + "a,document,1,1,,no,,") == "line 2: the document is always needed"
  expect complaint(header + "a,document,1,1,,yes,,yes")
    == "line 2: the document can't be an early fetch"
}

test "refuses wrong names" {
  expect complaint(top + ",script,1,1,index,no,,") == "line 3: the file has no name"
  expect complaint(top + "a\u{1b},script,1,1,index,no,,")
    == "line 3: the name has a control character"
  expect complaint(top + "index,script,1,1,index,no,,") == "line 3: index is listed twice"
  expect complaint(top.replace("priority", "prio")) == "line 1: unknown column \"prio\""
}

test "refuses wrong values" {
  expect complaint(top + "a,image,999999900,1,index,no,,") == "accepted"
  expect complaint(top + "a,image,999999901,1,index,no,,")
    == "line 3: the page is over 1,000,000,000 bytes"
  expect complaint(top + "a,image,-1,1,index,no,,") == "line 3: bytes: must be 0 to 1000000000"
  expect complaint(top + "a,image").starts_with("line 3: ")
}

test "refuses a wrong word, and lists the allowed ones" {
  one_of = "must be one of the allowed values"
  expect complaint(top + "a,video,1,1,index,no,,")
    == "line 3: kind: {one_of} (document, style, script, data, font, image)"
  expect complaint(top + "a,font,1,1,index,Yes,,") == "line 3: needed: {one_of} (yes, no)"
  expect complaint(top + "a,font,1,1,index,,,")
    == "line 3: needed: is empty, but {one_of} (yes, no)"
  expect complaint(top + "a,font,1,1,index,no,top,")
    == "line 3: priority: {one_of} (low, normal, high)"
  expect complaint(top + "a,font,1,1,index,no,,maybe") == "line 3: early: {one_of} (yes, no)"
}

const saved_header = "file,kind,bytes,cost_ms,revealed_by,needed,priority,early,may_change\n"

test "writes every column, with defaults spelled out, no padding, and needed as it was typed" {
  (page, _) = parse(
    "needed, file,  kind,     bytes, cost_ms, revealed_by, may_change\r\n"
      + "yes,    index, document, 100,   1,       ,            nothing\r\n"
      + "no,     a,     script,   2000,  30,      index,\r\n"
      + "yes,    b,     data,     0,     0,       a,           early\r\n"
  )
  expect page.files[1].is_needed
  expect format(page, [Fetch {}, Fetch { priority: :low }, Fetch { is_early: true }])
    == saved_header
      + "index,document,100,1,,yes,normal,no,nothing\n"
      + "a,script,2000,30,index,no,low,no,both\n"
      + "b,data,0,0,a,yes,normal,yes,early\n"
}

// Says whether the name is accepted.
fn expect_to_read_back(name: Str, fetch: Fetch) -> Bool {
  cell = "\"{name.replace("\"", "\"\"")}\""
  (page, today) = parse(header + "{cell},document,1,1,,yes,,\nchild,font,1,1,{cell},no,,") catch _ {
    return false
  }

  plan: Plan = [today[0], fetch]
  expect parse(format(page, plan)) == (page, plan)
  true
}

test "an awkward name reads back unchanged" {
  name =
    each("a,b", "\"a\"", "\"", "=1+1", "'a", "007", "#a", "a b", "\u{a0}é\u{a0}", "none", "\\N")
  expect expect_to_read_back(name, Fetch {})
}

test "so does any name that's accepted" (name: Text, fetch: Fetch) {
  _ = expect_to_read_back(name, fetch)
}
