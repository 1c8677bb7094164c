// Reads and writes the list of a page's files.
import csv
import ./page { Fetch, File, FileId, Freedom, Kind, Page, Plan, Priority }
import ./sheet { Mistake }
import ./units { Amount, max_amount }

type Answer = yes | no

fn Answer.of(is_yes: Bool) -> Answer {
  if is_yes { :yes } else { :no }
}

data Row {
  file: Text,
  kind: Kind,
  bytes: Amount,
  cost_ms: Amount,
  revealed_by: Text?,
  needed: Answer,
  priority: Priority?,
  early: Answer?,
  may_change: Freedom?,
}

Row is csv.Csv

// `above` has the files on the lines before this one.
fn Row.problem(self, above: Map<Text, FileId>) -> Text? {
  if @file.is_empty() { return "the file has no name" }
  if @file.chars.any(c => c.is_unsafe_to_print()) { return "the name has a control character" }
  if above.has(@file) { return "{@file} is listed twice" }

  if above.is_empty() {
    if @kind is not :document { return "the first file has to be the document" }
    if @revealed_by is not none { return "nothing can reveal the document" }
    if @needed is :no { return "the document is always needed" }
    if @early == :yes { return "the document can't be an early fetch" }
    return none
  }

  parent = @revealed_by else return "nothing reveals {@file}"
  if above.has(parent) { none } else { "{parent} reveals {@file}, and has to be listed above it" }
}

// A needed file can't be processed until the file that reveals it is, so that one is needed too.
fn spread_need(edit files: [File]) {
  for id in reverse 0..files.size {
    if files[id].is_needed and files[id].revealed_by is some(parent) {
      files[parent].is_needed = true
    }
  }
}

// Returns the page, and the plan by which it's fetched today.
pub fn parse(text: Str) -> (Page, Plan) {
  var files = List<File>(), plan = List<Fetch>(), ids = Map<Text, FileId>(), total_bytes = 0
  for (line, row) in sheet.rows<Row>(text, optional_columns: ["priority", "early", "may_change"]) {
    if row.problem(ids) is some(message) { fail Mistake { line, message } }
    total_bytes += row.bytes
    if total_bytes > max_amount {
      fail Mistake { line, message: "the page is over {max_amount.with_commas()} bytes" }
    }

    ids[row.file] = files.size
    plan.push(Fetch { priority: row.priority else :normal, is_early: row.early == :yes })
    files.push(File {
      name: row.file,
      kind: row.kind,
      bytes: row.bytes,
      cost: row.cost_ms,
      revealed_by: row.revealed_by.map(name => ids[name]),
      is_needed: row.needed is :yes,
      is_marked_needed: row.needed is :yes,
      may_change: row.may_change else :both,
    })
  }

  spread_need(edit files)
  (Page { files }, plan)
}

// Lists a page that `parse` returned, with this plan in place of today's.
pub fn format(page: Page, plan: Plan) -> Text {
  claim parse(result) == (page, plan)

  var writer = csv.Writer.for_programs(',', line_ending: :lf)
  writer.write_header<Row>()
  for id, file in page.files {
    writer.write_record(Row {
      file: file.name,
      kind: file.kind,
      bytes: file.bytes,
      cost_ms: file.cost,
      revealed_by: file.revealed_by.map(parent => page.files[parent].name),
      needed: Answer.of(file.is_marked_needed),
      priority: plan[id].priority,
      early: Answer.of(plan[id].is_early),
      may_change: file.may_change,
    }) catch _ {
      panic("a row fits its own header")
    }
  }

  // This may replace the only copy of the page, so it has to read back.
  text = writer.take_text()
  read_back = parse(text) catch _ { panic("the saved page is valid") }
  if read_back != (page, plan) { panic("the saved page reads back unchanged") }
  text
}
