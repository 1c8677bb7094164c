// The text that the command prints.
part chain_report

import parallel
import unicode
import ./audience { Visitor }
import ./change { Change }
import ./lanes
import ./page { FileId, Page, early_count }
import ./referee { Confirmed }
import ./search { Advice, Study, Trial }
import ./slowest { percentile }
import ./timeline { Timeline }
import ./units { LoadTime, Tick }
import ./waits { Cause, Wait }

// `is_checked` says that the advice has passed --check.
pub fn of(study: Study, advice: Advice, is_checked: Bool = false) -> Text {
  if advice.shorter is not none { confirm(study, advice.outcome()) }

  var sections: List<Text> = [
    heading(study),
    spread(study, advice),
    histogram(advice),
    changes(study, advice),
  ]
  if not advice.steps.is_empty() { sections.push(what_to_ship(study.page, advice)) }
  sections.push(chains(study, advice.today, "today"))
  if not advice.steps.is_empty() {
    sections.push(chains(study, advice.to_ship(), "after the changes"))
  }

  if is_checked {
    sections.push(
      "Every visit matches the plain version tick for tick, today and after each step.\n"
    )
  }

  sections.join("\n")
}

// Puts a trial that isn't shown in full through the referee, as if it were. A shorter list is
// measured against the last step, so that has to be right too.
fn confirm(study: Study, trial: Trial) {
  _ = column_times(study, trial)
  _ = summarize_chains(study, trial, slowest.tenth_visits(trial.times))
}

fn heading(study: Study) -> Text {
  files = counted(study.page.files.size, "file")
  bytes = counted(study.page.total_bytes(), "byte")
  "{files}, {bytes}, {counted(study.visitors.size, "visitor")}. Times are in ms.\n"
}

fn counted(count: Int, noun: Str) -> Text {
  "{count.with_commas()} {noun}{if count == 1 { "" } else { "s" }}"
}

fn indented_table(rows: [List<Text>], alignments: [unicode.Align]) -> Text {
  unicode.format_table(rows, alignments).lines().map(line => "  {line.trim_end()}\n").join("")
}

fn labeled_trials(advice: Advice) -> List<(Text, Trial)> {
  var trials: List<(Text, Trial)> = [("today", advice.today)]
  if not advice.steps.is_empty() { trials.push(("changed", advice.to_ship())) }
  trials
}

table Column | title: Str | percent: Int {
  fastest    | "fastest"  | 0
  p25        | "p25"      | 25
  median     | "median"   | 50
  p75        | "p75"      | 75
  p90        | "p90"      | 90
  p99        | "p99"      | 99
  slowest    | "slowest"  | 100
}

// Returns the time of a confirmed visit for each column.
fn column_times(study: Study, trial: Trial) -> List<Tick> {
  visits: List<Size> = Column.all.map(column => {
    time = LoadTime(percentile(trial.times, column.percent))
    trial.times.find(time) else panic("a percentile is some visit's time")
  })

  map_confirmed(study, trial, visits, visit => Int(visit.time))
}

fn spread(study: Study, advice: Advice) -> Text {
  var rows: List<List<Text>> = [[""] + Column.all.map(column => "{column.title}")]
  for (label, trial) in labeled_trials(advice) {
    rows.push([label] + column_times(study, trial).map(time => time.with_commas()))
  }

  "Time until the page is usable\n"
    + indented_table(rows, [unicode.Align.left] + List.filled(Column.all.size, unicode.Align.right))
}

// Returns each bucket's first and last tick. Buckets begin at 0, 1, 2, 5, 10, 20, 50 and so on.
fn buckets_between(shortest: Tick, longest: Tick) -> List<(Tick, Tick)> {
  var buckets = List<(Tick, Tick)>(), from = 0, step = 0
  while from <= longest {
    next = [1, 2, 5][step % 3] * 10.pow(step / 3)
    if next > shortest { buckets.push((from, next - 1)) }
    (from, step) = (next, step + 1)
  }

  buckets
}

const longest_bar = 24

fn histogram(advice: Advice) -> Text {
  (today, changed) = (advice.today.times[..], advice.to_ship().times[..])
  buckets = buckets_between(
    min(percentile(today, 0), percentile(changed, 0)),
    max(percentile(today, 100), percentile(changed, 100)),
  )
  var header: List<Text> = ["from", "to"], counts = List<List<Int>>()
  for (label, trial) in labeled_trials(advice) {
    header.append([label, ""])
    counts.push(buckets.map(((from, to)) => trial.times.count(time => from <= time <= to)))
  }

  fullest = counts.flat_map(column => column).max() else panic("there's at least one visit")
  var rows: List<List<Text>> = [header]
  for index, (from, to) in buckets {
    var row: List<Text> = [from.with_commas(), to.with_commas()]
    for column in counts {
      bar = "#".repeat((longest_bar * column[index]).ceil_div(fullest))
      row.append([column[index].with_commas(), bar])
    }

    rows.push(row)
  }

  "Visits by that time\n" + indented_table(rows, [:right, :right, :right, :left, :right])
}

fn changes(study: Study, advice: Advice) -> Text {
  if advice.steps.is_empty() {
    return "No change is recommended. None that was tried takes {study.min_gain.with_commas()} ms off the\n"
      + "slowest tenth's average without hurting some of it.\n"
  }

  var rows: List<List<Text>> = [["step", "slowest tenth", "gain", "median", "change"]]
  var before = slowest.average(advice.today.times)
  rows.push([
    "",
    before.with_commas(),
    "",
    percentile(advice.today.times, 50).with_commas(),
    "as it is today",
  ])
  for index, step in advice.steps {
    after = slowest.average(step.trial.times)
    rows.push([
      "{index + 1}",
      after.with_commas(),
      (before - after).with_commas(),
      percentile(step.trial.times, 50).with_commas(),
      describe_change(study.page, step.change),
    ])
    before = after
  }

  "Recommended changes, to make in this order, with the slowest tenth's average after each\n"
    + indented_table(rows, [:right, :right, :right, :right])
}

fn what_to_ship(page: Page, advice: Advice) -> Text {
  (today, after) = (advice.today.plan, advice.to_ship().plan)
  lines = change.between(today, after).map(change => "  {describe_change(page, change)}\n")
  counts = "{early_count(today).with_commas()} today, {early_count(after).with_commas()} after"
  "What to ship\n{lines.join("")}  Early fetches: {counts}.\n{left_out(page, advice)}"
}

fn left_out(page: Page, advice: Advice) -> Text {
  shorter = advice.shorter else return ""
  files = change.between(shorter.plan, advice.outcome().plan).flat_map(change => change.files)
  average = slowest.average(shorter.times).with_commas()
  "  Left out: {names(page, files)}. The slowest tenth's average is {average}.\n"
}

fn describe_change(page: Page, change: Change) -> Text {
  var parts = List<Text>()
  if change.hint.is_early is some(is_early) {
    parts.push(if is_early { "fetch early" } else { "stop fetching early" })
  }

  if change.hint.priority is some(priority) { parts.push("{priority} priority") }
  text = "{names(page, change.files)}: {parts.join(", ")}"
  stopped = change.in_place_of else return text
  "{page.files[stopped].name}: stop fetching early; {text}"
}

fn names(page: Page, files: [FileId]) -> Text { files.map(id => page.files[id].name).join(", ") }
