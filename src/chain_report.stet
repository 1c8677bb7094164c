// The part of the report that explains why the slowest visits are slow.
part of report

const chains_shown = 2

// What the report needs to know of every slow visit's chain.
type ChainSummary {
  route: List<FileId>,  // The files that it goes through.
  ticks: List<Int>,     // By cause.
}

fn ChainSummary.of(chain: [Wait]) -> ChainSummary {
  claim result.ticks.sum() == chain.sum(wait => wait.to - wait.from)

  var summary = ChainSummary { route: [], ticks: List.filled(Cause.all.size, 0) }
  for wait in chain {
    if summary.route.last() != wait.file { summary.route.push(wait.file) }
    summary.ticks[Int(wait.cause)] += wait.ticks()
  }

  summary
}

// Traces these visits again with lanes.stet, and has the referee confirm each timeline and the time
// that the search found for it.
fn map_confirmed<T: Owned>(
  study: Study,
  trial: Trial,
  visits: [Size],
  summarize: fn(Confirmed) -> T,
) -> List<T> {
  visitors = visits.map(visit => study.visitors[visit])
  lanes.map_timelines(study.page, trial.plan, visitors, (at, timeline) => {
    visit = referee.confirm(study.page, trial.plan, visitors[at], timeline, trial.times[visits[at]])
    summarize(visit else panic("the lanes match the plain version"))
  })
}

fn summarize_chains(study: Study, trial: Trial, visits: [Size]) -> List<ChainSummary> {
  batches = parallel.map(visits.chunks(lanes.width).list(), batch => {
    map_confirmed(study, trial, batch, visit => ChainSummary.of(waits.chain(visit)))
  })

  batches.flatten()
}

fn chains(study: Study, trial: Trial, when: Str) -> Text {
  slow = slowest.tenth_visits(trial.times)
  visits = summarize_chains(study, trial, slow)
  var text = "What the slowest tenth waits for {when}, on average\n" + average_waits(visits)

  var by_route = Map<List<FileId>, List<Size>>()
  for index, visit in visits { by_route.get_or_insert(visit.route, []).push(index) }
  commonest = by_route.values().sorted_by(group => -group.size)
  for group in commonest.first_items(chains_shown) {
    text.add(
      "\n  The chain behind {group.size.with_commas()} of the {counted(visits.size, "slowest visit")}, "
    )
    text.add(map_confirmed(study, trial, [slow[group[group.size / 2]]], chain_table)[0])
  }

  text
}

table cause_title(cause: Cause) -> Str {
  :round_trip => "round trips"
  :download   => "downloads"
  :queue      => "a busy main thread"
  :processing => "processing"
}

fn average_waits(visits: [ChainSummary]) -> Text {
  var rows = List<List<Text>>()
  for cause in Cause.all {
    total = visits.sum(visit => visit.ticks[Int(cause)])
    rows.push([cause_title(cause), (total / visits.size).with_commas()])
  }

  indented_table(rows, [:left, :right])
}

fn chain_table(visit: Confirmed) -> Text {
  var rows: List<List<Text>> = [["from", "for", "file", "wait"]]
  for wait in waits.chain(visit) {
    rows.push([
      wait.from.with_commas(),
      wait.ticks().with_commas(),
      visit.page.files[wait.file].name,
      describe_wait(visit.page, visit.timeline, wait),
    ])
  }

  "as in this one\n  ({describe_visitor(visit.visitor)}, usable at {Int(visit.time).with_commas()})\n"
    + indented_table(rows, [:right, :right])
}

fn describe_visitor(visitor: Visitor) -> Text {
  link = "{visitor.kbps.with_commas()} kbit/s, {visitor.round_trip.with_commas()} ms round trip"
  "{link}, {visitor.slowdown.text().without_trailing_zeros()}x slowdown"
}

fn describe_wait(page: Page, timeline: Timeline, wait: Wait) -> Text {
  file = page.files[wait.file]
  rivals = waits.rivals(page, timeline, wait)
  match wait.cause {
    :round_trip => "round trip"
    :download if rivals.is_empty() => "download {counted(file.bytes, "byte")}"
    :download => "download {counted(file.bytes, "byte")}, beside {first_names(page, rivals)}"
    :queue => "queue behind {first_names(page, rivals)}"
    :processing => file.kind.verb
  }
}

fn first_names(page: Page, files: [FileId]) -> Text {
  if files.size <= 3 {
    names(page, files)
  } else {
    "{names(page, files[..2])} and {files.size - 2} more"
  }
}
