// The part of the report that explains why the slowest visits are slow.
part of report

const chains_shown = 2

// What the report needs to know of every slow visit's chain.
type ChainSummary {
  route: List<FileId>,  // The files that it goes through.
  ticks: List<Int>,     // By cause.
}

fn ChainSummary.of(chain: [Wait]) -> ChainSummary {
  var summary = ChainSummary { route: [], ticks: List.filled(Cause.all.size, 0) }
  for wait in chain {
    if summary.route.last() != wait.file { summary.route.push(wait.file) }
    summary.ticks[Int(wait.cause)] += wait.ticks()
  }

  summary
}

fn summarize_chains(page: Page, plan: Plan, visitors: [Visitor]) -> List<ChainSummary> {
  batches = parallel.map(visitors.chunks(lanes.width).list(), batch => {
    lanes.map_timelines(page, plan, batch, timeline => ChainSummary.of(waits.chain(page, timeline)))
  })

  batches.flatten()
}

fn chains(study: Study, trial: Trial, when: Str) -> Text {
  visitors = slowest.tenth(trial.times).map(visit => study.visitors[visit])
  visits = summarize_chains(study.page, trial.plan, visitors)
  var text = "What the slowest tenth waits for {when}, on average\n" + average_waits(visits)

  var by_route = Map<List<FileId>, List<Size>>()
  for index, visit in visits { by_route.get_or_insert(visit.route, []).push(index) }
  commonest = by_route.values().sorted_by(group => -group.size)
  for group in commonest.first_items(chains_shown) {
    text.add(
      "\n  The chain behind {group.size.with_commas()} of the {counted(visits.size, "slowest visit")}, "
    )
    text.add(chain_table(study.page, trial.plan, visitors[group[group.size / 2]]))
  }

  text
}

table cause_title(cause: Cause) -> Str {
  :round_trip => "round trips"
  :download   => "downloads"
  :queue      => "a busy main thread"
  :processing => "processing"
}

fn average_waits(visits: [ChainSummary]) -> Text {
  var rows = List<List<Text>>()
  for cause in Cause.all {
    total = visits.sum(visit => visit.ticks[Int(cause)])
    rows.push([cause_title(cause), (total / visits.size).with_commas()])
  }

  indented_table(rows, [:left, :right])
}

fn chain_table(page: Page, plan: Plan, visitor: Visitor) -> Text {
  timeline = lanes.timelines(page, plan, [visitor])[0]
  var rows: List<List<Text>> = [["from", "for", "file", "wait"]]
  for wait in waits.chain(page, timeline) {
    rows.push([
      wait.from.with_commas(),
      wait.ticks().with_commas(),
      page.files[wait.file].name,
      describe_wait(page, timeline, wait),
    ])
  }

  "as in this one\n  ({describe_visitor(visitor)}, usable at {Int(usable_at(page, timeline)).with_commas()})\n"
    + indented_table(rows, [:right, :right])
}

fn describe_visitor(visitor: Visitor) -> Text {
  link = "{visitor.kbps.with_commas()} kbit/s, {visitor.round_trip.with_commas()} ms round trip"
  "{link}, {visitor.slowdown.text().without_trailing_zeros()}x slowdown"
}

fn describe_wait(page: Page, timeline: Timeline, wait: Wait) -> Text {
  file = page.files[wait.file]
  rivals = waits.rivals(page, timeline, wait)
  match wait.cause {
    :round_trip => "round trip"
    :download if rivals.is_empty() => "download {counted(file.bytes, "byte")}"
    :download => "download {counted(file.bytes, "byte")}, beside {first_names(page, rivals)}"
    :queue => "queue behind {first_names(page, rivals)}"
    :processing => file.kind.verb
  }
}

fn first_names(page: Page, files: [FileId]) -> Text {
  if files.size <= 3 {
    names(page, files)
  } else {
    "{names(page, files[..2])} and {files.size - 2} more"
  }
}
