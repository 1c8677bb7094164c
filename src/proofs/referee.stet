// Why a timeline that the referee accepts keeps the rules of model.stet.
part of referee

spec fn Reading.is_true(self, plan: Plan, visitor: Visitor, timeline: [Timing]) -> Bool {
  require timeline.size == plan.size

  link = model.link_at(plan, visitor, timeline, @tick)
  @rounds == link.rounds
    and @spare_bits == link.spare_bits
    and @rounds_a_tick_ago == model.link_at(plan, visitor, timeline, @tick - 1).rounds
}

spec fn weight_by(edges: [Edge], tick: Int) -> Int {
  edges.sum(edge => if edge.tick <= tick { edge.added_weight } else { 0 })
}

proof fn weight_between_edges(edges: [Edge], at: Int, tick: Int) {
  require 0 <= at <= edges.size, every i, edge in edges { (edge.tick <= tick) == (i < at) }
  claim weight_by(edges, tick) == edges[..at].sum(edge => edge.added_weight)
}

// While the weight stays the same, the bits of many ticks can be dealt at once.
proof fn steady_link(
  plan: Plan,
  visitor: Visitor,
  timeline: [Timing],
  weight: Int,
  from: Int,
  to: Int,
) {
  require timeline.size == plan.size, 0 <= from <= to
  require every tick in from..to { model.weight_at(plan, timeline, tick) == weight }
  decreases to - from
  claim if from < to {
    model.link_at(plan, visitor, timeline, to) == model.dealt(
      model.link_at(plan, visitor, timeline, from),
      (to - from) * visitor.kbps,
      weight,
    )
  }

  if from < to - 1 {
    steady_link(plan, visitor, timeline, weight, from, to - 1)
    deals_add_up(
      model.link_at(plan, visitor, timeline, from),
      (to - 1 - from) * visitor.kbps,
      visitor.kbps,
      weight,
    )
  }
}

proof fn deals_add_up(link: model.Link, first: Int, second: Int, weight: Int) {
  require link.spare_bits >= 0, first >= 0, second >= 0
  claim model.dealt(model.dealt(link, first, weight), second, weight)
    == model.dealt(link, first + second, weight)
}

spec fn are_jobs(page: Page, ids: [FileId]) -> Bool {
  every id in ids {
    id < page.files.size and page.files[id].kind.uses_main_thread
  }
}

spec fn is_processed_once_ready(page: Page, visitor: Visitor, timeline: [Timing], id: Int) -> Bool {
  require 0 <= id < timeline.size, timeline.size == page.files.size

  (file, timing) = (page.files[id], timeline[id])
  timing.started >= timing.ready()
    and (file.kind.uses_main_thread or timing.started == timing.ready())
    and timing.done == timing.started + model.processing_time(file.cost, visitor)
}

spec fn goes_before(timeline: [Timing], a: FileId, b: FileId) -> Bool {
  require a < timeline.size, b < timeline.size

  timeline[a].done <= timeline[b].started and (timeline[a].started < timeline[b].started or a < b)
}
