// The rules of a visit, stated of its timeline and with no simulation. Nothing here runs.
part proofs/model

import ./audience { Visitor }
import ./page { Fetch, Page, Plan, document }
import ./timeline { Timing }

// Says whether this is what happens when the visitor loads the page by this plan.
pub spec fn is_visit(page: Page, plan: Plan, visitor: Visitor, timeline: [Timing]) -> Bool {
  timeline.size == plan.size == page.files.size and every id in 0..timeline.size {
    is_requested_on_time(page, plan, visitor, timeline, id)
      and arrives_on_time(page, plan, visitor, timeline, id)
      and is_processed_on_time(page, visitor, timeline, id)
  }
}

// A file is discovered when the one that reveals it is done, and is requested then. An early fetch
// is requested at the document's first byte instead.
pub spec fn is_requested_on_time(
  page: Page,
  plan: Plan,
  visitor: Visitor,
  timeline: [Timing],
  id: Int,
) -> Bool {
  require 0 <= id < timeline.size, timeline.size == plan.size == page.files.size

  timing = timeline[id]
  discovered = if page.files[id].revealed_by is some(parent) { timeline[parent].done } else { 0 }
  is_early = plan[id].is_early and id != document
  timing.discovered == discovered
    and timing.requested == (if is_early { timeline[document].first_byte } else { discovered })
    and timing.requested >= 0
    and timing.first_byte == timing.requested + visitor.round_trip
}

// A file arrives at the end of the first tick by which it has been offered its whole size.
pub spec fn arrives_on_time(
  page: Page,
  plan: Plan,
  visitor: Visitor,
  timeline: [Timing],
  id: Int,
) -> Bool {
  require 0 <= id < timeline.size, timeline.size == plan.size == page.files.size

  (timing, bytes) = (timeline[id], page.files[id].bytes)
  last_tick = timing.arrived - 1
  last_tick >= timing.first_byte
    and offered(plan, visitor, timeline, id, timing.arrived) >= bytes
    and (last_tick == timing.first_byte or offered(plan, visitor, timeline, id, last_tick) < bytes)
}

// The bytes that a file is offered from its first byte until a tick.
pub spec fn offered(plan: Plan, visitor: Visitor, timeline: [Timing], id: Int, tick: Int) -> Int {
  require 0 <= id < timeline.size, timeline.size == plan.size

  rounds_before = link_at(plan, visitor, timeline, timeline[id].first_byte).rounds
  plan[id].priority.weight * (link_at(plan, visitor, timeline, tick).rounds - rounds_before)
}

// The rounds that have been dealt before some tick, and the bits that are carried into it.
pub spec data Link { rounds: Int, spare_bits: Int }

pub spec fn link_at(plan: Plan, visitor: Visitor, timeline: [Timing], tick: Int) -> Link {
  require timeline.size == plan.size
  claim result.rounds >= 0 and result.spare_bits >= 0

  if tick <= 0 { return Link { rounds: 0, spare_bits: 0 } }
  dealt(
    link_at(plan, visitor, timeline, tick - 1),
    visitor.kbps,
    weight_at(plan, timeline, tick - 1),
  )
}

// A round offers each download as many bytes as its weight. An idle link keeps no bits.
pub spec fn dealt(link: Link, new_bits: Int, weight: Int) -> Link {
  if weight <= 0 { return Link { rounds: link.rounds, spare_bits: 0 } }
  bits = link.spare_bits + new_bits
  Link { rounds: link.rounds + bits / (8 * weight), spare_bits: bits % (8 * weight) }
}

// The total weight of the files that are downloading during a tick.
pub spec fn weight_at(plan: Plan, timeline: [Timing], tick: Int) -> Int {
  require timeline.size == plan.size

  range_list(0, plan.size).sum(id => share_at(plan[id], timeline[id], tick))
}

pub spec fn share_at(fetch: Fetch, timing: Timing, tick: Int) -> Int {
  if timing.first_byte <= tick < timing.arrived { fetch.priority.weight } else { 0 }
}

// A file starts at the first tick at which it has arrived, is discovered and isn't held up.
pub spec fn is_processed_on_time(
  page: Page,
  visitor: Visitor,
  timeline: [Timing],
  id: Int,
) -> Bool {
  require 0 <= id < timeline.size, timeline.size == page.files.size

  timing = timeline[id]
  ready = max(timing.arrived, timing.discovered)
  timing.started >= ready
    and not is_held_up(page, timeline, id, timing.started)
    and (every tick in ready..timing.started { is_held_up(page, timeline, id, tick) })
    and timing.done == timing.started + processing_time(page.files[id].cost, visitor)
}

pub spec fn processing_time(cost: Size, visitor: Visitor) -> Int {
  claim result >= 0

  (cost * visitor.slowdown.units).ceil_div(100)
}

pub spec fn is_held_up(page: Page, timeline: [Timing], id: Int, tick: Int) -> Bool {
  require 0 <= id < timeline.size, timeline.size == page.files.size

  page.files[id].kind.uses_main_thread and any other in 0..timeline.size {
    page.files[other].kind.uses_main_thread and holds_up(timeline[other], other < id, tick)
  }
}

// Within a tick, files are offered the main thread in the order they're listed.
pub spec fn holds_up(job: Timing, is_listed_first: Bool, tick: Int) -> Bool {
  (job.started < tick or (job.started == tick and is_listed_first)) and tick < job.done
}

// The page is usable as soon as every needed file is done.
pub spec fn is_usable_at(page: Page, timeline: [Timing], tick: Int) -> Bool {
  timeline.size == page.files.size
    and (every id, file in page.files {
      if file.is_needed { timeline[id].done <= tick }
    })
    and (any id, file in page.files { file.is_needed and timeline[id].done == tick })
}

// The rules leave no choice, so any two timelines that keep them match tick for tick.
pub proof fn only_one_visit(page: Page, plan: Plan, visitor: Visitor, a: [Timing], b: [Timing]) {
  require is_visit(page, plan, visitor, a), is_visit(page, plan, visitor, b)
  claim a == b

  prove every id in 0..a.size {
    a[id].first_byte == b[id].first_byte
      and a[id].arrived == b[id].arrived
      and a[id].started == b[id].started
      and a[id].done == b[id].done
  } by {
    visits_agree(page, plan, visitor, a, b, max(a[id].started, b[id].started))
  }
}

// The document's first byte comes before any other file is discovered, so an early fetch is early.
pub proof fn hints_come_first(
  page: Page,
  plan: Plan,
  visitor: Visitor,
  timeline: [Timing],
  id: Size,
) {
  require is_visit(page, plan, visitor, timeline), id < timeline.size
  decreases id
  claim id == document or timeline[document].first_byte < timeline[id].discovered

  if page.files[id].revealed_by is some(parent) {
    hints_come_first(page, plan, visitor, timeline, parent)
  }
}

// No two files have the main thread at once.
pub proof fn one_job_at_a_time(
  page: Page,
  plan: Plan,
  visitor: Visitor,
  timeline: [Timing],
  a: Size,
  b: Size,
) {
  require is_visit(page, plan, visitor, timeline), a < b < timeline.size
  require page.files[a].kind.uses_main_thread, page.files[b].kind.uses_main_thread
  claim timeline[a].done <= timeline[b].started or timeline[b].done <= timeline[a].started
}

// The files that download wholly within a stretch of time are no more than the link can carry in
// it, with the bits that were carried into it. From tick 0, there are none of those.
pub proof fn within_bandwidth(
  page: Page,
  plan: Plan,
  visitor: Visitor,
  timeline: [Timing],
  from: Size,
  to: Size,
) {
  require is_visit(page, plan, visitor, timeline), from <= to

  spec bytes = range_list(0, plan.size).sum(id => {
    if from <= timeline[id].first_byte and timeline[id].arrived <= to {
      page.files[id].bytes
    } else {
      0
    }
  })

  claim 8 * bytes <= (to - from) * visitor.kbps + link_at(plan, visitor, timeline, from).spare_bits

  offers_fit_the_link(plan, visitor, timeline, from, to)
  prove every id in 0..plan.size { offered_within(plan, visitor, timeline, id, from, to) >= 0 } by {
    offers_are_positive(plan, visitor, timeline, id, from, to)
  }

  prove every id in 0..plan.size {
    if from <= timeline[id].first_byte and timeline[id].arrived <= to {
      page.files[id].bytes <= offered_within(plan, visitor, timeline, id, from, to)
    }
  }
}
