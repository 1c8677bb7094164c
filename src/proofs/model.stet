// Lemmas about the rules of a visit.
part of model

// The two timelines have the same downloads in each tick before this one.
pub spec fn same_downloads(a: [Timing], b: [Timing], tick: Int) -> Bool {
  a.size == b.size and every id in 0..a.size {
    min(a[id].first_byte, tick) == min(b[id].first_byte, tick)
      and min(a[id].arrived, tick) == min(b[id].arrived, tick)
  }
}

pub proof fn link_ignores_the_future(
  plan: Plan,
  visitor: Visitor,
  a: [Timing],
  b: [Timing],
  now: Int,
  tick: Int,
) {
  require a.size == plan.size, same_downloads(a, b, now), tick <= now
  decreases max(tick, 0)
  claim link_at(plan, visitor, a, tick) == link_at(plan, visitor, b, tick)

  if tick > 0 {
    link_ignores_the_future(plan, visitor, a, b, now, tick - 1)
    prove weight_at(plan, a, tick - 1) == weight_at(plan, b, tick - 1)
  }
}

pub proof fn rounds_never_fall(
  plan: Plan,
  visitor: Visitor,
  timeline: [Timing],
  from: Int,
  to: Int,
) {
  require timeline.size == plan.size, from <= to
  decreases to - from
  claim link_at(plan, visitor, timeline, from).rounds <= link_at(plan, visitor, timeline, to).rounds

  if from < to { rounds_never_fall(plan, visitor, timeline, from, to - 1) }
}

spec fn same_starts(a: [Timing], b: [Timing], tick: Int, files: Int) -> Bool {
  a.size == b.size
    and files <= a.size
    and every id in 0..files { min(a[id].started, tick) == min(b[id].started, tick) }
}

// By induction on the tick. Within one, arrivals decide the starts, and those the first bytes.
proof fn visits_agree(
  page: Page,
  plan: Plan,
  visitor: Visitor,
  a: [Timing],
  b: [Timing],
  tick: Int,
) {
  require is_visit(page, plan, visitor, a), is_visit(page, plan, visitor, b)
  decreases max(tick, 0)
  claim same_downloads(a, b, tick) and same_starts(a, b, tick, a.size)

  if tick > 0 {
    visits_agree(page, plan, visitor, a, b, tick - 1)
    prove every id in 0..a.size { min(a[id].arrived, tick) == min(b[id].arrived, tick) } by {
      arrives_in_both(page, plan, visitor, a, b, tick - 1, id)
      arrives_in_both(page, plan, visitor, b, a, tick - 1, id)
    }

    starts_agree(page, plan, visitor, a, b, tick - 1, a.size)
  }
}

proof fn arrives_in_both(
  page: Page,
  plan: Plan,
  visitor: Visitor,
  a: [Timing],
  b: [Timing],
  tick: Int,
  id: Int,
) {
  require is_visit(page, plan, visitor, a), is_visit(page, plan, visitor, b)
  require 0 <= id < a.size, same_downloads(a, b, tick)
  claim if a[id].arrived == tick { b[id].arrived == tick }

  if a[id].arrived == tick and b[id].arrived > tick {
    link_ignores_the_future(plan, visitor, a, b, tick, tick)
    link_ignores_the_future(plan, visitor, a, b, tick, a[id].first_byte)
    rounds_never_fall(plan, visitor, b, tick, b[id].arrived - 1)
  }
}

proof fn starts_agree(
  page: Page,
  plan: Plan,
  visitor: Visitor,
  a: [Timing],
  b: [Timing],
  tick: Int,
  files: Int,
) {
  require is_visit(page, plan, visitor, a), is_visit(page, plan, visitor, b)
  require 0 <= files <= a.size, same_starts(a, b, tick, a.size)
  require every id in 0..a.size { min(a[id].arrived, tick + 1) == min(b[id].arrived, tick + 1) }
  decreases files
  claim same_starts(a, b, tick + 1, files)

  if files > 0 {
    starts_agree(page, plan, visitor, a, b, tick, files - 1)
    starts_in_both(page, plan, visitor, a, b, tick, files - 1)
    starts_in_both(page, plan, visitor, b, a, tick, files - 1)
  }
}

proof fn starts_in_both(
  page: Page,
  plan: Plan,
  visitor: Visitor,
  a: [Timing],
  b: [Timing],
  tick: Int,
  id: Int,
) {
  require is_visit(page, plan, visitor, a), is_visit(page, plan, visitor, b)
  require 0 <= id < a.size, same_starts(a, b, tick, a.size), same_starts(a, b, tick + 1, id)
  require min(a[id].arrived, tick + 1) == min(b[id].arrived, tick + 1)
  claim if a[id].started == tick { b[id].started == tick }
}

pub spec fn offered_within(
  plan: Plan,
  visitor: Visitor,
  timeline: [Timing],
  id: Int,
  from: Int,
  to: Int,
) -> Int {
  require 0 <= id < timeline.size, timeline.size == plan.size

  (first, end) = (max(from, timeline[id].first_byte), min(to, timeline[id].arrived))
  if end <= first { return 0 }
  plan[id].priority.weight * (
    link_at(plan, visitor, timeline, end).rounds - link_at(plan, visitor, timeline, first).rounds
  )
}

pub spec fn all_offered(
  plan: Plan,
  visitor: Visitor,
  timeline: [Timing],
  from: Int,
  to: Int,
) -> Int {
  require timeline.size == plan.size

  range_list(0, plan.size).sum(id => offered_within(plan, visitor, timeline, id, from, to))
}

pub proof fn offers_are_positive(
  plan: Plan,
  visitor: Visitor,
  timeline: [Timing],
  id: Int,
  from: Int,
  to: Int,
) {
  require 0 <= id < timeline.size, timeline.size == plan.size
  claim offered_within(plan, visitor, timeline, id, from, to) >= 0
}

pub proof fn offers_fit_the_link(
  plan: Plan,
  visitor: Visitor,
  timeline: [Timing],
  from: Int,
  to: Int,
) {
  require timeline.size == plan.size, 0 <= from <= to
  decreases to - from
  claim 8 * all_offered(plan, visitor, timeline, from, to)
      + link_at(plan, visitor, timeline, to).spare_bits
    <= (to - from) * visitor.kbps + link_at(plan, visitor, timeline, from).spare_bits

  if from == to {} else {
    offers_fit_the_link(plan, visitor, timeline, from, to - 1)
    (before, after) =
      (link_at(plan, visitor, timeline, to - 1), link_at(plan, visitor, timeline, to))
    rounds = after.rounds - before.rounds
    prove every id in 0..plan.size {
      offered_within(plan, visitor, timeline, id, from, to)
        == offered_within(plan, visitor, timeline, id, from, to - 1)
          + rounds * share_at(plan[id], timeline[id], to - 1)
    }

    prove every count in 0..plan.size + 1 {
      range_list(0, count).sum(id => offered_within(plan, visitor, timeline, id, from, to))
        == range_list(0, count).sum(id => offered_within(plan, visitor, timeline, id, from, to - 1))
          + rounds * range_list(0, count).sum(id => share_at(plan[id], timeline[id], to - 1))
    }
  }
}
