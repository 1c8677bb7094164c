// Why no visit is quicker than `soonest`.
part of bounds

spec fn link_at(visit: Confirmed, tick: Int) -> model.Link {
  model.link_at(visit.plan, visit.visitor, visit.timeline, tick)
}

proof fn rounds_never_fall(visit: Confirmed, from: Int, to: Int) {
  claim if from <= to { link_at(visit, from).rounds <= link_at(visit, to).rounds }

  if from <= to {
    model.rounds_never_fall(visit.plan, visit.visitor, visit.timeline, from, to)
  }
}

// The first byte of the files that this one reveals.
spec fn landing(visit: Confirmed, id: Int) -> Int {
  require 0 <= id < visit.timeline.size

  visit.timeline[id].done + visit.visitor.round_trip
}

// At least this many rounds are dealt from a tick until the page is usable.
spec fn is_sure(visit: Confirmed, rounds: Int, tick: Int) -> Bool {
  rounds <= max(link_at(visit, visit.time).rounds - link_at(visit, tick).rounds, 0)
}

spec fn are_sure(visit: Confirmed, rounds_after: [Int], after_early: Int) -> Bool {
  rounds_after.size == visit.timeline.size
    and is_sure(visit, after_early, 2 * visit.visitor.round_trip)
    and every id, rounds in rounds_after { is_sure(visit, rounds, landing(visit, id)) }
}

proof fn needed_file_takes_rounds(visit: Confirmed, id: Size, parent: Size, later_rounds: Int) {
  require id < visit.timeline.size

  spec file = visit.page.files[id]

  require file.is_needed,
    file.revealed_by == parent,
    is_sure(visit, later_rounds, landing(visit, id))

  spec rounds = later_rounds + visit.plan[id].priority.rounds_for(file.bytes)
  claim is_sure(visit, rounds, 2 * visit.visitor.round_trip)
  claim is_sure(
    visit,
    if visit.plan[id].is_early { later_rounds } else { rounds },
    landing(visit, parent),
  )

  timing = visit.timeline[id]
  rounds_never_fall(visit, timing.arrived, visit.time)
  rounds_never_fall(visit, timing.arrived, landing(visit, id))
  rounds_never_fall(visit, landing(visit, parent), landing(visit, id))
  rounds_never_fall(visit, 2 * visit.visitor.round_trip, timing.first_byte)
}

spec fn sure_bytes(page: Page, plan: Plan, rounds_after: [Int], after_early: Int, id: Int) -> Int {
  require 0 <= id < plan.size, plan.size == page.files.size == rounds_after.size

  file = page.files[id]
  parent = file.revealed_by else return file.bytes
  rounds = if plan[id].is_early { after_early } else { rounds_after[parent] }
  if file.is_needed { file.bytes } else { min(file.bytes, rounds * plan[id].priority.weight) }
}

proof fn sure_bytes_take_time(visit: Confirmed, rounds_after: [Int], after_early: Int, bytes: Int) {
  require are_sure(visit, rounds_after, after_early)

  spec (page, plan, visitor, timeline) = (visit.page, visit.plan, visit.visitor, visit.timeline)

  require bytes
    == range_list(0, plan.size).sum(id => sure_bytes(page, plan, rounds_after, after_early, id))

  claim visitor.round_trip + 8 * bytes / visitor.kbps <= visit.time

  (from, to) = (Int(visitor.round_trip), Int(visit.time))
  prove every id in 0..plan.size {
    sure_bytes(page, plan, rounds_after, after_early, id)
      <= model.offered_within(plan, visitor, timeline, id, from, to)
  } by {
    model.offers_are_positive(plan, visitor, timeline, id, from, to)
    rounds_never_fall(visit, to, timeline[id].first_byte)
  }

  prove bytes <= model.all_offered(plan, visitor, timeline, from, to)
  prove model.weight_at(plan, timeline, from - 1) == 0
  model.offers_fit_the_link(plan, visitor, timeline, from, to)
  prove 8 * bytes <= (to - from) * visitor.kbps
}
