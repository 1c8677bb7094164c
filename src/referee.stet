// Confirms that a timeline is the plain version's, in about the time that it takes to sort it.
part proofs/referee

import ./audience { Visitor }
import ./model
import ./page { FileId, Page, Plan, document }
import ./plain
import ./timeline { Timeline, Timing, usable_at }
import ./units { LoadTime, Tick }

// A visit whose timeline and time the referee has accepted.
pub type Confirmed {
  pub readonly page: read Page,
  pub readonly plan: read Plan,
  pub readonly visitor: Visitor,
  pub readonly timeline: read Timeline,
  pub readonly time: LoadTime,
}
  claim model.is_visit(@page, @plan, @visitor, @timeline)
  claim model.is_usable_at(@page, @timeline, @time)

pub fn confirm(
  page: Page,
  plan: Plan,
  visitor: Visitor,
  timeline: Timeline,
  time: LoadTime,
) -> Confirmed? {
  if not accepts(page, plan, visitor, timeline) or time != usable_at(page, timeline) { return none }
  Confirmed { page, plan, visitor, timeline, time }
}

// A confirmed visit matches the plain version tick for tick.
pub proof fn matches_plain(visit: Confirmed) {
  claim if plain.load(visit.page, visit.plan, visit.visitor) returns expected {
    visit.timeline == expected and visit.time == usable_at(visit.page, expected)
  }

  if plain.load(visit.page, visit.plan, visit.visitor) returns expected {
    model.only_one_visit(visit.page, visit.plan, visit.visitor, visit.timeline, expected)
  }
}

fn accepts(page: Page, plan: Plan, visitor: Visitor, timeline: [Timing]) -> Bool {
  claim if result { model.is_visit(page, plan, visitor, timeline) }

  timeline.size == plan.size == page.files.size
    and accepts_requests(page, plan, visitor, timeline)
    and accepts_downloads(page, plan, visitor, timeline)
    and accepts_processing(page, visitor, timeline)
}

fn accepts_requests(page: Page, plan: Plan, visitor: Visitor, timeline: [Timing]) -> Bool {
  require timeline.size == plan.size == page.files.size
  claim if result {
    every id in 0..timeline.size {
      model.is_requested_on_time(page, plan, visitor, timeline, id)
    }
  }

  for id, timing in timeline {
    discovered = if page.files[id].revealed_by is some(parent) { timeline[parent].done } else { 0 }
    is_early = plan[id].is_early and id != document
    requested = if is_early { timeline[document].first_byte } else { discovered }
    if timing.discovered != discovered or timing.requested != requested { return false }
    if requested < 0 or timing.first_byte != requested + visitor.round_trip { return false }
  }

  true
}

fn accepts_downloads(page: Page, plan: Plan, visitor: Visitor, timeline: [Timing]) -> Bool {
  require timeline.size == plan.size == page.files.size
  claim if result {
    every id in 0..timeline.size { model.arrives_on_time(page, plan, visitor, timeline, id) }
  }

  if not timeline.all(timing => 0 <= timing.first_byte < timing.arrived) { return false }
  readings = read_link(plan, visitor, timeline)
  for id, timing in timeline {
    (first, last) = (readings[2 * id], readings[2 * id + 1])
    if first.tick != timing.first_byte or last.tick != timing.arrived { return false }

    (bytes, weight) = (page.files[id].bytes, plan[id].priority.weight)
    is_too_soon = weight * (last.rounds - first.rounds) < bytes
    is_too_late =
      last.tick > first.tick + 1 and weight * (last.rounds_a_tick_ago - first.rounds) >= bytes
    if is_too_soon or is_too_late { return false }
  }

  true
}

// The rounds that have been dealt before a tick, and the bits that are carried into it.
type Reading { tick: Tick = 0, rounds: Int = 0, spare_bits: Int = 0, rounds_a_tick_ago: Int = 0 }

// Returns two readings for each file: at its first byte, and at its arrival.
fn read_link(plan: Plan, visitor: Visitor, timeline: [Timing]) -> List<Reading> {
  require timeline.size == plan.size
  proved require every timing in timeline { 0 <= timing.first_byte < timing.arrived }
  claim every reading in result { reading.is_true(plan, visitor, timeline) }

  edges = edges_in_order(plan, timeline)
  var readings = List.filled(edges.size, Reading {}), now = Reading {}, weight = 0
  for at, edge in edges {
    invariant now.is_true(plan, visitor, timeline) and now.tick >= 0

    // This is the weight of the downloads that have begun and not ended.
    invariant weight == edges[..at].sum(done => done.added_weight)

    if edge.tick > now.tick {
      prove every tick in now.tick..edge.tick {
        model.weight_at(plan, timeline, tick) == weight
      } by {
        weight_between_edges(edges, at, tick)
      }

      proof steady_link(plan, visitor, timeline, weight, now.tick, edge.tick)
      proof steady_link(plan, visitor, timeline, weight, now.tick, edge.tick - 1)
      now = now.moved_to(edge.tick, visitor.kbps, weight)
    }

    readings[edge.reading] = now
    weight += edge.added_weight
  }

  readings
}

// No download may begin or end on the way.
fn Reading.moved_to(self, tick: Tick, kbps: Int, weight: Int) -> Reading {
  if weight <= 0 {
    return Reading { tick, rounds: @rounds, rounds_a_tick_ago: @rounds }
  }

  bits = @spare_bits + (tick - @tick) * kbps
  bits_a_tick_ago = if tick - 1 == @tick { 0 } else { @spare_bits + (tick - 1 - @tick) * kbps }
  Reading {
    tick,
    rounds: @rounds + bits / (8 * weight),
    spare_bits: bits % (8 * weight),
    rounds_a_tick_ago: @rounds + bits_a_tick_ago / (8 * weight),
  }
}

// The beginning or the end of a download.
type Edge { tick: Tick, added_weight: Int, reading: Size }

fn edges_in_order(plan: Plan, timeline: [Timing]) -> List<Edge> {
  require timeline.size == plan.size
  proved require every timing in timeline { timing.first_byte < timing.arrived }
  claim every tick: Tick {
    weight_by(result, tick) == model.weight_at(plan, timeline, tick)
  }

  claim every j in 0..result.size {
    every i in 0..j { result[i].tick <= result[j].tick }
  }

  var edges = List<Edge>()
  for id, timing in timeline {
    invariant every tick: Tick {
      weight_by(edges, tick)
        == range_list(0, id).sum(done => model.share_at(plan[done], timeline[done], tick))
    }

    weight = plan[id].priority.weight
    edges.push(Edge { tick: timing.first_byte, added_weight: weight, reading: 2 * id })
    edges.push(Edge { tick: timing.arrived, added_weight: -weight, reading: 2 * id + 1 })
  }

  edges.sort_by_int(edge => edge.tick)
  edges
}

fn accepts_processing(page: Page, visitor: Visitor, timeline: [Timing]) -> Bool {
  require timeline.size == page.files.size
  claim if result {
    every id in 0..timeline.size { model.is_processed_on_time(page, visitor, timeline, id) }
  }

  var jobs = List<FileId>()
  for id, timing in timeline {
    invariant are_jobs(page, jobs)
    invariant every done in 0..id { is_processed_once_ready(page, visitor, timeline, done) }

    file = page.files[id]
    duration = (file.cost * visitor.slowdown.units).ceil_div(100)
    if timing.started < timing.ready() or timing.done != timing.started + duration { return false }
    if file.kind.uses_main_thread {
      jobs.push(id)
    } else if timing.started > timing.ready() {
      return false
    }
  }

  jobs.sort_by_int(id => timeline[id].started)
  prove every id in 0..timeline.size {
    if page.files[id].kind.uses_main_thread { jobs.has(id) }
  }

  if not take_turns(timeline, jobs) { return false }
  prove every at in 0..jobs.size {
    not model.is_held_up(page, timeline, jobs[at], timeline[jobs[at]].started)
  }

  for at, id in jobs {
    if not had_to_wait(page, timeline, id, jobs[..at]) { return false }
  }

  true
}

// Says whether each job is done before the next starts, and those that start in one tick are in the
// page's order.
fn take_turns(timeline: [Timing], jobs: [FileId]) -> Bool {
  proved require every id in jobs {
    id < timeline.size and timeline[id].started <= timeline[id].done
  }

  claim if result {
    every j in 0..jobs.size {
      every i in 0..j { goes_before(timeline, jobs[i], jobs[j]) }
    }
  }

  for at in 1..jobs.size {
    (last, next) = (timeline[jobs[at - 1]], timeline[jobs[at]])
    if last.done > next.started or (last.started == next.started and jobs[at - 1] >= jobs[at]) {
      return false
    }
  }

  true
}

// Says whether earlier jobs hold a file up at every tick from when it's ready until it starts.
fn had_to_wait(page: Page, timeline: [Timing], id: FileId, earlier_jobs: [FileId]) -> Bool {
  require id < timeline.size, timeline.size == page.files.size
  proved require page.files[id].kind.uses_main_thread and are_jobs(page, earlier_jobs)
  claim if result {
    every tick in timeline[id].ready()..timeline[id].started {
      model.is_held_up(page, timeline, id, tick)
    }
  }

  ready = timeline[id].ready()
  var held_since = timeline[id].started
  for other in reverse earlier_jobs {
    // The jobs so far leave it no gap to start in.
    invariant every tick in held_since..timeline[id].started {
      model.is_held_up(page, timeline, id, tick)
    }

    if held_since <= ready { break }
    job = timeline[other]
    if job.done >= held_since { held_since = min(held_since, job.started + Int(other >= id)) }
  }

  held_since <= ready
}
