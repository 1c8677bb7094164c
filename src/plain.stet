// The plain version, which loads the page for one visitor, one tick at a time. It defines the
// model, so it's written to be obvious and not to be fast.
part proofs/plain

import ./audience { Visitor }
import ./model
import ./page { FileId, Page, Plan, document }
import ./timeline { Timeline, Timing }
import ./units { Amount, Tick }

// How far one file has got. Each time is none until it's known.
type Progress {
  bytes: Amount,
  weight: Size,
  is_early: Bool,
  received: Amount = 0,
  discovered: Tick? = none,
  requested: Tick? = none,
  first_byte: Tick? = none,
  arrived: Tick? = none,
  started: Tick? = none,
  done: Tick? = none,
}
  // No file is requested before it's discovered, unless it's an early fetch.
  claim if @requested is some(asked) { @is_early or (@discovered is some(seen) and seen <= asked) }
  // A file never delivers more than its size, and isn't processed until it has delivered all of it.
  claim @received <= @bytes
  claim if @arrived is not none { @received == @bytes }
  claim if @started is not none { @arrived is not none and @discovered is not none }

fn has_come(time: Tick?, now: Tick) -> Bool { time is some(tick) and tick <= now }

fn Progress.is_downloading(self, now: Tick) -> Bool {
  has_come(@first_byte, now) and @arrived is none
}

fn Progress.request_if_due(
  edit self,
  is_revealed: Bool,
  has_hints: Bool,
  now: Tick,
  round_trip: Amount,
) {
  if is_revealed and @discovered is none { @discovered = now }
  if @requested is none and (has_come(@discovered, now) or (@is_early and has_hints)) {
    @requested = now
    @first_byte = now + round_trip
  }
}

fn Progress.start_if_ready(edit self, now: Tick, duration: Int) -> Bool {
  if @arrived is none or @discovered is none or @started is not none { return false }
  @started = now
  @done = now + duration
  true
}

// Takes what it still lacks of the bytes that it's offered during the tick that begins at `now`.
fn Progress.receive(edit self, offered: Size, now: Tick) {
  @received += min(offered, @bytes - @received)
  if @received == @bytes { @arrived = now + 1 }
}

fn Progress.timing(self) -> Timing? {
  Timing {
    discovered: try @discovered,
    requested: try @requested,
    first_byte: try @first_byte,
    arrived: try @arrived,
    started: try @started,
    done: try @done,
  }
}

type Visit {
  page: read Page,
  plan: read Plan,
  visitor: Visitor,
  files: List<Progress>,
  now: Tick = 0,
  main_thread_free: Tick = 0,
  spare_bits: Size = 0,
}

// Requests and starts all that's due. Files go in the page's order, so of two that are ready for
// the main thread, the one that's listed first gets it.
fn Visit.run_browser(edit self) {
  proved require @is_on_track(0, 0)
  claim @is_on_track(@files.size, @files.size)

  for id in 0..@files.size {
    @request_if_due(id)
    @start_if_ready(id)
  }
}

fn Visit.request_if_due(edit self, id: FileId) {
  proved require id < @files.size and @is_on_track(id, id)
  claim @is_on_track(id + 1, id)

  is_revealed = if @page.files[id].revealed_by is some(parent) {
    has_come(@files[parent].done, @now)
  } else {
    true
  }

  has_hints = has_come(@files[document].first_byte, @now)
  @files[id].request_if_due(is_revealed, has_hints, @now, @visitor.round_trip)
  proof request_keeps_track(old self, self, id)
}

fn Visit.start_if_ready(edit self, id: FileId) {
  proved require id < @files.size and @is_on_track(id + 1, id)
  claim @is_on_track(id + 1, id + 1)

  file = @page.files[id]
  if file.kind.uses_main_thread and @now < @main_thread_free { return }
  duration = (file.cost * @visitor.slowdown.units).ceil_div(100)
  has_started = @files[id].start_if_ready(@now, duration)
  if has_started and file.kind.uses_main_thread { @main_thread_free = @now + duration }
  proof if has_started { start_keeps_track(old self, self, id) }
}

// Deals out one tick's bandwidth in rounds. A round offers each active download as many bytes as
// its weight. Bits that don't make up a round are kept for the next tick, unless the link goes
// idle.
fn Visit.share_bandwidth(edit self) {
  proved require @is_on_track(@files.size, @files.size)
  claim if @now < unknown { has_shared(old self, self) }

  total_weight = @files.sum(file => if file.is_downloading(@now) { file.weight } else { 0 })
  prove if @now < unknown { total_weight == model.weight_at(@plan, so_far(@files), @now) } by {
    total_weight_is_the_models(self)
  }

  if total_weight == 0 {
    @spare_bits = 0
    return
  }

  bits = @spare_bits + @visitor.kbps
  rounds = bits / (8 * total_weight)
  @spare_bits = bits % (8 * total_weight)
  for edit file in @files {
    if file.is_downloading(@now) { file.receive(rounds * file.weight, @now) }
  }
}

fn Visit.pass_tick(edit self) {
  proved require @is_on_track(@files.size, @files.size)
  claim @is_on_track(0, 0)

  @share_bandwidth()
  @now += 1
  proof tick_keeps_track(old self, self)
}

pub fn load(page: Page, plan: Plan, visitor: Visitor) -> Timeline {
  require plan.size == page.files.size
  claim model.is_visit(page, plan, visitor, result)

  files = List.filled_by(plan.size, id => Progress {
    bytes: page.files[id].bytes,
    weight: plan[id].priority.weight,
    is_early: plan[id].is_early,
  })

  var visit = Visit { page, plan, visitor, files }
  while visit.files.any(file => file.done is none) {
    invariant visit.is_on_track(0, 0)
      and visit.visitor == visitor
      and visit.page == page
      and visit.plan == plan

    visit.run_browser()
    visit.pass_tick()
  }

  timeline = visit.files.map(
    file => file.timing() else panic("a file that's done has been through each stage")
  )

  prove timeline == so_far(visit.files)
  prove every file in visit.files { file.timing() is not none }
  timeline
}
