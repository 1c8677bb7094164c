// The plain version, which loads the page for one visitor, one tick at a time. It defines the
// model, so it's written to be obvious and not to be fast.
import ./audience { Visitor }
import ./page { Page, Plan, document }
import ./timeline { Timeline, Timing }
import ./units { Amount, Tick }

// How far one file has got. Each time is none until it's known.
type Progress {
  bytes: Amount,
  weight: Size,
  is_early: Bool,
  received: Amount = 0,
  discovered: Tick? = none,
  requested: Tick? = none,
  first_byte: Tick? = none,
  arrived: Tick? = none,
  started: Tick? = none,
  done: Tick? = none,
}
  // No file is requested before it's discovered, unless it's an early fetch.
  claim if @requested is some(asked) { @is_early or (@discovered is some(seen) and seen <= asked) }
  // A file never delivers more than its size, and isn't processed until it has delivered all of it.
  claim @received <= @bytes
  claim if @arrived is not none { @received == @bytes }
  claim if @started is not none { @arrived is not none and @discovered is not none }

fn has_come(time: Tick?, now: Tick) -> Bool { time is some(tick) and tick <= now }

fn Progress.is_downloading(self, now: Tick) -> Bool {
  has_come(@first_byte, now) and @arrived is none
}

fn Progress.request_if_due(
  edit self,
  is_revealed: Bool,
  has_hints: Bool,
  now: Tick,
  round_trip: Amount,
) {
  if is_revealed and @discovered is none { @discovered = now }
  if @requested is none and (has_come(@discovered, now) or (@is_early and has_hints)) {
    @requested = now
    @first_byte = now + round_trip
  }
}

fn Progress.start_if_ready(edit self, now: Tick, duration: Int) -> Bool {
  if @arrived is none or @discovered is none or @started is not none { return false }
  @started = now
  @done = now + duration
  true
}

// Takes what it still lacks of the bytes that it's offered during the tick that begins at `now`.
fn Progress.receive(edit self, offered: Size, now: Tick) {
  @received += min(offered, @bytes - @received)
  if @received == @bytes { @arrived = now + 1 }
}

fn Progress.timing(self) -> Timing? {
  Timing {
    discovered: try @discovered,
    requested: try @requested,
    first_byte: try @first_byte,
    arrived: try @arrived,
    started: try @started,
    done: try @done,
  }
}

type Visit {
  visitor: Visitor,
  files: List<Progress>,
  now: Tick = 0,
  main_thread_free: Tick = 0,
  spare_bits: Size = 0,
}

// Requests and starts all that's due. Files go in the page's order, so of two that are ready for
// the main thread, the one that's listed first gets it.
fn Visit.run_browser(edit self, page: Page) {
  for id, file in page.files {
    is_revealed = if file.revealed_by is some(parent) {
      has_come(@files[parent].done, @now)
    } else {
      true
    }

    has_hints = has_come(@files[document].first_byte, @now)
    @files[id].request_if_due(is_revealed, has_hints, @now, @visitor.round_trip)

    if file.kind.uses_main_thread and @now < @main_thread_free { continue }
    duration = (file.cost * @visitor.slowdown.units).ceil_div(100)
    has_started = @files[id].start_if_ready(@now, duration)
    if has_started and file.kind.uses_main_thread { @main_thread_free = @now + duration }
  }
}

// Deals out one tick's bandwidth in rounds. A round offers each active download as many bytes as
// its weight. Bits that don't make up a round are kept for the next tick, unless the link goes
// idle.
fn Visit.share_bandwidth(edit self) {
  total_weight = @files.sum(file => if file.is_downloading(@now) { file.weight } else { 0 })
  if total_weight == 0 {
    @spare_bits = 0
    return
  }

  bits = @spare_bits + @visitor.kbps
  rounds = bits / (8 * total_weight)
  @spare_bits = bits % (8 * total_weight)
  for edit file in @files {
    if file.is_downloading(@now) { file.receive(rounds * file.weight, @now) }
  }
}

pub fn load(page: Page, plan: Plan, visitor: Visitor) -> Timeline {
  require plan.size == page.files.size

  files = List.filled_by(plan.size, id => Progress {
    bytes: page.files[id].bytes,
    weight: plan[id].priority.weight,
    is_early: plan[id].is_early,
  })

  var visit = Visit { visitor, files }
  while visit.files.any(file => file.done is none) {
    visit.run_browser(page)
    visit.share_bandwidth()
    visit.now += 1
  }

  visit.files.map(
    file => file.timing() else panic("a file that's done has been through each stage")
  )
}
