// The fastest version, which finds only when the page is usable. Each SIMD lane loads the page for
// one visitor, under a plan of its own.
//
// Like lanes.stet, it jumps from event to event and counts rounds. But where that looks at every
// active file, a lane here keeps three priority queues, and reads one event from a table in a turn.
// A turn is one long chain of arithmetic, so several packs of lanes take each part of it together.
//
// Counts are whole numbers in F32s, whose sums, products and rounded quotients are exact below
// 2^24. A lane gives up if its numbers could outgrow that, or the room for them in a key. The
// prover can't follow exact arithmetic in floats, so that's only tested.
part proofs/packs

import masks
import ./audience { Visitor }
import ./events { Catalog, Event, Format, Tables }
import ./lane_queue { Keys, Queue, Turn, no_key, turns }
import ./lanes { width }
import ./units { LoadTime }

// How many visits it takes to keep a core busy.
pub const batch_size = 4 * width

// A visitor, and where their plan's table starts.
pub data Visit { visitor: Visitor, table: u32 }

type Counts = [F32; width]
const zeros: Counts = [0.0; width]
const blank: Keys = [0; width]

const exact_limit = 1 << 24
const far_future: F32 = 33_554_432.0  // Twice that.

// The bits that an arrival takes off each round, by the priority in its payload.
const freed_bits: [F32; 4] = [0.0, 8.0, 32.0, 128.0]

// No field of a key or a payload reaches 2^31, and signed numbers convert faster.
inline fn to_count(field: u32) -> F32 { F32(i32.wrap(field)) }

// The tick or round in a key. That of `no_key` is too late for any real event.
inline fn count_in(key: u32, format: Format) -> F32 { to_count(key >> format.place_bits) }

// These are one instruction each, unlike `min` and `max`, which look out for NaNs.
inline fn sooner(a: F32, b: F32) -> F32 {
  if a < b { a } else { b }
}

inline fn later(a: F32, b: F32) -> F32 {
  if a > b { a } else { b }
}

type Pack {
  kbps: Counts = zeros,
  round_trip: Counts = zeros,
  slowdown_percent: Counts = zeros,
  longest_jump: Counts = zeros,  // The most ticks whose bits can be counted at once.
  table: Keys = blank,

  now: Counts = zeros,
  round: Counts = zeros,  // Rounds dealt since the link was last idle.
  round_bits: Counts = zeros,
  spare_bits: Counts = zeros,
  next_start: Counts = [far_future; width],  // When the main thread takes the first of `jobs`.
  awaited: Counts = zeros,  // How many files with a tail have yet to start.
  last_done: Counts = zeros,  // The latest end of those that have.
  usable: Counts = zeros,  // This is 0 while the lane runs, and `far_future` if it gave up.
  peak: Counts = zeros,  // The greatest tick or round that it has had to count.

  // What one part of a turn leaves for the next.
  next_arrival: Counts = zeros,
  next_done: Counts = zeros,
  ticks: Counts = zeros,
  has_landed: Keys = blank,
  place: Keys = blank,
  link: Keys = blank,
  payload: Keys = blank,

  // The payload of a file that did this in the turn, or 0.
  started: Keys = blank,
  arrived: Keys = blank,
  began_decoding: Keys = blank,

  // What the turn adds to each queue, or `no_key`.
  requested: Keys = blank,
  following: Keys = blank,
  queued: Keys = blank,

  landings: Queue = Queue(),  // A tick and a place, for each wave that's in flight.
  arrivals: Queue = Queue(),  // A round and a place, for each wave that's downloading.
  jobs: Queue = Queue(),      // The payload of each file that waits for the main thread.

  format: ProofOnly<Format>,
  // The lanes in which a visitor's number or a key's count didn't fit while they ran.
  overflowed: ProofOnly<List<masks.Lane16>> = proof_only([]),
}
  // Such a lane never gives a time.
  claim every k in @overflowed { @usable[k] == 0.0 or @usable[k] == far_future }
  claim every k in @overflowed { @peak[k] >= count_in(no_key, @format) }
  claim every k in 0..width { @peak[k] >= 0.0 }

// A key loses the top bits of a count that's too large, so a lane's `peak` has to hear of each one.
inline fn Pack.to_key(edit self, k: masks.Lane16, count: F32, format: Format) -> u32 {
  proved require format == @format

  @peak[k] = later(count, @peak[k])
  key = u32(count.to_int_clamped(0, 1 << 24)) <<% format.place_bits
  proof small_counts_fit(count, key, format)
  @overflowed =
    proof_only(noted(@overflowed, k, @usable[k] == 0.0 and not holds(key, count, format)))
  key
}

// The key has the whole count, and no place can make it look like `no_key`.
spec fn holds(key: u32, count: F32, format: Format) -> Bool {
  key >> format.place_bits == count.to_int_clamped(0, 1 << 24)
    and key >> format.place_bits < no_key >> format.place_bits
}

// A tick's bits leave half of an F32's whole numbers for those carried over, and no file's cost
// times the slowdown outgrows them.
spec fn fits(visitor: Visitor, format: Format) -> Bool {
  visitor.kbps <= 1 << 23
    and format.cost_mask * visitor.slowdown.units < 1 << 24
    and format.tail_mask * visitor.slowdown.units < 1 << 24
}

inline fn can_count(visitor: Visitor, format: Format) -> Bool {
  claim result == fits(visitor, format)

  most_cost = Int(max(format.cost_mask, format.tail_mask))
  (2 * visitor.kbps <= exact_limit) & (most_cost * visitor.slowdown.units < exact_limit)
}

inline fn Pack.seat(edit self, k: masks.Lane16, visit: Visit, format: Format) {
  @kbps[k] = F32(visit.visitor.kbps)
  @round_trip[k] = F32(visit.visitor.round_trip)
  @slowdown_percent[k] = F32(visit.visitor.slowdown.units)
  @table[k] = visit.table
  if not can_count(visit.visitor, format) { @peak[k] = far_future }
  proof no_key_is_sooner(@format)
  @overflowed =
    proof_only(noted(@overflowed, k, @usable[k] == 0.0 and not fits(visit.visitor, format)))
}

// Lanes with no visit of their own repeat the last one.
inline fn Pack.begin(edit self, catalog: Catalog, visits: [Visit]) {
  proved require catalog.format == @format

  for k in 0..width { @seat(k, visits[min(k, visits.size - 1)], catalog.format) }
  var document = blank, early = blank
  for k in 0..width {
    @longest_jump[k] = (F32(exact_limit / 2) / @kbps[k]).floor()
    document[k] = @to_key(k, @round_trip[k], catalog.format) | events.document_wave
    early[k] = @to_key(k, 2.0 * @round_trip[k], catalog.format) | events.early_wave
  }

  @awaited = [F32(catalog.awaited); width]
  @landings.pop_and_push(0, blank, document)
  @landings.pop_and_push(0, blank, early)
  @look_ahead(catalog.format)
}

inline fn Pack.duration(self, k: masks.Lane16, cost: F32) -> F32 {
  (cost * @slowdown_percent[k] / 100.0).ceil()
}

// Works out when the next download and the next job would end, if nothing else happened first.
inline fn Pack.look_ahead(edit self, format: Format) {
  (arrival, job) = (@arrivals.least(), @jobs.least())
  for k in 0..width {
    rounds = count_in(arrival[k], format) - @round[k]
    ticks = later(((rounds * @round_bits[k] - @spare_bits[k]) / @kbps[k]).ceil(), 1.0)
    end = if @round_bits[k] == 0.0 { far_future } else { @now[k] + ticks }

    // All that's due in a tick arrives before a wave lands in it. So just after a landing, a file
    // with no rounds to go is an empty one, which takes a tick. Any other's time is known.
    @next_arrival[k] = if (rounds > 0.0) | (@has_landed[k] != 0) { end } else { @next_arrival[k] }

    cost = to_count(format.cost_in(job[k]))
    @next_done[k] = @next_start[k] + @duration(k, cost)
  }
}

// Moves each lane to its next event, which may be in the same tick, and starts a job that's due
// before then. If there is one, it stops no later than the wave of that or the next job could land.
inline fn Pack.advance(edit self, format: Format) {
  proved require format == @format

  (landing, arrival, job) = (@landings.least(), @arrivals.least(), @jobs.least())
  for k in 0..width {
    next_landing = count_in(landing[k], format)
    pause = if @round_bits[k] == 0.0 { far_future } else { @now[k] + @longest_jump[k] }
    next = sooner(@next_arrival[k], sooner(next_landing, pause))
    starts = (job[k] != no_key) & (@next_start[k] < next)
    first_byte = @next_done[k] + @round_trip[k]
    wave = @to_key(k, if starts { first_byte } else { 0.0 }, format) | format.wave_in(job[k])
    @started[k] = if starts { job[k] } else { 0 }
    @next_start[k] = if starts { @next_done[k] } else { @next_start[k] }
    @requested[k] = if @started[k] & events.has_wave != 0 { wave } else { no_key }

    now = if starts { sooner(first_byte, next) } else { next }
    arrives = now == @next_arrival[k]
    landed = if now == next_landing { landing[k] } else { no_key }
    key = if arrives { arrival[k] } else { landed }
    @place[k] = if key == no_key { @table[k] } else { @table[k] +% (key & format.place_mask) }
    @has_landed[k] = if (now == next_landing) & (not arrives) { 1 } else { 0 }
    @ticks[k] = now - @now[k]
    @now[k] = now
  }
}

// Deals all the rounds of the ticks that have just passed. A lane that has finished gets no more,
// so that its count can't overflow before it's collected.
inline fn Pack.deal_rounds(edit self) {
  for k in 0..width {
    was_busy = (@ticks[k] > 0.0) & (@round_bits[k] != 0.0) & (@awaited[k] > 0.0)
    was_idle = (@ticks[k] > 0.0) & (@round_bits[k] == 0.0)
    bits = @spare_bits[k] + @ticks[k] * @kbps[k]
    rounds: F32 = if was_busy { (bits / @round_bits[k]).floor() } else { 0.0 }
    @spare_bits[k] = if was_idle { 0.0 } else { bits - rounds * @round_bits[k] }
    @round[k] = if was_idle { 0.0 } else { @round[k] + rounds }
  }
}

inline fn Pack.read_event(edit self, table: [Event]) {
  var found = [Event(0); width]
  place = copy @place
  for k in 0..width { found[k] = table[Int(place[k])] }
  for k in 0..width {
    @link[k] = events.link_of(found[k])
    @payload[k] = events.payload_of(found[k])
  }
}

inline fn Pack.add_tails(edit self, format: Format, files: Keys, from: Counts) {
  for k in 0..width {
    tail = format.tail_in(files[k])
    done = from[k] + @duration(k, to_count(tail) - 1.0)
    @last_done[k] = if tail != 0 { later(done, @last_done[k]) } else { @last_done[k] }
    @awaited[k] = if tail != 0 { @awaited[k] - 1.0 } else { @awaited[k] }
  }
}

inline fn Pack.apply_event(edit self, format: Format, turn: Turn) {
  proved require format == @format

  (arrival, second_job) = (@arrivals.least(), @jobs.second(turn))
  for k in 0..width {
    has_landed = @has_landed[k] != 0
    file = if has_landed { 0 } else { @payload[k] }

    // A job mustn't overtake one that was due to start before it came, so it waits for a later
    // turn.
    is_behind = (@started[k] != 0) & (@next_start[k] < @now[k]) & (second_job[k] != no_key)
    is_put_off = is_behind & (format.wave_in(file) != 0)

    this_round = @to_key(k, @round[k], format)
    round = if has_landed { this_round } else { arrival[k] & ~format.place_mask }
    @following[k] = if is_put_off { no_key } else { round.saturating_add(@link[k]) }
    @arrived[k] = if is_put_off { 0 } else { file }
    freed = freed_bits[Int(@arrived[k] & events.priority_mask)]
    @round_bits[k] += if has_landed { to_count(@payload[k]) } else { -freed }

    // The main thread is shut until the document comes, since that leads to every other file.
    wave = format.wave_in(@arrived[k])
    start = if wave != 0 { later(@now[k], @next_start[k]) } else { @next_start[k] }
    @next_start[k] = if wave == events.first_revealed_wave { @now[k] } else { start }
    @queued[k] = if wave != 0 { @arrived[k] } else { no_key }
    @began_decoding[k] = if wave != 0 { 0 } else { @arrived[k] }
  }
}

// Turns away a job that comes twice, the first time. `seen` has a bit for each wave.
inline fn Pack.await_twin(edit self, format: Format, edit seen: [Keys]) {
  var word = blank, bit = blank, found = blank
  for k in 0..width {
    wave = format.wave_in(@queued[k])
    is_twin = (@queued[k] != no_key) & (@queued[k] & events.comes_twice != 0)
    word[k] = wave >> 5
    bit[k] = if is_twin { u32(1) << Int(wave & 31) } else { 0 }
  }

  for index, edit row in seen {
    var bits = copy row
    for k in 0..width {
      is_here = word[k] == u32(index)
      found[k] = if is_here { bits[k] } else { found[k] }
      bits[k] = if is_here { bits[k] | bit[k] } else { bits[k] }
    }

    row = bits
  }

  for k in 0..width {
    @queued[k] = if bit[k] & ~found[k] != 0 { no_key } else { @queued[k] }
  }
}

// The parts are grouped and ordered by timing, so that slow divisions overlap other work.
simd fn take_turn(
  edit packs: [Pack],
  edit seen: [Keys],
  format: Format,
  tables: Tables,
  turn: Turn,
) {
  proved require every pack in packs { pack.format == format }
  claim every pack in packs { pack.format == format }

  for edit pack in packs { pack.advance(format) }
  for edit pack in packs {
    pack.deal_rounds()
    pack.landings.pop_and_push(turn, pack.has_landed, pack.requested)
    pack.read_event(tables.events)
  }

  for edit pack in packs {
    pack.add_tails(format, pack.started, pack.next_done)
    pack.apply_event(format, turn)
  }

  words = seen.size / packs.size
  if words > 0 {
    for index, edit pack in packs { pack.await_twin(format, edit seen.chunk(index, words)) }
  }

  for edit pack in packs {
    pack.add_tails(format, pack.began_decoding, pack.now)
    pack.arrivals.pop_and_push(turn, pack.arrived, pack.following)
    pack.jobs.pop_and_push(turn, pack.started, pack.queued)
  }

  if turn == turns - 1 {
    for edit pack in packs {
      pack.landings.settle()
      pack.arrivals.settle()
      pack.jobs.settle()
    }
  }

  for edit pack in packs { pack.look_ahead(format) }
}

// Notes the outcome of each lane that has just ended, and says whether any is still running.
inline fn Pack.collect(edit self, format: Format) -> Bool {
  proved require format == @format

  var usable = copy @usable
  for k in 0..width {
    so_far: F32 = if @awaited[k] == 0.0 { @last_done[k] } else { 0.0 }

    // A lane that has run out of events jumps to the end of its clock, and stays there.
    clock: F32 = if @awaited[k] > 0.0 { @now[k] } else { 0.0 }
    outcome = if later(clock, @peak[k]) < count_in(no_key, format) { so_far } else { far_future }
    usable[k] = if usable[k] == 0.0 { outcome } else { usable[k] }
  }

  @usable = usable
  masks.bitmask_x16(k => usable[k] == 0.0) != 0
}

simd fn run(
  catalog: Catalog,
  tables: Tables,
  visits: [Visit],
  after_turn: fn([Pack]),
) -> List<Pack> {
  var packs = List.filled(visits.size.ceil_div(width), Pack { format: proof_only(catalog.format) })
  for index, edit pack in packs { pack.begin(catalog, visits.chunk_up_to(index, width)) }
  words = if tables.has_twins { catalog.first_arrival.ceil_div(32) } else { 0 }
  var seen = List.filled(packs.size * words, blank)
  loop {
    var running = 0
    for edit pack in packs { running += Int(pack.collect(catalog.format)) }
    if running == 0 { return packs }
    for turn in 0..turns {
      take_turn(edit packs, edit seen, catalog.format, tables, turn)
      after_turn(packs)
    }
  }
}

// Returns when the page becomes usable in each visit, or none where the lane gave up.
pub fn usable_times(catalog: Catalog, tables: Tables, visits: [Visit]) -> List<LoadTime?> {
  packs = run(catalog, tables, visits, _ => {})
  List.filled_by(visits.size, at => usable_time(packs, at))
}

inline fn usable_time(packs: [Pack], at: Size) -> LoadTime? {
  // A lane always gives up in time.
  claim if packs[at / width].overflowed.has(at % width) { result is none }

  packs[at / width].usable[at % width].to_int(1, 1 << 24).map(time => LoadTime(time))
}

// Returns a mask for each wave, of the visits in which it may land before the page is usable.
pub fn landings(catalog: Catalog, tables: Tables, visits: [Visit]) -> List<u64> {
  require visits.size <= batch_size

  var landed = List.filled(catalog.first_arrival, u64(0))
  finished = run(catalog, tables, visits, packs => {
    for index, pack in packs { pack.note_landings(index * width, edit landed) }
  })

  gave_up = masks.bitmask_x64(at => at < visits.size and usable_time(finished, at) is none)
  is_real = masks.bitmask_x64(at => at < visits.size)
  landed.map(mask => (mask | gave_up) & is_real)
}

// Once every awaited file has started, nothing that lands can change the outcome.
simd fn Pack.note_landings(self, first_visit: Size, edit landed: [u64]) {
  var rest = u64(masks.bitmask_x16(k => (@has_landed[k] != 0) & (@awaited[k] > 0.0)))
  while rest != 0 {
    k = masks.first_set_bit(rest)
    landed[@place[k] - @table[k]] |= u64(1) << (first_visit + k)
    rest = masks.clear_first_set_bit(rest)
  }
}
