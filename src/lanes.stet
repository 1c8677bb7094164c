// Loads the page for 16 visitors at once, one in each SIMD lane. packs.stet is faster, but this
// handles every page and visitor, and gives whole timelines.
//
// It gives the same times as plain.stet, but does far less work:
// - Each lane has its own clock, and jumps straight to its next event.
// - No bytes are counted. Every download gets its weight in each round, so the round in which it
//   will end is known as soon as it begins, whatever else begins or ends meanwhile.
// - Each stage looks only at the files that are in that stage in some lane.
import masks
import ./audience { Visitor }
import ./page { FileId, Page, Plan, Priority, document }
import ./timeline { Timeline, Timing }
import ./units { LoadTime, max_amount }

pub const width = 16

// One number for each lane.
type Row = [i32; width]

// Counts of bits outgrow 32 bits, and vectors can't divide integers. These hold whole numbers far
// below 2^53, whose sums, products and rounded quotients are exact.
type WideRow = [F64; width]

// A tick or a round that's later than any real one.
const unknown = i32.max_value()
const all_unknown: Row = [unknown; width]

inline fn any_lane(test: fn(masks.Lane16) -> Bool) -> Bool { masks.bitmask_x16(test) != 0 }

// Says whether a lane's clock is sure to hold this visit under every plan.
pub fn can_load(page: Page, visitor: Visitor) -> Bool { longest_visit(page, visitor) <= max_amount }

// At each tick the link is busy, a request is in flight or a file is being processed, so the sum of
// those three totals bounds the visit.
fn longest_visit(page: Page, visitor: Visitor) -> i128 {
  count = i128(page.files.size)

  // When a download ends, it can waste a round's bytes and a tick's bandwidth.
  wasted_bytes = count * count * Priority.high.weight
  link_ticks = 8 * (page.total_bytes() + wasted_bytes) / visitor.kbps + count + 1
  processing_ticks = i128(page.files.sum(file => file.cost)) * visitor.slowdown.units / 100 + count
  link_ticks + count * visitor.round_trip + processing_ticks
}

// A wave is the files that are requested together. The wave that a file reveals has that file's id,
// and after those come the document's own wave and the early fetches.
type WaveId = Size

type Job {
  weight: i32,
  rounds: i32,  // How many rounds its download takes.
  cost: F64,
  discovered_by: WaveId,
  requested_with: WaveId,
  uses_main_thread: Bool,
  is_awaited: Bool,
}

// A page and a plan, in the form that the lanes read.
type Workload { jobs: List<Job>, waves: List<List<FileId>> }

type Goal = usable | complete

fn Workload.document_wave(self) -> WaveId { @waves.size - 2 }
fn Workload.early_wave(self) -> WaveId { @waves.size - 1 }

fn Workload.new(page: Page, plan: Plan, goal: Goal) -> Workload {
  require plan.size == page.files.size

  var work = Workload { jobs: [], waves: List.filled(plan.size + 2, List<FileId>()) }
  for id, file in page.files {
    weight = plan[id].priority.weight
    discovered_by = file.revealed_by else work.document_wave()
    is_early = plan[id].is_early and id != document
    requested_with = if is_early { work.early_wave() } else { discovered_by }
    work.waves[requested_with].push(id)
    work.jobs.push(Job {
      weight: i32(weight),
      rounds: i32(file.bytes.ceil_div(weight)),
      cost: F64(file.cost),
      discovered_by,
      requested_with,
      uses_main_thread: file.kind.uses_main_thread,
      is_awaited: file.is_needed or goal is :complete,
    })
  }

  work
}

// A set of files or waves. Unlike the library's BitSet, it can be filtered in place.
type IdSet { words: List<u64> }

fn IdSet.new(limit: Size) -> IdSet { IdSet { words: List.filled(limit.ceil_div(64), u64(0)) } }

inline fn IdSet.add(edit self, id: Size) { @words[id >> 6] |= u64(1) << (id & 63) }

// Visits the members in rising order.
inline fn IdSet.retain(edit self, keep: fn(Size) -> Bool) {
  for index, edit word in @words {
    var rest = word, kept = word
    while rest != 0 {
      bit = masks.first_set_bit(rest)
      rest = masks.clear_first_set_bit(rest)
      kept ^= u64(not keep(64 * index + bit)) << bit
    }

    word = kept
  }
}

// Where each file is in each lane.
type Stages {
  // By wave.
  revealed: List<Row>,    // For a file's own wave, this is when that file is done.
  first_byte: List<Row>,  // This is known only while the wave is in flight.
  in_flight: IdSet,

  // By file.
  last_round: List<Row>,  // This is known only while the file is downloading.
  downloading: IdSet,
  arrived: List<Row>,
  queued: IdSet,
  duration: List<Row>,
}

// The rest of the lanes' state, which is small enough to stay in registers.
type Lanes {
  kbps: WideRow,
  round_trip: Row,
  slowdown_percent: WideRow,
  now: Row = [0; width],
  round: Row = [0; width],  // Rounds dealt since the link was last idle.
  spare_bits: WideRow = [0.0; width],
  total_weight: Row = [0; width],
  main_thread_free: Row = [0; width],
  awaited: Row = [0; width],      // How many files have yet to start before the goal is met.
  next_timer: Row = all_unknown,  // The next tick at which a wave lands or a queued file may start.
  next_last_round: Row = all_unknown,
}

// Lanes with no visitor of their own repeat the last one, which adds no events.
fn Lanes.new(visitors: [Visitor]) -> Lanes {
  require 1 <= visitors.size <= width

  var lanes = Lanes { kbps: [0.0; width], round_trip: [0; width], slowdown_percent: [0.0; width] }
  for k in 0..width {
    visitor = visitors[min(k, visitors.size - 1)]
    lanes.kbps[k] = F64(visitor.kbps)
    lanes.round_trip[k] = i32(visitor.round_trip)
    lanes.slowdown_percent[k] = F64(visitor.slowdown.units)
  }

  lanes
}

// A number that's too large for a lane is later than any real event.
inline fn to_lane(whole: F64) -> i32 { i32(whole.to_int_clamped(0, unknown)) }

inline fn Lanes.duration(self, job: Job) -> Row {
  var ticks = all_unknown
  for k in 0..width {
    ticks[k] = to_lane((job.cost * @slowdown_percent[k] / 100.0).ceil())
  }

  ticks
}

inline fn Stages.new(work: Workload, lanes: Lanes) -> Stages {
  var stages = Stages {
    revealed: List.filled(work.waves.size, all_unknown),
    first_byte: List.filled(work.waves.size, all_unknown),
    in_flight: IdSet(work.waves.size),
    last_round: List.filled(work.jobs.size, all_unknown),
    downloading: IdSet(work.jobs.size),
    arrived: List.filled(work.jobs.size, all_unknown),
    queued: IdSet(work.jobs.size),
    duration: List.filled(work.jobs.size, all_unknown),
  }

  for id, job in work.jobs { stages.duration[id] = lanes.duration(job) }

  stages.request(work.document_wave(), [0; width], lanes.round_trip)
  stages.request(work.early_wave(), lanes.round_trip, lanes.round_trip)
  stages
}

inline fn Stages.request(edit self, wave: WaveId, when: Row, round_trip: Row) {
  var first_byte = when
  for k in 0..width { first_byte[k] += round_trip[k] }
  @revealed[wave] = when
  @first_byte[wave] = first_byte
  @in_flight.add(wave)
}

inline fn Lanes.finish_downloads(edit self, work: Workload, edit stages: Stages) {
  @next_last_round = all_unknown
  stages.downloading.retain(id => {
    var last_round = stages.last_round[id]
    if any_lane(k => last_round[k] <= @round[k]) {
      weight = work.jobs[id].weight
      var arrived = stages.arrived[id]
      for k in 0..width {
        has_ended = last_round[k] <= @round[k]
        arrived[k] = if has_ended { @now[k] } else { arrived[k] }
        @total_weight[k] -= if has_ended { weight } else { 0 }
        last_round[k] = if has_ended { unknown } else { last_round[k] }
      }

      stages.arrived[id] = arrived
      stages.last_round[id] = last_round
      stages.queued.add(id)
    }

    for k in 0..width {
      @next_last_round[k] = min(@next_last_round[k], last_round[k])
    }

    any_lane(k => last_round[k] != unknown)
  })

  // Starting again keeps the count within the page's size, however far a fast link overshoots.
  for k in 0..width {
    @round[k] = if @total_weight[k] == 0 { 0 } else { @round[k] }
  }
}

inline fn Lanes.start_processing(edit self, work: Workload, edit stages: Stages) {
  stages.queued.retain(id => {
    job = work.jobs[id]
    arrived = stages.arrived[id]
    discovered = stages.revealed[job.discovered_by]
    var done = stages.revealed[id], ready = all_unknown
    for k in 0..width {
      ready[k] = if done[k] == unknown { max(arrived[k], discovered[k]) } else { unknown }
    }

    if job.uses_main_thread {
      for k in 0..width { ready[k] = max(ready[k], @main_thread_free[k]) }
    }

    if any_lane(k => ready[k] <= @now[k]) {
      duration = stages.duration[id]
      var first_byte = stages.first_byte[id]
      for k in 0..width {
        starts = ready[k] <= @now[k]
        done[k] = if starts { @now[k] + duration[k] } else { done[k] }
        first_byte[k] = if starts { done[k] + @round_trip[k] } else { first_byte[k] }
        @main_thread_free[k] = if starts & job.uses_main_thread {
          done[k]
        } else {
          @main_thread_free[k]
        }

        @awaited[k] -= i32(starts & job.is_awaited)
      }

      stages.revealed[id] = done
      stages.first_byte[id] = first_byte
      if not work.waves[id].is_empty() { stages.in_flight.add(id) }
    }

    for k in 0..width {
      @next_timer[k] = min(@next_timer[k], if ready[k] > @now[k] { ready[k] } else { unknown })
    }

    any_lane(k => (arrived[k] != unknown) & (done[k] == unknown))
  })
}

inline fn Lanes.start_downloads(edit self, work: Workload, edit stages: Stages) {
  stages.in_flight.retain(wave => {
    var first_byte = stages.first_byte[wave]
    if any_lane(k => first_byte[k] <= @now[k]) {
      for id in work.waves[wave] {
        job = work.jobs[id]
        var last_round = stages.last_round[id]
        for k in 0..width {
          has_landed = first_byte[k] <= @now[k]
          last_round[k] = if has_landed { @round[k] + job.rounds } else { last_round[k] }
          @total_weight[k] += if has_landed { job.weight } else { 0 }
          @next_last_round[k] = min(@next_last_round[k], last_round[k])
        }

        stages.last_round[id] = last_round
        stages.downloading.add(id)
      }

      for k in 0..width {
        first_byte[k] = if first_byte[k] <= @now[k] { unknown } else { first_byte[k] }
      }

      stages.first_byte[wave] = first_byte
    }

    for k in 0..width { @next_timer[k] = min(@next_timer[k], first_byte[k]) }
    any_lane(k => first_byte[k] != unknown)
  })
}

// Moves each lane to its next event, and deals all the rounds of the ticks in between.
inline fn Lanes.advance(edit self) {
  for k in 0..width {
    is_busy = @total_weight[k] > 0
    round_bits = 8.0 * F64(max(@total_weight[k], 1))
    missing_bits = (F64(@next_last_round[k]) - F64(@round[k])) * round_bits - @spare_bits[k]
    until_arrival = if is_busy {
      max(to_lane((missing_bits / @kbps[k]).ceil()), 1)
    } else {
      unknown
    }

    // A lane that has run out of events stands still while the others finish.
    has_event = is_busy | (@next_timer[k] != unknown)
    ticks = if has_event { min(until_arrival, @next_timer[k] - @now[k]) } else { 0 }
    bits = if is_busy { @spare_bits[k] + F64(ticks) * @kbps[k] } else { 0.0 }
    rounds = (bits / round_bits).floor()
    @spare_bits[k] = bits - rounds * round_bits
    @round[k] += to_lane(rounds)
    @now[k] += ticks
  }

  @next_timer = all_unknown
}

simd fn run(work: Workload, visitors: [Visitor]) -> Stages {
  var lanes = Lanes(visitors)
  var stages = Stages(work, lanes)
  lanes.awaited = [i32(work.jobs.count(job => job.is_awaited)); width]
  loop {
    lanes.finish_downloads(work, edit stages)
    lanes.start_processing(work, edit stages)
    if not any_lane(k => lanes.awaited[k] > 0) { return stages }
    lanes.start_downloads(work, edit stages)
    lanes.advance()
  }
}

// Returns when the page becomes usable for each visitor. Each has to pass `can_load`.
pub fn usable_times(page: Page, plan: Plan, visitors: [Visitor]) -> List<LoadTime> {
  work = Workload(page, plan, :usable)
  var times = List.filled(visitors.size, LoadTime(0))
  times.parallel_chunks(width, (first, edit batch) => {
    usable = run(work, visitors[first..first + batch.size]).last_done(work)
    for k, edit time in batch { time = LoadTime(usable[k]) }
  })

  times
}

simd fn Stages.last_done(self, work: Workload) -> Row {
  var last: Row = [0; width]
  for id, job in work.jobs {
    if not job.is_awaited { continue }
    done = @revealed[id]
    for k in 0..width { last[k] = max(last[k], done[k]) }
  }

  last
}

// Returns each visitor's whole timeline. Each has to pass `can_load`.
pub fn timelines(page: Page, plan: Plan, visitors: [Visitor]) -> List<Timeline> {
  map_timelines(page, plan, visitors, (_, timeline) => copy timeline)
}

// Keeps only a summary of each timeline, since they're large. `summarize` also gets the visitor's
// position.
pub fn map_timelines<T: Owned>(
  page: Page,
  plan: Plan,
  visitors: [Visitor],
  summarize: fn(Size, Timeline) -> T,
) -> List<T> {
  work = Workload(page, plan, :complete)
  var found = List<T>()
  for batch in visitors.chunks(width) {
    stages = run(work, batch)
    for k in 0..batch.size {
      timeline = List.filled_by(plan.size, id => stages.timing(work, id, k, batch[k]))
      found.push(summarize(found.size, timeline))
    }
  }

  found
}

fn Stages.timing(self, work: Workload, id: FileId, lane: Size, visitor: Visitor) -> Timing {
  job = work.jobs[id]
  requested = Int(@revealed[job.requested_with][lane])
  Timing {
    discovered: @revealed[job.discovered_by][lane],
    requested,
    first_byte: requested + visitor.round_trip,
    arrived: @arrived[id][lane],
    started: @revealed[id][lane] - @duration[id][lane],
    done: @revealed[id][lane],
  }
}
