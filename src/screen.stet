// Tries changes on just the slowest tenth, slowest first, and drops each as soon as it's sure to
// lose.
//
// After a change, the slowest tenth is either these visits or slower ones. So it can't gain more
// than it does here.
import masks
import parallel
import sorted/numbers
import ./bounds
import ./change { Change }
import ./loader { Loader, Run, VisitId }
import ./packs { batch_size }
import ./page { Plan }
import ./slowest
import ./units { LoadTime }

// Most changes hurt the very slowest visit, and most of the rest one of the next few. So at first
// changes share a batch of lanes. Each gets one visit, and then this many at a time.
const shares = [2, 4, 8, 16]

// Each change in a batch needs a table of events, and more than these would be no faster.
const most_sharers = 32

type SlowVisit {
  visit: VisitId,
  time: LoadTime,
  limit: LoadTime?,  // Today's time, if the visit is in today's slowest tenth.
}

pub type Screen {
  loader: read Loader,
  plan: read Plan,
  slow: List<SlowVisit>,      // By rank, which starts at the slowest.
  exposure: List<List<u64>>,  // For each batch of ranks.
}

// `times` are everyone's under `plan`.
pub fn Screen.new(loader: Loader, plan: Plan, times: [LoadTime], today: [LoadTime]) -> Screen {
  visits = slowest.tenth_visits(times).map(visit => VisitId(visit))
  least_slow_today = slowest.least_slow(today)
  Screen {
    loader,
    plan,
    slow: visits.map(visit => SlowVisit {
      visit,
      time: times[visit],
      limit: if today[visit] >= least_slow_today { today[visit] } else { none },
    }),
    exposure: parallel.filled_by(visits.size.ceil_div(batch_size), batch => {
      loader.exposure(plan, visits.chunk_up_to(batch, batch_size))
    }),
  }
}

// A change, and how it has done so far. Visits that it can't affect are left out.
pub type Prospect {
  pub readonly id: Size,  // Its position among the changes.
  pub readonly change: read Change,
  pub readonly gain: Int = 0,
  untried: List<u64>,  // A mask for each batch of ranks.
  before: List<LoadTime> = [],
  after: List<LoadTime> = [],  // In any order.
  has_lost: Bool = false,
}

fn Screen.prospect(self, id: Size, change: Change) -> Prospect {
  // Every visit is exposed to the document, and an early fetch can reach them all too.
  files = if change.hint.is_early is none { change.files[..] } else { only_document[..] }
  untried = @exposure.map(by_file => {
    var mask: u64 = 0
    for file in files { mask |= by_file[file] }
    mask
  })

  Prospect { id, change, untried }
}

const only_document = [page.document]

// Takes the slowest visits that haven't been tried.
fn Prospect.next_ranks(edit self, most: Size) -> List<Size> {
  var ranks = List<Size>()
  for batch, edit mask in @untried {
    while mask != 0 {
      if ranks.size == most { return ranks }
      ranks.push(batch * batch_size + masks.first_set_bit(mask))
      mask = masks.clear_first_set_bit(mask)
    }
  }

  ranks
}

fn Screen.visits_at(self, ranks: [Size]) -> List<VisitId> { ranks.map(rank => @slow[rank].visit) }

// Tries each prospect on `share` more visits.
fn Screen.advance(self, edit prospects: [Prospect], share: Size) {
  var ranks = List<List<Size>>()
  for edit prospect in prospects { ranks.push(prospect.next_ranks(share)) }
  visits = ranks.map(its_ranks => @visits_at(its_ranks))
  plans = prospects.map(prospect => prospect.change.applied_to(copy @plan))
  times =
    @loader.times_of(List.filled_by(plans.size, at => Run { plan: plans[at], visits: visits[at] }))

  var first = 0
  for at, edit prospect in prospects {
    @record(edit prospect, ranks[at], times[first..])
    first += ranks[at].size
  }
}

fn Screen.record(self, edit prospect: Prospect, ranks: [Size], times: [LoadTime]) {
  var is_any_slower = false
  for at, rank in ranks {
    (slow, time) = (@slow[rank], times[at])
    prospect.gain += Int(slow.time) - time
    prospect.before.push(slow.time)
    prospect.after.push(time)
    if time > slow.time { is_any_slower = true }
    if slow.limit is some(limit) and time > limit { prospect.has_lost = true }
  }

  if is_any_slower and prospect.raises_a_rank() { prospect.has_lost = true }
}

// The untried visits were all quicker than the tried ones, so they can't make up for a rise here.
fn Prospect.raises_a_rank(edit self) -> Bool {
  numbers.sort_u32s(edit @after)
  for rank, time in @before {
    if @after[@after.size - 1 - rank] > time { return true }
  }

  false
}

// Returns the changes that get through the first few visits.
pub fn Screen.begin(self, changes: [Change]) -> List<Prospect> {
  batches = changes.size.ceil_div(most_sharers)
  var prospects = parallel.filled_by(batches, batch => @first_visit(changes, batch)).flatten()
  for share in shares {
    prospects.parallel_chunks(batch_size / share, (_, edit batch) => @advance(edit batch, share))
    prospects.retain(prospect => not prospect.has_lost)
  }

  prospects
}

// Most prospects lose here, so they're made a batch at a time, and never all exist together.
fn Screen.first_visit(self, changes: [Change], batch: Size) -> List<Prospect> {
  var prospects = List<Prospect>()
  for at, change in changes.chunk_up_to(batch, most_sharers) {
    prospect = @prospect(batch * most_sharers + at, change)
    if prospect.untried.any(mask => mask != 0) { prospects.push(prospect) }
  }

  @advance(edit prospects, 1)
  prospects.filter(prospect => not prospect.has_lost)
}

// Keeps the prospects that get through all the visits, and gain at least what their ids need to.
pub fn Screen.finish(self, edit prospects: List<Prospect>, gain_needed: pure fn(Size) -> Int) {
  prospects.parallel_each(
    (_, edit prospect) => @finish_one(edit prospect, gain_needed(prospect.id))
  )
  prospects.retain(prospect => not prospect.has_lost)
}

fn Screen.finish_one(self, edit prospect: Prospect, gain_needed: Int) {
  plan = prospect.change.applied_to(copy @plan)
  soonest = bounds.soonest(@loader.page, plan)
  untried = prospect.next_ranks(@slow.size)
  var rest = untried[..], possible_gain = @most_gain(soonest, untried)
  while not rest.is_empty()
      and not prospect.has_lost
      and prospect.gain + possible_gain >= gain_needed {
    // Each part may be followed by a sort of all the times so far, so the parts have to grow.
    ranks = rest.first_items((1 + prospect.after.size / 8).round_up(batch_size))
    rest = rest[ranks.size..]
    @record(edit prospect, ranks, @loader.times(plan, @visits_at(ranks)))
    possible_gain -= @most_gain(soonest, ranks)
  }

  if prospect.gain + possible_gain < gain_needed { prospect.has_lost = true }
  (prospect.before, prospect.after) = ([], [])
}

fn Screen.most_gain(self, soonest: bounds.Bound, ranks: [Size]) -> Int {
  ranks.sum(rank => @slow[rank].time - soonest.for_visitor(@loader.visitors[@slow[rank].visit]))
}
