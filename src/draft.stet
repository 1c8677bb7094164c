// Judges a plan without loading the page for visitors who are too quick to matter.
import sorted/numbers
import ./bounds
import ./loader { Loader, VisitId }
import ./page { Plan }
import ./units { Tick }

// Every real visit takes at least a tick.
const not_loaded = 0

// A plan, and the times of at least the visits from the 90th percentile up.
pub type Draft {
  pub readonly plan: Plan,
  times: List<Tick>,
  top_times: List<Tick>,  // From the 90th percentile up, slowest first.
}

// This is the slowest tenth, and one more visit if that's exactly a tenth.
fn top_count(visitors: Size) -> Size { visitors / 10 + 1 }

pub fn Draft.of_all(take plan: Plan, take times: List<Tick>) -> Draft {
  Draft { plan, top_times: slowest_first(copy times, top_count(times.size)), times }
}

fn slowest_first(take times: List<Tick>, count: Size) -> List<Tick> {
  numbers.sort_ints(edit times)
  times.last_items(count).reversed()
}

fn Draft.tenth(self) -> [Tick] { @top_times[..@times.size.ceil_div(10)] }

// The total time of the slowest tenth.
pub fn Draft.total_time(self) -> Int { @tenth().sum() }

fn Draft.cutoff(self) -> Tick { @top_times[@top_times.size - 1] }

// The visits that are likely to be slowest under a similar plan too.
pub fn Draft.top_visits(self) -> List<VisitId> {
  cutoff = @cutoff()
  visits_where(@times.size, visit => @times[visit] >= cutoff)
}

inline fn visits_where(count: Size, test: fn(Size) -> Bool) -> List<VisitId> {
  var visits = List.filled(count, VisitId(0)), found = 0
  for visit in 0..count {
    visits[found] = VisitId(visit)
    found += Int(test(visit))
  }

  visits.truncate(found)
  visits
}

// Returns none if the slowest tenth's total time is over `most_total`. The visits in `likely`,
// which are another draft's `top_visits`, are usually enough to show that.
pub fn Draft.of(loader: Loader, take plan: Plan, likely: [VisitId], most_total: Int) -> Draft? {
  var draft = Draft { plan, times: List.filled(loader.visitors.size, not_loaded), top_times: [] }
  draft.load(loader, likely)
  if draft.total_time() > most_total { return none }

  (latest, cutoff) = (bounds.latest(loader.page, draft.plan), draft.cutoff())
  contenders = visits_where(draft.times.size, visit => {
    (draft.times[visit] == not_loaded) & (latest.for_visitor(loader.visitors[visit]) >= cutoff)
  })

  draft.load(loader, contenders)
  if draft.total_time() > most_total { none } else { draft }
}

fn Draft.load(edit self, loader: Loader, visits: [VisitId]) {
  cutoff = @top_times.last() else not_loaded
  for index, time in loader.times(@plan, visits) {
    @times[visits[index]] = time
    if time > cutoff { @top_times.push(time) }
  }

  @top_times = slowest_first(@top_times, top_count(@times.size))
}

// Says whether nobody in the slowest tenth is slower than today, and no rank has risen since
// `before`.
pub fn Draft.is_harmless(self, today: [Tick], before: Draft) -> Bool {
  for rank, time in @top_times {
    if time > before.top_times[rank] { return false }
  }

  least_slow = @tenth()[@tenth().size - 1]
  for visit, time in @times {
    if (time >= least_slow) & (time > today[visit]) { return false }
  }

  true
}

// Loads the rest of the visits, and returns everyone's time.
pub fn Draft.complete(edit self, loader: Loader) -> List<Tick> {
  @load(loader, visits_where(@times.size, visit => @times[visit] == not_loaded))
  @times
}
