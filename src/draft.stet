// Judges a plan without loading the page for visitors who are too quick to matter.
import sorted/numbers
import ./bounds
import ./loader { Loader, VisitId, not_loaded }
import ./page { Plan }
import ./slowest
import ./units { LoadTime }

// A plan, and the times of at least the visits from the 90th percentile up.
pub type Draft {
  pub readonly plan: Plan,
  times: List<LoadTime>,
  top_times: List<LoadTime>,  // From the 90th percentile up, slowest first.
}

pub spec fn Draft.is_from(self, loader: Loader) -> Bool { loader.gives_some(@plan, @times) }

// This is the slowest tenth, and one more visit if that's exactly a tenth.
fn top_count(visitors: Size) -> Size { visitors / 10 + 1 }

pub fn Draft.of_all(take plan: Plan, take times: List<LoadTime>) -> Draft {
  Draft { plan, top_times: slowest_first(copy times, top_count(times.size)), times }
}

fn slowest_first(take times: List<LoadTime>, count: Size) -> List<LoadTime> {
  numbers.sort_u32s(edit times)
  times.last_items(count).reversed()
}

fn Draft.tenth_times(self) -> [LoadTime] { @top_times[..slowest.tenth_size(@times)] }

// The total time of the slowest tenth.
pub fn Draft.total_time(self) -> Int { @tenth_times().sum(time => Int(time)) }

fn Draft.cutoff(self) -> LoadTime { @top_times[@top_times.size - 1] }

// The visits to load first, because they're slow under a similar plan.
pub type Suspects { slowest: List<VisitId>, runners_up: List<VisitId> }

pub fn Draft.suspects(self, loader: Loader) -> Suspects {
  cutoff = @cutoff()
  slow = loader.visits_where(visit => @times[visit] >= cutoff - cutoff / 10)
  Suspects {
    slowest: slow.filter(visit => @times[visit] >= cutoff),
    runners_up: slow.filter(visit => @times[visit] < cutoff),
  }
}

// Returns none as soon as `is_hopeless` says so. That's first asked of drafts that lack some of the
// slow visits, and whose top times can still rise.
pub fn Draft.of(
  loader: Loader,
  take plan: Plan,
  suspects: Suspects,
  is_hopeless: fn(Draft) -> Bool,
) -> Draft? {
  claim if result is some(draft) { draft.plan == old plan and draft.is_from(loader) }

  var draft = Draft { plan, times: List.filled(loader.visitors.size, not_loaded), top_times: [] }
  for visits in [suspects.slowest, suspects.runners_up] {
    draft.load(loader, visits)
    if is_hopeless(draft) { return none }
  }

  (latest, cutoff) = (bounds.latest(loader.page, draft.plan), draft.cutoff())
  contenders = loader.visits_where(visit => {
    (draft.times[visit] == not_loaded) & (latest.for_visitor(loader.visitors[visit]) >= cutoff)
  })

  draft.load(loader, contenders)
  if is_hopeless(draft) { none } else { draft }
}

fn Draft.load(edit self, loader: Loader, visits: List<VisitId>) {
  proved require @is_from(loader)
  claim @is_from(loader)

  cutoff = @top_times.last() else not_loaded
  for index, time in loader.times(@plan, visits) {
    @times[visits[index]] = time
    if time > cutoff { @top_times.push(time) }
  }

  @top_times = slowest_first(@top_times, top_count(@times.size))
}

pub fn Draft.raises_a_rank(self, before: Draft) -> Bool {
  for rank, time in @top_times {
    if time > before.top_times[rank] { return true }
  }

  false
}

// Says whether anyone in the slowest tenth is slower than today.
pub fn Draft.delays_a_slow_visit(self, today: [LoadTime]) -> Bool {
  least_slow = @tenth_times()[@tenth_times().size - 1]
  for visit, time in @times {
    if (time >= least_slow) & (time > today[visit]) { return true }
  }

  false
}

// Loads the rest of the visits, and returns everyone's time.
pub fn Draft.complete(self, loader: Loader) -> List<LoadTime> {
  proved require @is_from(loader)
  claim loader.gives_all(@plan, result)

  loader.complete(@plan, @times)
}
