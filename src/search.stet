// Finds the changes that help the slowest tenth of visits most, one after another.
import parallel
import ./audience { Visitor }
import ./change { Change }
import ./draft { Draft }
import ./lanes
import ./loader { Loader, VisitId }
import ./page { Page, Plan }
import ./slowest { is_spared }
import ./units { PositiveAmount, Tick }

// A change to one file is easier to understand and to ship, so a change to several has to gain this
// many times as much.
const group_premium = 4

pub data Study {
  page: Page,
  visitors: List<Visitor>,
  min_gain: PositiveAmount,  // The ticks that a change has to take off the slowest tenth's average.
} where not visitors.is_empty()

// A plan, and when the page is usable for each visitor under it.
pub data Trial { plan: Plan, times: List<Tick> }

// A change, and the outcome of it and all the changes before it.
pub data Step { change: Change, trial: Trial }

pub type Advice { pub readonly today: Trial, pub readonly steps: List<Step> }
  // Nobody who's in the slowest tenth, today or after a step, is slower than today.
  claim every step in @steps { spares(@today.times, step.trial.times) }
  // No step gives back any of what the slowest tenth had before it.
  claim every i in 0..@steps.size {
    slowest.no_rank_rises(
      if i == 0 { @today.times } else { @steps[i - 1].trial.times },
      @steps[i].trial.times,
    )
  }

spec fn spares(before: [Tick], after: [Tick]) -> Bool {
  before.size == after.size and every visit in 0..after.size {
    if slowest.is_slow(before, before[visit]) or slowest.is_slow(after, after[visit]) {
      after[visit] <= before[visit]
    }
  }
}

pub fn Advice.outcome(self) -> read Trial {
  if @steps.last() is some(step) { step.trial } else { @today }
}

fn Advice.allows(self, trial: Trial) -> Bool {
  is_spared(@today.times, trial.times) and slowest.keeps_ranks(@outcome().times, trial.times)
}

// The most that a change could take off the slowest tenth's total time.
type Prospect { change: Change, ceiling: Int }

// Tries each change on just the slowest tenth, for a tenth of the work. Afterward the slowest tenth
// is either those visits or slower ones, so a change can't gain more than it does here.
fn screen(loader: Loader, current: Trial, changes: [Change]) -> List<Prospect> {
  slow_visits = slowest.tenth(current.times)
  visits = slow_visits.map(visit => VisitId(visit))
  times = slow_visits.map(visit => current.times[visit])
  ceilings =
    parallel.map(changes, change => ceiling(loader, change.applied_to(current.plan), visits, times))

  var prospects = List<Prospect>()
  for index, change in changes {
    if ceilings[index] is some(most) { prospects.push(Prospect { change, ceiling: most }) }
  }

  prospects.sort_by_int(prospect => -prospect.ceiling)
  prospects
}

// Returns what a plan takes off the slow visitors' times, which come slowest first. Returns none if
// the plan is sure to raise one of the top ranks. Most plans do, and one batch of lanes shows it.
fn ceiling(loader: Loader, plan: Plan, visits: [VisitId], times: [Tick]) -> Int? {
  first_batch = loader.times(plan, visits.first_items(lanes.width))
  for rank, time in first_batch.sorted_by(each => -each) {
    if time > times[rank] { return none }
  }

  others = loader.times(plan, visits[first_batch.size..])
  times.sum() - first_batch.sum() - others.sum()
}

// What the search for one step starts from.
type Search {
  loader: read Loader,
  advice: read Advice,
  current: read Draft,  // Of the advice's outcome.
  least_gain: Int,
}

// A change that does no harm, and the plan that it leads to.
type Proposal { change: Change, draft: Draft }

// Returns none if the change does harm, or leaves the slowest tenth's total over `most_total`.
fn Search.propose(self, change: Change, likely: [VisitId], most_total: Int) -> Proposal? {
  draft = try Draft.of(@loader, change.applied_to(@current.plan), likely, most_total)
  if draft.is_harmless(@advice.today.times, @current) { Proposal { change, draft } } else { none }
}

// What a proposal takes off the slowest tenth's total time, beyond the steps so far.
fn Search.gain(self, proposal: Proposal) -> Int {
  @current.total_time() - proposal.draft.total_time()
}

// Returns the harmless change that gains most, if any gains at least `least_gain`.
fn Search.best(self, changes: [Change], least_gain: Int) -> Proposal? {
  likely = @current.top_visits()
  var best: Proposal? = none, gain_needed = least_gain
  for prospect in screen(@loader, @advice.outcome(), changes) {
    if prospect.ceiling < gain_needed { break }
    proposal = @propose(prospect.change, likely, @current.total_time() - gain_needed) else continue
    gain_needed = @gain(proposal) + 1
    best = proposal
  }

  best
}

// Leaves out each file of a group that the change does as well without.
fn Search.trimmed(self, take proposal: Proposal) -> Proposal {
  var likely = proposal.draft.top_visits()
  for left_out in copy proposal.change.files {
    files = proposal.change.files.filter(id => id != left_out)
    smaller = Change { files, hint: proposal.change.hint }
    proposal = @propose(smaller, likely, proposal.draft.total_time()) else continue
    likely = proposal.draft.top_visits()
  }

  proposal
}

fn Search.next(self) -> Proposal? {
  single = @best(change.of_one_file(@current.plan), @least_gain)
  group_gain = if single is some(found) { group_premium * @gain(found) } else { @least_gain }
  group = @best(change.of_groups(@loader.page, @current.plan), group_gain) else return single
  @trimmed(group)
}

// This ends because each step lowers the slowest tenth's total time.
pub fn Study.advise(self, plan: Plan) -> Advice {
  loader = Loader(@page, @visitors)
  times = loader.times(plan, List.filled_by(@visitors.size, visit => VisitId(visit)))
  least_gain = @min_gain * @visitors.size.ceil_div(10)
  var current = Draft.of_all(plan, times)
  var advice = Advice { today: Trial { plan, times }, steps: [] }
  loop {
    search = Search { loader, advice, current, least_gain }
    Proposal { change, draft } = search.next() else return advice
    current = draft
    trial = Trial { times: current.complete(loader), plan: current.plan }

    // The search takes shortcuts that aren't proved, so the proved rule has the last word.
    if not advice.allows(trial) { panic("a draft judges a plan as all of its visits would") }
    advice.steps.push(Step { change, trial })
  }
}
