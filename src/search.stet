// Finds the changes that help the slowest tenth of visits most, one after another.
import ./audience { Visitor }
import ./change { Change }
import ./draft { Draft, Suspects }
import ./loader { Loader, VisitId }
import ./page { Page, Plan }
import ./screen { Prospect, Screen }
import ./slowest { is_spared }
import ./units { PositiveAmount, LoadTime }

// A change to one file is easier to understand and to ship, so a change to several has to gain this
// many times as much.
const group_premium = 4

// How many changes are judged before the others.
const favorites = 8

pub data Study {
  page: Page,
  visitors: List<Visitor>,
  min_gain: PositiveAmount,  // The ticks that a change has to take off the slowest tenth's average.
} where not visitors.is_empty()

// A plan, and when the page is usable for each visitor under it.
pub data Trial { plan: Plan, times: List<LoadTime> }

// A change, and the outcome of it and all the changes before it.
pub data Step { change: Change, trial: Trial }

pub type Advice { pub readonly today: Trial, pub readonly steps: List<Step> }
  // Nobody who's in the slowest tenth, today or after a step, is slower than today.
  claim every step in @steps { spares(@today.times, step.trial.times) }
  // No step gives back any of what the slowest tenth had before it.
  claim every i in 0..@steps.size {
    slowest.no_rank_rises(
      if i == 0 { @today.times } else { @steps[i - 1].trial.times },
      @steps[i].trial.times,
    )
  }

spec fn spares(before: [LoadTime], after: [LoadTime]) -> Bool {
  before.size == after.size and every visit in 0..after.size {
    if slowest.is_slow(before, before[visit]) or slowest.is_slow(after, after[visit]) {
      after[visit] <= before[visit]
    }
  }
}

pub fn Advice.outcome(self) -> read Trial {
  if @steps.last() is some(step) { step.trial } else { @today }
}

fn Advice.allows(self, trial: Trial) -> Bool {
  is_spared(@today.times, trial.times) and slowest.keeps_ranks(@outcome().times, trial.times)
}

// What the search for one step starts from.
type Search {
  loader: read Loader,
  advice: read Advice,
  current: read Draft,  // Of the advice's outcome.
  least_gain: Int,
}

// A change that does no harm, and the plan that it leads to.
type Proposal { change: Change, draft: Draft }

// Returns none if the change does harm, or leaves the slowest tenth's total over `most_total`.
fn Search.propose(self, change: Change, suspects: Suspects, most_total: Int) -> Proposal? {
  draft = try Draft.of(@loader, change.applied_to(@current.plan), suspects, so_far => {
    so_far.total_time() > most_total or so_far.raises_a_rank(@current)
  })

  if draft.delays_a_slow_visit(@advice.today.times) { none } else { Proposal { change, draft } }
}

// What a proposal takes off the slowest tenth's total time, beyond the steps so far.
fn Search.gain(self, proposal: Proposal) -> Int {
  @current.total_time() - proposal.draft.total_time()
}

// Leaves out each file of a group that the change does as well without.
fn Search.trimmed(self, take proposal: Proposal) -> Proposal {
  var suspects = proposal.draft.suspects(@loader)
  for left_out in copy proposal.change.files {
    files = proposal.change.files.filter(id => id != left_out)
    smaller = Change { files, hint: proposal.change.hint }
    proposal = @propose(smaller, suspects, proposal.draft.total_time()) else continue
    suspects = proposal.draft.suspects(@loader)
  }

  proposal
}

// The best change so far for one step. Changes are numbered, with those to one file first.
type Contest { first_group: Size, leader: (Merit, Proposal)? = none }

// The greatest wins. Of two that gain the same, that's the one that does more for those who are
// slow now.
type Merit { score: Int, is_group: Bool, ceiling: Int, seniority: Int }

Merit is Ordered

fn Contest.merit(self, prospect: Prospect, gain: Int) -> Merit {
  Merit {
    score: gain * @factor(prospect.id),
    is_group: prospect.id >= @first_group,
    ceiling: prospect.gain,
    seniority: -prospect.id,
  }
}

fn Contest.factor(self, id: Size) -> Int {
  if id < @first_group { group_premium } else { 1 }
}

fn Contest.would_lead(self, merit: Merit) -> Bool {
  if @leader is some((best, _)) { merit > best } else { true }
}

// What a change has to gain to be worth making, and to draw level with the leader.
fn Search.gain_needed(self, contest: Contest, id: Size) -> Int {
  score = if contest.leader is some((best, _)) { best.score } else { 0 }
  max(@least_gain, score.ceil_div(contest.factor(id)))
}

// Screens these prospects to the end, and tries the ones that could still take the lead.
fn Search.judge(self, edit contest: Contest, screen: Screen, take prospects: List<Prospect>) {
  screen.finish(edit prospects, id => @gain_needed(contest, id))
  prospects.sort_by(prospect => contest.merit(prospect, prospect.gain))

  suspects = @current.suspects(@loader)
  for prospect in reverse prospects {
    if not contest.would_lead(contest.merit(prospect, prospect.gain)) { break }
    most_total = @current.total_time() - @gain_needed(contest, prospect.id)
    proposal = @propose(prospect.change, suspects, most_total) else continue
    merit = contest.merit(prospect, @gain(proposal))
    if contest.would_lead(merit) { contest.leader = (merit, proposal) }
  }
}

// Returns the harmless change that gains most, if any gains enough.
fn Search.next(self) -> Proposal? {
  var changes = change.of_one_file(@current.plan)
  var contest = Contest { first_group: changes.size }
  changes.append(change.of_groups(@loader.page, @current.plan))
  screen = Screen(@loader, @current.plan, @advice.outcome().times, @advice.today.times)

  // The most promising go first, so that the rest have a high mark to beat.
  var prospects = screen.begin(changes)
  prospects.sort_by_int(prospect => -prospect.gain * contest.factor(prospect.id))
  others = prospects.split_off(min(favorites, prospects.size))
  @judge(edit contest, screen, prospects)
  @judge(edit contest, screen, others)

  (merit, winner) = try contest.leader
  if merit.is_group { @trimmed(winner) } else { winner }
}

// This ends because each step lowers the slowest tenth's total time.
pub fn Study.advise(self, plan: Plan) -> Advice {
  loader = Loader(@page, @visitors)
  times = loader.times(plan, List.filled_by(@visitors.size, visit => VisitId(visit)))
  least_gain = @min_gain * @visitors.size.ceil_div(10)
  var current = Draft.of_all(plan, times)
  var advice = Advice { today: Trial { plan, times }, steps: [] }
  loop {
    search = Search { loader, advice, current, least_gain }
    Proposal { change, draft } = search.next() else return advice
    current = draft
    trial = Trial { times: current.complete(loader), plan: current.plan }

    // The search takes shortcuts that aren't proved, so the proved rule has the last word.
    if not advice.allows(trial) { panic("a draft judges a plan as all of its visits would") }
    advice.steps.push(Step { change, trial })
  }
}
