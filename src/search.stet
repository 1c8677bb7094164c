// Finds the changes that help the slowest tenth of visits most, one after another.
part full_search, shorter_list

import ./audience { Visitor }
import ./change { Change }
import ./draft { Draft, Suspects }
import ./limits { Count, Limits }
import ./loader { Loader, VisitId }
import ./page { Page, Plan }
import ./screen { Prospect, Screen }
import ./slowest { is_spared }
import ./units { PositiveAmount, LoadTime }

// A change to one file is easier to understand and to ship, so a change to several has to gain this
// many times as much.
const group_premium = 4

// How many changes are judged before the others.
const favorites = 8

pub data Study {
  page: Page,
  visitors: List<Visitor>,
  min_gain: PositiveAmount,  // The ticks that a change has to take off the slowest tenth's average.
  max_early: Count? = none,
  trim: Count? = none,  // The ticks of that average to give up, in all, for a shorter list.
} where not visitors.is_empty()

// A plan, and when the page is usable for each visitor under it.
pub data Trial { plan: Plan, times: List<LoadTime> }

// A change, and the outcome of it and all the changes before it.
pub data Step { change: Change, trial: Trial }

pub type Advice {
  pub readonly min_gain: PositiveAmount,
  pub readonly limits: Limits,
  pub readonly today: Trial,
  pub readonly steps: List<Step>,
  pub readonly shorter: Trial? = none,  // What remains of the last step's, if files were left out.
  // Whether the shortcuts named a step that isn't allowed, which only a bug can make them do.
  pub readonly has_slipped: Bool = false,
}
  claim @today.times.size > 0
  // Nobody who's in the slowest tenth, today or after a step, is slower than today.
  claim every step in @steps { spares(@today.times, step.trial.times) }
  // No step gives back any of what the slowest tenth had before it.
  claim every i, step in @steps {
    slowest.no_rank_rises(trial_before(@today, @steps, i).times, step.trial.times)
  }
  // Each step takes at least the least gain off the slowest tenth's average.
  claim every i, step in @steps {
    slowest.exact_average(step.trial.times)
      <= slowest.exact_average(trial_before(@today, @steps, i).times) - @min_gain
  }
  // Each step's plan is the one before it, with just the change that it names.
  claim every i, step in @steps {
    step.change.turns(trial_before(@today, @steps, i).plan, step.trial.plan)
  }
  // Each step keeps to the limits.
  claim every i, step in @steps {
    @limits.are_kept(trial_before(@today, @steps, i).plan, step.trial.plan)
  }
  // So does going straight from today to any step's plan.
  claim every step in @steps { @limits.are_kept(@today.plan, step.trial.plan) }
  // A shorter list is no worse than today for the slowest tenth, and keeps to the limits too.
  claim if @shorter is some(trial) { is_fit_to_ship(@limits, @today, trial) }
  // Each file is then fetched just as after the last step, or just as today.
  claim if @shorter is some(trial) {
    mixes(@today.plan, trial_before(@today, @steps, @steps.size).plan, trial.plan)
  }

spec fn trial_before(today: Trial, steps: [Step], i: Int) -> Trial {
  require 0 <= i <= steps.size

  if i == 0 { today } else { steps[i - 1].trial }
}

spec fn spares(before: [LoadTime], after: [LoadTime]) -> Bool {
  before.size == after.size and every visit in 0..after.size {
    if slowest.is_slow(before, before[visit]) or slowest.is_slow(after, after[visit]) {
      after[visit] <= before[visit]
    }
  }
}

fn Advice.new(loader: Loader, plan: Plan, min_gain: PositiveAmount, max_early: Count?) -> Advice {
  require not loader.visitors.is_empty()

  Advice {
    min_gain,
    limits: Limits(loader.page, max_early),
    today: Trial.of(loader, plan),
    steps: [],
  }
}

pub fn Advice.outcome(self) -> read Trial {
  if @steps.last() is some(step) { step.trial } else { @today }
}

// What the report calls "changed".
pub fn Advice.to_ship(self) -> read Trial {
  if @shorter is some(trial) { trial } else { @outcome() }
}

// What a step has to take off the slowest tenth's total time.
fn Advice.least_gain(self) -> Int { @min_gain * @today.times.size.ceil_div(10) }

spec fn Advice.exact_gain(self, step: Step) -> Int {
  slowest.exact_total(@outcome().times) - slowest.exact_total(step.trial.times)
}

fn Advice.gain(self, step: Step) -> Int {
  claim result == @exact_gain(step)

  slowest.total_time(@outcome().times) - slowest.total_time(step.trial.times)
}

spec fn Advice.is_worth_taking(self, step: Step) -> Bool {
  (before, after) = (trial_before(@today, @steps, @steps.size).times, step.trial.times)
  @exact_gain(step) >= @min_gain * before.size.ceil_div(10)
    and spares(@today.times, after)
    and slowest.no_rank_rises(before, after)
    and @limits.are_kept(trial_before(@today, @steps, @steps.size).plan, step.trial.plan)
}

fn Advice.allows(self, step: Step) -> Bool {
  claim result == @is_worth_taking(step)

  @gain(step) >= @least_gain()
    and is_spared(@today.times, step.trial.times)
    and slowest.keeps_ranks(@outcome().times, step.trial.times)
    and @limits.allow(@outcome().plan, step.trial.plan)
}

// The changes to try next.
fn Advice.singles(self) -> List<Change> {
  plan = @outcome().plan
  @limits.narrow(plan, change.of_one_file(plan))
}

fn Advice.groups(self, page: Page) -> List<Change> {
  plan = @outcome().plan
  @limits.narrow(plan, change.of_groups(page, plan))
}

fn Advice.swaps(self) -> List<Change> { @limits.swaps(@outcome().plan) }

fn Advice.add(edit self, take step: Step) {
  proved require @is_worth_taking(step) and step.change.turns(@outcome().plan, step.trial.plan)
  proved require @shorter is none
  claim @steps == old @steps + [old step]

  proof slowest.average_falls(@outcome().times, step.trial.times, @min_gain)
  if not @steps.is_empty() {
    proof limits.hold_over_two_steps(@limits, @today.plan, @outcome().plan, step.trial.plan)
  }

  @steps.push(step)
}

spec fn Advice.is_true_to_its_change(self, loader: Loader, step: Step) -> Bool {
  step.change.turns(@outcome().plan, step.trial.plan)
    and loader.gives_all(step.trial.plan, step.trial.times)
}

spec fn Advice.may_follow(self, loader: Loader, step: Step) -> Bool {
  @is_worth_taking(step) and @is_true_to_its_change(loader, step)
}

fn Trial.of(loader: Loader, take plan: Plan) -> Trial {
  Trial { times: loader.all_times(plan), plan }
}

fn Advice.step(self, loader: Loader, change: Change) -> Step {
  claim result.change == change and @is_true_to_its_change(loader, result)

  Step { change, trial: Trial.of(loader, change.applied_to(@outcome().plan)) }
}

// What the search for one step starts from.
type Search {
  loader: read Loader,
  advice: read Advice,
  current: read Draft,  // Of the advice's outcome.
}

// A change that does no harm, and the plan that it leads to.
type Proposal { change: Change, draft: Draft }

// The proposal's draft is of its own change.
spec fn Search.is_honest(self, proposal: Proposal) -> Bool {
  proposal.change.turns(@current.plan, proposal.draft.plan) and proposal.draft.is_from(@loader)
}

// Returns none if the change does harm, or leaves the slowest tenth's total over `most_total`.
fn Search.propose(self, change: Change, suspects: Suspects, most_total: Int) -> Proposal? {
  claim if result is some(proposal) { @is_honest(proposal) }

  draft = try Draft.of(@loader, change.applied_to(@current.plan), suspects, so_far => {
    so_far.total_time() > most_total or so_far.raises_a_rank(@current)
  })

  if draft.delays_a_slow_visit(@advice.today.times) { none } else { Proposal { change, draft } }
}

// What a proposal takes off the slowest tenth's total time, beyond the steps so far.
fn Search.gain(self, proposal: Proposal) -> Int {
  @current.total_time() - proposal.draft.total_time()
}

// Leaves out each file of a group that the change does as well without.
fn Search.trimmed(self, take proposal: Proposal) -> Proposal {
  proved require @is_honest(proposal)
  claim @is_honest(result)

  var suspects = proposal.draft.suspects(@loader)
  for left_out in copy proposal.change.files {
    files = proposal.change.files.filter(id => id != left_out)
    smaller = Change { files, hint: proposal.change.hint }
    proposal = @propose(smaller, suspects, proposal.draft.total_time()) else continue
    suspects = proposal.draft.suspects(@loader)
  }

  proposal
}

// The best change so far for one step. Changes are numbered, with those to groups last.
type Contest { first_group: Size, leader: (Merit, Proposal)? = none }

// The greatest wins. Of two that gain the same, that's the one that does more for those who are
// slow now.
type Merit { score: Int, is_group: Bool, ceiling: Int, seniority: Int }

Merit is Ordered

fn Contest.merit(self, prospect: Prospect, gain: Int) -> Merit {
  Merit {
    score: gain * @factor(prospect.id),
    is_group: prospect.id >= @first_group,
    ceiling: prospect.gain,
    seniority: -prospect.id,
  }
}

fn Contest.factor(self, id: Size) -> Int {
  if id < @first_group { group_premium } else { 1 }
}

fn Contest.would_lead(self, merit: Merit) -> Bool {
  if @leader is some((best, _)) { merit > best } else { true }
}

// What a change has to gain to be worth making, and to draw level with the leader.
fn Search.gain_needed(self, contest: Contest, id: Size) -> Int {
  score = if contest.leader is some((best, _)) { best.score } else { 0 }
  max(@advice.least_gain(), score.ceil_div(contest.factor(id)))
}

// Screens these prospects to the end, and tries the ones that could still take the lead.
fn Search.judge(self, edit contest: Contest, screen: Screen, take prospects: List<Prospect>) {
  proved require if contest.leader is some((_, leader)) { @is_honest(leader) }
  claim if contest.leader is some((_, leader)) { @is_honest(leader) }

  screen.finish(edit prospects, id => @gain_needed(contest, id))
  prospects.sort_by(prospect => contest.merit(prospect, prospect.gain))

  suspects = @current.suspects(@loader)
  for prospect in reverse prospects {
    if not contest.would_lead(contest.merit(prospect, prospect.gain)) { break }
    most_total = @current.total_time() - @gain_needed(contest, prospect.id)
    proposal = @propose(prospect.change, suspects, most_total) else continue
    merit = contest.merit(prospect, @gain(proposal))
    if contest.would_lead(merit) { contest.leader = (merit, proposal) }
  }
}

// Swaps are only tried when no other step is left.
fn Search.next(self) -> Proposal? {
  claim if result is some(proposal) { @is_honest(proposal) }

  screen = Screen(@loader, @current.plan, @advice.outcome().times, @advice.today.times)
  @best(screen, @advice.singles(), @advice.groups(@loader.page))
    else @best(screen, @advice.swaps(), [])
}

// Returns the harmless change that gains most, if any gains enough.
fn Search.best(
  self,
  screen: Screen,
  take changes: List<Change>,
  take groups: List<Change>,
) -> Proposal? {
  claim if result is some(proposal) { @is_honest(proposal) }

  change.drop_repeats(@loader.page, @current.plan, edit changes)
  var contest = Contest { first_group: changes.size }
  changes.append(groups)

  // The most promising go first, so that the rest have a high mark to beat.
  var prospects = screen.begin(changes)
  prospects.sort_by_int(prospect => -prospect.gain * contest.factor(prospect.id))
  others = prospects.split_off(min(favorites, prospects.size))
  @judge(edit contest, screen, prospects)
  @judge(edit contest, screen, others)

  (merit, winner) = try contest.leader
  if merit.is_group { @trimmed(winner) } else { winner }
}

// Finds the best next step by shortcuts. That it's allowed, or the best, isn't proved.
fn Advice.shortcut(self, loader: Loader) -> Step? {
  claim if result is some(step) { @is_true_to_its_change(loader, step) }

  current = Draft.of_all(@outcome().plan, @outcome().times)
  Proposal { change, draft } = try Search { loader, advice: self, current }.next()
  Step { change, trial: Trial { times: draft.complete(loader), plan: draft.plan } }
}

// The proved rule has the last word. If the shortcuts have slipped, that costs time and not the
// report.
fn Advice.checked_step(edit self, loader: Loader, take step: Step) -> Step? {
  proved require @is_true_to_its_change(loader, step)
  claim if result is some(chosen) { @may_follow(loader, chosen) }

  if @allows(step) { return step }
  @has_slipped = true
  @next_step(loader)
}

// This ends because each step lowers the slowest tenth's total time.
pub fn Study.advise(self, plan: Plan) -> Advice {
  claim result.min_gain == @min_gain and result.today.plan == plan

  // The limits that the steps keep to are the page's and the study's.
  claim result.limits.max_early == @max_early
  claim result.limits.may_change == @page.files.map(file => file.may_change)

  // Each time that a step was judged by is the loader's, for that visitor and that step's plan.
  claim Loader(@page, @visitors).gives_all(plan, result.today.times)
  claim every step in result.steps {
    Loader(@page, @visitors).gives_all(step.trial.plan, step.trial.times)
  }

  // So is each time of the plan to ship, which gives up no more than it may.
  claim Loader(@page, @visitors).gives_all(result.to_ship().plan, result.to_ship().times)
  claim match @trim {
    some(allowance) => result.is_affordable(result.to_ship(), allowance)
    none => result.to_ship() == result.outcome()
  }

  loader = Loader(@page, @visitors)
  var advice = Advice(loader, plan, @min_gain, @max_early)
  while advice.shortcut(loader) is some(proposed) {
    step = advice.checked_step(loader, proposed) else break
    advice.add(step)
  }

  if @trim is some(allowance) { advice.shorten(loader, allowance) }
  advice
}
