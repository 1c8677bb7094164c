// Finds the changes that help the slowest tenth of visits most, one after another.
import parallel
import ./audience { Visitor }
import ./change { Change }
import ./lanes
import ./loader { Loader, VisitId }
import ./page { Page, Plan }
import ./slowest { is_spared }
import ./units { PositiveAmount, Tick }

// A change to one file is easier to understand and to ship, so a change to several has to gain this
// many times as much.
const group_premium = 4

pub data Study {
  page: Page,
  visitors: List<Visitor>,
  min_gain: PositiveAmount,  // The ticks that a change has to take off the slowest tenth's average.
} where not visitors.is_empty()

// A plan, and when the page is usable for each visitor under it.
pub data Trial { plan: Plan, times: List<Tick> }

// A change, and the outcome of it and all the changes before it.
pub data Step { change: Change, trial: Trial }

pub type Advice { pub readonly today: Trial, pub readonly steps: List<Step> }
  // Nobody who's in the slowest tenth, today or after a step, is slower than today.
  claim every step in @steps { spares(@today.times, step.trial.times) }
  // No step gives back any of what the slowest tenth had before it.
  claim every i in 0..@steps.size {
    slowest.no_rank_rises(
      if i == 0 { @today.times } else { @steps[i - 1].trial.times },
      @steps[i].trial.times,
    )
  }

spec fn spares(before: [Tick], after: [Tick]) -> Bool {
  before.size == after.size and every visit in 0..after.size {
    if slowest.is_slow(before, before[visit]) or slowest.is_slow(after, after[visit]) {
      after[visit] <= before[visit]
    }
  }
}

pub fn Advice.outcome(self) -> read Trial {
  if @steps.last() is some(step) { step.trial } else { @today }
}

fn Advice.allows(self, trial: Trial) -> Bool {
  is_spared(@today.times, trial.times) and slowest.keeps_ranks(@outcome().times, trial.times)
}

// What a trial takes off the slowest tenth's total time, beyond the steps so far.
fn Advice.gain(self, trial: Trial) -> Int {
  slowest.total_time(@outcome().times) - slowest.total_time(trial.times)
}

fn Study.run(self, take plan: Plan) -> Trial {
  times =
    Loader(@page, @visitors).times(plan, List.filled_by(@visitors.size, visit => VisitId(visit)))
  Trial { plan, times }
}

// The most that a change could take off the slowest tenth's total time.
type Prospect { change: Change, ceiling: Int }

// Tries each change on just the slowest tenth, for a tenth of the work. Afterward the slowest tenth
// is either those visits or slower ones, so a change can't gain more than it does here.
fn Study.screen(self, current: Trial, changes: [Change]) -> List<Prospect> {
  slow_visits = slowest.tenth(current.times)
  (loader, visits) = (Loader(@page, @visitors), slow_visits.map(visit => VisitId(visit)))
  times = slow_visits.map(visit => current.times[visit])
  ceilings =
    parallel.map(changes, change => ceiling(loader, change.applied_to(current.plan), visits, times))

  var prospects = List<Prospect>()
  for index, change in changes {
    if ceilings[index] is some(most) { prospects.push(Prospect { change, ceiling: most }) }
  }

  prospects.sort_by_int(prospect => -prospect.ceiling)
  prospects
}

// Returns what a plan takes off the slow visitors' times, which come slowest first. Returns none if
// the plan is sure to raise one of the top ranks. Most plans do, and one batch of lanes shows it.
fn ceiling(loader: Loader, plan: Plan, visits: [VisitId], times: [Tick]) -> Int? {
  first_batch = loader.times(plan, visits.first_items(lanes.width))
  for rank, time in first_batch.sorted_by(each => -each) {
    if time > times[rank] { return none }
  }

  others = loader.times(plan, visits[first_batch.size..])
  times.sum() - first_batch.sum() - others.sum()
}

// Returns the allowed change that gains most, if any gains at least `least_gain`.
fn Study.best_step(self, advice: Advice, changes: [Change], least_gain: Int) -> Step? {
  claim if result is some(step) { advice.allows(step.trial) }

  current = advice.outcome()
  var best: Step? = none, gain_needed = least_gain
  for prospect in @screen(current, changes) {
    if prospect.ceiling < gain_needed { break }
    trial = @run(prospect.change.applied_to(current.plan))
    gain = advice.gain(trial)
    if gain >= gain_needed and advice.allows(trial) {
      best = Step { change: prospect.change, trial }
      gain_needed = gain + 1
    }
  }

  best
}

// Leaves out each file of a group that the change does as well without.
fn Study.trimmed(self, advice: Advice, take step: Step) -> Step {
  claim if advice.allows((old step).trial) { advice.allows(result.trial) }

  for left_out in copy step.change.files {
    smaller = Change { ..step.change, files: step.change.files.filter(id => id != left_out) }
    trial = @run(smaller.applied_to(advice.outcome().plan))
    is_as_good = slowest.total_time(trial.times) <= slowest.total_time(step.trial.times)
    if is_as_good and advice.allows(trial) { step = Step { change: smaller, trial } }
  }

  step
}

fn Study.next_step(self, advice: Advice) -> Step? {
  claim if result is some(step) { advice.allows(step.trial) }

  plan = advice.outcome().plan
  least_gain = @min_gain * @visitors.size.ceil_div(10)
  single = @best_step(advice, change.of_one_file(plan), least_gain)
  group_gain = if single is some(step) {
    group_premium * advice.gain(step.trial)
  } else {
    least_gain
  }

  group = @best_step(advice, change.of_groups(@page, plan), group_gain) else return single
  @trimmed(advice, group)
}

// This ends because each step lowers the slowest tenth's total time.
pub fn Study.advise(self, plan: Plan) -> Advice {
  var advice = Advice { today: @run(plan), steps: [] }
  while @next_step(advice) is some(step) { advice.steps.push(step) }
  advice
}
