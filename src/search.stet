// Finds the changes that help the slowest tenth of visits most, one after another.
//
// This file has the proved rule for a step, and shorter_list.stet the one for --trim. The other
// parts only choose which step to take.
part candidates, full_search, shortcuts, shorter_list

import ./audience { Visitor }
import ./change { Change }
import ./draft { Draft, Suspects }
import ./limits { FetchCount, Limits }
import ./loader { Loader }
import ./page { Page, Plan }
import ./screen { Prospect, Screen }
import ./slowest { is_spared }
import ./units { PositiveAmount, LoadTime }

pub data Study {
  page: Page,
  visitors: List<Visitor>,
  min_gain: PositiveAmount,  // The ticks that a change has to take off the slowest tenth's average.
  max_early: FetchCount? = none,
  trim: Allowance? = none,
} where not visitors.is_empty()

// A plan, and when the page is usable for each visitor under it.
pub data Trial { plan: Plan, times: List<LoadTime> }

// A change, and the outcome of it and all the changes before it.
pub data Step { change: Change, trial: Trial }

pub type Advice {
  pub readonly min_gain: PositiveAmount,
  pub readonly limits: Limits,
  pub readonly today: Trial,
  pub readonly steps: List<Step>,
  // What remains of the last step's, if --trim left files out.
  pub readonly shorter: Trial? = none,
  // Whether the shortcuts named a step that isn't allowed, which only a bug can make them do.
  pub readonly has_slipped: Bool = false,
}
  claim @today.times.size > 0
  // Nobody who's in the slowest tenth, today or after a step, is slower than today.
  claim every step in @steps { spares(@today.times, step.trial.times) }
  // No step gives back any of what the slowest tenth had before it.
  claim every i, step in @steps {
    slowest.no_rank_rises(trial_before(@today, @steps, i).times, step.trial.times)
  }
  // Each step takes at least the least gain off the slowest tenth's average.
  claim every i, step in @steps {
    slowest.exact_average(step.trial.times)
      <= slowest.exact_average(trial_before(@today, @steps, i).times) - @min_gain
  }
  // Each step's plan is the one before it, with just the change that it names.
  claim every i, step in @steps {
    step.change.turns(trial_before(@today, @steps, i).plan, step.trial.plan)
  }
  // Each step keeps to the limits.
  claim every i, step in @steps {
    @limits.are_kept(trial_before(@today, @steps, i).plan, step.trial.plan)
  }
  // So does going straight from today to any step's plan.
  claim every step in @steps { @limits.are_kept(@today.plan, step.trial.plan) }
  // A shorter list is no worse than today for the slowest tenth, and keeps to the limits too.
  claim if @shorter is some(trial) { is_fit_to_ship(@limits, @today, trial) }
  // Each file is then fetched just as after the last step, or just as today.
  claim if @shorter is some(trial) {
    mixes(@today.plan, trial_before(@today, @steps, @steps.size).plan, trial.plan)
  }

spec fn trial_before(today: Trial, steps: [Step], i: Int) -> Trial {
  require 0 <= i <= steps.size

  if i == 0 { today } else { steps[i - 1].trial }
}

spec fn spares(before: [LoadTime], after: [LoadTime]) -> Bool {
  before.size == after.size and every visit in 0..after.size {
    if slowest.is_slow(before, before[visit]) or slowest.is_slow(after, after[visit]) {
      after[visit] <= before[visit]
    }
  }
}

fn Advice.new(
  loader: Loader,
  plan: Plan,
  min_gain: PositiveAmount,
  max_early: FetchCount?,
) -> Advice {
  require not loader.visitors.is_empty()

  Advice {
    min_gain,
    limits: Limits(loader.page, max_early),
    today: Trial.of(loader, plan),
    steps: [],
  }
}

pub fn Advice.outcome(self) -> read Trial {
  if @steps.last() is some(step) { step.trial } else { @today }
}

// What the report calls "changed".
pub fn Advice.to_ship(self) -> read Trial {
  if @shorter is some(trial) { trial } else { @outcome() }
}

// What a step has to take off the slowest tenth's total time.
fn Advice.least_gain(self) -> Int { @min_gain * slowest.tenth_size(@today.times) }

spec fn Advice.exact_gain(self, step: Step) -> Int {
  slowest.exact_total(@outcome().times) - slowest.exact_total(step.trial.times)
}

fn Advice.gain(self, step: Step) -> Int {
  claim result == @exact_gain(step)

  slowest.total_time(@outcome().times) - slowest.total_time(step.trial.times)
}

spec fn Advice.is_worth_taking(self, step: Step) -> Bool {
  (before, after) = (trial_before(@today, @steps, @steps.size).times, step.trial.times)
  @exact_gain(step) >= @min_gain * before.size.ceil_div(10)
    and spares(@today.times, after)
    and slowest.no_rank_rises(before, after)
    and @limits.are_kept(trial_before(@today, @steps, @steps.size).plan, step.trial.plan)
}

fn Advice.allows(self, step: Step) -> Bool {
  claim result == @is_worth_taking(step)

  @gain(step) >= @least_gain()
    and is_spared(@today.times, step.trial.times)
    and slowest.keeps_ranks(@outcome().times, step.trial.times)
    and @limits.allow(@outcome().plan, step.trial.plan)
}

fn Advice.add(edit self, take step: Step) {
  proved require @is_worth_taking(step) and step.change.turns(@outcome().plan, step.trial.plan)
  proved require @shorter is none
  claim @steps == old @steps + [old step]

  proof slowest.average_falls(@outcome().times, step.trial.times, @min_gain)
  if not @steps.is_empty() {
    proof limits.hold_over_two_steps(@limits, @today.plan, @outcome().plan, step.trial.plan)
  }

  @steps.push(step)
}

spec fn Advice.is_true_to_its_change(self, loader: Loader, step: Step) -> Bool {
  step.change.turns(@outcome().plan, step.trial.plan)
    and loader.gives_all(step.trial.plan, step.trial.times)
}

spec fn Advice.may_follow(self, loader: Loader, step: Step) -> Bool {
  @is_worth_taking(step) and @is_true_to_its_change(loader, step)
}

fn Trial.of(loader: Loader, take plan: Plan) -> Trial {
  Trial { times: loader.all_times(plan), plan }
}

fn Advice.step(self, loader: Loader, change: Change) -> Step {
  claim result.change == change and @is_true_to_its_change(loader, result)

  Step { change, trial: Trial.of(loader, change.applied_to(@outcome().plan)) }
}

// The proved rule has the last word. If the shortcuts have slipped, that costs time and not the
// report.
fn Advice.checked_step(edit self, loader: Loader, take step: Step) -> Step? {
  proved require @is_true_to_its_change(loader, step)
  claim if result is some(chosen) { @may_follow(loader, chosen) }

  if @allows(step) { return step }
  @has_slipped = true
  @next_step(loader)
}

// This ends because each step lowers the slowest tenth's total time.
pub fn Study.advise(self, plan: Plan) -> Advice {
  claim result.min_gain == @min_gain and result.today.plan == plan

  // The limits that the steps keep to are the page's and the study's.
  claim result.limits.max_early == @max_early
  claim result.limits.may_change == @page.files.map(file => file.may_change)

  // Each time that a step was judged by is the loader's, for that visitor and that step's plan.
  claim Loader(@page, @visitors).gives_all(plan, result.today.times)
  claim every step in result.steps {
    Loader(@page, @visitors).gives_all(step.trial.plan, step.trial.times)
  }

  // So is each time of the plan to ship, which gives up no more than it may.
  claim Loader(@page, @visitors).gives_all(result.to_ship().plan, result.to_ship().times)
  claim match @trim {
    some(allowance) => result.is_affordable(result.to_ship(), allowance)
    none => result.to_ship() == result.outcome()
  }

  loader = Loader(@page, @visitors)
  var advice = Advice(loader, plan, @min_gain, @max_early)
  while advice.shortcut(loader) is some(proposed) {
    step = advice.checked_step(loader, proposed) else break
    advice.add(step)
  }

  if @trim is some(allowance) { advice.trim(loader, allowance) }
  advice
}
