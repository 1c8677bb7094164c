// A slow model of the search, for search.tests. Unlike full_search.stet, it shares neither the
// search's loader nor its rule for a step, nor how it applies the limits. It takes its times from
// lanes.stet.
import ./change { Change, Hint }
import ./lanes
import ./page { Plan, Priority, early_count }
import ./search { Step, Study, Trial }
import ./slowest

pub fn steps(study: Study, plan: Plan, most_steps: Int = Int.max_value()) -> List<Step> {
  today = trial_of(study, plan)
  var progress = Progress { study, today, last: today }, taken = List<Step>()
  while taken.size < most_steps and progress.next() is some(step) {
    progress.last = step.trial
    taken.push(step)
  }

  taken
}

fn trial_of(study: Study, plan: Plan) -> Trial {
  Trial { plan, times: lanes.usable_times(study.page, plan, study.visitors) }
}

// `last` is the outcome of the steps so far.
type Progress { study: read Study, today: Trial, last: Trial }

fn Progress.next(self) -> Step? {
  least_gain = @study.min_gain * @study.visitors.size.ceil_div(10)
  single = @best(change.of_one_file(@last.plan), least_gain)
  group_gain = single.map(step => 4 * @gain(step)) else least_gain
  var group = @best(change.of_groups(@study.page, @last.plan), group_gain) else {
    return single else @best(@swaps(), least_gain)
  }

  for left_out in copy group.change.files {
    files = group.change.files.filter(id => id != left_out)
    smaller = @step(Change { ..group.change, files })
    if @gain(smaller) >= @gain(group) and @is_harmless(smaller) { group = smaller }
  }

  group
}

// Of changes that gain the same, the one that does most for those who are slow now wins.
fn Progress.best(self, changes: [Change], least_gain: Int) -> Step? {
  slow_visits = slowest.tenth_visits(@last.times)
  tried = changes.filter_map(change => @within_limits(change)).map(change => @step(change))
  allowed = tried.filter(step => @gain(step) >= least_gain and @is_harmless(step))
  allowed.min_by(step => (-@gain(step), slow_visits.sum(visit => step.trial.times[visit])))
}

fn Progress.swaps(self) -> List<Change> {
  plan = @last.plan
  var swaps = List<Change>()
  if @study.max_early != early_count(plan) { return swaps }
  for stopped in 1..plan.size {
    if not plan[stopped].is_early or @study.page.files[stopped].may_change is :priority | :nothing {
      continue
    }

    for id in 1..plan.size {
      if plan[id].is_early { continue }
      swaps.push(Change { files: [id], hint: Hint { is_early: true }, in_place_of: stopped })
      for priority in Priority.all.filter(other => other != plan[id].priority) {
        hint = Hint { is_early: true, priority }
        swaps.push(Change { files: [id], hint, in_place_of: stopped })
      }
    }
  }

  swaps
}

fn Progress.within_limits(self, change: Change) -> Change? {
  plan = @last.plan
  files = change.files.filter(id => match @study.page.files[id].may_change {
    :both => true
    :priority => change.hint.is_early is none
    :early => change.hint.priority is none
    :nothing => false
  })

  narrowed = Change { ..change, files }
  after = narrowed.applied_to(copy plan)
  makes_any_early = files.any(id => after[id].is_early and not plan[id].is_early)
  if makes_any_early and @study.max_early is some(most) and early_count(after) > most {
    return none
  }

  if files.is_empty() { none } else { narrowed }
}

fn Progress.step(self, change: Change) -> Step {
  Step { change, trial: trial_of(@study, change.applied_to(@last.plan)) }
}

fn Progress.gain(self, step: Step) -> Int {
  slowest.total_time(@last.times) - slowest.total_time(step.trial.times)
}

fn Progress.is_harmless(self, step: Step) -> Bool {
  slowest.is_spared(@today.times, step.trial.times)
    and slowest.keeps_ranks(@last.times, step.trial.times)
}
