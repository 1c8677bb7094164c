// --trim, which gives up a little of what the steps gained, for a shorter list to ship.
part of search

// How many ticks the slowest tenth's average may end above the last step's.
pub type Allowance = Int where it >= 0

spec fn is_fit_to_ship(limits: Limits, today: Trial, trial: Trial) -> Bool {
  spares(today.times, trial.times)
    and slowest.no_rank_rises(today.times, trial.times)
    and limits.are_kept(today.plan, trial.plan)
}

spec fn mixes(today: Plan, last: Plan, plan: Plan) -> Bool {
  today.size == last.size == plan.size
    and every id in 0..plan.size { plan[id] == today[id] or plan[id] == last[id] }
}

// The slowest tenth's average is at most `allowance` above the last step's, before rounding.
spec fn Advice.is_affordable(self, trial: Trial, allowance: Allowance) -> Bool {
  slowest.exact_total(trial.times)
    <= slowest.exact_total(@outcome().times) + allowance * @today.times.size.ceil_div(10)
}

// Sets `shorter`, if any file can be left out.
fn Advice.trim(edit self, loader: Loader, allowance: Allowance) {
  proved require @shorter is none and loader.gives_all(@outcome().plan, @outcome().times)
  claim identical(self, Advice { ..old self, shorter: @shorter })
  claim @is_affordable(@to_ship(), allowance)
    and loader.gives_all(@to_ship().plan, @to_ship().times)

  // Only the list that remains is recommended, so those on the way to it may break the rules. If
  // it breaks one too, a second pass holds every list to them.
  var trial = @leave_out_files(loader, allowance, is_cautious: false)
  if not @may_ship(trial) {
    trial = @leave_out_files(loader, allowance, is_cautious: true)
  }

  if trial.plan != @outcome().plan { @shorter = trial }
}

// Goes through the list once, and puts back as it is today each file that can be done without.
fn Advice.leave_out_files(self, loader: Loader, allowance: Allowance, is_cautious: Bool) -> Trial {
  proved require loader.gives_all(@outcome().plan, @outcome().times)
  claim mixes(@today.plan, @outcome().plan, result.plan)
  claim @is_affordable(result, allowance) and loader.gives_all(result.plan, result.times)
  claim if is_cautious {
    result == @outcome() or is_fit_to_ship(@limits, @today, result)
  }

  var remaining = copy @outcome()
  for id, fetch in @today.plan {
    if remaining.plan[id] == fetch { continue }
    var plan = copy remaining.plan
    plan[id] = fetch
    trial = Trial.of(loader, plan)
    if @can_afford(trial, allowance) and (not is_cautious or @may_ship(trial)) { remaining = trial }
  }

  remaining
}

// Rounding the loss up keeps this exact, and unlike multiplying the allowance it can't overflow.
fn Advice.can_afford(self, trial: Trial, allowance: Allowance) -> Bool {
  claim result == @is_affordable(trial, allowance)

  loss = slowest.total_time(trial.times) - slowest.total_time(@outcome().times)
  loss.ceil_div(slowest.tenth_size(@today.times)) <= allowance
}

// Holds going straight from today to this plan to the rules for a step, except that it needn't
// gain.
fn Advice.may_ship(self, trial: Trial) -> Bool {
  claim result == is_fit_to_ship(@limits, @today, trial)

  is_spared(@today.times, trial.times)
    and slowest.keeps_ranks(@today.times, trial.times)
    and @limits.allow(@today.plan, trial.plan)
}
