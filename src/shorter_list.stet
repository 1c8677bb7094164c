// Gives up a little of what the steps gained, for a shorter list to ship.
part of search

// `allowance` is how far the slowest tenth's average may end above the last step's.
fn Advice.shorten(edit self, loader: Loader, allowance: Count) {
  // Only the list that remains is recommended, so those on the way to it may break the rules. It's
  // when that one does that each has to keep them.
  var trial = @leave_out_files(loader, allowance, is_cautious: false)
  if not @may_ship(trial) {
    trial = @leave_out_files(loader, allowance, is_cautious: true)
  }

  if trial.plan != @outcome().plan { @shorter = trial }
}

// Goes through the list once, and puts back as it is today each file that can be done without.
fn Advice.leave_out_files(self, loader: Loader, allowance: Count, is_cautious: Bool) -> Trial {
  var remaining = copy @outcome()
  for id, fetch in @today.plan {
    if remaining.plan[id] == fetch { continue }
    var plan = copy remaining.plan
    plan[id] = fetch
    trial = Trial.of(loader, plan)
    if @can_afford(trial, allowance) and (not is_cautious or @may_ship(trial)) { remaining = trial }
  }

  remaining
}

// Rounding the loss up keeps this exact, and unlike multiplying the allowance it can't overflow.
fn Advice.can_afford(self, trial: Trial, allowance: Count) -> Bool {
  loss = slowest.total_time(trial.times) - slowest.total_time(@outcome().times)
  loss.ceil_div(@today.times.size.ceil_div(10)) <= allowance
}

// Holds going straight from today to this plan to the rules for a step, except that it needn't
// gain.
fn Advice.may_ship(self, trial: Trial) -> Bool {
  is_spared(@today.times, trial.times)
    and slowest.keeps_ranks(@today.times, trial.times)
    and @limits.allow(@today.plan, trial.plan)
}
