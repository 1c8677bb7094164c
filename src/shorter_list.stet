// Gives up a little of what the steps gained, for a shorter list to ship.
part of search

// `allowance` is how far the slowest tenth's average may end above the last step's.
fn Advice.shorten(edit self, loader: Loader, allowance: Count) {
  trial = @leave_out_files(loader, allowance)
  if trial.plan != @outcome().plan { @shorter = trial }
}

// Goes through the list once, and puts back as it is today each file that can be done without.
fn Advice.leave_out_files(self, loader: Loader, allowance: Count) -> Trial {
  var remaining = copy @outcome()
  for id, fetch in @today.plan {
    if remaining.plan[id] == fetch { continue }
    var plan = copy remaining.plan
    plan[id] = fetch
    trial = Trial.of(loader, plan)
    if @can_afford(trial, allowance) { remaining = trial }
  }

  remaining
}

// Rounding the loss up keeps this exact, and unlike multiplying the allowance it can't overflow.
fn Advice.can_afford(self, trial: Trial, allowance: Count) -> Bool {
  loss = slowest.total_time(trial.times) - slowest.total_time(@outcome().times)
  loss.ceil_div(@today.times.size.ceil_div(10)) <= allowance
}
