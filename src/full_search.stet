// The search without its shortcuts, which tries every change on every visitor.
part of search

// Says whether the shortcuts choose the same step as this does, each time, and stop when it does.
pub fn Study.shortcuts_lose_nothing(self, plan: Plan) -> Bool {
  loader = Loader(@page, @visitors)
  var advice = Advice(loader, plan, @min_gain, @max_early)
  while advice.next_step(loader) is some(step) {
    if advice.shortcut(loader) != step { return false }
    advice.add(step)
  }

  advice.shortcut(loader) is none
}

fn Advice.next_step(self, loader: Loader) -> Step? {
  claim if result is some(step) { @may_follow(loader, step) }

  single = @best_step(loader, @singles())
  group = @best_step(loader, @groups(loader.page)) else {
    return single else @best_step(loader, @swaps())
  }

  if single is some(step) and @gain(group) < group_premium * @gain(step) { return step }
  @without_needless_files(loader, group)
}

// Of changes that gain the same, the one that does most for those who are slow now wins.
fn Advice.best_step(self, loader: Loader, changes: [Change]) -> Step? {
  claim if result is some(step) { @may_follow(loader, step) }

  // No allowed change gains more.
  claim every change in changes { @is_as_good(result, @step(loader, change)) }

  slow = slowest.tenth_visits(@outcome().times)
  var best: Step? = none
  for change in changes {
    invariant if best is some(step) { @may_follow(loader, step) }

    step = @step(loader, change)
    if not @allows(step) { continue }
    if best is some(leader) and @merit(leader, slow) >= @merit(step, slow) { continue }
    best = step
  }

  best
}

spec fn Advice.is_as_good(self, choice: Step?, other: Step) -> Bool {
  not @is_worth_taking(other) or (choice is some(step) and @exact_gain(step) >= @exact_gain(other))
}

fn Advice.merit(self, step: Step, slow: [Size]) -> (Int, Int) {
  (@gain(step), -slow.sum(visit => Int(step.trial.times[visit])))
}

// Leaves out each file of a group that the change does as well without.
fn Advice.without_needless_files(self, loader: Loader, group: Step) -> Step {
  proved require @may_follow(loader, group)
  claim @may_follow(loader, result) and @exact_gain(result) >= @exact_gain(group)

  var step = copy group
  for left_out in group.change.files {
    files = step.change.files.filter(id => id != left_out)
    smaller = @step(loader, Change { files, hint: group.change.hint })
    if @gain(smaller) >= @gain(step) and @allows(smaller) { step = smaller }
  }

  step
}
