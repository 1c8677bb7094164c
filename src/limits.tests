import ./page { Fetch }

const early = Hint { is_early: true }
const low = Hint { priority: :low }
const early_and_low = Hint { is_early: true, priority: :low }

test "a change leaves out each file that may not take all that it names" {
  limits = Limits { may_change: [:both, :both, :priority, :early, :nothing] }
  changes = [early, low, early_and_low].map(hint => Change { files: [1, 2, 3, 4], hint })
  expect limits.narrow(changes).map(change => change.files) == [[1, 3], [1, 2], [1]]
  expect limits.narrow([Change { files: [2, 3, 4], hint: early_and_low }]) == []
}

test "a file is tried in just the ways that are allowed" (freedom: Freedom, fetch: Fetch) {
  limits = Limits { may_change: [:both, freedom] }
  plan: Plan = [Fetch {}, fetch]
  changes = change.of_one_file(plan)
  tried = limits.narrow(changes)
  expect tried == changes.filter(change => limits.allow(plan, change.applied_to(copy plan)))
  expect tried.size == match freedom {
    :both => 5
    :priority => 2
    :early => 1
    :nothing => 0
  }
}
