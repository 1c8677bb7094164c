import ./page { Fetch }

const early = Hint { is_early: true }
const low = Hint { priority: :low }
const early_and_low = Hint { is_early: true, priority: :low }

test "a change leaves out each file that may not take all that it names" {
  limits = Limits { may_change: [:both, :both, :priority, :early, :nothing] }
  plan = List.filled(5, Fetch {})
  changes = [early, low, early_and_low].map(hint => Change { files: [1, 2, 3, 4], hint })
  expect limits.narrow(plan, changes).map(change => change.files) == [[1, 3], [1, 2], [1]]
  expect limits.narrow(plan, [Change { files: [2, 3, 4], hint: early_and_low }]) == []
}

test "a file is tried in just the ways that are allowed" (freedom: Freedom, fetch: Fetch) {
  limits = Limits { may_change: [:both, freedom] }
  plan: Plan = [Fetch {}, fetch]
  changes = change.of_one_file(plan)
  tried = limits.narrow(plan, changes)
  expect tried == changes.filter(change => limits.allow(plan, change.applied_to(copy plan)))
  expect tried.size == match freedom {
    :both => 5
    :priority => 2
    :early => 1
    :nothing => 0
  }
}

test "a change that would make too many files early is dropped whole" {
  // File 1 counts though it may not change, and file 4 doesn't since it's left out.
  max_early = each(0..5)
  limits = Limits { may_change: [:both, :nothing, :both, :both, :priority], max_early }
  plan = List.filled_by(5, id => Fetch { is_early: id == 1 })
  tried = limits.narrow(plan, [Change { files: [2, 3, 4], hint: early }])
  expect tried.map(change => change.files) == if max_early >= 3 { [[2, 3]] } else { [] }
}

test "over the limit, a change is allowed just if it makes no file early" {
  limits = Limits { may_change: List.filled(4, Freedom.both), max_early: 0 }
  plan = List.filled_by(4, id => Fetch { is_early: id is 1 | 2 })
  harmless = [low, early_and_low, Hint { is_early: false }].map(hint => Change { files: [1], hint })
  adding = Change { files: [3], hint: early }
  expect limits.narrow(plan, harmless + [adding]) == harmless
  for change in harmless { expect limits.allow(plan, change.applied_to(copy plan)) }
  expect not limits.allow(plan, adding.applied_to(copy plan))
}
