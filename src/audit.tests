import ./samples { page_of, steady }

test "notices a time that's off by a tick, wherever it is" {
  (page, plan) = page_of(["index,document,1000,5,,yes,,"])
  study = Study { page, visitors: List.filled(70, steady), min_gain: 1 }
  var trial = Trial { plan, times: List.filled(70, 25) }
  expect mismatches(study, trial) == 0

  trial.times[each(0, 63, 64, 69)] += 1
  expect mismatches(study, trial) == 1

  trial.times[1] -= 1
  expect mismatches(study, trial) == 2
}
