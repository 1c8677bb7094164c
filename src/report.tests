import sim
import tasks
import ./change { Hint }
import ./samples { page_of, steady }

test "percentiles are times that visits really took" {
  times = List.filled_by(200, index => LoadTime(200 - index))
  expect Column.all.map(column => percentile(times, column.percent))
    == [1, 50, 100, 150, 180, 198, 200]
  expect percentile([7], each(0, 50, 100)) == 7
}

test "each time falls in exactly one bucket" (a: u32, b: u32, c: u32) {
  times = [Int(a), Int(b), Int(c)].sorted()
  buckets = buckets_between(times[0], times[2])
  for time in times {
    expect buckets.count(((from, to)) => from <= time <= to) == 1
  }
}

test "describes a change to several files" {
  (page, _) =
    page_of(["index,document,1,1,,yes,,", "a,font,1,1,index,no,,", "b,font,1,1,index,no,,"])
  change = Change { files: [1, 2], hint: Hint { is_early: false, priority: :low } }
  expect describe_change(page, change) == "a, b: stop fetching early, low priority"
}

test "slow visits are grouped by their chains, commonest first" {
  (page, plan) = page_of([
    "index,document,100,0,,yes,,",
    "photo,image,9000,0,index,yes,,",
    "ads,script,100,1,index,no,,",
    "app,script,100,10,index,yes,,",
  ])
  old_phones = [70, 90, 80].map(slowdown => Visitor {
    ..steady,
    slowdown: audience.Slowdown.units(100 * slowdown),
  })

  visitors = List.filled(36, steady) + old_phones + [Visitor { ..steady, kbps: 8 }]
  trial = Trial { plan, times: lanes.usable_times(page, plan, visitors) }
  text = chains(Study { page, visitors, min_gain: 1 }, trial, "today")

  [_, first, second] =
    text.split_text("The chain behind ").list() else panic("there are two chains")
  expect first.starts_with("3 of the 4 slowest visits") and first.contains("80x slowdown")
  expect first.contains("app    queue behind ads")
  expect second.starts_with("1 of the 4 slowest visits")
  expect second.contains("photo  download 9,000 bytes, beside ads, app")
}

test "there's no report if a slow visit's time isn't the plain version's" {
  (page, plan) = page_of(["index,document,1000,5,,yes,,"])
  study = Study { page, visitors: List.filled(200, steady), min_gain: 1 }
  var trial = Trial { plan, times: List.filled(200, 25) }
  expect chains(study, trial, "today").contains("usable at 25")

  trial.times[137] += 1
  sim.allow_panics(1)
  expect tasks.isolated(() => chains(study, trial, "today")) fails tasks.StopReport { .. }
}
