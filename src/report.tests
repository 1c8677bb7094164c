import random
import sim
import tasks
import ./change { Hint }
import ./limits { FetchCount }
import ./page { Fetch, Plan, Priority }
import ./plain
import ./samples { page_of, steady }
import ./search { Allowance }
import ./timeline { usable_at }

test "percentiles are times that visits really took" {
  times = List.filled_by(200, index => LoadTime(200 - index))
  expect Column.all.map(column => percentile(times, column.percent))
    == [1, 50, 100, 150, 180, 198, 200]
  expect percentile([7], each(0, 50, 100)) == 7
}

test "each time falls in exactly one bucket" (a: u32, b: u32, c: u32) {
  times = [Int(a), Int(b), Int(c)].sorted()
  buckets = buckets_between(times[0], times[2])
  for time in times {
    expect buckets.count(((from, to)) => from <= time <= to) == 1
  }
}

test "describes a change to several files" {
  (page, _) =
    page_of(["index,document,1,1,,yes,,", "a,font,1,1,index,no,,", "b,font,1,1,index,no,,"])
  change = Change { files: [1, 2], hint: Hint { is_early: false, priority: :low } }
  expect describe_change(page, change) == "a, b: stop fetching early, low priority"
}

test "describes a swap" {
  (page, _) =
    page_of(["index,document,1,1,,yes,,", "a,font,1,1,index,no,,", "b,font,1,1,index,no,,yes"])
  change = Change { files: [1], hint: Hint { is_early: true, priority: :high }, in_place_of: 2 }
  expect describe_change(page, change) == "b: stop fetching early; a: fetch early, high priority"
}

test "names up to three rivals in full" {
  var rng = random.new(1)
  (page, _) = samples.any_page(edit rng, 5)
  expect first_names(page, [3, 1, 2]) == "f3, f1, f2"
  expect first_names(page, [3, 1, 2, 4]) == "f3, f1 and 2 more"
}

test "slow visits are grouped by their chains, commonest first" {
  (page, plan) = page_of([
    "index,document,100,0,,yes,,",
    "photo,image,9000,0,index,yes,,",
    "ads,script,100,1,index,no,,",
    "app,script,100,10,index,yes,,",
  ])
  old_phones = [70, 90, 80].map(slowdown => Visitor {
    ..steady,
    slowdown: audience.Slowdown.units(100 * slowdown),
  })

  visitors = List.filled(36, steady) + old_phones + [Visitor { ..steady, kbps: 8 }]
  trial = Trial { plan, times: lanes.usable_times(page, plan, visitors) }
  text = chains(Study { page, visitors, min_gain: 1 }, trial, "today")

  [_, first, second] =
    text.split_text("The chain behind ").list() else panic("there are two chains")
  expect first.starts_with("3 of the 4 slowest visits") and first.contains("80x slowdown")
  expect first.contains("app    queue behind ads")
  expect second.starts_with("1 of the 4 slowest visits")
  expect second.contains("photo  download 9,000 bytes, beside ads, app")
}

test "there's no report if a slow visit's time isn't the plain version's" {
  (page, plan) = page_of(["index,document,1000,5,,yes,,"])
  study = Study { page, visitors: List.filled(200, steady), min_gain: 1 }
  var trial = Trial { plan, times: List.filled(200, 25) }
  expect chains(study, trial, "today").contains("usable at 25")

  trial.times[137] += 1
  sim.allow_panics(1)
  expect tasks.isolated(() => chains(study, trial, "today")) fails tasks.StopReport { .. }
}

test "nor is there if a time in the spread isn't" {
  (page, plan) = page_of(["index,document,1000,5,,yes,,"])
  study = Study { page, visitors: List.filled(3, steady), min_gain: 1 }
  trial = Trial { plan, times: [25, 24, 25] }
  sim.allow_panics(1)
  expect tasks.isolated(() => column_times(study, trial)) fails tasks.StopReport { .. }
}

test "a trial that isn't shown is refereed in its slowest tenth and its spread too" {
  (page, plan) = page_of(["index,document,1000,5,,yes,,"])
  study = Study { page, visitors: List.filled(200, steady), min_gain: 1 }
  var trial = Trial { plan, times: List.filled(200, 25) }
  confirm(study, trial)

  trial.times[137] = each(24, 26)
  sim.allow_panics(1)
  expect tasks.isolated(() => confirm(study, trial)) fails tasks.StopReport { .. }
}

fn small_study(edit rng: random.Rng) -> (Study, Plan) {
  samples.any_study(edit rng, files: (2, 7), visitors: (1, 25))
}

test "making each change as it's printed gives the times that are printed beside it" (seed: Int) {
  var rng = random.new(seed)
  (drawn, today) = small_study(edit rng)
  study = Study { ..drawn, max_early: each(none, FetchCount(early_count(today))) }
  advice = study.advise(today)
  lines = changes(study, advice).lines()
  if advice.steps.is_empty() { return }

  // A title, a header and today's row come first.
  expect lines.size == 3 + advice.steps.size
  var plan = copy today, before = plain_figures(study, today).0
  for index, line in lines[3..] {
    [step, average, gain, median, ..] =
      line.replace(",", "").words().map(word => word.to_int()) else panic("a row has five cells")
    for part in line.split(';') { follow(part, study.page, edit plan) }
    (after, middle) = plain_figures(study, plan)
    expect step == index + 1 and average == after and gain == before - after and median == middle
    expect after < before
    before = after
  }
}

test "making what's listed to ship gives the plan whose times are reported as changed" (seed: Int) {
  var rng = random.new(seed)
  (drawn, today) = small_study(edit rng)
  (max_early, trim) =
    (each(none, FetchCount(early_count(today))), each(none, Allowance(rng.below(20))))
  study = Study { ..drawn, max_early, trim }
  advice = study.advise(today)
  sections = of(study, advice).split_text("\n\n").filter(part => part.starts_with("What to ship"))
  expect sections.size == min(advice.steps.size, 1)
  [section] = sections else return

  (list, left_out) = section.cut_text("\n  Left out: ")
  lines = list.lines()
  var plan = copy today
  for line in lines[1..lines.size - 1] {
    before = copy plan
    follow(line, study.page, edit plan)
    expect plan != before
  }

  expect plan == advice.to_ship().plan
  [was, now] = [today, plan].map(its => its.count(fetch => fetch.is_early)) else panic("two plans")
  expect lines.last() == "  Early fetches: {was} today, {now} after."

  var gone = List<Text>()
  for id, fetch in advice.outcome().plan {
    if fetch != plan[id] { gone.push(study.page.files[id].name) }
  }

  expect gone.is_empty() == (left_out is none)
  rest = left_out else return
  (average, last_average) =
    (plain_figures(study, plan).0, plain_figures(study, advice.outcome().plan).0)
  expect rest == "{gone.join(", ")}. The slowest tenth's average is {average.with_commas()}."
  expect trim is some(allowance) and average <= last_average + allowance
}

// Does what a line such as "f1, f2: fetch early, low priority" says.
fn follow(line: Str, page: Page, edit plan: [Fetch]) {
  for id, file in page.files {
    if not (line.contains(" {file.name},") or line.contains(" {file.name}:")) { continue }
    if line.contains(" early") { plan[id].is_early = not line.contains("stop") }
    for priority in Priority.all {
      if line.contains("{priority} priority") { plan[id].priority = priority }
    }
  }
}

// Returns the slowest tenth's average and the median.
fn plain_figures(study: Study, plan: Plan) -> (Int, Int) {
  times = plain.usable_times(study.page, plan, study.visitors).map(time => Int(time)).sorted()
  tenth = times.size.ceil_div(10)
  (times.last_items(tenth).sum() / tenth, times[(times.size - 1) / 2])
}

test "the spread, the histogram and the average waits are the plain version's" (seed: Int) {
  var rng = random.new(seed)
  (drawn, today) = small_study(edit rng)
  study = Study { ..drawn, trim: each(none, Allowance(10)) }
  (page, count) = (study.page, study.visitors.size)
  advice = study.advise(today)
  plans: List<Plan> = if advice.steps.is_empty() { [today] } else { [today, advice.to_ship().plan] }
  text = of(study, advice)

  for index, plan in plans {
    timelines = study.visitors.map(visitor => plain.load(page, plan, visitor))
    times = timelines.map(timeline => usable_at(page, timeline))
    expect rows_under(text, "Time until", 0)[1 + index]
      == [0, 25, 50, 75, 90, 99, 100].map(percent => least_time_for(times, percent))[..]

    buckets = rows_under(text, "Visits by", 0)[1..]
    expect buckets.sum(row => row[2 + index]) == count
    for row in buckets {
      expect row[2 + index] == times.count(time => row[0] <= time <= row[1])
    }

    slow = slowest.tenth_visits(times).flat_map(at => {
      visit = referee.confirm(page, plan, study.visitors[at], timelines[at], times[at])
      waits.chain(visit else panic("the timeline is the plain version's"))
    })

    expect rows_under(text, "What the slowest", index).flatten() == Cause.all.map(cause => {
      slow.filter(wait => wait.cause == cause).sum(wait => wait.ticks()) / count.ceil_div(10)
    })
  }
}

// Returns the numbers on each line of a table. `index` chooses among those whose titles begin
// alike.
fn rows_under(report: Str, title: Str, index: Size) -> List<List<Int>> {
  section = report.split_text("\n\n").filter(part => part.starts_with(title))[index]
  section.replace(",", "").lines()[1..].map(line => line.words().filter_map(word => word.to_int()))
}

// The least time that at least this share of the visits are within.
fn least_time_for(times: [LoadTime], percent: Int) -> Int {
  enough = times.filter(limit => 100 * times.count(time => time <= limit) >= percent * times.size)
  enough.min() else panic("every visit is within the slowest one's time")
}
