import random
import ./change { Hint }
import ./plain
import ./samples { page_of, steady }
import ./timeline { usable_at }

const index = "index,document,1000,5,,yes,,"

fn changes_for(rows: [Str], visitors: List<Visitor>, min_gain: PositiveAmount = 1) -> List<Change> {
  (page, plan) = page_of(rows)
  Study { page, visitors, min_gain }.advise(plan).steps.map(step => step.change)
}

test "recommends an early fetch of a file that's discovered late, if it gains enough" {
  rows = [index, "a,script,500,7,index,yes,,"]
  early = Change { files: [1], hint: Hint { is_early: true } }
  expect changes_for(rows, [steady], min_gain: 15) == [early]
  expect changes_for(rows, [steady], min_gain: 16) == []
}

test "recommends dropping an early fetch that's in the way" {
  rows = ["index,document,9000,5,,yes,,", "ad,image,9000,0,index,no,high,yes"]
  expect changes_for(rows, [steady]) == [Change { files: [1], hint: Hint { is_early: false } }]
}

test "changes files together when neither helps alone, and leaves out the rest of their group" {
  rows = [
    "index,document,1000,50,,yes,,",
    "a,image,100,40,index,yes,,",
    "b,image,100,40,index,yes,,",
    "c,image,100,0,index,yes,,",
  ]
  expect changes_for(rows, [steady], min_gain: 5)
    == [Change { files: [1, 2], hint: Hint { is_early: true } }]
}

test "a change that helps one slow visitor a lot and hurts another a little is turned down" {
  // Fetching the image early saves a round trip, but on a narrow link it holds up the document.
  rows = [
    "index,document,1000,1000,,yes,,", "a,script,1,150,index,yes,,yes", "b,image,100,0,index,yes,,",
  ]
  far = Visitor { kbps: 8000, round_trip: 1000, slowdown: 1 }
  narrow = Visitor { kbps: 8, round_trip: 1, slowdown: 1 }
  (page, plan) = page_of(rows)
  study = Study {
    page,
    visitors: List.filled(18, Visitor { ..steady, slowdown: 0.1 }) + [far, narrow],
    min_gain: 10,
  }

  early = Change { files: [2], hint: Hint { is_early: true, priority: :low } }
  advice = study.advise(plan)
  expect advice.today.times[18..] == [3002, 2155]
  expect study.run(early.applied_to(plan)).times[18..] == [2151, 2255]
  expect advice.steps.is_empty()
}

test "a page of one file has nothing to change" { expect changes_for([index], [steady]) == [] }

fn any_study(seed: Int, most_visitors: Int = 32) -> (Study, Plan) {
  var rng = random.new(seed)
  (size, count) = (rng.between(2, 7), rng.between(1, most_visitors))
  (page, plan) = samples.any_page(edit rng, size)
  (Study { page, visitors: samples.any_visitors(edit rng, count), min_gain: 1 }, plan)
}

test "by the plain version, each change helps the slowest tenth and hurts nobody in it" (
  seed: Int,
) {
  (study, first_plan) = any_study(seed)
  advice = study.advise(first_plan)
  today = study.plain_times(first_plan)
  expect advice.today.times == today

  first_slow = today.size - today.size.ceil_div(10)
  var plan = first_plan, before = today.sorted()
  for step in advice.steps {
    plan = step.change.applied_to(plan)
    times = study.plain_times(plan)
    expect step.trial == Trial { plan, times }

    after = times.sorted()
    expect after[first_slow..].sum() < before[first_slow..].sum()
    for rank in first_slow..after.size { expect after[rank] <= before[rank] }
    for visit, time in times {
      is_slow = time >= after[first_slow] or today[visit] >= today.sorted()[first_slow]
      if is_slow { expect time <= today[visit] }
    }

    before = after
  }
}

fn Study.plain_times(self, plan: Plan) -> List<Tick> {
  @visitors.map(visitor => usable_at(@page, plain.load(@page, plan, visitor)))
}

test "screening finds as good a change as trying each on every visitor" (seed: Int) {
  (study, plan) = any_study(seed, most_visitors: each(32, 320))
  advice = Advice { today: study.run(plan), steps: [] }
  changes = change.of_one_file(plan) + change.of_groups(study.page, plan)
  allowed =
    changes.map(change => study.run(change.applied_to(plan))).filter(trial => advice.allows(trial))
  best_gain = allowed.map(trial => advice.gain(trial)).filter(gain => gain >= 1).max()
  expect study.best_step(advice, changes, 1).map(step => advice.gain(step.trial)) == best_gain
}
