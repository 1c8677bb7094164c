import random
import ./change { Hint }
import ./page { File, Freedom, early_count }
import ./plain
import ./reference_search
import ./samples { page_of, steady }

const index = "index,document,1000,5,,yes,,"

fn changes_for(rows: [Str], visitors: List<Visitor>, min_gain: PositiveAmount = 1) -> List<Change> {
  (page, plan) = page_of(rows)
  Study { page, visitors, min_gain }.advise(plan).steps.map(step => step.change)
}

test "recommends an early fetch of a file that's discovered late, if it gains enough" {
  rows = [index, "a,script,500,7,index,yes,,"]
  early = Change { files: [1], hint: Hint { is_early: true } }
  expect changes_for(rows, [steady], min_gain: 15) == [early]
  expect changes_for(rows, [steady], min_gain: 16) == []
}

test "recommends dropping an early fetch that's in the way" {
  rows = ["index,document,9000,5,,yes,,", "ad,image,9000,0,index,no,high,yes"]
  expect changes_for(rows, [steady]) == [Change { files: [1], hint: Hint { is_early: false } }]
}

test "changes files together when neither helps alone, and leaves out the rest of their group" {
  rows = [
    "index,document,1000,50,,yes,,",
    "a,image,100,40,index,yes,,",
    "b,image,100,40,index,yes,,",
    "c,image,100,0,index,yes,,",
  ]
  expect changes_for(rows, [steady], min_gain: 5)
    == [Change { files: [1, 2], hint: Hint { is_early: true } }]
}

test "a change that helps one slow visitor a lot and hurts another a little is turned down" {
  // Fetching the image early saves a round trip, but on a narrow link it holds up the document.
  rows = [
    "index,document,1000,1000,,yes,,", "a,script,1,150,index,yes,,yes", "b,image,100,0,index,yes,,",
  ]
  far = Visitor { kbps: 8000, round_trip: 1000, slowdown: 1 }
  narrow = Visitor { kbps: 8, round_trip: 1, slowdown: 1 }
  (page, plan) = page_of(rows)
  study = Study {
    page,
    visitors: List.filled(18, Visitor { ..steady, slowdown: 0.1 }) + [far, narrow],
    min_gain: 10,
  }

  early = Change { files: [2], hint: Hint { is_early: true, priority: :low } }
  advice = study.advise(plan)
  expect advice.today.times[18..] == [3002, 2155]
  expect plain.usable_times(study.page, early.applied_to(plan), study.visitors)[18..]
    == [2151, 2255]
  expect advice.steps.is_empty()
}

// Two files are early for nothing, and two others would gain the same by being early. Returns each
// step's stopped file, if it's a swap, and its other files.
fn swaps_for(max_early: FetchCount, fixed: [Size] = []) -> List<(Size?, List<Size>)> {
  (page, plan) = page_of([
    "index,document,1000,50,,yes,,",
    "a,script,100,9,index,yes,,",
    "idle-1,image,0,0,index,no,,yes",
    "b,script,100,9,index,yes,,",
    "idle-2,image,0,0,index,no,,yes",
  ])
  var files = copy page.files
  for id in fixed { files[id].may_change = :priority }
  study = Study { page: Page { files }, visitors: [steady], min_gain: 1, max_early }
  study.advise(plan).steps.map(step => (step.change.in_place_of, step.change.files))
}

test "swaps that tie go by the stopped file's row, and then the other's" {
  expect swaps_for(2) == [(2, [1]), (4, [3])]
}

test "a swap moves only files that may start or stop being early" {
  expect swaps_for(2, fixed: [2]) == [(4, [1])]
  expect swaps_for(2, fixed: [1]) == [(2, [3])]
  expect swaps_for(2, fixed: [2, 4]) == []
}

test "swaps are only tried at the limit, once no other step is left" {
  expect swaps_for(1) == []
  expect swaps_for(3) == [(none, [1]), (2, [3])]
  expect swaps_for(5).all(((stopped, _)) => stopped is none)
}

test "a page of one file has nothing to change" { expect changes_for([index], [steady]) == [] }

fn study_with_limits(seed: Int, most_visitors: Int = 32) -> (Study, Plan) {
  var rng = random.new(seed)
  (study, today) =
    samples.any_study(edit rng, files: (2, 7), visitors: (1, most_visitors), may_restrict: true)
  (Study { ..study, max_early: samples.any_max_early(edit rng, today) }, today)
}

test "no step changes what may_change forbids, or adds an early fetch beyond the limit" (
  seed: Int,
) {
  (study, today) = study_with_limits(seed)
  var before = copy today
  for step in study.advise(today).steps {
    for id, fetch in step.trial.plan {
      if fetch.is_early and not before[id].is_early and study.max_early is some(most) {
        expect early_count(step.trial.plan) <= most
      }

      match study.page.files[id].may_change {
        :both => {}
        :priority => expect fetch.is_early == today[id].is_early
        :early => expect fetch.priority == today[id].priority
        :nothing => expect fetch == today[id]
      }
    }

    expect step.trial.plan[0] == today[0]
    before = step.trial.plan
  }
}

test "by the plain version, each change helps the slowest tenth and hurts nobody in it" (
  seed: Int,
) {
  (study, first_plan) = study_with_limits(seed)
  advice = study.advise(first_plan)
  today = plain.usable_times(study.page, first_plan, study.visitors)
  expect advice.today.times == today and not advice.has_slipped

  first_slow = today.size - today.size.ceil_div(10)
  var plan = first_plan, before = today.sorted()
  for step in advice.steps {
    plan = step.change.applied_to(plan)
    times = plain.usable_times(study.page, plan, study.visitors)
    expect step.trial == Trial { plan, times }

    after = times.sorted()
    expect after[first_slow..].sum() < before[first_slow..].sum()
    for rank in first_slow..after.size { expect after[rank] <= before[rank] }
    for visit, time in times {
      is_slow = time >= after[first_slow] or today[visit] >= today.sorted()[first_slow]
      if is_slow { expect time <= today[visit] }
    }

    before = after
  }
}

test "the search finds the same steps as trying each change on every visitor" (seed: Int) {
  (study, plan) = study_with_limits(seed)
  expect study.advise(plan).steps == reference_search.steps(study, plan)
  expect study.shortcuts_lose_nothing(plan)
}

test "it finds the same swaps too" (seed: Int) {
  // Each page starts at its limit, so that about one in six gets a swap.
  var rng = random.new(seed)
  (drawn, plan) = samples.any_study(
    edit rng,
    files: (4, 8),
    visitors: (1, 24),
    early_share: 0.4,
    may_restrict: true,
  )
  study = Study { ..drawn, max_early: early_count(plan) }
  advice = study.advise(plan)
  expect advice.steps == reference_search.steps(study, plan) and not advice.has_slipped
  expect study.shortcuts_lose_nothing(plan)
}

test "its first step is the same for many visitors too" (seed: Int) {
  (study, plan) = study_with_limits(seed, most_visitors: 320)
  expected = reference_search.steps(study, plan, most_steps: 1)
  expect study.advise(plan).steps.first_items(1) == expected

  // `advise` would make up for some slips, so the shortcuts are also asked directly.
  loader = Loader(study.page, study.visitors)
  expect Advice(loader, plan, study.min_gain, study.max_early).shortcut(loader) == expected.first()
}

test "the shortcuts lose nothing on longer pages, or for numbers of any magnitude" (seed: Int) {
  var rng = random.new(seed)
  (size, count) = (rng.between(2, 14), rng.between(1, 16))
  (small_page, plan) = samples.any_kind_of_page(edit rng, size)
  page = samples.scaled_up(edit rng, small_page)
  visitors = samples.visitors_of_any_magnitude(edit rng, page, count)
  study = Study { page, visitors, min_gain: samples.any_magnitude(edit rng, 1000) }
  expect study.shortcuts_lose_nothing(plan)
}

test "if the shortcuts name a change that isn't allowed, the best one is taken instead" {
  (page, plan) = page_of([index, "a,script,500,7,index,yes,,", "ad,image,9000,0,index,no,low,"])
  study = Study { page, visitors: [steady], min_gain: each(1, 1000) }
  harmful = Change { files: [2], hint: Hint { priority: :high } }
  useless = Change { files: [2], hint: Hint { priority: :low } }
  loader = Loader(study.page, study.visitors)
  var advice = Advice(loader, plan, study.min_gain, study.max_early)
  step = advice.checked_step(loader, advice.step(loader, each(harmful, useless)))
  expect step == reference_search.steps(study, plan, most_steps: 1).first()
  expect (step is none) == (study.min_gain == 1000)
  expect advice.has_slipped
}

test "a step that gains is turned down if it breaks the limits" {
  (page, plan) = page_of([index, "a,script,500,7,index,yes,,"])
  (may_change, max_early) = each((Freedom.priority, FetchCount(1)), (Freedom.both, FetchCount(0)))
  fixed = Page { files: [page.files[0], File { ..page.files[1], may_change }] }
  visitors = [steady]
  loader = Loader(fixed, visitors)
  var advice = Advice(loader, plan, 1, max_early)
  step = advice.step(loader, Change { files: [1], hint: Hint { is_early: true } })
  expect advice.gain(step) == 15
  expect advice.checked_step(loader, step) is none
}
