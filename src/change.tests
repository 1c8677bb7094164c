import random
import ./lanes
import ./page { File }
import ./samples { page_of }

test "each file is tried in each of the five other ways" (a: Fetch, b: Fetch) {
  plan: Plan = [Fetch {}, a, b]
  plans = of_one_file(plan).map(change => change.applied_to(plan))
  expect plans.size == 10 and Set.of(plans).size == 10
  for changed in plans {
    expect changed[0] == plan[0] and (changed[1] == a) != (changed[2] == b)
  }
}

test "groups are siblings or the whole page, and hold only the files that change" {
  (page, plan) = page_of([
    "index,document,1,1,,yes,,",
    "a,script,1,1,index,yes,,",
    "b,script,1,1,index,yes,,yes",
    "c,script,1,1,a,yes,,",
    "d,image,1,1,a,no,,",
    "e,image,1,1,a,no,,",
  ])
  early = of_groups(page, plan).filter(change => change.hint == Hint { is_early: true })
  expect early.map(change => change.files) == [[1], [1, 3], [4, 5]]
}

test "the changes between two plans name only what differs, in the page's order" {
  (early, low) = (Fetch { is_early: true }, Fetch { priority: :low })
  expect between([Fetch {}, early, low, early, low], [Fetch {}, low, Fetch {}, Fetch {}, low]) == [
    Change { files: [1], hint: Hint { is_early: false, priority: :low } },
    Change { files: [2], hint: Hint { priority: :normal } },
    Change { files: [3], hint: Hint { is_early: false } },
  ]
}

test "of empty images and fonts that are alike, only the first is tried" {
  (page, plan) = page_of([
    "index,document,1,1,,yes,,",
    "a,image,0,1,index,no,,",
    "like-a,font,0,2,index,no,,",
    "low,image,0,1,index,no,low,",
    "needed,image,0,1,index,yes,,",
    "costly,image,0,2,index,yes,,",
    "like-costly,image,0,2,index,yes,,",
    "byte,image,1,1,index,no,,",
    "data,data,0,1,index,no,,",
    "revealer,image,0,1,index,no,,",
    "revealed,image,0,1,revealer,no,,",
  ])
  var changes = of_one_file(plan)
  drop_repeats(page, plan, edit changes)
  expect changes == of_one_file(plan).filter(change => change.files[0] is not 2 | 6)
}

test "a change is only dropped if an earlier one gives every visit the same time" (seed: Int) {
  var rng = random.new(seed)
  (drawn, plan) = samples.any_page(edit rng, 12)

  // Most files become empty images that one of the first two reveals.
  var files = copy drawn.files
  for edit file in files[2..] {
    if rng.chance(0.2) { continue }
    file = File { ..file, kind: :image, bytes: 0, revealed_by: Size.of(rng.below(2)) }
  }

  (page, visitors) = (Page { files }, samples.any_visitors(edit rng, lanes.width))
  all = if rng.chance(0.5) { of_one_file(plan) } else { swaps_among(of_one_file(plan)) }
  var kept = copy all, outcomes = Set<List<u32>>()
  drop_repeats(page, plan, edit kept)
  for change in all {
    times = lanes.usable_times(page, change.applied_to(plan), visitors)
    if kept.has(change) { outcomes.extend([times]) } else { expect outcomes.has(times) }
  }
}
