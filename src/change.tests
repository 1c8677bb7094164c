import ./samples { page_of }

test "each file is tried in each of the five other ways" (a: Fetch, b: Fetch) {
  plan: Plan = [Fetch {}, a, b]
  plans = of_one_file(plan).map(change => change.applied_to(plan))
  expect plans.size == 10 and Set.of(plans).size == 10
  for changed in plans {
    expect changed[0] == plan[0] and (changed[1] == a) != (changed[2] == b)
  }
}

test "groups are siblings or the whole page, and hold only the files that change" {
  (page, plan) = page_of([
    "index,document,1,1,,yes,,",
    "a,script,1,1,index,yes,,",
    "b,script,1,1,index,yes,,yes",
    "c,script,1,1,a,yes,,",
    "d,image,1,1,a,no,,",
    "e,image,1,1,a,no,,",
  ])
  early = of_groups(page, plan).filter(change => change.hint == Hint { is_early: true })
  expect early.map(change => change.files) == [[1], [1, 3], [4, 5]]
}

test "the changes between two plans name only what differs, in the page's order" {
  (early, low) = (Fetch { is_early: true }, Fetch { priority: :low })
  expect between([Fetch {}, early, low, early, low], [Fetch {}, low, Fetch {}, Fetch {}, low]) == [
    Change { files: [1], hint: Hint { is_early: false, priority: :low } },
    Change { files: [2], hint: Hint { priority: :normal } },
    Change { files: [3], hint: Hint { is_early: false } },
  ]
}
