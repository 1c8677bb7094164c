import random
import ./page { Page, Plan }
import ./plain
import ./samples { page_of, steady }
import ./timeline { usable_at }

// Each visitor takes the next plan in turn.
fn times_of(page: Page, plans: [Plan], visitors: [Visitor]) -> List<LoadTime?> {
  catalog = Catalog.of(page) else panic("the page is an ordinary one")
  var tables = Tables(catalog, plans.size)
  starts = plans.map(plan => tables.add(catalog, plan))
  visits = List.filled_by(visitors.size, k => Visit {
    visitor: visitors[k],
    table: starts[k % plans.size],
  })

  usable_times(catalog, tables, visits)
}

fn expect_plain_times(page: Page, plans: [Plan], visitors: [Visitor]) {
  expect times_of(page, plans, visitors) == List.filled_by(visitors.size, k => {
    some(usable_at(page, plain.load(page, plans[k % plans.size], visitors[k])))
  })
}

test "times match the plain version, with several plans side by side" (seed: Int) {
  var rng = random.new(seed)
  (size, count) = (rng.between(1, 12), rng.between(0, 20))
  (page, plan) = samples.any_ordinary_page(edit rng, size)
  plans = [plan, samples.any_plan(edit rng, size, 0.0), samples.any_plan(edit rng, size, 0.7)]
  expect_plain_times(page, plans, samples.any_visitors(edit rng, count))
}

test "they match on a page that fills the queues" {
  var rng = random.new(each(0..3))
  (page, plan) = samples.any_ordinary_page(edit rng, 120)
  expect_plain_times(page, [plan], [steady, Visitor { kbps: 9000, round_trip: 60, slowdown: 0.2 }])
}

test "a download too long to count at once is still exact" {
  (page, plan) =
    page_of(["index,document,30000001,1,,yes,high,", "video,image,900000000,0,index,no,low,yes"])
  visitors = [7, 801, 99_991, 8_000_000].map(kbps => Visitor { ..steady, kbps })
  expected = lanes.usable_times(page, plan, visitors)
  expect times_of(page, [plan], visitors) == [none, expected[1], expected[2], expected[3]]
}

test "a lane whose numbers don't fit gives up, and the others go on" {
  (page, plan) = page_of([
    "index,document,100,50,,yes,,", "a,script,100,0,index,yes,,", "b,script,100,0,a,yes,,",
  ])
  odd = each(
    Visitor { ..steady, kbps: 9_000_000 },
    Visitor { ..steady, round_trip: 3_000_000 },
    Visitor { ..steady, round_trip: 100_000_000 },
    Visitor { ..steady, slowdown: 4000.01 },
  )
  expect times_of(page, [plan], [odd, steady]) == [none, 83]
}

test "a lane gives up on a needed file that takes too many rounds" {
  (page, plan) = page_of(["index,document,9000000,1,,yes,low,"])
  expect times_of(page, [plan], [steady]) == [none]
}

test "an early fetch queues even if the link goes idle as the file above it arrives" {
  (page, plan) =
    page_of(["index,document,1,0,,yes,,", "a,script,900,1,index,yes,,", "b,script,1,1,a,yes,,yes"])
  expect_plain_times(page, [plan], [steady])
}

test "a wave lands while jobs are overdue, even if its weight looks like a job's payload" {
  (page, plan) = page_of([
    "index,document,5000,0,,yes,,",
    "a,script,1,0,index,yes,,yes",
    "b,script,1,0,a,yes,,yes",
    "c,font,900,0,index,yes,high,",
  ])
  expect_plain_times(page, [plan], [steady])
}

test "a fast lane crosses a long idle stretch in one turn" {
  (page, plan) = page_of(["index,document,100,0,,yes,,", "a,script,100,0,index,yes,,"])
  far = Visitor { kbps: 8_000_000, round_trip: 2_000_000, slowdown: 1 }
  expect times_of(page, [plan], [far]) == [4_000_002]
}
