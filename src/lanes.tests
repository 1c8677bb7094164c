import random
import ./laws
import ./plain
import ./samples { page_of, steady }
import ./timeline { usable_at }

fn expect_plain_times(page: Page, plan: Plan, visitors: [Visitor]) {
  expected = visitors.map(visitor => plain.load(page, plan, visitor))
  expect timelines(page, plan, visitors) == expected
  expect usable_times(page, plan, visitors) == expected.map(timeline => usable_at(page, timeline))
}

test "times match the plain version tick for tick" (seed: Int) {
  var rng = random.new(seed)
  (size, count) = (rng.between(1, 10), rng.between(0, 20))
  (page, plan) = samples.any_page(edit rng, size)
  expect_plain_times(page, plan, samples.any_visitors(edit rng, count))
}

test "they match on pages around the 64 files that a word of a set holds" {
  size = each(62, 63, 64, 65, 130)
  var rng = random.new(size)
  (page, plan) = samples.any_page(edit rng, size)
  expect_plain_times(page, plan, [steady, Visitor { kbps: 9000, round_trip: 0, slowdown: 0.5 }])
}

test "they match when the page is as large, and the link as fast, as they may be" {
  (page, plan) = page_of([
    "index,document,1,0,,yes,low,",
    "a,image,600000001,0,index,yes,low,",
    "b,image,399999998,0,index,yes,high,yes",
  ])
  speeds = [max_amount, 999_999_937, 77_777_777]
  expect_plain_times(page, plan, speeds.map(kbps => Visitor { ..steady, kbps }))
}

test "they match when the fastest link overshoots one file after another" {
  var rows: List<Text> = ["f0,document,1,0,,yes,low,"]
  for id in 1..40 { rows.push("f{id},script,1,0,f{id - 1},yes,low,") }
  (page, plan) = page_of(rows.map(row => row[..]))
  expect_plain_times(page, plan, [Visitor { kbps: max_amount, round_trip: 0, slowdown: 1 }])
}

test "a visit that's too long to step through is still exact" {
  (page, plan) = page_of(["index,document,100000000,1000,,yes,,"])
  crawling = Visitor { kbps: 1, round_trip: 100_000_000, slowdown: 99_999.01 }
  expect can_load(page, crawling)
  expect usable_times(page, plan, [crawling, steady]) == [999_999_010, 1_001_010]
}

test "a visit that may not fit the clock is refused" {
  (page, _) = page_of(["index,document,200000000,2000,,yes,,"])
  expect can_load(page, steady)
  expect not can_load(page, Visitor { ..steady, kbps: 1 })
  expect not can_load(page, Visitor { ..steady, round_trip: max_amount })
  expect not can_load(page, Visitor { ..steady, slowdown: 500_000 })
}

test "every visit keeps the rules, and ends within its bound" (seed: Int) {
  var rng = random.new(seed)
  size = rng.between(1, 12)
  (page, plan) = samples.any_page(edit rng, size)
  visitors = samples.any_visitors(edit rng, width)
  for k, timeline in timelines(page, plan, visitors) {
    laws.check_visit(page, plan, visitors[k], timeline)
    expect timeline.all(timing => timing.done <= longest_visit(page, visitors[k]))
  }
}

test "they match for numbers of any magnitude" (seed: Int) {
  var rng = random.new(seed)
  size = rng.between(1, 30)
  (small_page, plan) = samples.any_page(edit rng, size)
  page = samples.scaled_up(edit rng, small_page)
  visitors = samples.visitors_of_any_magnitude(edit rng, page, width)
  expect usable_times(page, plan, visitors) == laws.confirmed_times(page, plan, visitors)
}
