import random
import ./plain
import ./samples { page_of, steady }
import ./lanes

test "every visit is within its bounds" (seed: Int) {
  var rng = random.new(seed)
  size = rng.between(1, 12)
  (page, plan) = samples.any_page(edit rng, size)
  for visitor in samples.any_visitors(edit rng, 8) + [Visitor { ..steady, kbps: 7 }] {
    time = plain.usable_time(page, plan, visitor)
    expect soonest(page, plan).for_visitor(visitor)
      <= time
      <= latest(page, plan).for_visitor(visitor)
  }
}

test "a large file that isn't needed only counts for its share" {
  (page, plan) = page_of([
    "index,document,1000,5,,yes,high,",
    "app,script,160000,20,index,yes,high,",
    "video,image,9000000,0,index,no,low,",
  ])
  expect soonest(page, plan).for_visitor(steady) == 1720
  expect lanes.usable_times(page, plan, [steady]) == [1756]
  expect latest(page, plan).for_visitor(steady) == 1766
}

test "the bounds hold on longer pages, and for numbers of any magnitude" (seed: Int) {
  var rng = random.new(seed)
  size = samples.any_magnitude(edit rng, 60)
  (small_page, plan) = samples.any_page(edit rng, size)
  page = samples.scaled_up(edit rng, small_page)
  visitors = samples.visitors_of_any_magnitude(edit rng, page, 16)
  (least, most) = (soonest(page, plan), latest(page, plan))
  for at, time in lanes.usable_times(page, plan, visitors) {
    expect least.for_visitor(visitors[at]) <= time <= most.for_visitor(visitors[at])
  }
}
