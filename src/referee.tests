// That it accepts only the plain version's timeline is proved. These tests show that it does accept
// that one.
import random
import ./samples { page_of, steady }

test "it accepts a timeline just when that's the plain version's" (seed: Int) {
  var rng = random.new(seed)
  size = rng.between(1, 12)
  (page, plan) = samples.any_kind_of_page(edit rng, size)
  other_plan = samples.any_plan(edit rng, size, 0.25)
  for visitor in samples.any_visitors(edit rng, 3) {
    timeline = plain.load(page, plan, visitor)
    expect accepts(page, plan, visitor, timeline)

    faster = Visitor { ..visitor, kbps: visitor.kbps + 1 }
    for other in [plain.load(page, other_plan, visitor), plain.load(page, plan, faster)] {
      expect accepts(page, plan, visitor, other) == (other == timeline)
    }
  }
}

test "it refuses scripts that overlap, jump the queue or leave the main thread idle" {
  (page, plan) = page_of([
    "index,document,1000,5,,yes,,", "a,script,100,10,index,yes,,", "b,script,100,10,index,yes,,",
  ])
  var timeline = plain.load(page, plan, steady)
  starts = each((37, 47), (37, 46), (47, 37), (37, 48), (38, 48))
  (timeline[1].started, timeline[1].done) = (starts.0, starts.0 + 10)
  (timeline[2].started, timeline[2].done) = (starts.1, starts.1 + 10)
  expect accepts(page, plan, steady, timeline) == (starts == (37, 47))
}

test "it refuses a right timeline with a wrong time" {
  (page, plan) = page_of(["index,document,1000,5,,yes,,", "ad,image,100,9,index,no,,"])
  (timeline, time) = (plain.load(page, plan, steady), LoadTime(each(24, 25, 26, 45)))
  expect (confirm(page, plan, steady, timeline, time) is not none) == (time == 25)
}
