import random
import ./lanes
import ./samples { page_of, steady }
import ./timeline { usable_at }

const index = "index,document,1000,5,,yes,,"

fn story(rows: [Str]) -> List<Text> {
  (page, plan) = page_of(rows)
  timeline = lanes.timelines(page, plan, [steady])[0]
  chain(page, timeline).map(wait => {
    "{page.files[wait.file].name} {wait.cause} to {wait.to} {rivals(page, timeline, wait)}"
  })
}

test "follows the files that revealed the last needed one, and names what got in their way" {
  expect story([
    index,
    "a,script,200,10,index,yes,,",
    "b,script,0,30,index,no,,",
    "c,image,100,30,index,no,,",
  ])
    == [
      "index round_trip to 10 []",
      "index download to 20 []",
      "index processing to 25 []",
      "a round_trip to 35 []",
      "a download to 39 [3, 2]",
      "a queue to 66 [2]",
      "a processing to 76 []",
    ]
}

test "an early fetch that came in time isn't blamed" {
  expect story([index, "a,script,200,7,index,yes,,yes"])[2..]
    == ["index processing to 25 []", "a processing to 32 []"]
}

test "an early fetch that came late doesn't blame the file that revealed it" {
  expect story([index, "a,script,900,7,index,yes,,yes"]) == [
    "index round_trip to 10 []",
    "a round_trip to 20 []",
    "a download to 29 []",
    "a processing to 36 []",
  ]
}

test "a chain accounts for every tick of its visit, once" (seed: Int) {
  var rng = random.new(seed)
  size = rng.between(1, 12)
  (page, plan) = samples.any_page(edit rng, size)
  for timeline in lanes.timelines(page, plan, samples.any_visitors(edit rng, 16)) {
    var now = 0
    for wait in chain(page, timeline) {
      expect now == wait.from < wait.to
      if wait.cause is :queue { expect not rivals(page, timeline, wait).is_empty() }
      now = wait.to
    }

    expect now == usable_at(page, timeline)
  }
}
