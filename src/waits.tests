import random
import ./audience { Visitor }
import ./lanes
import ./page { Plan }
import ./samples { page_of, steady }
import ./timeline { usable_at }

const index = "index,document,1000,5,,yes,,"

fn chain_of(page: Page, plan: Plan, visitor: Visitor, timeline: Timeline) -> List<Wait> {
  visit = referee.confirm(page, plan, visitor, timeline, usable_at(page, timeline))
  chain(visit else panic("the timeline is right"))
}

fn story(rows: [Str]) -> List<Text> {
  (page, plan) = page_of(rows)
  timeline = lanes.timelines(page, plan, [steady])[0]
  chain_of(page, plan, steady, timeline).map(wait => {
    "{page.files[wait.file].name} {wait.cause} to {wait.to} {rivals(page, timeline, wait)}"
  })
}

test "follows the files that revealed the last needed one, and names what got in their way" {
  expect story([
    index,
    "a,script,200,10,index,yes,,",
    "b,script,0,30,index,no,,",
    "c,image,100,30,index,no,,",
  ])
    == [
      "index round_trip to 10 []",
      "index download to 20 []",
      "index processing to 25 []",
      "a round_trip to 35 []",
      "a download to 39 [3, 2]",
      "a queue to 66 [2]",
      "a processing to 76 []",
    ]
}

test "an early fetch that came in time isn't blamed" {
  expect story([index, "a,script,200,7,index,yes,,yes"])[2..]
    == ["index processing to 25 []", "a processing to 32 []"]
}

test "an early fetch that came late doesn't blame the file that revealed it" {
  expect story([index, "a,script,900,7,index,yes,,yes"]) == [
    "index round_trip to 10 []",
    "a round_trip to 20 []",
    "a download to 29 []",
    "a processing to 36 []",
  ]
}

test "a chain accounts for every tick of its visit, once" (seed: Int) {
  var rng = random.new(seed)
  size = rng.between(1, 12)
  (page, plan) = samples.any_page(edit rng, size)
  visitors = samples.any_visitors(edit rng, 16)
  for k, timeline in lanes.timelines(page, plan, visitors) {
    var now = 0
    for wait in chain_of(page, plan, visitors[k], timeline) {
      expect now == wait.from < wait.to
      if wait.cause is :queue { expect not rivals(page, timeline, wait).is_empty() }
      now = wait.to
    }

    expect now == usable_at(page, timeline)
  }
}

test "a chain blames only what leads to the last needed file, and names each rival" (seed: Int) {
  var rng = random.new(seed)
  size = rng.between(1, 12)
  (page, plan) = samples.any_page(edit rng, size)
  visitor = samples.any_visitors(edit rng, 1)[0]
  timeline = lanes.timelines(page, plan, [visitor])[0]
  var later = last_needed(page, timeline)
  for wait in reverse chain_of(page, plan, visitor, timeline) {
    while later > wait.file { later = page.files[later].revealed_by else document }
    expect later == wait.file

    ticks = List.filled_by(size, id => ticks_in_the_way(page, timeline, wait, id))
    named = rivals(page, timeline, wait).map(id => ticks[id])
    expect named == ticks.filter(count => count > 0).sorted().reversed()
  }
}

fn ticks_in_the_way(page: Page, timeline: Timeline, wait: Wait, id: FileId) -> Int {
  var ticks = 0
  for tick in wait.from..wait.to {
    has_link = timeline[id].first_byte <= tick < timeline[id].arrived
    has_main_thread =
      page.files[id].kind.uses_main_thread and timeline[id].started <= tick < timeline[id].done
    if wait.cause is :download and has_link and id != wait.file { ticks += 1 }
    if wait.cause is :queue and has_main_thread { ticks += 1 }
  }

  ticks
}
