// The times in these examples were worked out by hand.
import random
import ./laws
import ./samples { page_of, steady }
import ./timeline { usable_at }
import ./units { LoadTime }

// These two are for any test that compares its times with the plain version's.
pub fn usable_time(page: Page, plan: Plan, visitor: Visitor) -> LoadTime {
  usable_at(page, load(page, plan, visitor))
}

pub fn usable_times(page: Page, plan: Plan, visitors: [Visitor]) -> List<LoadTime> {
  visitors.map(visitor => usable_time(page, plan, visitor))
}

// For `steady`, this arrives at 20 and is done at 25. The files that it reveals start coming at 35.
const index = "index,document,1000,5,,yes,,"

fn load_rows(rows: [Str], visitor: Visitor = steady) -> Timeline {
  (page, plan) = page_of(rows)
  load(page, plan, visitor)
}

test "a file is requested once the file that reveals it is done" {
  expect load_rows([index, "a,script,500,7,index,yes,,"]) == [
    Timing { discovered: 0, requested: 0, first_byte: 10, arrived: 20, started: 20, done: 25 },
    Timing { discovered: 25, requested: 25, first_byte: 35, arrived: 40, started: 40, done: 47 },
  ]
}

test "an early fetch is requested with the document's first byte, but runs only once discovered" {
  expect load_rows([index, "a,script,200,7,index,yes,,yes"])[1]
    == Timing { discovered: 25, requested: 10, first_byte: 20, arrived: 22, started: 25, done: 32 }
}

test "one more byte takes one more tick" {
  expect load_rows(["index,document,1001,0,,yes,,"])[0].arrived == 21
}

test "a link of less than a byte a tick loses nothing" {
  expect load_rows(["index,document,30,0,,yes,low,"], Visitor { ..steady, kbps: 3 })[0].arrived
    == 90
}

test "downloads share the bandwidth by weight" {
  equal = load_rows([index, "a,image,800,0,index,no,,", "b,image,1000,0,index,no,,"])
  expect (equal[1].arrived, equal[2].arrived) == (35 + 16, 35 + 18)

  (first, second) = each(("high", "normal"), ("normal", "low"))
  unequal =
    load_rows([index, "a,image,800,0,index,no,{first},", "b,image,1000,0,index,no,{second},"])
  expect (unequal[1].arrived, unequal[2].arrived) == (35 + 10, 35 + 18)
}

test "scripts run one at a time, in the page's order, while images decode beside them" {
  timeline = load_rows([
    index,
    "a,script,200,10,index,yes,,",
    "b,script,100,10,index,yes,,",
    "c,script,0,30,index,yes,,",
    "d,image,100,10,index,yes,,",
  ])
  expect timeline.map(timing => timing.started) == [20, 66, 76, 36, 39]
}

test "only fonts and images go ahead while the main thread is busy" {
  kind = each("document", "style", "script", "data", "font", "image")
  timeline = load_rows([index, "a,script,0,30,index,yes,,", "b,{kind},0,1,index,yes,,"])
  expect timeline[2].started == if kind == "font" or kind == "image" { 36 } else { 66 }
}

test "a slow device takes longer to process, rounded up to a tick" {
  expect load_rows([index], Visitor { ..steady, slowdown: 2.5 })[0].done == 20 + 13
}

test "the page is usable without the files that aren't needed" {
  (page, plan) = page_of([index, "a,image,0,4,index,yes,,", "b,image,0,90,index,no,,"])
  expect usable_time(page, plan, steady) == 40
}

test "every visit keeps the rules" (seed: Int) {
  var rng = random.new(seed)
  size = rng.between(1, 10)
  (page, plan) = samples.any_page(edit rng, size)
  for visitor in samples.any_visitors(edit rng, 3) {
    laws.check_visit(page, plan, visitor, load(page, plan, visitor))
  }
}
