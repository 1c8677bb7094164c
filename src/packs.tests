import random
import ./audience { Slowdown }
import ./laws
import ./page { Fetch, File, Page, Plan }
import ./plain
import ./samples { page_of, steady }

// Each visitor takes the next plan in turn.
fn times_of(
  page: Page,
  plans: [Plan],
  visitors: [Visitor],
  place_bits: events.PlaceBits = 9,
) -> List<LoadTime?> {
  catalog = Catalog.of(page, place_bits) else panic("the page is an ordinary one")
  var tables = Tables(catalog, plans.size)
  starts = plans.map(plan => tables.add(catalog, plan))
  visits = List.filled_by(visitors.size, k => Visit {
    visitor: visitors[k],
    table: starts[k % plans.size],
  })

  usable_times(catalog, tables, visits)
}

fn expect_plain_times(page: Page, plans: [Plan], visitors: [Visitor]) {
  expect times_of(page, plans, visitors) == List.filled_by(visitors.size, k => {
    some(plain.usable_time(page, plans[k % plans.size], visitors[k]))
  })
}

test "times match the plain version, with several plans side by side" (seed: Int) {
  var rng = random.new(seed)
  (size, count) = (rng.between(1, 12), rng.between(0, 20))
  (page, plan) = samples.any_ordinary_page(edit rng, size)
  plans = [plan, samples.any_plan(edit rng, size, 0.0), samples.any_plan(edit rng, size, 0.7)]
  expect_plain_times(page, plans, samples.any_visitors(edit rng, count))
}

test "they match where files of 0, 1 or 2 bytes land and arrive in the same few ticks" (seed: Int) {
  var rng = random.new(seed)
  size = rng.between(1, 12)
  (page, plan) = samples.any_ordinary_page(edit rng, size)
  tiny_page = Page {
    files: page.files.map(file => File { ..file, bytes: rng.below(3), cost: rng.below(2) }),
  }

  // A round takes from a fraction of a tick to dozens of them.
  visitors = List.filled_by(2 * width, _ => Visitor {
    kbps: 2 + samples.any_magnitude(edit rng, 1000),
    round_trip: rng.below(3),
    slowdown: Slowdown.units(rng.between(1, 300)),
  })

  expect_plain_times(tiny_page, [plan, samples.any_plan(edit rng, size, 0.7)], visitors)
}

test "they match on a page that fills the queues" {
  var rng = random.new(each(0..3))
  (page, plan) = samples.any_ordinary_page(edit rng, 120)
  expect_plain_times(page, [plan], [steady, Visitor { kbps: 9000, round_trip: 60, slowdown: 0.2 }])
}

test "a download too long to count at once is still exact" {
  (page, plan) =
    page_of(["index,document,30000001,1,,yes,high,", "video,image,900000000,0,index,no,low,yes"])
  visitors = [7, 801, 99_991, 8_000_000].map(kbps => Visitor { ..steady, kbps })
  expected = lanes.usable_times(page, plan, visitors)
  expect times_of(page, [plan], visitors) == [none, expected[1], expected[2], expected[3]]
}

test "a lane whose numbers don't fit gives up, and the others go on" {
  (page, plan) = page_of([
    "index,document,100,50,,yes,,", "a,script,100,0,index,yes,,", "b,script,100,0,a,yes,,",
  ])
  odd = each(
    Visitor { ..steady, kbps: 9_000_000 },
    Visitor { ..steady, round_trip: 3_000_000 },
    Visitor { ..steady, round_trip: 100_000_000 },
    Visitor { ..steady, slowdown: 4000.01 },
  )
  expect times_of(page, [plan], [odd, steady]) == [none, 83]
}

test "a lane gives up on a needed file that takes too many rounds" {
  (page, plan) = page_of(["index,document,9000000,1,,yes,low,"])
  expect times_of(page, [plan], [steady]) == [none]
}

test "an early fetch queues even if the link goes idle as the file above it arrives" {
  (page, plan) =
    page_of(["index,document,1,0,,yes,,", "a,script,900,1,index,yes,,", "b,script,1,1,a,yes,,yes"])
  expect_plain_times(page, [plan], [steady])
}

test "a wave lands while jobs are overdue, even if its weight looks like a job's payload" {
  (page, plan) = page_of([
    "index,document,5000,0,,yes,,",
    "a,script,1,0,index,yes,,yes",
    "b,script,1,0,a,yes,,yes",
    "c,font,900,0,index,yes,high,",
  ])
  expect_plain_times(page, [plan], [steady])
}

test "a fast lane crosses a long idle stretch in one turn" {
  (page, plan) = page_of(["index,document,100,0,,yes,,", "a,script,100,0,index,yes,,"])
  far = Visitor { kbps: 8_000_000, round_trip: 2_000_000, slowdown: 1 }
  expect times_of(page, [plan], [far]) == [4_000_002]
}

// Returns the number of lanes that gave up. All the others have to be exact.
fn count_given_up(
  page: Page,
  plan: Plan,
  visitors: [Visitor],
  place_bits: events.PlaceBits = 9,
) -> Int {
  times = times_of(page, [plan], visitors, place_bits)
  for at, expected in laws.confirmed_times(page, plan, visitors) {
    expect times[at] is none or times[at] == expected
  }

  times.count(time => time is none)
}

test "a lane is exact or gives up, wherever in its visit its keys run out of room" (seed: Int) {
  var rng = random.new(seed)
  size = rng.between(1, 12)
  (page, plan) = samples.any_ordinary_page(edit rng, size)
  visitors = samples.any_visitors(edit rng, width)

  // That leaves room for counts of up to 1, then 3, then 7 and so on.
  expect count_given_up(page, plan, visitors, 31) == width
  for place_bits in reverse 21..31 { _ = count_given_up(page, plan, visitors, place_bits) }
  expect count_given_up(page, plan, visitors, 16) == 0
}

// The last tick or round that a small page's keys hold.
const last_count = (1 << 23) - 2

test "a lane is exact up to its clock's last tick, and gives up at the next" {
  // The document arrives 6 ticks before that.
  (page, plan) = page_of(["index,document,{last_count / 8},1,,yes,low,"])
  visitors = List.filled_by(width, k => Visitor {
    kbps: 1,
    round_trip: 0,
    slowdown: Slowdown.units(100 * (k + 1)),
  })

  expect count_given_up(page, plan, visitors[..6]) == 0
  expect count_given_up(page, plan, visitors[6..]) == 10
}

test "a lane is exact or gives up when a wave lands around its clock's last tick" {
  (page, plan) = page_of([
    "index,document,100,1,,yes,,",
    "a,script,100,1,index,yes,,",
    "b,script,300,2,index,no,,{each("no", "yes")}",
    "c,image,100,9,a,{each("no", "yes")},,",
  ])
  visitors = List.filled_by(2 * width, k => Visitor {
    ..steady,
    round_trip: last_count / 3 - 12 + k / 2,
    slowdown: Slowdown.units(100 + k % 2),
  })

  expect 0 < count_given_up(page, plan, visitors) < visitors.size
}

test "a lane is exact up to the last round that it can count, and gives up at the next" {
  // The link deals 2 rounds in a tick.
  bytes = last_count + each(-3..4)
  (page, plan) = page_of(["index,document,1,0,,yes,,", "a,image,{bytes},0,index,yes,low,"])
  expect count_given_up(page, plan, [Visitor { ..steady, kbps: 16 }]) == Int(bytes > last_count)
}

test "a lane is exact up to the fastest link whose bits it can count, and gives up past that" {
  (page, plan) = page_of([
    "index,document,70000001,1,,yes,high,", "a,image,9999999,1,index,yes,,yes",
    "b,font,1048577,1,index,yes,low,",
  ])
  visitors = List.filled_by(width, k => Visitor { ..steady, kbps: (1 << 23) - 10 + k })
  expect count_given_up(page, plan, visitors[..11]) == 0
  expect count_given_up(page, plan, visitors[11..]) == 5
}

test "a lane is exact up to the longest processing that it can work out, and gives up past that" {
  cost = each(1, 3, 127, 4095)
  (page, plan) = page_of(["index,document,100,{cost},,yes,,"])
  most = ((1 << 24) - 1) / cost
  visitors =
    List.filled_by(112, k => Visitor { ..steady, slowdown: Slowdown.units(most - 100 + k) })
  expect count_given_up(page, plan, visitors[..101]) == 0
  expect count_given_up(page, plan, visitors[101..]) == 11
}

test "a lane is exact on the longest page that has a catalog, with every file on the link at once" {
  set_time_limit(120s)
  (small_page, _) = page_of(["index,document,1,0,,yes,,", "a,image,1,0,index,no,,"])
  var files = small_page.files[..1]
    + List.filled_by(16_376, id => File { ..small_page.files[1], bytes: 50_000, is_needed: id < 3 })
  for id in 1..4 { files[id].bytes = 9001 * id }
  plan = List.filled(files.size, Fetch { priority: :high })
  visitors = [30_011, 999_983, 1 << 23].map(kbps => Visitor { ..steady, kbps })
  expect count_given_up(Page { files }, plan, visitors) == 0
  expect Catalog.of(Page { files: files + [files[1]] }) is none
}

// Rounding never reverses an order, so the products between these are right too.
test "an F32 rounds every processing time that fits up to the right tick" {
  (page, _) = page_of(["index,document,1,1,,yes,,"])
  catalog = Catalog.of(page) else panic("the page is an ordinary one")
  pack = Pack { slowdown_percent: [1.0; width], format: proof_only(catalog.format) }
  for ticks in 0..exact_limit.ceil_div(100) {
    expect pack.duration(0, F32(100 * ticks)) == F32(ticks)
    expect pack.duration(0, F32(100 * ticks + 1)) == F32(ticks + 1)
  }
}
