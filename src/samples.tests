// Pages, visitors and studies for the other tests.
import random
import ./audience { Slowdown, Visitor }
import ./lanes
import ./limits { FetchCount }
import ./page { Fetch, File, Freedom, Kind, Page, Plan, Priority, early_count }
import ./page_csv
import ./search { Study }
import ./units { max_amount }

// Reads rows that have every column.
pub fn page_of(rows: [Str]) -> (Page, Plan) {
  page_csv.parse("file,kind,bytes,cost_ms,revealed_by,needed,priority,early\n" + rows.join("\n"))
}

// Gets 100 bytes in each tick.
pub const steady = Visitor { kbps: 800, round_trip: 10, slowdown: 1 }

// Favors 0 and round numbers, so that events often fall on the same tick.
fn any_amount(edit rng: random.Rng, most: Int) -> Int {
  if rng.chance(0.5) { rng.below(3) * most / 2 } else { rng.between(0, most) }
}

pub fn any_page(edit rng: random.Rng, size: Size) -> (Page, Plan) {
  var files = List<File>()
  for id in 0..size {
    parent = if id == 0 { none } else { Size.of(rng.below(id)) }
    files.push(File {
      name: "f{id}",
      kind: if id == 0 { :document } else { Kind.all[rng.below(Kind.all.size)] },
      bytes: any_amount(edit rng, 200),
      cost: any_amount(edit rng, 8),
      revealed_by: parent,
      is_needed: if parent is some(above) {
        files[above].is_needed and rng.chance(0.7)
      } else {
        true
      },
      is_marked_needed: false,
    })

    files[id].is_marked_needed = files[id].is_needed
  }

  (Page { files }, any_plan(edit rng, size, 0.25))
}

pub fn any_plan(edit rng: random.Rng, size: Size, early_share: F64) -> Plan {
  List.filled_by(size, id => Fetch {
    priority: Priority.all[rng.below(Priority.all.size)],
    is_early: id > 0 and rng.chance(early_share),
  })
}

// Only files that use the main thread reveal others. In half of these pages, none is empty.
pub fn any_ordinary_page(edit rng: random.Rng, size: Size) -> (Page, Plan) {
  (page, plan) = any_page(edit rng, size)
  most_cost = [0, 1, 8][rng.below(3)]  // This decides how an event's bits are laid out.
  least_bytes = rng.below(2)
  var files = page.files.map(file => File {
    ..file,
    bytes: max(file.bytes, least_bytes),
    cost: min(file.cost, most_cost),
  })

  for file in page.files {
    if file.revealed_by is some(parent) and not files[parent].kind.uses_main_thread {
      files[parent].kind = :script
    }
  }

  (Page { files }, plan)
}

// Few of `any_page`'s are ordinary, and half of these are.
pub fn any_kind_of_page(edit rng: random.Rng, size: Size) -> (Page, Plan) {
  if rng.chance(0.5) { any_page(edit rng, size) } else { any_ordinary_page(edit rng, size) }
}

// Half of these pages limit what may change about their files.
fn maybe_restricted(edit rng: random.Rng, page: Page) -> Page {
  if rng.chance(0.5) { return page }
  Page { files: page.files.map(file => File { ..file, may_change: Freedom.all[rng.below(4)] }) }
}

// Their links range from several ticks for one round to a whole page in one tick.
pub fn any_visitors(edit rng: random.Rng, count: Size) -> List<Visitor> {
  List.filled_by(count, _ => Visitor {
    kbps: 20 + any_amount(edit rng, [40, 600, 20_000][rng.below(3)]),
    round_trip: any_amount(edit rng, 12),
    slowdown: Slowdown.units(50 + any_amount(edit rng, 300)),
  })
}

// Returns a study with no --max-early or --trim, and today's plan. `files` and `visitors` are the
// fewest and the most.
pub fn any_study(
  edit rng: random.Rng,
  files: (Int, Int),
  visitors: (Int, Int),
  early_share: F64 = 0.25,
  may_restrict: Bool = false,
) -> (Study, Plan) {
  (size, count) = (rng.between(files.0, files.1), rng.between(visitors.0, visitors.1))
  var page = any_kind_of_page(edit rng, size).0
  if may_restrict { page = maybe_restricted(edit rng, page) }
  study = Study { page, visitors: any_visitors(edit rng, count), min_gain: 1 }
  (study, any_plan(edit rng, size, early_share))
}

// Half are none, and the rest are near today's count.
pub fn any_max_early(edit rng: random.Rng, today: Plan) -> FetchCount? {
  if rng.chance(0.5) { none } else { max(early_count(today) + rng.between(-1, 2), 0) }
}

// Every number of bits is as likely, and powers of two and their neighbors are favored.
pub fn any_magnitude(edit rng: random.Rng, most: Int) -> Int {
  power = 1 << rng.below(u64(most).bit_width())
  number = if rng.chance(0.3) { power + rng.between(-2, 2) } else { power + rng.below(power) }
  number.clamp(1, most)
}

// Gives a page's files sizes and costs of any magnitude. Those that are 0 stay so.
pub fn scaled_up(edit rng: random.Rng, page: Page) -> Page {
  most_bytes = any_magnitude(edit rng, max_amount / page.files.size)
  most_cost = any_magnitude(edit rng, 100_000)
  var files = copy page.files
  for edit file in files {
    if file.bytes > 0 { file.bytes = any_magnitude(edit rng, most_bytes) }
    if file.cost > 0 { file.cost = any_magnitude(edit rng, most_cost) }
  }

  Page { files }
}

// Draws from all the visitors that the command accepts for this page.
pub fn visitors_of_any_magnitude(edit rng: random.Rng, page: Page, count: Size) -> List<Visitor> {
  var visitors = List<Visitor>()
  while visitors.size < count {
    visitor = Visitor {
      kbps: any_magnitude(edit rng, max_amount),
      round_trip: any_magnitude(edit rng, max_amount) - 1,
      slowdown: Slowdown.units(any_magnitude(edit rng, 100_000_000)),
    }

    if lanes.can_load(page, visitor) { visitors.push(visitor) }
  }

  visitors
}
