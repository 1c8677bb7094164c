// A page and a plan as a table of events, in which a lane finds all that it needs with one read.
//
// The files that are requested together, which are a wave, always arrive in order of the rounds
// that they take. So a wave is a linked list of events: its landing, which is when its first bytes
// come, and then each file's arrival. A lane only has to keep track of each list's next event.
//
// There's no event for discovery. A file is listed after the one that reveals it, so once both wait
// for the main thread, they're sure to run in that order. It's enough that an early fetch doesn't
// join that queue until all that leads to it has arrived.
import ./page { File, FileId, Page, Plan, Priority, document }

// A link in the low half, and a payload in the high half.
// - The link holds the next event's place in the table, and above that how many rounds later it is.
// - A landing's payload is the bits that its wave adds to each round.
// - An arrival's holds, from the top: the file's own wave and its cost if it uses the main thread,
//   its tail, the two flags below, and its priority counted from 1.
//
// A file's tail is 0 if the page doesn't wait for it. Otherwise it's 1 more than the cost of the
// longest needed decoding that can't begin until this file has arrived or, if it runs, has run.
pub type Event = u64

pub const priority_mask: u32 = 3
pub const comes_twice: u32 = 4  // Two events have this file, and the later one queues it.
pub const has_wave: u32 = 8
const tail_shift = 4

// This ends a list. It also stands for an event that's more rounds away than a link can say.
const no_link = u32.max_value()

// A table starts with an event that does nothing, and then has the landings: the document's, the
// early fetches' and one for each file that uses the main thread. A wave's number is its place.
const nothing: Event = no_link
pub const document_wave: u32 = 1
pub const early_wave: u32 = 2
pub const first_revealed_wave: u32 = 3

inline fn event(link: u32, payload: u32) -> Event { u64(link) | (u64(payload) << 32) }
pub inline fn link_of(event: Event) -> u32 { u32.wrap(event) }
pub inline fn payload_of(event: Event) -> u32 { u32(event >> 32) }

type Shift = Int where 0 <= it < 32

// Fewer would leave room for counts that an F32 can't add exactly, and more too little for a visit.
const min_place_bits = 9
const max_place_bits = 14

pub type PlaceBits = Int where min_place_bits <= it < 32

// Where the fields are, since each is only as wide as the page needs.
pub type Format {
  pub readonly place_bits: PlaceBits,
  pub readonly place_mask: u32,
  pub readonly tail_mask: u32,
  pub readonly cost_mask: u32,
  cost_shift: Shift,
  wave_shift: Shift,
}
  // No two fields overlap.
  claim tail_shift <= @cost_shift <= @wave_shift
  claim @place_mask == (1 << @place_bits) - 1
  claim @tail_mask == (1 << (@cost_shift - tail_shift)) - 1
  claim @cost_mask == (1 << (@wave_shift - @cost_shift)) - 1

pub inline fn Format.wave_in(self, payload: u32) -> u32 { payload >> @wave_shift }
pub inline fn Format.cost_in(self, payload: u32) -> u32 { (payload >> @cost_shift) & @cost_mask }
pub inline fn Format.tail_in(self, payload: u32) -> u32 { (payload >> tail_shift) & @tail_mask }

// One is kept back, so that no payload looks like an empty queue's key.
spec fn Format.wave_limit(self) -> Int { Int(u32.max_value() >> @wave_shift) }

fn Format.payload(self, wave: u32, cost: u32, tail: u32, priority: Priority) -> u32 {
  proved require wave < @wave_limit() and cost <= @cost_mask and tail <= @tail_mask
  claim @wave_in(result) == wave and @cost_in(result) == cost and @tail_in(result) == tail
  claim result & (priority_mask | comes_twice | has_wave) == Int(priority) + 1

  (wave << @wave_shift) | (cost << @cost_shift) | (tail << tail_shift) | u32(Int(priority) + 1)
}

spec fn Format.says(self, link: u32, rounds: Int, place: Int) -> Bool {
  if rounds > no_link >> @place_bits { return link == no_link }
  link >> @place_bits == rounds and link & @place_mask == place
}

fn Format.link(self, rounds: u32, place: u32) -> u32 {
  proved require place < @place_mask
  claim @says(result, rounds, place)

  if rounds > no_link >> @place_bits { no_link } else { (rounds << @place_bits) | place }
}

// One file at one priority.
type Download {
  file: u16,
  priority: Priority,
  wave: u16,  // Unless it's an early fetch.
  link: u32,  // From its wave's landing.
  payload: u32,
}

// What the tables of all a page's plans have in common.
pub type Catalog {
  pub readonly format: Format,
  pub readonly awaited: Size,        // How many files have a tail.
  pub readonly first_arrival: Size,  // The arrivals come after the landings, by FileId.
  files: [File],
  downloads: List<Download>,  // Longest first.
  revealers: List<FileId>,    // By wave, from `first_revealed_wave`.
}
  // A link has room for every place in a table.
  claim @first_arrival == first_revealed_wave + @revealers.size
  claim most_events(@files.size, @revealers.size) <= @format.place_mask
  claim every download in @downloads { download.reads_back(@format, @files, @first_arrival) }

// Its packed fields give its file's place, rounds and cost, and its priority.
spec fn Download.reads_back(self, format: Format, files: [File], first_arrival: Size) -> Bool {
  file = files.get(@file) else return false
  format.says(@link, file.bytes.ceil_div(@priority.weight), first_arrival + @file)
    and format.cost_in(@payload) == (if file.kind.uses_main_thread { file.cost } else { 0 })
    and @payload & priority_mask == Int(@priority) + 1
}

// Returns none for a page that events can't describe. That's one in which a font or an image
// reveals a file, or one whose numbers don't fit. Tests ask for more place bits, to bring the limit
// on a lane's counts down to where short visits reach it.
pub fn Catalog.of(page: Page, least_place_bits: PlaceBits = min_place_bits) -> Catalog? {
  files = page.files[..]
  uses_main_thread = files.map(file => file.kind.uses_main_thread)
  if files.any(file => not uses_main_thread[file.revealed_by else document]) { return none }

  revealers = List.filled_by(files.size, id => FileId(id)).filter(id => uses_main_thread[id])
  first_arrival = first_revealed_wave + revealers.size
  tails = tails_of(files)
  event_bits = bits_for([most_events(files.size, revealers.size)])
  place_bits = max(event_bits, least_place_bits)
  (tail_bits, cost_bits) = (bits_for(tails), bits_for(revealers.map(id => Int(files[id].cost))))
  wave_shift = tail_shift + tail_bits + cost_bits
  if event_bits > max_place_bits or wave_shift + bits_for([first_arrival]) > 32 { return none }

  var catalog = Catalog {
    format: Format {
      place_bits,
      place_mask: (u32(1) << place_bits) - 1,
      tail_mask: (u32(1) << tail_bits) - 1,
      cost_shift: tail_shift + tail_bits,
      cost_mask: (u32(1) << cost_bits) - 1,
      wave_shift,
    },
    awaited: tails.count(tail => tail > 0),
    first_arrival,
    files,
    downloads: [],
    revealers,
  }

  catalog.downloads = catalog.all_downloads(tails)
  catalog
}

fn bits_for(numbers: [Int]) -> Int {
  claim 0 <= result <= 64 and every number in numbers { number < 1 << result }

  u64(numbers.max() else 0).bit_width()
}

fn tails_of(files: [File]) -> List<Int> {
  var tails = files.map(file => Int(file.is_needed))
  for id, file in files {
    if file.is_needed and not file.kind.uses_main_thread and file.revealed_by is some(parent) {
      tails[id] = 1 + file.cost
      tails[parent] = max(tails[parent], tails[id])
    }
  }

  tails
}

fn Catalog.all_downloads(self, tails: [Int]) -> List<Download> {
  proved require @first_arrival <= @format.wave_limit()
  proved require every tail in tails { tail <= @format.tail_mask }
  proved require every file in @files {
    if file.kind.uses_main_thread { file.cost <= @format.cost_mask }
  }

  claim every download in result { download.reads_back(@format, @files, @first_arrival) }

  var waves = List.filled(@files.size, u32(0)), downloads = List<Download>()
  for index, id in @revealers { waves[id] = u32(first_revealed_wave + index) }

  for id, file in @files {
    cost = if file.kind.uses_main_thread { file.cost } else { 0 }
    for priority in Priority.all {
      downloads.push(Download {
        file: u16(id),
        priority,
        wave: u16(if file.revealed_by is some(parent) { waves[parent] } else { document_wave }),
        link: @format.link(u32(priority.rounds_for(file.bytes)), u32(@first_arrival + id)),
        payload: @format.payload(waves[id], u32(cost), u32(tails[id]), priority),
      })
    }
  }

  downloads.sort_by_int(download => -Int(download.link))
  downloads
}

// The tables of one or more plans, end to end.
pub type Tables {
  pub readonly events: List<Event> = [],
  pub readonly has_twins: Bool = false,  // Whether any file `comes_twice`.
}

// Makes room at once, since a list that grows to this size leaves as much again behind it.
pub fn Tables.new(catalog: Catalog, plans: Size) -> Tables {
  var tables = Tables {}
  tables.events.reserve(plans * most_events(catalog.files.size, catalog.revealers.size))
  tables
}

// A file that uses the main thread has a landing, and up to two events to queue it.
fn most_events(files: Size, revealers: Size) -> Int { first_revealed_wave + files + 3 * revealers }

// Adds a plan's table, and returns where it starts.
pub fn Tables.add(edit self, catalog: Catalog, plan: Plan) -> u32 {
  require plan.size == catalog.files.size

  // A link has room for each of its places.
  claim @events.size - result <= catalog.format.place_mask

  start = @events.size
  @events.grow_by(catalog.first_arrival + plan.size, nothing)
  catalog.link_arrivals(plan, edit @events[start..])
  for index, id in catalog.revealers {
    invariant @events.size - start <= catalog.first_arrival + plan.size + 2 * index

    if @events[start + first_revealed_wave + index] != nothing {
      @events[start + catalog.first_arrival + id] |= event(0, has_wave)
    }

    if is_early(plan, id) { @delay_until_revealed(start, catalog, plan, id) }
  }

  u32(start)
}

fn is_early(plan: Plan, id: FileId) -> Bool { plan[id].is_early and id != document }

inline fn Download.wave_under(self, plan: Plan) -> u32 {
  if is_early(plan, @file) { early_wave } else { @wave }
}

// Returns the wave that each file is requested with.
pub fn Catalog.waves(self, plan: Plan) -> List<u32> {
  var waves = List.filled(plan.size, u32(0))
  for download in @downloads { waves[download.file] = download.wave_under(plan) }
  waves
}

// Puts each file at the head of its wave's list, so that the lists end up shortest first.
fn Catalog.link_arrivals(self, plan: Plan, edit table: [Event]) {
  for download in @downloads {
    if plan[download.file].priority != download.priority { continue }
    wave = download.wave_under(plan)
    (next, bits) = (link_of(table[wave]), payload_of(table[wave]))
    link = if next == no_link { no_link } else { next - (download.link & ~@format.place_mask) }
    table[@first_arrival + download.file] = event(link, download.payload)
    table[wave] = event(download.link, bits + u32(8 * download.priority.weight))
  }
}

// Of an early fetch and the early fetches just above it, it's known which arrives last. The file
// above those arrives after everything that leads to it, but may come before or after that one.
fn Tables.delay_until_revealed(edit self, start: Size, catalog: Catalog, plan: Plan, id: FileId) {
  claim @events.size <= old @events.size + 2

  var last = id, last_rounds = 0, above = id
  while is_early(plan, above) {
    rounds = plan[above].priority.rounds_for(catalog.files[above].bytes)
    if rounds > last_rounds { (last, last_rounds) = (above, rounds) }
    above = catalog.files[above].revealed_by else panic("only the document isn't revealed")
  }

  // Nothing runs before the document, so there's no need to wait for that.
  arrivals = start + catalog.first_arrival
  var job = payload_of(@events[arrivals + id]) & ~priority_mask
  if above != document {
    @has_twins = true
    job |= comes_twice
    @events[arrivals + id] |= event(0, comes_twice)
    @insert_after(start, arrivals + above, job)
  }

  if last != id {
    @insert_after(start, arrivals + last, job)
    @events[arrivals + id] &= event(no_link, priority_mask)
  }
}

// Adds an event in the same round as another.
fn Tables.insert_after(edit self, start: Size, at: Size, payload: u32) {
  before = @events[at]
  @events[at] = event(u32(@events.size - start), payload_of(before))
  @events.push(event(link_of(before), payload))
}
