// Finds when a page is usable, by packs.stet where that can tell, and otherwise by lanes.stet.
import masks
import ./audience { Visitor }
import ./events { Catalog, Tables }
import ./lanes
import ./packs { Visit, batch_size }
import ./page { Page, Plan }
import ./units { LoadTime }

// A visitor's position in the loader's list.
pub type VisitId = u32

pub type Loader {
  pub readonly page: read Page,
  pub readonly visitors: [Visitor],
  catalog: Catalog?,
  by_likeness: List<VisitId>,
}
  claim @visitors.size <= 1 << 32
  claim every visit in 0..@visitors.size { @by_likeness.has(VisitId(visit)) }

// Each visitor has to pass `lanes.can_load`.
pub fn Loader.new(page: Page, visitors: [Visitor]) -> Loader {
  require visitors.size <= 1 << 32

  // How much a link delivers while a script runs decides the order of a visit's events.
  var by_likeness = List.filled_by(visitors.size, visit => VisitId(visit))
  by_likeness.sort_by_int(visit => -visitors[visit].kbps * visitors[visit].slowdown.units)
  Loader { page, visitors, catalog: Catalog.of(page), by_likeness }
}

// Visits that go alike come together, so that lanes spend less time waiting for each other.
pub inline fn Loader.visits_where(self, test: fn(VisitId) -> Bool) -> List<VisitId> {
  var visits = List.filled(@visitors.size, VisitId(0)), found = 0
  for visit in @by_likeness {
    visits[found] = visit
    found += Int(test(visit))
  }

  visits.truncate(found)
  visits
}

// Returns the time of each of these visits, using all cores.
pub fn Loader.times(self, plan: Plan, visits: [VisitId]) -> List<LoadTime> {
  claim result.size == visits.size

  var times = List.filled(visits.size, LoadTime(0))
  times.parallel_chunks(batch_size, (first, edit batch) => {
    batch.copy_from(@times_of([Run { plan, visits: visits[first..first + batch.size] }]))
  })

  times
}

// Every real visit takes at least a tick.
pub const not_loaded: LoadTime = 0

// Says that `Loader.times` gives this time for this visit and this plan, in some batch.
pub spec fn Loader.gives(self, plan: Plan, visit: Int, time: LoadTime) -> Bool {
  any visits: List<VisitId> {
    @times(plan, visits) returns _
      and any at in 0..visits.size { visits[at] == visit and @times(plan, visits).get(at) == time }
  }
}

pub spec fn Loader.gives_some(self, plan: Plan, times: [LoadTime]) -> Bool {
  times.size == @visitors.size
    and every visit, time in times { time == not_loaded or @gives(plan, visit, time) }
}

pub spec fn Loader.gives_all(self, plan: Plan, times: [LoadTime]) -> Bool {
  times.size == @visitors.size and every visit, time in times { @gives(plan, visit, time) }
}

// Loads each visit that has no time yet.
pub fn Loader.complete(self, plan: Plan, take times: List<LoadTime>) -> List<LoadTime> {
  proved require @gives_some(plan, times)
  claim @gives_all(plan, result)

  missing = @by_likeness.filter(visit => times[visit] == not_loaded)
  for at, time in @times(plan, missing) {
    invariant every visit in 0..times.size {
      missing[at..].has(VisitId(visit)) or @gives(plan, visit, times[visit])
    }

    times[missing[at]] = time
  }

  times
}

// Returns everyone's time, in the visitors' order.
pub fn Loader.all_times(self, plan: Plan) -> List<LoadTime> {
  claim @gives_all(plan, result)

  @complete(plan, List.filled(@visitors.size, not_loaded))
}

pub data Run { plan: read Plan, visits: [VisitId] }

// Returns the times of each run in turn. Together they should have about `batch_size` visits.
pub fn Loader.times_of(self, runs: [Run]) -> List<LoadTime> {
  found = @quick_times(runs)
  var times = List<LoadTime>()
  for run in runs {
    first = times.size
    var left_over = List<Size>()
    for at in 0..run.visits.size {
      if found[first + at] is none { left_over.push(at) }
      times.push(found[first + at] else 0)
    }

    if left_over.is_empty() { continue }
    visitors = left_over.map(at => @visitors[run.visits[at]])
    for index, time in lanes.usable_times(@page, run.plan, visitors) {
      times[first + left_over[index]] = time
    }
  }

  times
}

fn Loader.quick_times(self, runs: [Run]) -> List<LoadTime?> {
  catalog = @catalog else return List.filled(runs.sum(run => run.visits.size), none)
  var tables = Tables(catalog, runs.size), visits = List<Visit>()
  for run in runs {
    table = tables.add(catalog, run.plan)
    for visit in run.visits { visits.push(Visit { visitor: @visitors[visit], table }) }
  }

  packs.usable_times(catalog, tables, visits)
}

// Returns a mask for each file, of the visits whose time its priority could change. In the others,
// all that's needed has started before the file's first byte.
pub fn Loader.exposure(self, plan: Plan, visits: [VisitId]) -> List<u64> {
  require visits.size <= batch_size

  everyone = masks.bitmask_x64(at => at < visits.size)
  catalog = @catalog else return List.filled(plan.size, everyone)
  var tables = Tables(catalog, 1)
  table = tables.add(catalog, plan)
  landed =
    packs.landings(catalog, tables, visits.map(visit => Visit { visitor: @visitors[visit], table }))
  catalog.waves(plan).map(wave => landed[wave])
}
