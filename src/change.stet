// The changes to a plan that the search tries.
import ./page { Fetch, FileId, Page, Plan, Priority }

// A field that is none leaves that part of a fetch as it is.
pub data Hint { is_early: Bool? = none, priority: Priority? = none }

pub data Change {
  files: List<FileId>,
  hint: Hint,
  in_place_of: FileId? = none,  // In a swap, the file that stops being early.
}

fn Hint.applied_to(self, fetch: Fetch) -> Fetch {
  Fetch { priority: @priority else fetch.priority, is_early: @is_early else fetch.is_early }
}

// Says that the change's files get what its hint names, that a swap's other file stops being early,
// and that nothing else differs.
pub spec fn Change.turns(self, before: Plan, after: Plan) -> Bool {
  before.size == after.size and every id in 0..after.size {
    hint = if @files.has(id) { @hint } else { Hint {} }
    after[id].priority == (hint.priority else before[id].priority)
      and after[id].is_early == (hint.is_early else (before[id].is_early and @in_place_of != id))
  }
}

pub fn Change.applied_to(self, take plan: Plan) -> Plan {
  claim @turns(old plan, result)

  if @in_place_of is some(id) { plan[id].is_early = false }
  for id in @files { plan[id] = @hint.applied_to(plan[id]) }
  plan
}

// Returns a change for each file that differs, in the page's order.
pub fn between(before: Plan, after: Plan) -> List<Change> {
  require before.size == after.size
  claim every change in result { change.is_difference(before, after) }
  claim every id in 0..after.size {
    before[id] == after[id] or any change in result { change.files.has(id) }
  }

  claim every i in 1..result.size { result[i - 1].files[0] < result[i].files[0] }

  var changes = List<Change>()
  for id, fetch in after {
    if fetch == before[id] { continue }
    hint = Hint {
      is_early: if fetch.is_early == before[id].is_early { none } else { fetch.is_early },
      priority: if fetch.priority == before[id].priority { none } else { fetch.priority },
    }

    changes.push(Change { files: [id], hint })
  }

  changes
}

// Says that the change is to one file, and names all that differs about it, and nothing else.
spec fn Change.is_difference(self, before: Plan, after: Plan) -> Bool {
  [id] = @files else return false
  (some(was), some(now)) = (before.get(id), after.get(id)) else return false
  was != now
    and @in_place_of is none
    and @hint.applied_to(was) == now
    and @hint.is_early != was.is_early
    and @hint.priority != was.priority
}

// Returns every way to fetch one file differently. The document has no hint to change.
pub fn of_one_file(plan: Plan) -> List<Change> {
  var changes = List<Change>()
  for id in 1..plan.size { changes.append(of_files(plan, [id])) }
  changes
}

// Pairs each of these changes that only stops an early fetch with each that starts one.
pub fn swaps_among(singles: [Change]) -> List<Change> {
  stopped = singles.filter(change => change.hint == Hint { is_early: false })
  started = singles.filter(change => change.hint.is_early == true)
  stopped.flat_map(stop => started.map(start => Change { ..start, in_place_of: stop.files[0] }))
}

// Drops each change to an empty image or font that an earlier change makes to one just like it,
// since they'd tie. Such changes seldom make any visit slower, so each would be tried on all the
// slow ones.
pub fn drop_repeats(page: Page, plan: Plan, edit changes: List<Change>) {
  revealers = Set.of(page.files.filter_map(file => file.revealed_by))
  var seen = Set<(FileId?, Int?, Fetch, Hint, FileId?)>()
  changes.retain(change => {
    [id] = change.files else return true
    file = page.files[id]

    // A file's row decides its turn on the main thread.
    if file.bytes > 0 or file.kind.uses_main_thread or revealers.has(id) { return true }
    awaited_cost: Int? = if file.is_needed { file.cost } else { none }
    seen.add((file.revealed_by, awaited_cost, plan[id], change.hint, change.in_place_of))
  })
}

// When the page waits for several files at once, speeding up just one gains nothing. So these
// change together the files that one file reveals, or those of the whole page, with the needed ones
// apart from the rest.
pub fn of_groups(page: Page, plan: Plan) -> List<Change> {
  var groups = Map<(FileId?, Bool), List<FileId>>()
  for id in 1..plan.size {
    file = page.files[id]
    groups.get_or_insert((file.revealed_by, file.is_needed), []).push(id)
    groups.get_or_insert((none, file.is_needed), []).push(id)
  }

  distinct_groups = Set.of(groups.values().filter(files => files.size > 1))
  distinct_groups.keys().flat_map(files => of_files(plan, files))
}

// Changes that set one thing come before those that set two.
fn of_files(plan: Plan, files: [FileId]) -> List<Change> {
  timings = [true, false].filter(is_early => files.any(id => plan[id].is_early != is_early))
  priorities = Priority.all.filter(priority => files.any(id => plan[id].priority != priority))
  var hints = timings.map(is_early => Hint { is_early })
  for priority in priorities { hints.push(Hint { priority }) }
  for is_early in timings {
    for priority in priorities { hints.push(Hint { is_early, priority }) }
  }

  hints.map(hint => Change {
    files: files.filter(id => hint.applied_to(plan[id]) != plan[id]),
    hint,
  })
}
