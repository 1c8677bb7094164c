// The chain of waits that decided when one visit became usable.
import ./page { FileId, Page, document }
import ./referee { Confirmed }
import ./timeline { Timeline, Timing, last_needed }
import ./units { Tick }
import ./model

pub type Cause = round_trip | download | queue | processing

pub data Wait { file: FileId, cause: Cause, from: Tick, to: Tick }

pub fn Wait.ticks(self) -> Int { @to - @from }

// Returns the waits in order.
pub fn chain(visit: Confirmed) -> List<Wait> {
  // Each begins where the one before it ends, from the start of the visit until the page is usable.
  claim result.size > 0 and result[0].from == 0 and result[result.size - 1].to == visit.time
  claim every at in 1..result.size { result[at].from == result[at - 1].to }
  claim every wait in result { wait.from < wait.to }

  // No tick is left out, or counted twice.
  claim every tick in 0..Int(visit.time) { times_counted(result, tick) == 1 }
  claim result.sum(wait => wait.to - wait.from) == visit.time

  // Nothing is blamed on the wrong file or the wrong cause.
  claim every wait in result { wait.happened_in(visit.timeline) }

  timeline = visit.timeline
  var waits = List<Wait>(), next: FileId? = last_needed(visit.page, timeline)
  while next is some(file) {
    invariant leads_back(waits, visit.time, if next is some(id) { timeline[id].done } else { 0 })

    timing = timeline[file]
    add(edit waits, Wait { file, cause: :processing, from: timing.started, to: timing.done })
    add(edit waits, Wait { file, cause: :queue, from: timing.ready(), to: timing.started })
    next = visit.page.files[file].revealed_by

    // An early fetch that had arrived by the time it was discovered held nothing up.
    if timing.arrived <= timing.discovered { continue }
    add(edit waits, Wait { file, cause: :download, from: timing.first_byte, to: timing.arrived })
    add(edit waits, Wait {
      file,
      cause: :round_trip,
      from: timing.requested,
      to: timing.first_byte,
    })

    // One that hadn't was waiting for the document's first byte, and not for what revealed it.
    if timing.requested < timing.discovered {
      add(edit waits, Wait { file: document, cause: :round_trip, from: 0, to: timing.requested })
      break
    }

    // An early fetch always goes out before it's discovered, so this file isn't one.
    proof model.hints_come_first(visit.page, visit.plan, visit.visitor, timeline, file)
  }

  waits.reverse()
  waits
}

// The wait lasts just as long as its file is in the stage that it names.
spec fn Wait.happened_in(self, timeline: [Timing]) -> Bool {
  timing = timeline.get(@file) else return false
  (@from, @to) == match @cause {
    :round_trip => (timing.requested, timing.first_byte)
    :download => (timing.first_byte, timing.arrived)
    :queue => (max(timing.arrived, timing.discovered), timing.started)
    :processing => (timing.started, timing.done)
  }
}

spec fn times_counted(waits: [Wait], tick: Int) -> Int {
  waits.count(wait => wait.from <= tick < wait.to)
}

// The waits go backward from `end` to `start`, with no gap or overlap.
spec fn leads_back(waits: [Wait], end: Int, start: Int) -> Bool {
  if waits.size == 0 { return start == end }
  start < end
    and waits[0].to == end
    and waits[waits.size - 1].from == start
    and (every at in 1..waits.size { waits[at].to == waits[at - 1].from })
    and (every wait in waits { wait.from < wait.to })
    and waits.sum(wait => wait.to - wait.from) == end - start
    and every tick: Tick { times_counted(waits, tick) == Int(start <= tick < end) }
}

fn add(edit waits: List<Wait>, wait: Wait) {
  proved require wait.from <= wait.to
  claim every end: Tick {
    if leads_back(old waits, end, wait.to) { leads_back(waits, end, wait.from) }
  }

  if wait.from != wait.to { waits.push(wait) }
}

// Returns the files that shared the link, or held the main thread, during a wait. The one that did
// so for longest comes first.
pub fn rivals(page: Page, timeline: Timeline, wait: Wait) -> List<FileId> {
  overlaps = List.filled_by(timeline.size, id => {
    timing = timeline[id]
    match wait.cause {
      :download => wait.overlap(timing.first_byte, timing.arrived)
      :queue if page.files[id].kind.uses_main_thread => wait.overlap(timing.started, timing.done)
      :queue | :round_trip | :processing => 0
    }
  })

  ids = List.filled_by(timeline.size, id => FileId(id))
  ids.filter(id => id != wait.file and overlaps[id] > 0).sorted_by(id => -overlaps[id])
}

fn Wait.overlap(self, from: Tick, to: Tick) -> Int { min(@to, to) - max(@from, from) }
