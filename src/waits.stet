// The chain of waits that decided when one visit became usable.
import ./page { FileId, Page, document }
import ./referee { Confirmed }
import ./timeline { Timeline, last_needed }
import ./units { Tick }

pub type Cause = round_trip | download | queue | processing

pub data Wait { file: FileId, cause: Cause, from: Tick, to: Tick }

pub fn Wait.ticks(self) -> Int { @to - @from }

// Returns the waits in order. Each begins where the one before it ends, from the start of the visit
// until the page is usable.
pub fn chain(visit: Confirmed) -> List<Wait> {
  page = visit.page
  timeline = visit.timeline
  var waits = List<Wait>(), next: FileId? = last_needed(page, timeline)
  while next is some(file) {
    timing = timeline[file]
    waits.push(Wait { file, cause: :processing, from: timing.started, to: timing.done })
    waits.push(Wait { file, cause: :queue, from: timing.ready(), to: timing.started })
    next = page.files[file].revealed_by

    // An early fetch that had arrived by the time it was discovered held nothing up.
    if timing.arrived <= timing.discovered { continue }
    waits.push(Wait { file, cause: :download, from: timing.first_byte, to: timing.arrived })
    waits.push(Wait { file, cause: :round_trip, from: timing.requested, to: timing.first_byte })

    // One that hadn't was waiting for the document's first byte, and not for what revealed it.
    if timing.requested < timing.discovered {
      waits.push(Wait { file: document, cause: :round_trip, from: 0, to: timing.requested })
      break
    }
  }

  waits.retain(wait => wait.from != wait.to)
  waits.reverse()
  waits
}

// Returns the files that shared the link, or held the main thread, during a wait. The one that did
// so for longest comes first.
pub fn rivals(page: Page, timeline: Timeline, wait: Wait) -> List<FileId> {
  overlaps = List.filled_by(timeline.size, id => {
    timing = timeline[id]
    match wait.cause {
      :download => wait.overlap(timing.first_byte, timing.arrived)
      :queue if page.files[id].kind.uses_main_thread => wait.overlap(timing.started, timing.done)
      :queue | :round_trip | :processing => 0
    }
  })

  ids = List.filled_by(timeline.size, id => FileId(id))
  ids.filter(id => id != wait.file and overlaps[id] > 0).sorted_by(id => -overlaps[id])
}

fn Wait.overlap(self, from: Tick, to: Tick) -> Int { min(@to, to) - max(@from, from) }
