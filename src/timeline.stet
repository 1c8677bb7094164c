// What happened to each file in one visit.
import ./model
import ./page { FileId, Page }
import ./units { LoadTime, Tick }

pub data Timing {
  discovered: Tick,
  requested: Tick,
  first_byte: Tick,
  arrived: Tick,
  started: Tick,  // When its processing began.
  done: Tick,
}

// When nothing but a busy main thread could keep it from starting.
pub fn Timing.ready(self) -> Tick { max(@arrived, @discovered) }

// Each file's timing, by FileId.
pub type Timeline = List<Timing>

// Returns the needed file that's done last, or the first listed of several.
pub fn last_needed(page: Page, timeline: Timeline) -> FileId {
  require timeline.size == page.files.size
  claim result < timeline.size and page.files[result].is_needed
  claim model.is_usable_at(page, timeline, timeline[result].done)

  var last: FileId = 0
  for id, file in page.files {
    if file.is_needed and timeline[id].done > timeline[last].done { last = id }
  }

  last
}

pub fn usable_at(page: Page, timeline: Timeline) -> LoadTime {
  claim model.is_usable_at(page, timeline, result)

  LoadTime(timeline[last_needed(page, timeline)].done)
}
