// What has to be true of any visit, checked from its timeline alone and not by simulating it again.
import ./audience { Visitor }
import ./lanes
import ./page { Page, Plan }
import ./referee
import ./timeline { Timeline, usable_at }
import ./units { LoadTime }

// Returns the plain version's times, even for visits that are too long to step through.
pub fn confirmed_times(page: Page, plan: Plan, visitors: [Visitor]) -> List<LoadTime> {
  lanes.map_timelines(page, plan, visitors, (at, timeline) => {
    time = usable_at(page, timeline)
    expect referee.confirm(page, plan, visitors[at], timeline, time) is not none
    time
  })
}

pub fn check_visit(page: Page, plan: Plan, visitor: Visitor, timeline: Timeline) {
  check_order(page, plan, visitor, timeline)
  check_bandwidth(page, visitor, timeline)
  check_main_thread(page, timeline)
}

fn check_order(page: Page, plan: Plan, visitor: Visitor, timeline: Timeline) {
  for id, file in page.files {
    timing = timeline[id]
    revealed = if file.revealed_by is some(parent) { timeline[parent].done } else { 0 }
    expect timing.discovered == revealed
    expect timing.requested == if plan[id].is_early { timeline[0].first_byte } else { revealed }
    expect timing.first_byte == timing.requested + visitor.round_trip
    expect timing.arrived > timing.first_byte
    expect timing.started >= max(timing.arrived, revealed)
    expect (timing.done - timing.started) * 100 >= file.cost * visitor.slowdown.units
  }
}

// No stretch of time holds more whole downloads than the link could carry in it, give or take the
// part of a round that's carried into it.
fn check_bandwidth(page: Page, visitor: Visitor, timeline: Timeline) {
  for from in timeline {
    is_busy = timeline.any(other => other.first_byte < from.first_byte <= other.arrived)
    carried_bytes = if is_busy { 16 * timeline.size } else { 0 }
    for to in timeline {
      if to.arrived <= from.first_byte { continue }
      var bytes = 0
      for id, timing in timeline {
        if timing.first_byte >= from.first_byte and timing.arrived <= to.arrived {
          bytes += page.files[id].bytes
        }
      }

      expect 8 * (bytes - carried_bytes) <= (to.arrived - from.first_byte) * visitor.kbps
    }
  }
}

fn check_main_thread(page: Page, timeline: Timeline) {
  for a in 0..timeline.size {
    for b in 0..a {
      if page.files[a].kind.uses_main_thread and page.files[b].kind.uses_main_thread {
        expect timeline[a].done <= timeline[b].started or timeline[b].done <= timeline[a].started
      }
    }
  }
}
