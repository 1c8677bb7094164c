// What a step may not do, however much it would gain.
import ./change { Change, Hint }
import ./page { Freedom, Page, Plan }

pub data Limits {
  may_change: List<Freedom>,  // By FileId.
}

pub fn Limits.new(page: Page) -> Limits {
  Limits { may_change: page.files.map(file => file.may_change) }
}

// Says that the limits let one plan follow the other.
pub spec fn Limits.are_kept(self, before: Plan, after: Plan) -> Bool {
  before.size == after.size == @may_change.size and every id in 0..after.size {
    (after[id].priority == before[id].priority or @may_change[id] is :both | :priority)
      and (after[id].is_early == before[id].is_early or @may_change[id] is :both | :early)
  }
}

pub fn Limits.allow(self, before: Plan, after: Plan) -> Bool {
  require before.size == after.size == @may_change.size
  claim result == @are_kept(before, after)

  for id, freedom in @may_change {
    if after[id].priority != before[id].priority and not freedom.of_priority { return false }
    if after[id].is_early != before[id].is_early and not freedom.of_timing { return false }
  }

  true
}

// Leaves out of each change the files that may not take all that it names.
pub fn Limits.narrow(self, take changes: List<Change>) -> List<Change> {
  for edit change in changes {
    hint = change.hint
    change.files.retain(id => may_take(@may_change[id], hint))
  }

  changes.retain(change => not change.files.is_empty())
  changes
}

fn may_take(freedom: Freedom, hint: Hint) -> Bool {
  (hint.priority is none or freedom.of_priority) and (hint.is_early is none or freedom.of_timing)
}
