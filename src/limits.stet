// What a step may not do, however much it would gain.
import ./change { Change, Hint }
import ./page { Freedom, Page, Plan, early_count }

pub type FetchCount = Int where it >= 0

pub data Limits {
  may_change: List<Freedom>,  // By FileId.
  max_early: FetchCount? = none,
}

pub fn Limits.new(page: Page, max_early: FetchCount?) -> Limits {
  Limits { may_change: page.files.map(file => file.may_change), max_early }
}

// Says that the limits let one plan follow the other.
pub spec fn Limits.are_kept(self, before: Plan, after: Plan) -> Bool {
  @keep_fixed_parts(before, after) and @keep_early_count(before, after)
}

spec fn Limits.keep_fixed_parts(self, before: Plan, after: Plan) -> Bool {
  before.size == after.size == @may_change.size and every id in 0..after.size {
    (after[id].priority == before[id].priority or @may_change[id] is :both | :priority)
      and (after[id].is_early == before[id].is_early or @may_change[id] is :both | :early)
  }
}

// A plan may stay over the limit, so long as no file becomes early.
spec fn Limits.keep_early_count(self, before: Plan, after: Plan) -> Bool {
  most = @max_early else return true
  after.count(fetch => fetch.is_early) <= most
    or (before.size == after.size and every id in 0..after.size {
      if after[id].is_early { before[id].is_early }
    })
}

pub proof fn hold_over_two_steps(limits: Limits, first: Plan, second: Plan, third: Plan) {
  require limits.are_kept(first, second), limits.are_kept(second, third)
  claim limits.are_kept(first, third)
}

// A page that's within the limit stays within it, and one that's over it gets no further over.
pub proof fn cap_early_fetches(limits: Limits, before: Plan, after: Plan, most: FetchCount) {
  require limits.are_kept(before, after), limits.max_early == most
  claim early_count(after) <= max(most, early_count(before))
}

pub fn Limits.allow(self, before: Plan, after: Plan) -> Bool {
  require before.size == after.size == @may_change.size
  claim result == @are_kept(before, after)

  is_over = @max_early is some(most) and early_count(after) > most
  for id, freedom in @may_change {
    if after[id].priority != before[id].priority and not freedom.of_priority { return false }
    if after[id].is_early != before[id].is_early and not freedom.of_timing { return false }
    if after[id].is_early and not before[id].is_early and is_over { return false }
  }

  true
}

// Leaves out of each change the files that may not take all that it names. Then drops
// each change that would make too many files early.
pub fn Limits.narrow(self, plan: Plan, take changes: List<Change>) -> List<Change> {
  for edit change in changes {
    hint = change.hint
    change.files.retain(id => may_take(@may_change[id], hint))
  }

  changes.retain(change => not change.files.is_empty())
  if @max_early is some(most) {
    room = most - early_count(plan)
    changes.retain(change => {
      added = change.files.count(id => not plan[id].is_early)
      change.hint.is_early != true or added == 0 or added <= room
    })
  }

  changes
}

// Returns every swap that's allowed, by the stopped file's row and then the other's. There are none
// unless the plan is just at the limit.
pub fn Limits.swaps(self, plan: Plan) -> List<Change> {
  if @max_early != early_count(plan) { return [] }
  singles = change.of_one_file(plan).filter(one => may_take(@may_change[one.files[0]], one.hint))
  change.swaps_among(singles)
}

fn may_take(freedom: Freedom, hint: Hint) -> Bool {
  (hint.priority is none or freedom.of_priority) and (hint.is_early is none or freedom.of_timing)
}
