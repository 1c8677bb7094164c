// The slowest tenth of visits, and the rule that protects it. A list of times has one for each
// visitor, always in the same order.
import sorted/numbers
import ./units { LoadTime, Tick }

// A time is in the slowest tenth if fewer than a tenth of the visits took longer. So visits that
// tie are all in it or all out of it.
pub spec fn is_slow(times: [LoadTime], time: LoadTime) -> Bool {
  10 * longer(times, time) < times.size
}

pub spec fn longer(times: [LoadTime], time: LoadTime) -> Int { times.count(other => other > time) }

// Says whether a change leaves every visit in the slowest tenth at least as fast as it was.
pub fn is_spared(before: [LoadTime], after: [LoadTime]) -> Bool {
  require before.size == after.size
  claim result == every visit in 0..after.size {
    if is_slow(after, after[visit]) { after[visit] <= before[visit] }
  }

  // Nor does it hurt anyone who was in the slowest tenth before the change.
  claim if result {
    every visit in 0..before.size {
      if is_slow(before, before[visit]) { after[visit] <= before[visit] }
    }
  }

  worst = slowest_delayed(before, after) else return true

  // Each visit that ends after `worst` wasn't delayed, so it was already slower than all that were.
  prove every visit in 0..after.size {
    if after[visit] > before[visit] { longer(after, after[worst]) <= longer(before, before[visit]) }
  }

  10 * after.count(other => other > after[worst]) >= after.size
}

// Of the visits that a change delays, returns the one that ends last.
fn slowest_delayed(before: [LoadTime], after: [LoadTime]) -> Size? {
  require before.size == after.size
  claim if result is some(worst) { worst < after.size and after[worst] > before[worst] }
  claim every visit in 0..after.size {
    if after[visit] > before[visit] { result is some(worst) and after[visit] <= after[worst] }
  }

  var slowest: Size? = none
  for visit, time in after {
    if time <= before[visit] { continue }
    if slowest is some(worst) and after[worst] >= time { continue }
    slowest = visit
  }

  slowest
}

// The slowest visit is no slower than the slowest was, nor the second than the second, and so on
// through the slowest tenth. In other words, no percentile from the 90th up rises.
pub spec fn no_rank_rises(before: [LoadTime], after: [LoadTime]) -> Bool {
  before.size == after.size and every rank in 0..after.size {
    if 10 * (rank + 1) >= 9 * after.size { after.sorted()[rank] <= before.sorted()[rank] }
  }
}

pub fn keeps_ranks(before: [LoadTime], after: [LoadTime]) -> Bool {
  require before.size == after.size
  claim result == no_rank_rises(before, after)

  (was, now) = (in_order(before), in_order(after))
  for rank in 0..now.size {
    if 10 * (rank + 1) >= 9 * now.size and now[rank] > was[rank] { return false }
  }

  true
}

// The least time that at least this share of the visits are within.
pub fn percentile(times: [LoadTime], percent: Int) -> Tick {
  require not times.is_empty(), 0 <= percent <= 100

  in_order(times)[max((times.size * percent).ceil_div(100), 1) - 1]
}

pub proof fn no_percentile_rises(before: List<LoadTime>, after: List<LoadTime>, percent: Int) {
  require no_rank_rises(before, after), not after.is_empty(), 90 <= percent <= 100
  claim percentile(after, percent) <= percentile(before, percent)
}

// How many of these visits make up the slowest tenth. The spec functions work that out for
// themselves, so that a slip here can't change what's proved.
pub fn tenth_size(times: [LoadTime]) -> Size { times.size.ceil_div(10) }

// The least time that's in the slowest tenth.
pub fn least_slow(times: [LoadTime]) -> LoadTime {
  require not times.is_empty()

  in_order(times)[times.size - tenth_size(times)]
}

// Returns a tenth of the visits, rounded up, slowest first. Ties go to the earlier visitor.
pub fn tenth_visits(times: [LoadTime]) -> List<Size> {
  if times.is_empty() { return [] }
  least = least_slow(times)
  var visits = List<Size>()
  for visit, time in times {
    if time >= least { visits.push(visit) }
  }

  visits.sort_by_int(visit => -times[visit])
  visits.truncate(tenth_size(times))
  visits
}

pub spec fn exact_total(times: [LoadTime]) -> Int {
  times.sorted()[9 * times.size / 10..].sum(time => Int(time))
}

// The slowest tenth's average, rounded down.
pub spec fn exact_average(times: [LoadTime]) -> Int {
  exact_total(times) / max(times.size - 9 * times.size / 10, 1)
}

pub proof fn average_falls(before: [LoadTime], after: [LoadTime], gain: Int) {
  require before.size == after.size > 0
  require exact_total(before) - exact_total(after) >= gain * before.size.ceil_div(10)
  claim exact_average(after) <= exact_average(before) - gain
}

pub fn average(times: [LoadTime]) -> Int {
  require not times.is_empty()
  claim result == exact_average(times)

  total_time(times) / tenth_size(times)
}

pub fn total_time(times: [LoadTime]) -> Int {
  claim result == exact_total(times)

  in_order(times).last_items(tenth_size(times)).sum(time => Int(time))
}

// This is several times as fast as `sorted`.
pub fn in_order(times: [LoadTime]) -> List<LoadTime> {
  claim result == times.sorted()

  var ordered = copy times
  numbers.sort_u32s(edit ordered)
  ordered
}
