// Twenty visits, of which the last two are the slowest tenth.
fn visits(first: LoadTime, slow: LoadTime, slowest: LoadTime) -> List<LoadTime> {
  [first] + List.filled(17, 10) + [slow, slowest]
}

test "a fast visit may lose time, as long as it stays out of the slowest tenth" {
  before = visits(5, 80, 90)
  expect is_spared(before, before)
  expect is_spared(before, visits(69, 70, 90))
  expect not is_spared(before, visits(70, 70, 90))
}

test "a slow visit may not lose a tick, whatever the others gain" {
  expect not is_spared(visits(5, 80, 900), visits(1, 81, 82))
  expect not is_spared(visits(5, 80, 90), visits(1, 11, 91))
}

test "with few visits, the slowest is still protected" {
  expect is_spared([], [])
  expect not is_spared([5], [6])
  expect not is_spared([5, 5, 5], [1, 1, 6])
}

test "no rank in a spared tenth gets slower" (pairs: List<(u8, u8)>) {
  before = pairs.map(pair => LoadTime(3 + pair.0 % 16))
  after = pairs.map(pair => LoadTime(pair.0 % 16 + pair.1 % 5))
  if is_spared(before, after) {
    for rank, visit in tenth_visits(after) {
      expect after[visit] <= before[tenth_visits(before)[rank]]
    }
  }
}

test "the tenth is rounded up" {
  expect [0, 1, 10, 11].map(count => tenth_size(List.filled(count, 5))) == [0, 1, 1, 2]
  expect tenth_visits([3, 9, 9]) == [1]
  expect tenth_visits(visits(5, 80, 90)) == [19, 18]
  expect tenth_visits(visits(5, 80, 90) + [85]) == [19, 20, 18]
  expect total_time(visits(5, 80, 90)) == 170
}

test "ranks are kept if slow visits trade places, but not if a percentile from the 90th up rises" {
  before = visits(5, 80, 90)
  expect keeps_ranks(before, visits(10, 90, 80))
  expect not keeps_ranks(before, visits(5, 20, 91))
  expect not keeps_ranks(before, visits(5, 81, 81))
  expect not keeps_ranks(before, visits(11, 20, 20))
}
