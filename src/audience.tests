const header = "name,share,min_kbps,max_kbps,min_rtt_ms,max_rtt_ms,min_slowdown,max_slowdown\n"
const two_kinds = header + "fast,3,900,902,1,3,1,1.02\nslow,1,10,10,50,50,4.5,4.5\n"

test "each connection gets its share of the visitors" (count: u8, seed: Int) {
  visitors = draw(parse_connections(two_kinds), count, seed)
  slow = visitors.count(visitor => visitor == Visitor { kbps: 10, round_trip: 50, slowdown: 4.5 })
  expect visitors.size == count
  expect Int(count) / 4 <= slow <= Int(count).ceil_div(4)
}

test "visitors cover their ranges, ends included" {
  fast = draw(parse_connections(two_kinds)[..1], 100, 1)
  expect Set.of(fast.map(visitor => Int(visitor.kbps))) == Set.of([900, 901, 902])
  expect Set.of(fast.map(visitor => Int(visitor.round_trip))) == Set.of([1, 2, 3])
  expect Set.of(fast.map(visitor => Int(visitor.slowdown.units))) == Set.of([100, 101, 102])
}

test "the seed decides the visitors" {
  connections = default_connections()
  expect draw(connections, 50, 7) == draw(connections, 50, 7)
  expect draw(connections, 50, 7) != draw(connections, 50, 8)
}

test "refuses a range that's backward" {
  expect parse_connections(header + "a,1,2,1,1,1,1,1") fails Mistake {
    line: 2,
    message: "min_kbps is above max_kbps",
  }

  expect parse_connections(header + "a,1,1,1,2,1,1,1") fails Mistake {
    line: 2,
    message: "min_rtt_ms is above max_rtt_ms",
  }

  expect parse_connections(header + "a,1,1,1,1,1,2,1") fails Mistake {
    line: 2,
    message: "min_slowdown is above max_slowdown",
  }
}

test "refuses a connection that could never deliver a byte" {
  expect parse_connections(header + "a,1,0,1,1,1,1,1") fails Mistake {
    line: 2,
    message: "min_kbps: must be 1 to 1000000000",
  }
}

// Each row's visitors can be told by their kbit/s, which is the row's number, counted from 1.
fn numbered_rows(shares: [Int]) -> List<Connection> {
  first = parse_connections(two_kinds)[0]
  List.filled_by(shares.size, at => Connection {
    ..first,
    share: shares[at],
    min_kbps: at + 1,
    max_kbps: at + 1,
  })
}

test "rows that recur in a pattern get about their share of the visitors between them" (seed: Int) {
  var rng = random.new(seed)
  (period, count) = (rng.between(2, 4), rng.between(300, 400))
  pattern = List.filled_by(period, _ => rng.between(1, 3))
  shares = List.filled_by(period * count * rng.between(1, 2), at => pattern[at % period])
  visitors = draw(numbered_rows(shares), count, seed)
  for place, share in pattern {
    drawn = visitors.count(visitor => (visitor.kbps - 1) % period == place)

    // A fair draw is this far out less than once in a billion times.
    expect (drawn - count * share / pattern.sum()).abs() <= 70
  }
}

test "no row is favored for where it's listed" {
  shares = each([1, 1, 1], [1, 8, 1], [700, 299, 1], [1, 2, 3])
  (count, seeds) = (each(1, 2, 4), 1000)
  rows = numbered_rows(shares)
  visitors = List.filled_by(seeds, seed => draw(rows, count, seed)).flatten()
  for at, share in shares {
    drawn = visitors.count(visitor => visitor.kbps == at + 1)
    expect (drawn - seeds * count * share / shares.sum()).abs() <= 60
  }
}
