// The visitors, who are drawn from a mix of kinds of connection.
import csv
import random
import ./sheet { Mistake }
import ./units { Amount, PositiveAmount }

// How many times longer a device takes to process a file than the office machine does.
pub type Slowdown = Decimal(2) where 0.01 <= it <= 1_000_000

// A run keeps every visitor in memory, and their time after each step.
pub const max_visitors = 10_000_000

pub data Visitor {
  kbps: PositiveAmount,  // A kilobit per second is a bit per tick.
  round_trip: Amount,
  slowdown: Slowdown,
}

// A kind of connection, and the devices that are found on it.
pub data Connection {
  name: Text,
  share: PositiveAmount,
  min_kbps: PositiveAmount,
  max_kbps: PositiveAmount,
  min_rtt_ms: Amount,
  max_rtt_ms: Amount,
  min_slowdown: Slowdown,
  max_slowdown: Slowdown,
}

Connection is csv.Csv

const default_mix: Str = embed "connections.csv"

pub fn default_connections() -> List<Connection> {
  parse_connections(default_mix) catch _ { panic("the built-in mix is valid") }
}

pub fn parse_connections(text: Str) -> List<Connection> {
  sheet.rows<Connection>(text).map(((line, connection)) => {
    if connection.reversed_range() is some(column) {
      fail Mistake { line, message: "min_{column} is above max_{column}" }
    }

    connection
  })
}

fn Connection.reversed_range(self) -> Text? {
  if @min_kbps > @max_kbps { return "kbps" }
  if @min_rtt_ms > @max_rtt_ms { return "rtt_ms" }
  if @min_slowdown > @max_slowdown { return "slowdown" }
  none
}

fn Connection.draw_visitor(self, edit rng: random.Rng) -> Visitor {
  Visitor {
    kbps: rng.between(@min_kbps, @max_kbps),
    round_trip: rng.between(@min_rtt_ms, @max_rtt_ms),
    slowdown: Slowdown.units(rng.between(@min_slowdown.units, @max_slowdown.units)),
  }
}

pub fn draw(connections: [Connection], count: Amount, seed: Int) -> List<Visitor> {
  require not connections.is_empty()
  proved require count <= max_visitors

  var rng = random.new(seed), visitors = List<Visitor>()
  for at, its_count in head_counts(connections, count, seed) {
    for _ in 0..its_count { visitors.push(connections[at].draw_visitor(edit rng)) }
  }

  visitors
}

// Returns how many of the visitors each kind of connection gets.
//
// A share seldom comes to a whole number of visitors. The fractions are pooled down the list, and
// go by lot, with odds that match their sizes. Any fixed rule could fall into step with a pattern
// in the rows, and leave out all the phones.
fn head_counts(connections: [Connection], count: Amount, seed: Int) -> List<Int> {
  require not connections.is_empty()
  spec all_shares = connections.sum(connection => connection.share)
  claim result.size == connections.size and result.sum() == count

  // Each gets its share, rounded up or down.
  claim every at, connection in connections {
    (result[at] * all_shares - count * connection.share).abs() < all_shares
  }

  // A fraction is counted in parts, of which a visitor has this many.
  whole = connections.sum(connection => connection.share)
  var rng = random.new(~seed), counts = List<Int>(), pool = 0, holder: Size = 0
  for at, connection in connections {
    invariant counts.size == at and 0 <= pool < whole
    invariant counts.sum() * whole + pool == count * connections[..at].sum(done => done.share)

    // The pool's holder is still short of its share.
    invariant if pool > 0 {
      holder < at and counts[holder] * whole < count * connections[holder].share
    }

    counts.push(count * connection.share / whole)
    fraction = count * connection.share % whole
    if fraction == 0 { continue }
    pool += fraction
    if pool < whole {
      if rng.below(pool) < fraction { holder = at }
      continue
    }

    // Either this row or the holder gets a visitor, and the other holds what's left.
    if rng.below(2 * whole - pool) < whole - fraction {
      counts[holder] += 1
      holder = at
    } else {
      counts[at] += 1
    }

    pool -= whole
  }

  counts
}
