// The visitors, who are drawn from a mix of kinds of connection.
import csv
import random
import ./sheet { Mistake }
import ./units { Amount, PositiveAmount }

// How many times longer a device takes to process a file than the office machine does.
pub type Slowdown = Decimal(2) where 0.01 <= it <= 1_000_000

pub data Visitor {
  kbps: PositiveAmount,  // A kilobit per second is a bit per tick.
  round_trip: Amount,
  slowdown: Slowdown,
}

// A kind of connection, and the devices that are found on it.
pub data Connection {
  name: Text,
  share: PositiveAmount,
  min_kbps: PositiveAmount,
  max_kbps: PositiveAmount,
  min_rtt_ms: Amount,
  max_rtt_ms: Amount,
  min_slowdown: Slowdown,
  max_slowdown: Slowdown,
}

Connection is csv.Csv

const default_mix: Str = embed "connections.csv"

pub fn default_connections() -> List<Connection> {
  parse_connections(default_mix) catch _ { panic("the built-in mix is valid") }
}

pub fn parse_connections(text: Str) -> List<Connection> {
  sheet.rows<Connection>(text).map(((line, connection)) => {
    if connection.reversed_range() is some(column) {
      fail Mistake { line, message: "min_{column} is above max_{column}" }
    }

    connection
  })
}

fn Connection.reversed_range(self) -> Text? {
  if @min_kbps > @max_kbps { return "kbps" }
  if @min_rtt_ms > @max_rtt_ms { return "rtt_ms" }
  if @min_slowdown > @max_slowdown { return "slowdown" }
  none
}

fn Connection.draw_visitor(self, edit rng: random.Rng) -> Visitor {
  Visitor {
    kbps: rng.between(@min_kbps, @max_kbps),
    round_trip: rng.between(@min_rtt_ms, @max_rtt_ms),
    slowdown: Slowdown.units(rng.between(@min_slowdown.units, @max_slowdown.units)),
  }
}

// Each kind of connection gets its share to within one visitor, so that luck doesn't decide how
// many slow ones there are.
pub fn draw(connections: [Connection], count: Amount, seed: Int) -> List<Visitor> {
  require not connections.is_empty()

  all_shares = connections.sum(connection => connection.share)
  var rng = random.new(seed), visitors = List<Visitor>(), shares_so_far = 0
  for connection in connections {
    shares_so_far += connection.share
    end = Int(i128(count) * shares_so_far / all_shares)
    while visitors.size < end { visitors.push(connection.draw_visitor(edit rng)) }
  }

  visitors
}
