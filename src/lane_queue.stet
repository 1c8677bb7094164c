// A priority queue in each SIMD lane. Every lane runs the same instructions, whatever it holds.
//
// The least keys are kept sorted in a short front, which is all that a turn touches. Keys that fall
// off its end are set aside, and `settle` merges them with the rest before the front can run out.
import masks
import ./lanes { width }

pub type Keys = [u32; width]

// This is the least key of an empty queue, and pushing it does nothing.
pub const no_key = u32.max_value()
const no_keys: Keys = [no_key; width]

// How many turns are taken between two calls of `settle`.
pub const turns = 8
pub type Turn = Int where 0 <= it < turns

type Block = [Keys; turns]
const empty_block: Block = [no_keys; turns]

pub type Queue {
  front: Block = empty_block,
  set_aside: Block = empty_block,  // By turn.
  back: List<Block> = [],          // Sorted from one block to the next.
  padding: [u64; 5] = [0; 5],      // Keeps the rows of whatever comes next on whole cache lines.
}

pub inline fn Queue.new() -> Queue { Queue {} }

pub inline fn Queue.least(self) -> Keys { @front[0] }

// The front may have lost sight of the second key by the last turn, and then this returns zeros.
pub inline fn Queue.second(self, turn: Turn) -> Keys {
  if turn + 1 < turns { @front[1] } else { [0; width] }
}

// Drops the least key in each lane where `pops` isn't 0, and then adds a key in every lane.
pub inline fn Queue.pop_and_push(edit self, turn: Turn, pops: Keys, keys: Keys) {
  var carried = keys
  for place in 0..turns {
    var kept = copy @front[place]
    behind = if place + 1 < turns { @front[place + 1] } else { no_keys }
    for k in 0..width {
      kept[k] = if pops[k] != 0 { behind[k] } else { kept[k] }
    }

    @front[place] = lesser(carried, kept)
    carried = greater(keys, kept)
  }

  @set_aside[turn] = carried
}

// Call this after each full set of turns, and before the queue is read again.
pub simd fn Queue.settle(edit self) {
  var least_aside = no_keys
  for turn in 0..turns { least_aside = lesser(least_aside, @set_aside[turn]) }
  if @back.is_empty() and is_empty(least_aside) { return }

  var low = empty_block, high = empty_block, least = empty_block
  assign(edit low, @front)
  assign(edit high, @set_aside)
  sort(edit high)
  merge(edit low, edit high)

  // Carry those 16 keys along the back. Each block gives up the least 8, and passes on the rest.
  count = @back.size
  if count == 0 {
    assign(edit @front, low)
  } else {
    assign(edit least, @back[0])
    merge(edit least, edit low)
    assign(edit @front, least)
    merge(edit low, edit high)
    for index in 1..count {
      assign(edit least, @back[index])
      merge(edit least, edit low)
      assign(edit @back[index - 1], least)
      merge(edit low, edit high)
    }

    assign(edit @back[count - 1], low)
    if is_empty(low[0]) { @back.truncate(count - 1) }
  }

  if not is_empty(high[0]) {
    assign(edit @set_aside, high)
    @back.push(@set_aside)
  }
}

// A block that's only ever copied by rows can stay in registers.
inline fn assign(edit to: Block, from: Block) {
  for place in 0..turns { to[place] = from[place] }
}

inline fn is_empty(keys: Keys) -> Bool { masks.bitmask_x16(k => keys[k] != no_key) == 0 }

inline fn lesser(take a: Keys, b: Keys) -> Keys {
  for k in 0..width { a[k] = min(a[k], b[k]) }
  a
}

inline fn greater(take a: Keys, b: Keys) -> Keys {
  for k in 0..width { a[k] = max(a[k], b[k]) }
  a
}

inline fn order(edit a: Keys, edit b: Keys) { (a, b) = (lesser(a, b), greater(a, b)) }

inline fn order_within(edit block: Block, a: Turn, b: Turn) {
  (block[a], block[b]) = (lesser(block[a], block[b]), greater(block[a], block[b]))
}

// This and `merge` are Batcher's odd-even networks.
inline fn sort(edit block: Block) {
  for at in 0..4 { order_within(edit block, 2 * at, 2 * at + 1) }
  for half in 0..2 {
    for at in 0..2 { order_within(edit block, 4 * half + at, 4 * half + at + 2) }
    order_within(edit block, 4 * half + 1, 4 * half + 2)
  }

  for at in 0..4 { order_within(edit block, at, at + 4) }
  for at in 2..4 { order_within(edit block, at, at + 2) }
  for at in 0..3 { order_within(edit block, 2 * at + 1, 2 * at + 2) }
}

// Both blocks have to be sorted. Leaves the lesser half of their keys in `low`.
inline fn merge(edit low: Block, edit high: Block) {
  for at in 0..8 { order(edit low[at], edit high[at]) }
  for at in 0..4 { order(edit low[at + 4], edit high[at]) }
  for at in 2..4 {
    order_within(edit low, at, at + 2)
    order(edit low[at + 4], edit high[at - 2])
    order_within(edit high, at, at + 2)
  }

  order(edit low[7], edit high[0])
  for at in 0..3 {
    order_within(edit low, 2 * at + 1, 2 * at + 2)
    order_within(edit high, 2 * at + 1, 2 * at + 2)
  }
}
