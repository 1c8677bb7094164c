import random

test "each lane's least key is that of a sorted list, as the queues fill and drain" (seed: Int) {
  var rng = random.new(seed), queue = Queue(), lists = List.filled(width, List<u32>())
  (sets, distinct_keys) = (rng.between(1, 8), [3, 1000, Int(no_key)][rng.below(3)])
  for set in 0..2 * sets {
    for turn in 0..turns {
      expect queue.least()[..] == lists.map(list => list.first() else no_key)
      expect queue.second(turn)[..]
        == lists.map(list => if turn + 1 < turns { list.get(1) else no_key } else { 0 })
      var pops: Keys = [0; width], keys = no_keys
      for k, edit list in lists {
        // The first lane only pushes and then only pops, and the last does so by chance.
        bias = F64(k) / F64(2 * width)
        push_chance = if set < sets { 1.0 - bias } else { bias }
        pops[k] = u32(rng.chance(1.0 - push_chance))
        if pops[k] != 0 and not list.is_empty() { _ = list.remove(0) }
        if rng.chance(push_chance) {
          keys[k] = u32(rng.below(distinct_keys))
          list.push(keys[k])
          list.sort()
        }
      }

      queue.pop_and_push(turn, pops, keys)
    }

    queue.settle()
  }
}
