// How soon and how late a page can be usable, worked out without loading it.
part proofs/latest, proofs/soonest

import ./audience { Visitor }
import ./model
import ./page { Page, Plan, document }
import ./referee { Confirmed }
import ./units { Tick }

// Round trips, downloading and processing that happen one after another.
pub type Bound { round_trips: Int, bytes: Int, cost: Int, extra_ticks: Int }

pub spec fn Bound.ticks_for(self, visitor: Visitor) -> Int {
  @round_trips * visitor.round_trip
    + 8 * @bytes / visitor.kbps
    + @cost * visitor.slowdown.units / 100
    + @extra_ticks
}

// A `Confirmed` here stands for any visit that keeps the rules of model.stet.
pub spec fn is_of(visit: Confirmed, page: Page, plan: Plan) -> Bool {
  visit.page == page and visit.plan == plan
}

pub fn Bound.for_visitor(self, visitor: Visitor) -> Tick {
  claim result == @ticks_for(visitor)

  @round_trips * visitor.round_trip
    + 8 * @bytes / visitor.kbps
    + @cost * visitor.slowdown.units / 100
    + @extra_ticks
}

// The link is idle for a round trip. Then it has to carry every needed file, and the share that
// goes to other files which are sure to be downloading meanwhile.
pub fn soonest(page: Page, plan: Plan) -> Bound {
  require plan.size == page.files.size
  claim every visit: Confirmed {
    if is_of(visit, page, plan) { result.ticks_for(visit.visitor) <= visit.time }
  }

  // The rounds that are sure to be dealt after the first byte of the files that each one reveals,
  // and after that of the early fetches, which never comes later.
  var rounds_after = List.filled(plan.size, 0), rounds_after_early = 0
  for id, file in reverse page.files {
    invariant rounds_after.size == plan.size
    invariant every visit: Confirmed {
      if is_of(visit, page, plan) { are_sure(visit, rounds_after, rounds_after_early) }
    }

    parent = file.revealed_by else continue
    if not file.is_needed { continue }
    rounds = rounds_after[id] + plan[id].priority.rounds_for(file.bytes)
    prove every visit: Confirmed {
      if is_of(visit, page, plan) {
        is_sure(visit, rounds, 2 * visit.visitor.round_trip)
          and is_sure(
            visit,
            if plan[id].is_early { rounds_after[id] } else { rounds },
            landing(visit, parent),
          )
      }
    } by {
      needed_file_takes_rounds(visit, id, parent, rounds_after[id])
    }

    rounds_after_early = max(rounds_after_early, rounds)
    rounds_after[parent] =
      max(rounds_after[parent], if plan[id].is_early { rounds_after[id] } else { rounds })
  }

  var bytes = page.files[document].bytes
  for id, file in page.files {
    invariant bytes == range_list(0, max(id, 1))
      .sum(done => sure_bytes(page, plan, rounds_after, rounds_after_early, done))

    parent = file.revealed_by else continue
    rounds = if plan[id].is_early { rounds_after_early } else { rounds_after[parent] }
    bytes += if file.is_needed {
      file.bytes
    } else {
      min(file.bytes, rounds * plan[id].priority.weight)
    }
  }

  prove every visit: Confirmed {
    if is_of(visit, page, plan) {
      visit.visitor.round_trip + 8 * bytes / visit.visitor.kbps <= visit.time
    }
  } by {
    sure_bytes_take_time(visit, rounds_after, rounds_after_early, bytes)
  }

  Bound { round_trips: 1, bytes, cost: 0, extra_ticks: 0 }
}

// Totals over a file and all that lead to it.
type Chain { files: Int = 0, rounds: Int = 0, decoding_cost: Int = 0 }

// No needed file's chain has more of anything than this.
fn longest_chain(page: Page, plan: Plan) -> Chain {
  require plan.size == page.files.size
  claim result.files >= 0 and result.rounds >= 0 and result.decoding_cost >= 0
  claim every visit: Confirmed {
    if is_of(visit, page, plan) { explains(visit, result, visit.time) }
  }

  var chains = List<Chain>(), longest = Chain {}
  for id, file in page.files {
    invariant chains.size == id and are_chains(page, plan, chains) and covers(longest, Chain {})
    invariant every done in 0..id {
      if page.files[done].is_needed { covers(longest, chains[done]) }
    }

    var chain = if file.revealed_by is some(parent) { chains[parent] } else { Chain {} }
    chain.files += 1
    chain.rounds += plan[id].priority.rounds_for(file.bytes)
    if not file.kind.uses_main_thread { chain.decoding_cost += file.cost }
    chains.push(chain)
    if file.is_needed {
      longest.files = max(longest.files, chain.files)
      longest.rounds = max(longest.rounds, chain.rounds)
      longest.decoding_cost = max(longest.decoding_cost, chain.decoding_cost)
    }
  }

  prove every visit: Confirmed {
    if is_of(visit, page, plan) { explains(visit, longest, visit.time) }
  } by {
    longest_explains(visit, chains, longest)
  }

  longest
}

// At each tick until the last needed file is done, some file in its chain is in flight, downloading
// or being decoded, or else the main thread is busy. While the chain downloads, no other file gets
// more than its share of the chain's rounds.
pub fn latest(page: Page, plan: Plan) -> Bound {
  require plan.size == page.files.size
  claim every visit: Confirmed {
    if is_of(visit, page, plan) { visit.time <= result.ticks_for(visit.visitor) }
  }

  chain = longest_chain(page, plan)
  var bytes = 0, total_weight = 0, cost = chain.decoding_cost
  for id, file in page.files {
    invariant bytes == range_list(0, id).sum(done => most_bytes(page, plan, done, chain.rounds))
    invariant total_weight == range_list(0, id).sum(done => weight_of(plan, done))
    invariant cost == chain.decoding_cost + range_list(0, id).sum(done => main_cost(page, done))

    weight = plan[id].priority.weight
    bytes += min(file.bytes, weight * chain.rounds)
    total_weight += weight
    if file.kind.uses_main_thread { cost += file.cost }
  }

  prove every visit: Confirmed {
    if is_of(visit, page, plan) {
      visit.time
        <= chain.files * (visit.visitor.round_trip + 1)
          + 8 * (bytes + (chain.files + 2) * total_weight) / visit.visitor.kbps
          + cost * visit.visitor.slowdown.units / 100
          + 2 * plan.size
    }
  } by {
    totals_explain(visit, chain, bytes, total_weight, cost)
  }

  // Each download in the chain can leave a round unfinished. Any download can waste a tick and
  // twice its weight as it ends, and any processing time can be rounded up by a tick.
  Bound {
    round_trips: chain.files,
    bytes: bytes + (chain.files + 2) * total_weight,
    cost,
    extra_ticks: 2 * plan.size + chain.files + 2,
  }
}
