// Why no visit is slower than `latest`. Each tick of a chain is paid for by progress on the link or
// in processing, and there's only so much of either to make.
part of bounds

spec fn weight_of(plan: Plan, id: Int) -> Int {
  require 0 <= id < plan.size

  plan[id].priority.weight
}

spec fn all_weight(plan: Plan) -> Int {
  claim result >= 0

  range_list(0, plan.size).sum(id => weight_of(plan, id))
}

spec fn most_bytes(page: Page, plan: Plan, id: Int, rounds: Int) -> Int {
  require 0 <= id < plan.size, plan.size == page.files.size

  min(page.files[id].bytes, weight_of(plan, id) * rounds)
}

spec fn main_cost(page: Page, id: Int) -> Int {
  require 0 <= id < page.files.size

  if page.files[id].kind.uses_main_thread { page.files[id].cost } else { 0 }
}

spec fn offered_by(visit: Confirmed, id: Int, tick: Int) -> Int {
  require 0 <= id < visit.plan.size

  timing = visit.timeline[id]
  model.offered(
    visit.plan,
    visit.visitor,
    visit.timeline,
    id,
    max(timing.first_byte, min(tick, timing.arrived)),
  )
}

proof fn offers_grow(visit: Confirmed, id: Int, from: Int, to: Int) {
  require 0 <= id < visit.plan.size, from <= to
  claim 0 <= offered_by(visit, id, from) <= offered_by(visit, id, to)

  (first, end) = (visit.timeline[id].first_byte, visit.timeline[id].arrived)
  rounds_never_fall(visit, first, max(first, min(from, end)))
  rounds_never_fall(visit, max(first, min(from, end)), max(first, min(to, end)))
}

// The bits that a file has got by a tick, up to its share of some rounds, and those that it may
// have wasted as it ended.
spec fn file_bits(visit: Confirmed, id: Int, tick: Int, rounds: Int) -> Int {
  require 0 <= id < visit.plan.size

  (arrived, weight) = (visit.timeline[id].arrived, weight_of(visit.plan, id))
  8 * min(offered_by(visit, id, tick), most_bytes(visit.page, visit.plan, id, rounds))
    + (if arrived <= tick { visit.visitor.kbps + 8 * weight } else { 0 })
    + (if arrived < tick { 8 * weight } else { 0 })
}

spec fn bits_by(visit: Confirmed, tick: Int, rounds: Int) -> Int {
  range_list(0, visit.plan.size).sum(id => file_bits(visit, id, tick, rounds))
}

proof fn bits_grow(visit: Confirmed, from: Int, to: Int, rounds: Int, more_rounds: Int) {
  require from <= to, 0 <= rounds <= more_rounds
  claim 0 <= bits_by(visit, from, rounds) <= bits_by(visit, to, more_rounds)

  prove every id in 0..visit.plan.size {
    0 <= file_bits(visit, id, from, rounds) <= file_bits(visit, id, to, more_rounds)
  } by {
    offers_grow(visit, id, from, to)
  }
}

spec fn share_at(visit: Confirmed, id: Int, tick: Int) -> Int {
  require 0 <= id < visit.plan.size

  model.share_at(visit.plan[id], visit.timeline[id], tick)
}

// The weight of those of the first files that arrive at a tick.
spec fn arriving(visit: Confirmed, files: Int, tick: Int) -> Int {
  require 0 <= files <= visit.plan.size
  claim result >= 0

  if files == 0 { return 0 }
  arriving(visit, files - 1, tick)
    + (if visit.timeline[files - 1].arrived == tick { weight_of(visit.plan, files - 1) } else { 0 })
}

proof fn files_get_bits(visit: Confirmed, files: Int, tick: Int, rounds: Int, dealt: Int) {
  require 0 <= files <= visit.plan.size,
    dealt == link_at(visit, tick + 1).rounds - link_at(visit, tick).rounds,
    dealt >= 0
  decreases files

  spec weight = range_list(0, files).sum(id => share_at(visit, id, tick))
  spec (ended, ending) = (arriving(visit, files, tick), arriving(visit, files, tick + 1))
  claim ending <= weight
  claim range_list(0, files).sum(id => share_at(visit, id, tick - 1)) <= weight + ended
  claim range_list(0, files).sum(id => file_bits(visit, id, tick + 1, rounds + dealt))
    >= range_list(0, files).sum(id => file_bits(visit, id, tick, rounds))
      + 8 * (dealt * weight - dealt * ending + ending + ended)
      + (if ending > 0 { visit.visitor.kbps } else { 0 })

  if files > 0 {
    id = files - 1
    files_get_bits(visit, id, tick, rounds, dealt)
    file_gets_bits(visit, id, tick, rounds, dealt)
  }
}

proof fn file_gets_bits(visit: Confirmed, id: Int, tick: Int, rounds: Int, dealt: Int) {
  require 0 <= id < visit.plan.size,
    dealt == link_at(visit, tick + 1).rounds - link_at(visit, tick).rounds,
    dealt >= 0

  spec (timing, weight) = (visit.timeline[id], weight_of(visit.plan, id))
  spec gain = file_bits(visit, id, tick + 1, rounds + dealt) - file_bits(visit, id, tick, rounds)
  claim gain >= 0 and timing.first_byte < timing.arrived
  claim if timing.arrived == tick { gain >= 8 * weight }
  claim if timing.arrived == tick + 1 { gain >= visit.visitor.kbps + 8 * weight }
  claim if timing.first_byte <= tick < timing.arrived - 1 { gain >= 8 * dealt * weight }

  if tick + 1 < timing.arrived { offers_grow(visit, id, tick + 1, timing.arrived - 1) }
}

proof fn spare_bits_are_few(visit: Confirmed, tick: Int) {
  spec weight = model.weight_at(visit.plan, visit.timeline, tick - 1)
  claim link_at(visit, tick).spare_bits <= 8 * weight and weight <= all_weight(visit.plan)
}

proof fn busy_tick_pays(visit: Confirmed, tick: Int, rounds: Int, dealt: Int) {
  spec weight = model.weight_at(visit.plan, visit.timeline, tick)

  require tick >= 0,
    weight > 0,
    dealt == link_at(visit, tick + 1).rounds - link_at(visit, tick).rounds

  claim visit.visitor.kbps + link_at(visit, tick).spare_bits + bits_by(visit, tick, rounds)
    <= link_at(visit, tick + 1).spare_bits + bits_by(visit, tick + 1, rounds + dealt)

  files_get_bits(visit, visit.plan.size, tick, rounds, dealt)
  spare_bits_are_few(visit, tick)
  ending = arriving(visit, visit.plan.size, tick + 1)
  prove weight == range_list(0, visit.plan.size).sum(id => share_at(visit, id, tick))
  prove model.weight_at(visit.plan, visit.timeline, tick - 1)
    == range_list(0, visit.plan.size).sum(id => share_at(visit, id, tick - 1))
  prove 8 * dealt * weight + link_at(visit, tick + 1).spare_bits
    == link_at(visit, tick).spare_bits + visit.visitor.kbps
  prove dealt == 0 or (dealt - 1) * ending <= (dealt - 1) * weight
}

proof fn busy_ticks_pay(visit: Confirmed, id: Size, to: Int, rounds: Int) {
  require id < visit.plan.size

  spec from = visit.timeline[id].first_byte

  require from <= to <= visit.timeline[id].arrived
  decreases to - from

  claim (to - from) * visit.visitor.kbps + bits_by(visit, from, rounds)
    <= link_at(visit, to).spare_bits
      + bits_by(visit, to, rounds + link_at(visit, to).rounds - link_at(visit, from).rounds)

  if from < to {
    busy_ticks_pay(visit, id, to - 1, rounds)
    before = link_at(visit, to - 1).rounds
    prove model.weight_at(visit.plan, visit.timeline, to - 1) >= share_at(visit, id, to - 1)
    busy_tick_pays(
      visit,
      to - 1,
      rounds + before - link_at(visit, from).rounds,
      link_at(visit, to).rounds - before,
    )
  }
}

proof fn download_pays(visit: Confirmed, id: Size, rounds: Int, more_rounds: Int) {
  require id < visit.plan.size, rounds >= 0
  require more_rounds >= rounds + visit.page.files[id].bytes.ceil_div(weight_of(visit.plan, id))

  spec timing = visit.timeline[id]
  claim (timing.arrived - 1 - timing.first_byte) * visit.visitor.kbps
      + bits_by(visit, timing.requested, rounds)
    <= 8 * all_weight(visit.plan) + bits_by(visit, timing.arrived, more_rounds)

  last = timing.arrived - 1
  rounds_never_fall(visit, timing.first_byte, last)
  busy_ticks_pay(visit, id, last, rounds)
  spare_bits_are_few(visit, last)
  bits_grow(visit, timing.requested, timing.first_byte, rounds, rounds)
  bits_grow(
    visit,
    last,
    timing.arrived,
    rounds + link_at(visit, last).rounds - link_at(visit, timing.first_byte).rounds,
    more_rounds,
  )
}

// A file's processing by a tick, in hundredths of a tick. Off the main thread, it only counts the
// tick that rounding may add.
spec fn file_work(visit: Confirmed, id: Int, tick: Int) -> Int {
  require 0 <= id < visit.plan.size

  ticks = max(min(tick, visit.timeline[id].done) - visit.timeline[id].started, 0)
  100 * (if visit.page.files[id].kind.uses_main_thread { ticks } else { min(ticks, 1) })
}

spec fn work_by(visit: Confirmed, tick: Int) -> Int {
  range_list(0, visit.plan.size).sum(id => file_work(visit, id, tick))
}

proof fn work_grows(visit: Confirmed, id: Int, from: Int, to: Int) {
  require 0 <= id < visit.plan.size, from <= to
  claim 0 <= work_by(visit, from) <= work_by(visit, to)
  claim work_by(visit, to) - work_by(visit, from)
    >= file_work(visit, id, to) - file_work(visit, id, from)

  prove every files in 0..visit.plan.size + 1 {
    range_list(0, files).sum(each => file_work(visit, each, to))
        - range_list(0, files).sum(each => file_work(visit, each, from))
      >= (if id < files { file_work(visit, id, to) - file_work(visit, id, from) } else { 0 })
  }
}

proof fn queueing_pays(visit: Confirmed, id: Size, to: Int) {
  require id < visit.plan.size

  spec ready = visit.timeline[id].ready()

  require ready <= to <= visit.timeline[id].started
  decreases to - ready

  claim 100 * (to - ready) + work_by(visit, ready) <= work_by(visit, to)

  if ready < to {
    queueing_pays(visit, id, to - 1)
    prove model.is_held_up(visit.page, visit.timeline, id, to - 1)
    prove every other, job in visit.timeline {
      if visit.page.files[other].kind.uses_main_thread and job.started < to <= job.done {
        work_by(visit, to - 1) + 100 <= work_by(visit, to)
      }
    } by {
      work_grows(visit, other, to - 1, to)
    }
  }
}

// The chain's round trips, and the progress that has been made by a tick, add up to that tick.
spec fn explains(visit: Confirmed, chain: Chain, tick: Int) -> Bool {
  tick
    <= chain.files * (visit.visitor.round_trip + 1)
      + link_ticks(visit, chain, tick)
      + work_ticks(visit, chain, tick)
}

spec fn link_ticks(visit: Confirmed, chain: Chain, tick: Int) -> Int {
  link_bits(visit, chain, tick) / visit.visitor.kbps
}

spec fn link_bits(visit: Confirmed, chain: Chain, tick: Int) -> Int {
  bits_by(visit, tick, chain.rounds) + 8 * chain.files * all_weight(visit.plan)
}

spec fn work_ticks(visit: Confirmed, chain: Chain, tick: Int) -> Int {
  (work_by(visit, tick) + chain.decoding_cost * visit.visitor.slowdown.units) / 100
}

proof fn quotient_grows(less: Int, more: Int, divisor: Int, steps: Int) {
  require less >= 0, divisor > 0, steps >= 0, less + steps * divisor <= more
  claim 0 <= less / divisor <= more / divisor - steps
}

spec fn covers(long: Chain, short: Chain) -> Bool {
  0 <= short.files <= long.files
    and 0 <= short.rounds <= long.rounds
    and 0 <= short.decoding_cost <= long.decoding_cost
}

proof fn more_explains_more(visit: Confirmed, short: Chain, long: Chain, tick: Int) {
  require covers(long, short)
  claim 0 <= link_ticks(visit, short, tick) <= link_ticks(visit, long, tick)
  claim 0 <= work_ticks(visit, short, tick) <= work_ticks(visit, long, tick)
  claim if explains(visit, short, tick) { explains(visit, long, tick) }

  bits_grow(visit, tick, tick, short.rounds, long.rounds)
}

spec fn extends(page: Page, plan: Plan, id: Int, above: Chain, chain: Chain) -> Bool {
  require 0 <= id < plan.size, plan.size == page.files.size

  covers(chain, above)
    and chain.files == above.files + 1
    and chain.rounds == above.rounds + page.files[id].bytes.ceil_div(weight_of(plan, id))
    and chain.decoding_cost == above.decoding_cost + page.files[id].cost - main_cost(page, id)
}

spec fn are_chains(page: Page, plan: Plan, chains: [Chain]) -> Bool {
  chains.size <= plan.size and plan.size == page.files.size and every id, chain in chains {
    extends(
      page,
      plan,
      id,
      if page.files[id].revealed_by is some(parent) { chains[parent] } else { Chain {} },
      chain,
    )
  }
}

proof fn explains_arrival(visit: Confirmed, id: Size, above: Chain, chain: Chain) {
  require id < visit.plan.size, extends(visit.page, visit.plan, id, above, chain)

  spec timing = visit.timeline[id]

  require explains(visit, above, timing.requested)

  claim explains(visit, Chain { ..chain, decoding_cost: above.decoding_cost }, timing.arrived)

  download_pays(visit, id, above.rounds, chain.rounds)
  bits_grow(visit, timing.requested, timing.arrived, above.rounds, chain.rounds)
  work_grows(visit, id, timing.requested, timing.arrived)
  quotient_grows(
    link_bits(visit, above, timing.requested),
    link_bits(visit, chain, timing.arrived),
    visit.visitor.kbps,
    timing.arrived - 1 - timing.first_byte,
  )
}

proof fn explains_processing(visit: Confirmed, id: Size, above: Chain, chain: Chain) {
  require id < visit.plan.size, extends(visit.page, visit.plan, id, above, chain)

  spec (timing, fetched) =
    (visit.timeline[id], Chain { ..chain, decoding_cost: above.decoding_cost })

  require explains(visit, fetched, timing.ready())

  claim explains(visit, chain, timing.done)

  prove model.is_processed_on_time(visit.page, visit.visitor, visit.timeline, id)
  queueing_pays(visit, id, timing.started)
  work_grows(visit, id, timing.ready(), timing.started)
  work_grows(visit, id, timing.started, timing.done)
  bits_grow(visit, timing.ready(), timing.done, chain.rounds, chain.rounds)
  quotient_grows(
    link_bits(visit, fetched, timing.ready()),
    link_bits(visit, chain, timing.done),
    visit.visitor.kbps,
    0,
  )
}

proof fn chain_explains(visit: Confirmed, chains: [Chain], id: Size) {
  require id < chains.size, are_chains(visit.page, visit.plan, chains)
  decreases id
  claim explains(visit, chains[id], visit.timeline[id].done)

  (timing, revealed_by) = (visit.timeline[id], visit.page.files[id].revealed_by)
  if revealed_by is some(parent) { chain_explains(visit, chains, parent) }
  above = if revealed_by is some(parent) { chains[parent] } else { Chain {} }
  more_explains_more(visit, above, above, timing.requested)
  prove explains(visit, above, timing.requested) and explains(visit, above, timing.discovered)
  explains_arrival(visit, id, above, chains[id])
  more_explains_more(
    visit,
    above,
    Chain { ..chains[id], decoding_cost: above.decoding_cost },
    timing.discovered,
  )
  explains_processing(visit, id, above, chains[id])
}

proof fn longest_explains(visit: Confirmed, chains: [Chain], longest: Chain) {
  require chains.size == visit.plan.size, are_chains(visit.page, visit.plan, chains)
  require every id, chain in chains {
    if visit.page.files[id].is_needed { covers(longest, chain) }
  }

  claim explains(visit, longest, visit.time)

  prove every id, file in visit.page.files {
    if file.is_needed { explains(visit, longest, visit.timeline[id].done) }
  } by {
    chain_explains(visit, chains, id)
    more_explains_more(visit, chains[id], longest, visit.timeline[id].done)
  }
}

proof fn totals_explain(visit: Confirmed, chain: Chain, bytes: Int, weight: Int, cost: Int) {
  spec (page, plan, visitor) = (visit.page, visit.plan, visit.visitor)

  require covers(chain, Chain {}), explains(visit, chain, visit.time), weight == all_weight(plan)
  require bytes == range_list(0, plan.size).sum(id => most_bytes(page, plan, id, chain.rounds))
  require cost == chain.decoding_cost + range_list(0, plan.size).sum(id => main_cost(page, id))

  spec bits = 8 * (bytes + (chain.files + 2) * weight)
  claim visit.time
    <= chain.files * (visitor.round_trip + 1)
      + bits / visitor.kbps
      + cost * visitor.slowdown.units / 100
      + 2 * plan.size

  prove every files in 0..plan.size + 1 {
    range_list(0, files).sum(id => file_bits(visit, id, visit.time, chain.rounds))
      <= 8 * range_list(0, files).sum(id => most_bytes(page, plan, id, chain.rounds))
        + 16 * range_list(0, files).sum(id => weight_of(plan, id))
        + files * visitor.kbps
  }

  prove every files in 0..plan.size + 1 {
    range_list(0, files).sum(id => file_work(visit, id, visit.time))
      <= visitor.slowdown.units * range_list(0, files).sum(id => main_cost(page, id)) + 100 * files
  }

  bits_grow(visit, visit.time, visit.time, chain.rounds, chain.rounds)
  work_grows(visit, document, visit.time, visit.time)
  prove bytes >= 0 and cost >= 0
  prove link_bits(visit, chain, visit.time) <= bits + plan.size * visitor.kbps
  prove link_ticks(visit, chain, visit.time) <= bits / visitor.kbps + plan.size
  prove work_ticks(visit, chain, visit.time) <= cost * visitor.slowdown.units / 100 + plan.size
}
