// Why the plain version keeps the rules of model.stet: at each moment, it has kept them so far.
part of plain

const unknown = Int.max_value()

spec fn Progress.so_far(self) -> Timing {
  Timing {
    discovered: @discovered else unknown,
    requested: @requested else unknown,
    first_byte: @first_byte else unknown,
    arrived: @arrived else unknown,
    started: @started else unknown,
    done: @done else unknown,
  }
}

// The timeline in which whatever hasn't happened yet never does.
spec fn so_far(files: [Progress]) -> [Timing] {
  claim result.size == files.size
  claim every id in 0..files.size { result[id] == files[id].so_far() }

  files.map(file => file.so_far())
}

// In this tick, `asked` files have had their chance to be requested, and `offered` to start.
spec fn Visit.is_on_track(self, asked: Int, offered: Int) -> Bool {
  @is_set_up() and @has_requested(asked) and @has_downloaded() and @has_started(offered)
}

spec fn Visit.is_set_up(self) -> Bool {
  @now >= 0 and @files.size == @plan.size == @page.files.size and every id, file in @files {
    file.bytes == @page.files[id].bytes
      and file.weight == @plan[id].priority.weight
      and file.is_early == @plan[id].is_early
  }
}

// The first tick in which this file has yet to get its chance.
spec fn Visit.next_chance(self, id: Int, served: Int) -> Int {
  if id < served { @now + 1 } else { @now }
}

spec fn Visit.has_requested(self, asked: Int) -> Bool {
  require @is_set_up()

  every id, file in @files {
    revealed = if @page.files[id].revealed_by is some(parent) {
      @files[parent].done
    } else {
      some(0)
    }

    due = if file.is_early and id != document { some(Int(@visitor.round_trip)) } else { revealed }
    file.discovered == if_before(revealed, @next_chance(id, asked))
      and file.requested == if_before(due, @next_chance(id, asked))
      and if file.requested is some(tick) {
        tick >= 0 and file.first_byte is some(first) and first == tick + @visitor.round_trip
      } else {
        file.first_byte is none
      }
  }
}

spec fn if_before(time: Tick?, limit: Int) -> Tick? {
  if time is some(tick) and tick < limit { time } else { none }
}

spec fn Visit.has_downloaded(self) -> Bool {
  require @is_set_up()

  @spare_bits == model.link_at(@plan, @visitor, so_far(@files), @now).spare_bits
    and every id in 0..@files.size { @has_its_bytes(id) }
}

spec fn Visit.has_its_bytes(self, id: Int) -> Bool {
  require @is_set_up(), 0 <= id < @files.size

  (file, timeline) = (@files[id], so_far(@files))
  if file.arrived is some(tick) {
    tick <= @now and model.arrives_on_time(@page, @plan, @visitor, timeline, id)
  } else if timeline[id].first_byte < @now {
    file.received == model.offered(@plan, @visitor, timeline, id, @now)
      and file.received < file.bytes
  } else {
    file.received == 0
  }
}

spec fn Visit.has_started(self, offered: Int) -> Bool {
  require @is_set_up()

  @knows_the_main_thread()
    and every id in 0..@files.size { @has_had_its_turn(id, @next_chance(id, offered)) }
}

spec fn Visit.knows_the_main_thread(self) -> Bool {
  require @is_set_up()

  (every id, file in @files {
    if @page.files[id].kind.uses_main_thread and file.done is some(tick) {
      tick <= @main_thread_free
    }
  })
    and (@main_thread_free == 0 or any id in 0..@files.size {
      @page.files[id].kind.uses_main_thread and @files[id].done == @main_thread_free
    })
}

spec fn Visit.has_had_its_turn(self, id: Int, next_chance: Int) -> Bool {
  require @is_set_up(), 0 <= id < @files.size

  (file, timeline) = (@files[id], so_far(@files))
  if file.started is some(tick) {
    return tick < next_chance
      and file.done is not none
      and model.is_processed_on_time(@page, @visitor, timeline, id)
  }

  file.done is none
    and if file.arrived is some(arrived) and file.discovered is some(discovered) {
      every tick in max(arrived, discovered)..next_chance {
        model.is_held_up(@page, timeline, id, tick)
      }
    } else {
      true
    }
}

spec fn is_same_visit(a: Visit, b: Visit) -> Bool {
  a.is_set_up()
    and b.is_set_up()
    and identical(a.page, b.page)
    and a.plan == b.plan
    and a.visitor == b.visitor
}

spec fn changes_one_file(a: Visit, b: Visit, id: Int) -> Bool {
  is_same_visit(a, b)
    and 0 <= id < a.files.size
    and a.now == b.now
    and a.spare_bits == b.spare_bits
    and every other in 0..a.files.size { other == id or a.files[other] == b.files[other] }
}

proof fn past_offers_stand(a: Visit, b: Visit) {
  require is_same_visit(a, b), model.same_downloads(so_far(a.files), so_far(b.files), a.now)
  claim every tick: Int {
    if tick <= a.now {
      model.link_at(a.plan, a.visitor, so_far(a.files), tick)
        == model.link_at(b.plan, b.visitor, so_far(b.files), tick)
    }
  } by {
    model.link_ignores_the_future(a.plan, a.visitor, so_far(a.files), so_far(b.files), a.now, tick)
  }
}

proof fn downloads_stand(a: Visit, b: Visit, id: Int) {
  require changes_one_file(a, b, id), a.has_downloaded()
  require a.files[id].arrived == b.files[id].arrived, a.files[id].received == b.files[id].received
  require min(a.files[id].so_far().first_byte, a.now) == min(b.files[id].so_far().first_byte, a.now)
  claim b.has_downloaded()

  past_offers_stand(a, b)
}

proof fn turns_stand(a: Visit, b: Visit, id: Int, next_chance: Int) {
  require is_same_visit(a, b), 0 <= id < a.files.size, a.has_had_its_turn(id, next_chance)
  require every other in 0..a.files.size {
    a.files[other].started == b.files[other].started and a.files[other].done == b.files[other].done
      or a.files[other].started is none
        and a.files[other].done is none
        and other != id
        and b.files[other].started is some(tick)
        and next_chance <= tick + (if other < id { 0 } else { 1 })
  }

  require if_before(a.files[id].arrived, next_chance) == if_before(b.files[id].arrived, next_chance)
  require if_before(a.files[id].discovered, next_chance)
    == if_before(b.files[id].discovered, next_chance)
  claim b.has_had_its_turn(id, next_chance)
}

proof fn request_keeps_track(a: Visit, b: Visit, id: Int) {
  require changes_one_file(a, b, id),
    a.is_on_track(id, id),
    a.main_thread_free == b.main_thread_free

  spec (was, file) = (a.files[id], b.files[id])

  require (was.arrived, was.received, was.started, was.done)
    == (file.arrived, file.received, file.started, file.done)
  require min(was.so_far().first_byte, a.now) == min(file.so_far().first_byte, a.now)
  require if_before(was.discovered, a.now) == if_before(file.discovered, a.now)

  claim b.has_downloaded() and b.has_started(id)

  downloads_stand(a, b, id)
  prove every other in 0..a.files.size { b.has_had_its_turn(other, b.next_chance(other, id)) } by {
    turns_stand(a, b, other, a.next_chance(other, id))
  }
}

proof fn start_keeps_track(a: Visit, b: Visit, id: Int) {
  require changes_one_file(a, b, id), a.is_on_track(id + 1, id)

  spec (was, file) = (a.files[id], b.files[id])
  spec done = a.now + model.processing_time(a.page.files[id].cost, a.visitor)

  require (was.arrived, was.received, was.discovered, was.requested, was.first_byte)
    == (file.arrived, file.received, file.discovered, file.requested, file.first_byte)
  require was.started is none, file.started == a.now, file.done is some(tick) and tick == done
  require if a.page.files[id].kind.uses_main_thread {
    a.main_thread_free <= a.now and b.main_thread_free == done
  } else {
    b.main_thread_free == a.main_thread_free
  }

  claim b.is_on_track(id + 1, id + 1)

  downloads_stand(a, b, id)
  prove a.has_had_its_turn(id, a.now)
  prove b.has_requested(id + 1)
  prove b.knows_the_main_thread()
  prove every other in 0..a.files.size {
    if other != id { b.has_had_its_turn(other, b.next_chance(other, id + 1)) }
  } by {
    turns_stand(a, b, other, a.next_chance(other, id))
  }

  prove every tick: Int {
    if model.is_held_up(a.page, so_far(a.files), id, tick) {
      model.is_held_up(b.page, so_far(b.files), id, tick)
    }
  }

  prove not model.is_held_up(b.page, so_far(b.files), id, a.now)
  prove b.has_had_its_turn(id, a.now + 1)
}

proof fn total_weight_is_the_models(visit: Visit) {
  require visit.is_set_up(), visit.has_downloaded(), visit.now < unknown
  claim visit.files.sum(file => if file.is_downloading(visit.now) { file.weight } else { 0 })
    == model.weight_at(visit.plan, so_far(visit.files), visit.now)

  prove every id, file in visit.files {
    (if file.is_downloading(visit.now) { file.weight } else { 0 })
      == model.share_at(visit.plan[id], so_far(visit.files)[id], visit.now)
  }
}

// Says that `b` is `a` after one tick's bandwidth.
spec fn has_shared(a: Visit, b: Visit) -> Bool {
  if not is_same_visit(a, b) { return false }
  link = model.link_at(a.plan, a.visitor, so_far(a.files), a.now + 1)
  rounds = link.rounds - model.link_at(a.plan, a.visitor, so_far(a.files), a.now).rounds
  b.spare_bits == link.spare_bits
    and a.main_thread_free == b.main_thread_free
    and every id, was in a.files {
      file = b.files[id]
      (was.discovered, was.requested, was.first_byte, was.started, was.done)
          == (file.discovered, file.requested, file.first_byte, file.started, file.done)
        and if was.is_downloading(a.now) {
          file.received == min(was.received + rounds * was.weight, was.bytes)
            and if file.received == was.bytes {
              file.arrived is some(tick) and tick == a.now + 1
            } else {
              file.arrived is none
            }
        } else {
          file == was
        }
    }
}

proof fn tick_keeps_track(a: Visit, b: Visit) {
  require has_shared(a, b), b.now == a.now + 1, a.is_on_track(a.files.size, a.files.size)
  claim b.is_on_track(0, 0)

  (before, after) = (so_far(a.files), so_far(b.files))
  prove b.has_requested(0)
  prove b.knows_the_main_thread()
  prove every id in 0..a.files.size { b.has_had_its_turn(id, b.now) } by {
    turns_stand(a, b, id, b.now)
  }

  prove model.same_downloads(after, before, b.now)
  past_offers_stand(b, a)
  prove every id in 0..a.files.size { b.has_its_bytes(id) } by { prove a.has_its_bytes(id) }
}
