// What an operation's proofs know while it skims, and their lemmas. None of it is built.
part of operation

// Each tank of each batch is as its journal's jobs left it. One that isn't reached yet is as new.
spec fn holds_follow(holds: [Hold], reached: Int, journals: [Journal]) -> Bool {
  opaque
  every batch, journal in journals {
    every at, tank in journal.scenario.tanks {
      if at < reached {
        at * journals.size + batch < holds.size
          and holds[at * journals.size + batch].follows(journal, at)
      } else {
        Hold.new(tank).follows(journal, at)
      }
    }
  }
}

proof fn hold_is_found(holds: [Hold], reached: Int, journals: [Journal], tank: Int, batch: Int) {
  require holds_follow(holds, reached, journals)
  require 0 <= batch < journals.size
    and 0 <= tank < min(reached, journals[batch].scenario.tanks.size)

  spec at = tank * journals.size + batch
  claim at < holds.size and holds[at].follows(journals[batch], tank)
}

proof fn filled_hold_follows(
  before: [Hold],
  after: [Hold],
  reached: Int,
  journals: [Journal],
  next: Journal,
  tank: Int,
  batch: Int,
) {
  spec place = tank * journals.size + batch

  require holds_follow(before, reached, journals), 0 <= tank < reached
  require 0 <= place < after.size == before.size
    and after == before.with_item_at(place, after[place])
    and after[place].follows(next, tank)
  require 0 <= batch < journals.size
    and identical(next.scenario, journals[batch].scenario)
    and leaves_other_tanks(journals[batch], next, tank)

  claim holds_follow(after, reached, journals.with_item_at(batch, next))
}

proof fn weathering_leaves_tanks(
  holds: [Hold],
  reached: Int,
  journals: [Journal],
  patches: [Patch],
  now: [Conditions],
) {
  require holds_follow(holds, reached, journals),
    journals.size == patches.size,
    now.size == patches.size
  require every journal in journals { fits_tanks(journal) }

  spec next = weathered_journals(journals, patches, now)
  claim holds_follow(holds, reached, next) and every journal in next { fits_tanks(journal) }

  prove every batch in 0..journals.size { leaves_other_tanks(journals[batch], next[batch], -1) }
}

spec fn are_picked(picked: [Hold], holds: [Hold], batch_count: Int, sources: [Source]) -> Bool {
  every at, hold in picked {
    sources.size > 0
      and is_picked(
        hold,
        holds,
        at / sources.size * batch_count + sources[at % sources.size].batch,
        sources[at % sources.size].picks,
      )
  }
}

spec fn is_picked(hold: Hold, holds: [Hold], from: Int, picks: Picks) -> Bool {
  0 <= from < holds.size and hold == holds[from].pick(picks)
}

proof fn picks_follow(operation: Operation, sources: [Source], holds: [Hold]) {
  require every source in sources { source.batch < operation.patches.size }
  require holds.size == operation.tanks_reached * sources.size
  require are_picked(holds, operation.holds, operation.patches.size, sources)

  spec journals = sources.map(source => operation.journals[source.batch].pick(source.picks))
  claim holds_follow(holds, operation.tanks_reached, journals)
  claim every journal in journals { fits_tanks(journal) }

  prove every batch, source in sources {
    every at in 0..operation.tanks_reached {
      at * sources.size + batch < holds.size
        and holds[at * sources.size + batch].follows(journals[batch], at)
    }
  } by {
    hold_is_found(operation.holds, operation.tanks_reached, operation.journals, at, source.batch)
    picked_hold_follows(
      operation.holds[at * operation.patches.size + source.batch],
      operation.journals[source.batch],
      at,
      source.picks,
    )
  }

  prove every batch, source in sources {
    every at in operation.tanks_reached..operation.scenario.tanks.size {
      Hold.new(operation.scenario.tanks[at]).follows(journals[batch], at)
    }
  } by {
    prove Hold.new(operation.scenario.tanks[at]).follows(operation.journals[source.batch], at)
  }
}

proof fn picked_hold_follows(hold: Hold, journal: Journal, at: Int, picks: Picks) {
  require hold.follows(journal, at)
  claim hold.pick(picks).follows(journal.pick(picks), at)
}

spec fn is_same_response(after: Operation, before: Operation) -> Bool {
  identical(after.scenario, before.scenario)
    and after.hours_passed == before.hours_passed
    and after.patches.size == before.patches.size
    and identical(after.lineup, before.lineup)
    and identical(after.bench, before.bench)
}

// The skimmers at these places in the order haven't worked in this hour.
spec fn are_idle(journals: [Journal], fleet: Fleet, places: [Size]) -> Bool {
  every place in places {
    place < fleet.members.size
      and every journal in journals { journal.is_idle(fleet.members[place].skimmer) }
  }
}

spec fn has_berths(operation: Operation, hour: Int) -> Bool {
  operation.tanks_checked <= operation.tanks_reached and every berth in operation.berths {
    0 <= berth.tank < operation.tanks_reached
      and berth.first_hold == berth.tank * operation.patches.size
      and berth.is_for(operation.scenario.tanks[berth.tank], hour)
  }
}

// The first `count` turns are for different batches, all below `end`.
spec fn is_queue(turns: [Turn], count: Int, end: Int) -> Bool {
  0 <= count <= turns.size and every later in 0..count {
    turns[later].batch < end
      and every earlier in 0..later { turns[earlier].batch < turns[later].batch }
  }
}

// A bench has been called, so it can take a step.
spec fn is_called(operation: Operation, hour: Int, now: [Conditions]) -> Bool {
  has_berths(operation, hour)
    and is_queue(operation.turns, operation.turn_count, operation.patches.size)
    and now.size == operation.journals.size <= group_size
    and every batch, journal in operation.journals {
      may_wait(journal, operation.bench, operation.waiting[batch], hour, now[batch])
    }
}

// Since `start`, only those who were waiting have worked.
spec fn are_called(
  start: Operation,
  journals: [Journal],
  waiting: [Seats],
  hour: Int,
  now: [Conditions],
) -> Bool {
  journals.size == start.journals.size == now.size
    and now.size <= min(waiting.size, group_size)
    and every batch, journal in journals {
      identical(journal.scenario, start.scenario)
        and journal.hours.size == start.hours_passed
        and fits_tanks(journal)
        and may_wait(journal, start.bench, waiting[batch], hour, now[batch])
        and keeps_spares(
          start.bench,
          start.journals[batch],
          start.waiting[batch],
          journal,
          waiting[batch],
        )
    }
}

spec fn is_under_way(operation: Operation, start: Operation, hour: Int, now: [Conditions]) -> Bool {
  is_same_response(operation, start)
    and is_called(operation, hour, now)
    and are_called(start, operation.journals, operation.waiting, hour, now)
}

// `turn_of` has the turn in which each batch was served in this step, or -1.
spec fn is_served_up_to(start: Operation, turn_of: [Int], count: Int) -> Bool {
  turn_of.size == start.patches.size
    and 0 <= count <= group_size
    and (every at in 0..count {
      start.turns[at].batch < turn_of.size and turn_of[start.turns[at].batch] == at
    })
    and every batch, at in turn_of {
      at == -1 or (0 <= at < count and start.turns[at].batch == batch)
    }
}

// The batches that were served from turn `first` on have yet to recover their oil.
spec fn are_owed(
  patches: [Patch],
  journals: [Journal],
  oil: [Floats],
  turn_of: [Int],
  first: Int,
) -> Bool {
  patches.size == journals.size == turn_of.size
    and turn_of.size <= oil.size
    and every batch, patch in patches {
      if turn_of[batch] >= first {
        patch.will_follow(journals[batch], cubic_meters_in(oil[batch]))
      } else {
        patch.follows(journals[batch])
      }
    }
}

spec fn seats_places(operation: Operation, fleet: Fleet, places: [Size]) -> Bool {
  identical(operation.bench.skimmers, operation.scenario.skimmers)
    and operation.bench.seated.size == places.size
    and every seat, place in places {
      place < fleet.members.size and operation.bench.seated[seat] == fleet.members[place].skimmer
    }
}

proof fn bench_may_wait(
  operation: Operation,
  fleet: Fleet,
  places: [Size],
  first: Int,
  end: Int,
  hour: Int,
  now: [Conditions],
) {
  require 0 <= first <= end <= places.size
    and seats_places(operation, fleet, places[first..end])
    and are_idle(operation.journals, fleet, places[first..])
  require identical(fleet.skimmers, operation.scenario.skimmers),
    is_in_shift(operation.scenario, hour)
  require every place in places { has_arrived(fleet, place, hour) }
  require are_at(operation.journals, operation.scenario, hour, now)
  require every batch in 0..operation.patches.size {
    batch < group_size
      and batch < now.size
      and operation.bench.are_able(operation.waiting[batch], now[batch])
  }

  claim every batch, journal in operation.journals {
    may_wait(journal, operation.bench, operation.waiting[batch], hour, now[batch])
  }
}

proof fn later_places_stay_idle(
  operation: Operation,
  called: Operation,
  fleet: Fleet,
  places: [Size],
  first: Int,
  end: Int,
  hour: Int,
  now: [Conditions],
) {
  require 0 <= first <= end <= places.size
    and seats_places(called, fleet, places[first..end])
    and are_idle(called.journals, fleet, places[first..])
  require is_rising(places), is_under_way(operation, called, hour, now)
  claim are_idle(operation.journals, fleet, places[end..])
    and are_at(operation.journals, operation.scenario, hour, now)

  prove every at in end..places.size {
    every batch in 0..called.journals.size {
      every k in 0..lanes {
        is_spare(
          called.journals[batch],
          called.bench,
          called.waiting[batch],
          k,
          fleet.members[places[at]].skimmer,
        )
      }
    }
  }
}

// The guest hasn't worked in this hour in any lane where its place is `least` or later.
spec fn guest_is_idle(
  journals: [Journal],
  skimmer: Int,
  guest_places: [Counts],
  least: Int,
) -> Bool {
  journals.size == guest_places.size and every batch, journal in journals {
    every k in 0..lanes {
      guest_places[batch][k] < least or not journal.histories[k].has_worked(skimmer)
    }
  }
}

// The bench has the lineup's places from `first` to `end`, and then its last, which is the guest's.
spec fn seats_guest(
  operation: Operation,
  fleet: Fleet,
  places: [Size],
  first: Int,
  end: Int,
  guest: Guest,
  guest_places: [Counts],
) -> Bool {
  0 <= first <= end < places.size
    and seats_places(operation, fleet, places[first..end] + [places[places.size - 1]])
    and are_idle(operation.journals, fleet, places[first..places.size - 1])
    and guest.seat == end - first
    and guest_is_idle(
      operation.journals,
      operation.bench.seated[end - first],
      guest_places,
      guest.least,
    )
    and every batch, row in guest_places {
      batch < group_size and guest.waits_only_here(row, operation.waiting[batch])
    }
}

proof fn guest_bench_may_wait(
  operation: Operation,
  fleet: Fleet,
  places: [Size],
  first: Int,
  end: Int,
  guest: Guest,
  guest_places: [Counts],
  hour: Int,
  now: [Conditions],
) {
  require seats_guest(operation, fleet, places, first, end, guest, guest_places)
  require identical(fleet.skimmers, operation.scenario.skimmers),
    is_in_shift(operation.scenario, hour)
  require every place in places { has_arrived(fleet, place, hour) }
  require are_at(operation.journals, operation.scenario, hour, now)
  require every batch in 0..operation.patches.size {
    batch < group_size
      and batch < now.size
      and operation.bench.are_able(operation.waiting[batch], now[batch])
  }

  claim every batch, journal in operation.journals {
    may_wait(journal, operation.bench, operation.waiting[batch], hour, now[batch])
  }
}

proof fn guest_stays_idle(
  operation: Operation,
  called: Operation,
  fleet: Fleet,
  places: [Size],
  first: Int,
  end: Int,
  guest: Guest,
  guest_places: [Counts],
  hour: Int,
  now: [Conditions],
) {
  require seats_guest(called, fleet, places, first, end, guest, guest_places)
  require is_rising(places), is_under_way(operation, called, hour, now)
  claim are_idle(operation.journals, fleet, places[end..places.size - 1])
    and are_at(operation.journals, operation.scenario, hour, now)
  claim guest_is_idle(
    operation.journals,
    called.bench.seated[end - first],
    guest_places,
    max(guest.least, guest.most + 1),
  )

  prove every seat in 0..end - first {
    called.bench.seated[seat] == fleet.members[places[first + seat]].skimmer
  }

  prove every at in end..places.size - 1 {
    every batch in 0..called.journals.size {
      every k in 0..lanes {
        is_spare(
          called.journals[batch],
          called.bench,
          called.waiting[batch],
          k,
          fleet.members[places[at]].skimmer,
        )
      }
    }
  }

  prove every batch in 0..called.journals.size {
    every k in 0..lanes {
      guest_places[batch][k] <= guest.most
        or guest_places[batch][k] < guest.least
        or is_spare(
          called.journals[batch],
          called.bench,
          called.waiting[batch],
          k,
          called.bench.seated[end - first],
        )
    }
  }
}

// The places in the fleet's order of those on the bench.
spec data Seating { fleet: Fleet, places: List<Size> }

spec fn are_noted(
  hauls: Hauls,
  seating: Seating,
  journals: [Journal],
  now: [Conditions],
  waiting: [Seats],
  end: Int,
) -> Bool {
  hauls.batches.size == journals.size and every batch, notes in hauls.batches {
    batch < now.size
      and batch < waiting.size
      and notes.is_noting(
        seating.fleet,
        seating.places,
        journals[batch],
        now[batch],
        waiting[batch],
        end,
      )
  }
}

// Only the batches that have been served have noted this step.
spec fn are_partly_noted(
  hauls: Hauls,
  note: Noting,
  journals: [Journal],
  now: [Conditions],
  waiting: [Seats],
  turn_of: [Int],
) -> Bool {
  hauls.batches.size == journals.size and every batch, notes in hauls.batches {
    batch < now.size
      and batch < waiting.size
      and batch < turn_of.size
      and notes.is_noting(
        note.seating.fleet,
        note.seating.places,
        journals[batch],
        now[batch],
        waiting[batch],
        if turn_of[batch] < 0 { note.step } else { note.step + 1 },
      )
  }
}

proof fn step_is_all_noted(
  hauls: Hauls,
  note: Noting,
  journals: [Journal],
  now: [Conditions],
  waiting: [Seats],
  turn_of: [Int],
) {
  require are_partly_noted(hauls, note, journals, now, waiting, turn_of)
  claim are_noted(hauls, note.seating, journals, now, waiting, note.step + 1)
}

proof fn all_go_on(
  hauls: Hauls,
  seating: Seating,
  journals: [Journal],
  now: [Conditions],
  waiting: [Seats],
  end: Int,
  later_end: Int,
) {
  require are_noted(hauls, seating, journals, now, waiting, end), end <= later_end
  claim are_noted(hauls, seating, journals, now, waiting, later_end)
}
