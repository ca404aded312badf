// A response with exactly the answers of ../response, for a group of batches.
//
// That goes through the skimmers, and searches the tanks for each. This goes through the tanks once
// an hour, and in each lane gives the tank to the first skimmer that's still waiting. So the lanes
// of a step share a tank, but may each have another skimmer.
part operation_proofs

import masks
import ../aging { Conditions }
import ../equipment { Hours, Tank }
import ../history { Journal, are_at, is_in_shift }
import ../rows { Counts, Floats, Picks, lanes, zero_floats }
import ../scenario { Scenario }
import ./bench { Bench }
import ./fleet { Fleet }
import ./guest { Guest }
import ./hauls { Hauls, Step, max_steps, noting_begins, noting_goes_on, step_is_noted }
import ./hold { Berth, Hold, fits_tanks, leaves_other_tanks }
import ./lineup { Lineup, has_arrived, is_rising }
import ./patch { Patch, all_follow, new_journals, weather_for_hour, weathered_journals }
import ./quick_math { thousandth }
import ./seats { SeatRow, Seats, first_seats, has_seat, is_first_seat, seat_count }
import ./serving { cubic_meters_in, is_spare, keeps_spares, may_wait, serve }
import ./totals { have_same_hauls }

// The most batches in a group. They take their steps in turn, so that the steps overlap.
pub const group_size = 16

// The size that cuts these batches into the fewest groups, as evenly as it can.
pub fn even_group_size(batch_count: Size) -> Size {
  batch_count.ceil_div(batch_count.ceil_div(group_size))
}

type BatchIndex = i32 where 0 <= it < group_size

// A batch that has skimmers waiting, and the berth that it has reached.
data Turn { batch: BatchIndex = 0, berth: Size = 0 }

pub type Operation {
  pub readonly patches: List<Patch>,
  holds: List<Hold> = [],  // every batch's first tank, then every batch's second, and so on
  tanks_reached: Size = 0,
  pub readonly scenario: ProofOnly<Scenario>,
  pub readonly hours_passed: ProofOnly<Int> = proof_only(0),
  pub readonly journals: ProofOnly<List<Journal>>,
  // The rest is scratch space.
  lineup: Lineup = Lineup.new(),
  bench: Bench = Bench.new(),
  berths: List<Berth> = [],
  tanks_checked: Size = 0,
  waiting: [Seats; group_size] = [[0; lanes]; group_size],
  turns: [Turn; group_size] = [Turn {}; group_size],
  turn_count: Size = 0,
  oil: [Floats; group_size] = [zero_floats; group_size],  // in liters, from one pass to the next
}
  // All the oil that's recovered was caught by jobs that keep a History's rules and the tank rules.
  claim all_follow(@patches, @journals)
  claim every journal in @journals {
    identical(journal.scenario, @scenario)
      and journal.hours.size == @hours_passed
      and fits_tanks(journal)
  }

  // Each tank is as those jobs left it.
  claim @holds.size == @tanks_reached * @patches.size and @tanks_reached <= @scenario.tanks.size
  claim holds_follow(@holds, @tanks_reached, @journals)

// It has weathered for this hour, and nobody has skimmed in it yet.
pub spec fn Operation.is_ready(self, hour: Int, now: [Conditions]) -> Bool {
  @hours_passed == hour + 1
    and are_at(@journals, @scenario, hour, now)
    and every journal in @journals {
      every skimmer: Int { journal.is_idle(skimmer) }
    }
}

// It may skim in this hour, with this equipment.
pub spec fn Operation.can_skim(
  self,
  fleet: Fleet,
  tanks: [Tank],
  hour: Int,
  now: [Conditions],
) -> Bool {
  @is_ready(hour, now)
    and is_in_shift(@scenario, hour)
    and identical(fleet.skimmers, @scenario.skimmers)
    and identical(tanks, @scenario.tanks)
}

pub fn Operation.new(scenario: Scenario, spilled: [Floats]) -> Operation {
  require spilled.size <= group_size
  claim identical(result.scenario, scenario) and result.hours_passed == 0
  claim result.journals.size == spilled.size

  patches = spilled.map(row => Patch.new(row))
  Operation {
    scenario: proof_only(scenario),
    journals: proof_only(new_journals(scenario, patches)),
    patches,
  }
}

// One batch of a new group, whose lane k is a copy of lane `picks[k]` of an old group's `batch`.
pub data Source { batch: Size, picks: Picks }

pub simd fn Operation.pick(self, sources: [Source]) -> Operation {
  require sources.size <= group_size
  require every source in sources { source.batch < @patches.size }
  claim identical(result.scenario, @scenario) and result.hours_passed == @hours_passed
  claim result.journals.size == sources.size and every at, source in sources {
    identical(result.journals[at], @journals[source.batch].pick(source.picks))
  }

  spec journals = sources.map(source => @journals[source.batch].pick(source.picks))
  var holds = List<Hold>()
  holds.reserve(@tanks_reached * sources.size)
  for tank in 0..@tanks_reached {
    invariant holds.size == tank * sources.size
      and are_picked(holds, @holds, @patches.size, sources)

    for at, source in sources {
      invariant holds.size == tank * sources.size + at
        and are_picked(holds, @holds, @patches.size, sources)

      holds.push(@holds[tank * @patches.size + source.batch].pick(source.picks))
    }
  }

  proof picks_follow(self, sources, holds)
  Operation {
    patches: sources.map(source => @patches[source.batch].pick(source.picks)),
    holds,
    tanks_reached: @tanks_reached,
    scenario: @scenario,
    hours_passed: @hours_passed,
    journals: proof_only(journals),
  }
}

pub fn Operation.weather(edit self, now: [Conditions]) {
  proved require @hours_passed <= Size.largest()
  claim identical(@scenario, old @scenario) and @is_ready(old @hours_passed, now)
  claim have_same_hauls(old @journals, @journals)

  weather_for_hour(edit @patches, now)
  proof weathering_leaves_tanks(@holds, @tanks_reached, @journals, @patches, now)
  @journals = proof_only(weathered_journals(@journals, @patches, now))
  @hours_passed = proof_only(@hours_passed + 1)
}

// Everyone who can work in this hour skims, as far as there are tanks.
pub simd fn Operation.skim(edit self, fleet: Fleet, tanks: [Tank], hour: Hours, now: [Conditions]) {
  proved require @can_skim(fleet, tanks, hour, now)
  claim identical(@scenario, old @scenario) and @hours_passed == old @hours_passed

  @lineup.choose(fleet, hour, @patches, now)
  spec places = @lineup.places
  for first in 0..@lineup.places.size by seat_count {
    // Each skimmer sits on just one bench, so those still to come haven't worked in this hour.
    invariant are_idle(@journals, fleet, places[min(first, places.size)..])

    @bench.seat(fleet, @lineup.places[first..].first_items(seat_count))
    @call_bench(tanks, hour, now)
    @queue_batches()
    spec (called, end) = (self, min(first + seat_count, places.size))
    proof bench_may_wait(self, fleet, places, first, end, hour, now)
    while @turn_count > 0 {
      // Only those who were called to this bench have worked, and they've stopped waiting.
      invariant is_under_way(self, called, hour, now)

      @step_without_hauls(tanks, hour, now, (_, waiting) => first_seats(waiting))
    }

    proof later_places_stay_idle(self, called, fleet, places, first, end, hour, now)
  }
}

// The same, but it also adds up what each skimmer collects.
pub simd fn Operation.skim_into(
  edit self,
  fleet: Fleet,
  tanks: [Tank],
  hour: Hours,
  now: [Conditions],
  edit hauls: Hauls,
) {
  proved require @can_skim(fleet, tanks, hour, now) and hauls.are_counted(fleet, @journals)
  claim identical(@scenario, old @scenario) and @hours_passed == old @hours_passed
  claim hauls.are_counted(fleet, @journals)

  @lineup.choose(fleet, hour, @patches, now)
  spec places = @lineup.places
  for first in 0..@lineup.places.size by seat_count {
    @bench.seat(fleet, @lineup.places[first..].first_items(seat_count))
    @call_bench(tanks, hour, now)
    @queue_batches()
    spec (called, end) = (self, min(first + seat_count, places.size))
    proof bench_may_wait(self, fleet, places, first, end, hour, now)
    while @turn_count > 0 {
      invariant hauls.are_counted(fleet, @journals)

      spec counted = hauls
      hauls.begin(@waiting)
      spec seating = Seating { fleet, places: places[first..end] }
      prove are_noted(hauls, seating, @journals, now, @waiting, 0) by {
        prove every batch, notes in hauls.batches {
          notes.is_noting(fleet, seating.places, @journals[batch], now[batch], @waiting[batch], 0)
        } by {
          noting_begins(
            counted.batches[batch],
            notes,
            fleet,
            seating.places,
            @journals[batch],
            now[batch],
            @waiting[batch],
          )
        }
      }

      var step = 0
      while @turn_count > 0 and step < max_steps {
        @step(tanks, hour, now, (_, waiting) => first_seats(waiting), edit hauls, Noting {
          step: Step(step),
          seating: proof_only(seating),
        })

        step += 1
      }

      proof all_go_on(hauls, seating, @journals, now, @waiting, step, max_steps)
      hauls.settle(fleet, @lineup.places[first..].first_items(seat_count), now, @waiting, @journals)
    }

    proof later_places_stay_idle(self, called, fleet, places, first, end, hour, now)
  }
}

// The same as `skim`, but the fleet's last skimmer is a guest at these places, for each batch.
pub simd fn Operation.skim_with_guest(
  edit self,
  fleet: Fleet,
  tanks: [Tank],
  hour: Hours,
  now: [Conditions],
  guest_places: [Counts],
) {
  require guest_places.size == @patches.size
  proved require @can_skim(fleet, tanks, hour, now)
  claim identical(@scenario, old @scenario) and @hours_passed == old @hours_passed

  last_place = Size(fleet.members.size - 1)
  @lineup.choose(fleet, hour, @patches, now)
  if @lineup.places.last() != last_place { return @skim(fleet, tanks, hour, now) }
  other_count = @lineup.places.size - 1
  spec places = @lineup.places
  spec guest_skimmer = fleet.members[last_place].skimmer
  for first in 0..max(other_count, 1) by seat_count - 1 {
    invariant are_idle(@journals, fleet, places[min(first, other_count)..other_count])

    // The guest sits on every bench, but each has a later range of its places than the last.
    invariant guest_is_idle(
      @journals,
      guest_skimmer,
      guest_places,
      if first == 0 { 0 } else { places[min(first, other_count) - 1] + 1 },
    )

    end = min(first + seat_count - 1, other_count)
    seated = @lineup.places[first..end] + [last_place]
    guest = Guest.new(
      seated,
      least: if first == 0 { 0 } else { @lineup.places[first - 1] + 1 },
      most: if end == other_count { last_place } else { @lineup.places[end - 1] },
    )
    @bench.seat(fleet, seated)
    @call_bench(tanks, hour, now)
    for batch, row in guest_places {
      invariant every at in 0..batch { guest.waits_only_here(guest_places[at], @waiting[at]) }

      guest.leave_if_elsewhere(row, edit @waiting[batch])
    }

    @queue_batches()
    spec called = self
    proof guest_bench_may_wait(self, fleet, places, first, end, guest, guest_places, hour, now)
    while @turn_count > 0 {
      invariant is_under_way(self, called, hour, now)

      @step_without_hauls(
        tanks,
        hour,
        now,
        (batch, waiting) => guest.next_seats(guest_places[batch], waiting),
      )
    }

    proof guest_stays_idle(self, called, fleet, places, first, end, guest, guest_places, hour, now)
  }
}

// Finds the skimmers that can work, and the first tank that they might pump into.
inline fn Operation.call_bench(edit self, tanks: [Tank], hour: Hours, now: [Conditions]) {
  proved require identical(tanks, @scenario.tanks)
  claim is_same_response(self, old self)
    and identical(@journals, old @journals)
    and has_berths(self, hour)
  claim every batch in 0..@patches.size {
    batch < group_size and batch < now.size and @bench.are_able(@waiting[batch], now[batch])
  }

  for batch, patch in @patches { @waiting[batch] = @bench.able(now[batch], patch.film) }

  @berths.clear()
  @tanks_checked = 0
  @add_berth(tanks, hour)
}

// Finds the next tank that's free in any lane. There may be far more tanks than are ever needed, so
// this is done a step at a time, and a tank gets its holds when it's first reached.
inline fn Operation.add_berth(edit self, tanks: [Tank], hour: Hours) {
  proved require identical(tanks, @scenario.tanks) and has_berths(self, hour)
  claim has_berths(self, hour)
  claim identical(self, Operation {
    ..old self,
    holds: @holds,
    tanks_reached: @tanks_reached,
    berths: @berths,
    tanks_checked: @tanks_checked,
  })

  for at in @tanks_checked..tanks.size {
    @tanks_checked = at + 1
    first_hold = at * @patches.size
    if at == @tanks_reached {
      @holds.grow_by(@patches.size, Hold.new(tanks[at]))
      @tanks_reached += 1
    }

    if tanks[at].arrives > hour { continue }
    if @holds.chunk(at, @patches.size).any(hold => hold.is_free_anywhere(hour)) {
      return @berths.push(Berth.new(tanks[at], proof_only(at), first_hold, hour))
    }
  }
}

inline fn Operation.queue_batches(edit self) {
  claim is_queue(@turns, @turn_count, @patches.size)
  claim identical(self, Operation { ..old self, turns: @turns, turn_count: @turn_count })

  var count = 0
  for batch in 0..@patches.size {
    invariant count <= batch and is_queue(@turns, count, batch)

    @turns[count] = Turn { batch: BatchIndex(batch) }
    count += Int(is_anyone_waiting(@waiting[batch]))
  }

  @turn_count = if @berths.is_empty() { 0 } else { count }
}

inline fn is_anyone_waiting(waiting: Seats) -> Bool { masks.bitmask_x16(k => waiting[k] != 0) != 0 }

// The search wants only the oil that's recovered, and not who got it. It still goes through `step`,
// so that there's one loop to prove. That's inlined, so the noting and the empty hauls cost
// nothing.
inline fn Operation.step_without_hauls(
  edit self,
  tanks: [Tank],
  hour: Hours,
  now: [Conditions],
  next_seats: fn(Size, Seats) -> SeatRow,
) {
  proved require identical(tanks, @scenario.tanks) and is_called(self, hour, now)
  claim is_under_way(self, old self, hour, now)

  var no_hauls = Hauls.empty()
  @step(tanks, hour, now, next_seats, edit no_hauls, none)
}

data Noting { step: Step, seating: ProofOnly<Seating> }

// Offers each batch in the queue a tank. `next_seats` says whose turn it is in each lane of a
// batch. With `noting`, who was served and their liters are noted in `hauls`.
inline fn Operation.step(
  edit self,
  tanks: [Tank],
  hour: Hours,
  now: [Conditions],
  next_seats: fn(Size, Seats) -> SeatRow,
  edit hauls: Hauls,
  noting: Noting?,
) {
  proved require identical(tanks, @scenario.tanks) and is_called(self, hour, now)
  proved require if noting is some(note) {
    @bench.has_seated(note.seating.fleet, note.seating.places)
      and are_noted(hauls, note.seating, @journals, now, @waiting, note.step)
      and every batch: Size {
        every waiting: Seats { next_seats(batch, waiting) == first_seats(waiting) }
      }
  }

  claim is_under_way(self, old self, hour, now)
  claim if noting is some(note) {
    are_noted(hauls, note.seating, @journals, now, @waiting, note.step + 1)
  }

  // A batch moves on by at most one berth, so this stays ahead of them all.
  @add_berth(tanks, hour)
  spec start = self
  spec var turn_of = range_list(0, @patches.size).map(_ => -1)
  edit turns = @turns[..@turn_count]
  for at, edit turn in turns {
    invariant is_served_up_to(start, turn_of, at)
    invariant every later in 0..turns.size { turns[later].batch == start.turns[later].batch }
    invariant @holds.size == start.holds.size and holds_follow(@holds, @tanks_reached, @journals)
    invariant are_called(start, @journals, @waiting, hour, now)
    invariant are_owed(@patches, @journals, @oil, turn_of, 0)
    invariant if noting is some(note) {
      are_partly_noted(hauls, note, @journals, now, @waiting, turn_of)
    }

    batch = Int(turn.batch)
    berth = @berths[turn.berth]
    spec (holds, journals, waited) = (@holds, @journals, @waiting[batch])
    proof hold_is_found(@holds, @tanks_reached, @journals, berth.tank, batch)
    edit waiting = @waiting[batch]
    var journal: ProofOnly<Journal> = proof_only(@journals[batch])
    seats = next_seats(batch, waiting)
    served = serve(
      @bench,
      seats,
      berth,
      hour,
      now[batch],
      @patches[batch],
      edit waiting,
      edit @holds[berth.first_hold + batch],
      edit journal,
    )
    @journals = proof_only(@journals.with_item_at(batch, journal))
    @oil[batch] = served.oil
    proof filled_hold_follows(holds, @holds, @tanks_reached, journals, journal, berth.tank, batch)
    spec turn_of = turn_of.with_item_at(batch, at)
    if noting is some(note) {
      spec notes = hauls.batches[batch]
      hauls.note(batch, note.step, served.seats, proof_only(seats), served.liters)
      proof step_is_noted(
        notes,
        hauls.batches[batch],
        note.seating.fleet,
        note.seating.places,
        @bench,
        now[batch],
        note.step,
        journals[batch],
        journal,
        waited,
        waiting,
        seats,
        served.seats,
        served.liters,
      )
    }

    // If a skimmer found nothing to pump, its tank has to be offered to the next.
    turn.berth += Int(masks.bitmask_x16(k => (served.seats[k] != 0) & (served.liters[k] == 0)) == 0)
  }

  proof if noting is some(note) {
    step_is_all_noted(hauls, note, @journals, now, @waiting, turn_of)
  }

  // The rest of the step is a pass of its own, so that the processor can overlap the batches.
  var kept = 0
  for at in 0..turns.size {
    invariant are_owed(@patches, @journals, @oil, turn_of, at)
      and @patches.size == start.patches.size
    invariant every later in at..turns.size { turns[later].batch == start.turns[later].batch }
    invariant kept <= at
      and is_queue(turns, kept, if at < turns.size { start.turns[at].batch } else { @patches.size })

    turn = turns[at]
    batch = Int(turn.batch)
    var oil = zero_floats
    for k in 0..lanes { oil[k] = thousandth(@oil[batch][k]) }
    prove identical(oil, cubic_meters_in(@oil[batch]))
    @patches[batch].recover(oil)
    turns[kept] = turn
    kept += Int((turn.berth < @berths.size) & is_anyone_waiting(@waiting[batch]))
  }

  @turn_count = kept
}
