// A response in which every skimmer always has a tank, for a group of batches.
import masks
import ../aging { Conditions }
import ../collected { Collected }
import ../equipment { Hours, Limits, max_liters }
import ../history {
  Journal, are_at, is_in_shift, is_no_oil, job_is_allowed, jobs_account_for_their_oil,
}
import ../rows { Counts, Floats, lanes, zero_counts, zero_floats }
import ../scenario { Scenario }
import ../tank_rules { Job }
import ./fleet { Fleet, Member, can_work, is_true_copy }
import ./lineup { Lineup, has_arrived, is_rising }
import ./patch { Patch, all_follow, new_journals, weather_for_hour, weathered_journals }
import ./quick_math { lesser, thousandth, thousandth_of_nothing }
import ./totals {
  collect, collecting_is_exact, haul_of, have_same_hauls, jobs_add_to_hauls, stays_exact, total_in,
}

pub type Unlimited {
  patches: List<Patch>,
  pub readonly totals: List<Collected>,  // for each batch
  is_done: Bool = false,
  pub readonly scenario: ProofOnly<Scenario>,
  pub readonly hours_passed: ProofOnly<Int> = proof_only(0),
  journals: ProofOnly<List<Journal>>,
  // The rest is scratch space.
  lineup: Lineup = Lineup.new(),
  suited: List<List<Size>>,  // for each class, the batches that it can work on in this hour
  liters: List<Counts>,
}
  // All the oil that's recovered was caught by jobs that keep a History's rules.
  claim all_follow(@patches, @journals)
  claim every journal in @journals {
    identical(journal.scenario, @scenario) and (@is_done or journal.hours.size == @hours_passed)
  }
  // The totals, which are all that the report uses, are the sums of those jobs.
  claim are_all_counted(@totals, @journals)
  claim every batches in @suited { is_rising(batches) }

spec fn are_all_counted(totals: [Collected], journals: [Journal]) -> Bool {
  totals.size == journals.size
    and every batch, total in totals { is_counted(total, journals[batch]) }
}

spec fn is_counted(total: Collected, journal: Journal) -> Bool {
  every k in 0..lanes {
    total_in(total, k).is_exactly(haul_of(journal.histories[k], none))
  }
}

pub fn Unlimited.new(scenario: Scenario, fleet: Fleet, spilled: [Floats]) -> Unlimited {
  claim identical(result.scenario, scenario) and result.hours_passed == 0

  patches = spilled.map(row => Patch.new(row))
  Unlimited {
    scenario: proof_only(scenario),
    journals: proof_only(new_journals(scenario, patches)),
    patches,
    totals: List.filled(spilled.size, Collected {}),
    suited: List.filled(fleet.classes.size, []),
    liters: List.filled(spilled.size, zero_counts),
  }
}

// Only the totals matter here, so the slicks are left as they are once nothing more can be skimmed.
pub fn Unlimited.advance(
  edit self,
  fleet: Fleet,
  hour: Hours,
  is_working_time: Bool,
  now: [Conditions],
) {
  proved require identical(fleet.skimmers, @scenario.skimmers) and hour == @hours_passed
  proved require if is_working_time { is_in_shift(@scenario, hour) }
  claim identical(@scenario, old @scenario) and @hours_passed == hour + 1

  @hours_passed = proof_only(hour + 1)
  if @is_done { return }
  weather_for_hour(edit @patches, now)
  prove have_same_hauls(@journals, weathered_journals(@journals, @patches, now))
  @journals = proof_only(weathered_journals(@journals, @patches, now))
  @is_done = fleet.is_done_with(@patches, now)
  if is_working_time { @skim(fleet, hour, now) }
}

simd fn Unlimited.skim(edit self, fleet: Fleet, hour: Hours, now: [Conditions]) {
  require now.size == @patches.size
  proved require identical(fleet.skimmers, @scenario.skimmers) and is_in_shift(@scenario, hour)
  proved require every batch, journal in @journals {
    journal.is_at(hour, now[batch]) and every skimmer: Int { journal.is_idle(skimmer) }
  }

  claim identical(@scenario, old @scenario) and @hours_passed == old @hours_passed

  @lineup.choose(fleet, hour, @patches, now)
  for class, edit batches in @suited {
    if not @lineup.is_possible[class] { continue }
    find_suited(fleet.classes[class], @patches, now, edit batches)
  }

  for turn, place in @lineup.places {
    invariant all_follow(@patches, @journals) and are_at(@journals, @scenario, hour, now)
    invariant every later in turn..@lineup.places.size {
      every journal in @journals {
        journal.is_idle(fleet.members[@lineup.places[later]].skimmer)
      }
    }

    member = fleet.members[place]
    limits = fleet.classes[member.class]
    batches = @suited[member.class]
    for at, batch in batches {
      invariant every done in 0..at {
        batches[done] < @liters.size
          and batches[done] < now.size
          and is_offer(
            @liters[batches[done]],
            member,
            limits,
            now[batches[done]],
            @patches[batches[done]],
          )
      }

      @liters[batch] = offered_liters(member, limits, now[batch], @patches[batch])
    }

    spec (patches_before, journals_before) = (@patches, @journals)
    for at, batch in batches {
      invariant every left in at..batches.size {
        identical(@patches[batches[left]], patches_before[batches[left]])
          and identical(@journals[batches[left]], journals_before[batches[left]])
      }

      var journal: ProofOnly<Journal> = proof_only(@journals[batch])
      pump(
        member,
        proof_only(limits),
        proof_only(hour),
        @liters[batch],
        now[batch],
        edit @patches[batch],
        edit @totals[batch],
        edit journal,
      )
      @journals = proof_only(@journals.with_item_at(batch, journal))
    }
  }
}

spec fn is_offer(
  liters: Counts,
  member: Member,
  limits: Limits,
  now: Conditions,
  patch: Patch,
) -> Bool {
  every k in 0..lanes {
    0 <= liters[k] <= member.hourly_liters
      and (liters[k] == 0
        or (now.viscosity[k] <= limits.max_viscosity
          and now.waves[k] <= limits.max_waves
          and patch.film[k] > limits.min_film))
  }
}

inline fn pump(
  member: Member,
  limits: ProofOnly<Limits>,
  hour: ProofOnly<Int>,
  offered: Counts,
  now: Conditions,
  edit patch: Patch,
  edit total: Collected,
  edit journal: ProofOnly<Journal>,
) {
  proved require patch.follows(journal)
    and journal.is_at(hour, now)
    and is_in_shift(journal.scenario, hour)
  proved require is_true_copy(member, limits, journal.scenario.skimmers) and member.arrives <= hour
  proved require is_offer(offered, member, limits, now, patch) and journal.is_idle(member.skimmer)
  proved require is_counted(total, journal)
  claim patch.follows(journal) and is_counted(total, journal)
  claim identical(journal.scenario, old journal.scenario)
    and identical(journal.hours, old journal.hours)
  claim every other: Int {
    if other != member.skimmer and (old journal).is_idle(other) { journal.is_idle(other) }
  }

  var liters = zero_floats, oil = zero_floats
  for k in 0..lanes {
    liters[k] = F32(offered[k])
    oil[k] = thousandth(liters[k] * (member.efficiency * (1.0 - now.water[k])))
  }

  // It's as if each skimmer had a tank of its own.
  spec jobs = range_list(0, lanes)
    .map(k => Job { hour, skimmer: member.skimmer, tank: member.skimmer, liters: offered[k] })
  prove every k in 0..lanes {
    if offered[k] == 0 { is_no_oil(oil[k]) }
  } by {
    thousandth_of_nothing(liters[k] * (member.efficiency * (1.0 - now.water[k])))
  }

  // The offer kept the limits, and the lineup the rest.
  prove every k in 0..lanes {
    offered[k] == 0 or journal.histories[k].allows(jobs[k], oil[k])
  } by {
    if offered[k] != 0 {
      job_is_allowed(journal, patch.ledger, patch.part_volume, patch.area, now, k, jobs[k], oil[k])
    }
  }

  spec before = patch.ledger
  collect(edit total, oil, liters)
  prove is_counted(total, journal.after_jobs(jobs, oil)) by {
    prove every k in 0..lanes {
      total_in(total, k).is_exactly(haul_of(journal.after_jobs(jobs, oil).histories[k], none))
    } by {
      spec exact = haul_of(journal.histories[k], none)
      jobs_add_to_hauls(journal, jobs, oil, k, none)
      stays_exact(total_in(old total, k), exact, offered[k], oil[k])
      collecting_is_exact(
        total_in(old total, k),
        total_in(total, k),
        exact.plus(offered[k], oil[k]),
        offered[k],
        member.efficiency,
        now.water[k],
      )
    }
  }

  patch.recover(oil)
  proof jobs_account_for_their_oil(
    journal, jobs, oil, before, patch.ledger, patch.part_volume, patch.area,
  )
  journal = proof_only(journal.after_jobs(jobs, oil))
}

inline fn find_suited(
  limits: Limits,
  patches: [Patch],
  now: [Conditions],
  edit batches: List<Size>,
) {
  claim is_rising(batches)

  batches.grow_to(patches.size, 0)
  var count = 0
  for batch, patch in patches {
    invariant every at in 0..count { batches[at] < batch }

    batches[count] = batch
    hour = now[batch]
    count += Int(
      masks.bitmask_x16(k => can_work(limits, hour.viscosity[k], hour.waves[k], patch.film[k])) != 0
    )
  }

  batches.truncate(count)
}

inline fn offered_liters(member: Member, limits: Limits, now: Conditions, patch: Patch) -> Counts {
  claim is_offer(result, member, limits, now, patch)

  var offered = zero_counts
  for k in 0..lanes {
    film = patch.film[k]
    oil = lesser(member.hourly_sweep * film, (film - member.min_film) * patch.area[k])
    liquid = 1000.0 * oil / (member.efficiency * (1.0 - now.water[k]))
    liters = min(i32(liquid.to_int_clamped(0, max_liters)), i32(member.hourly_liters))
    offered[k] = if can_work(limits, now.viscosity[k], now.waves[k], film) { liters } else { 0 }
  }

  offered
}
