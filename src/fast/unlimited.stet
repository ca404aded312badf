// A response in which every skimmer always has a tank, for a group of batches.
import masks
import ../aging { Conditions }
import ../collected { Collected }
import ../equipment { Hours, Limits, max_liters }
import ../rows { Floats, lanes, zero_floats }
import ./hauls { collect }
import ./lineup { Fleet, Lineup, Member, can_work }
import ./patch { Patch, weather_for_hour }
import ./quick_math { lesser, thousandth }

pub type Unlimited {
  patches: List<Patch>,
  pub readonly totals: List<Collected>,  // for each batch
  is_done: Bool = false,
  // The rest is scratch space.
  lineup: Lineup = Lineup.new(),
  suited: List<List<Size>>,  // for each class, the batches that it can work on in this hour
  liters: List<Floats>,
}

pub fn Unlimited.new(fleet: Fleet, spilled: [Floats]) -> Unlimited {
  Unlimited {
    patches: spilled.map(row => Patch.new(row)),
    totals: List.filled(spilled.size, Collected {}),
    suited: List.filled(fleet.classes.size, []),
    liters: List.filled(spilled.size, zero_floats),
  }
}

// Only the totals matter here, so the slicks are left as they are once nothing more can be skimmed.
pub fn Unlimited.advance(
  edit self,
  fleet: Fleet,
  hour: Hours,
  is_in_shift: Bool,
  now: [Conditions],
) {
  if @is_done { return }
  weather_for_hour(edit @patches, now)
  @is_done = fleet.is_done_with(@patches, now)
  if is_in_shift { @skim(fleet, hour, now) }
}

simd fn Unlimited.skim(edit self, fleet: Fleet, hour: Hours, now: [Conditions]) {
  require now.size == @patches.size

  @lineup.choose(fleet, hour, @patches, now)
  for class, edit batches in @suited {
    if not @lineup.is_possible[class] { continue }
    find_suited(fleet.classes[class], @patches, now, edit batches)
  }

  for place in @lineup.places {
    member = fleet.members[place]
    limits = fleet.classes[member.class]
    for batch in @suited[member.class] {
      @liters[batch] = offered_liters(member, limits, now[batch], @patches[batch])
    }

    for batch in @suited[member.class] {
      liters = @liters[batch]
      var oil = zero_floats
      for k in 0..lanes {
        oil[k] = thousandth(liters[k] * (member.efficiency * (1.0 - now[batch].water[k])))
      }

      collect(edit @totals[batch], oil, liters)
      @patches[batch].recover(oil)
    }
  }
}

inline fn find_suited(
  limits: Limits,
  patches: [Patch],
  now: [Conditions],
  edit batches: List<Size>,
) {
  batches.grow_to(patches.size, 0)
  var count = 0
  for batch, patch in patches {
    batches[count] = batch
    hour = now[batch]
    count += Int(
      masks.bitmask_x16(k => can_work(limits, hour.viscosity[k], hour.waves[k], patch.film[k])) != 0
    )
  }

  batches.truncate(count)
}

inline fn offered_liters(member: Member, limits: Limits, now: Conditions, patch: Patch) -> Floats {
  var offered = zero_floats
  for k in 0..lanes {
    film = patch.film[k]
    oil = lesser(member.hourly_sweep * film, (film - member.min_film) * patch.area[k])
    liquid = 1000.0 * oil / (member.efficiency * (1.0 - now.water[k]))
    liters = min(i32(liquid.to_int_clamped(0, max_liters)), i32(member.hourly_liters))
    offered[k] = if can_work(limits, now.viscosity[k], now.waves[k], film) {
      F32(liters)
    } else {
      0.0
    }
  }

  offered
}
