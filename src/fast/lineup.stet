// Which of a fleet's skimmers might work in an hour, so that the others can be passed over.
import masks
import ../aging { Conditions }
import ../equipment { Hours }
import ../rows { lanes }
import ./fleet { Fleet, can_work }
import ./patch { Patch }
import ./quick_math { greater, lesser }

// The places in the order of every skimmer that can work in this hour, and perhaps of some others.
pub type Lineup {
  pub readonly places: List<Size> = [],
  pub readonly is_possible: List<Bool> = [],  // for each class
}

pub fn Lineup.new() -> Lineup { Lineup {} }

pub spec fn is_rising(numbers: [Size]) -> Bool {
  every later in 0..numbers.size {
    every earlier in 0..later { numbers[earlier] < numbers[later] }
  }
}

pub spec fn has_arrived(fleet: Fleet, place: Int, hour: Int) -> Bool {
  0 <= place < fleet.members.size and fleet.members[place].arrives <= hour
}

pub simd fn Lineup.choose(
  edit self,
  fleet: Fleet,
  hour: Hours,
  patches: [Patch],
  now: [Conditions],
) {
  require patches.size == now.size
  claim is_rising(@places) and every place in @places { has_arrived(fleet, place, hour) }

  // The kindest conditions that each lane has in any batch.
  var viscosity = [F32.infinity(); lanes], waves = [F32.infinity(); lanes], film = [F32(0); lanes]
  for at, patch in patches {
    for k in 0..lanes {
      viscosity[k] = lesser(viscosity[k], now[at].viscosity[k])
      waves[k] = lesser(waves[k], now[at].waves[k])
      film[k] = greater(film[k], patch.film[k])
    }
  }

  @is_possible.clear()
  for limits in fleet.classes {
    @is_possible.push(
      masks.bitmask_x16(k => can_work(limits, viscosity[k], waves[k], film[k])) != 0
    )
  }

  @places.grow_to(fleet.members.size, 0)
  var count = 0
  for place, member in fleet.members {
    invariant every at in 0..count {
      @places[at] < place and has_arrived(fleet, @places[at], hour)
    }

    @places[count] = place
    count += Int(@is_possible[member.class] & (member.arrives <= hour))
  }

  @places.truncate(count)
}
