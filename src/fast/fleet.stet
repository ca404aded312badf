// A dispatch order, with a copy of the figures that skimming needs from each of its skimmers.
import masks
import ../aging { Conditions }
import ../equipment { Hours, Limits, Liters, Skimmer }
import ../order { has_no_repeats }
import ../skimming { hourly_tow, suits_oil, suits_sea }
import ./patch { Patch }

// `class` numbers its limits, so that they're tested once for all the skimmers that share them.
pub data Member {
  skimmer: Size,
  class: Size,
  arrives: Hours,
  hourly_sweep: F32,  // m2
  min_film: F32,
  efficiency: F32,
  hourly_liters: Liters,
}

// The skimmers that are sent out, in dispatch order.
pub type Fleet {
  pub readonly members: List<Member>,
  pub readonly classes: List<Limits>,
  pub readonly skimmers: ProofOnly<List<Skimmer>>,  // the scenario's
}
  claim every member in @members {
    member.class < @classes.size and is_true_copy(member, @classes[member.class], @skimmers)
  }

  // No skimmer is sent twice.
  claim every later in 0..@members.size {
    every earlier in 0..later { @members[earlier].skimmer != @members[later].skimmer }
  }

pub spec fn is_true_copy(member: Member, limits: Limits, skimmers: [Skimmer]) -> Bool {
  if member.skimmer >= skimmers.size { return false }
  skimmer = skimmers[member.skimmer]
  limits == skimmer.limits
    and member.arrives == skimmer.arrives
    and member.hourly_liters == skimmer.hourly_liters
    and identical(member.min_film, skimmer.limits.min_film)
    and identical(member.efficiency, skimmer.efficiency)
}

pub fn Fleet.new(skimmers: [Skimmer], order: [Size]) -> Fleet {
  proved require has_no_repeats(order)

  claim identical(result.skimmers, skimmers)
  claim result.members.size == order.size
  claim every place, member in result.members { member.skimmer == order[place] }

  var classes = List<Limits>(), members = List<Member>()
  members.reserve(order.size)
  for at in order {
    skimmer = skimmers[at]
    classes.push_unique(skimmer.limits)
    members.push(Member {
      skimmer: at,
      class: classes.find(skimmer.limits) else panic("it was just added"),
      arrives: skimmer.arrives,
      hourly_sweep: skimmer.swath * hourly_tow,
      min_film: skimmer.limits.min_film,
      efficiency: skimmer.efficiency,
      hourly_liters: skimmer.hourly_liters,
    })
  }

  Fleet { members, classes, skimmers: proof_only(skimmers) }
}

// Oil only thickens, apart from rounding in its last digits, which this more than covers.
const viscosity_margin: F32 = 1.01

// Says that nothing more will be collected, since the oil is too thick or the slick too thin for
// everyone. A film only gets thinner.
pub simd fn Fleet.is_done_with(self, patches: [Patch], now: [Conditions]) -> Bool {
  for batch, patch in patches {
    viscosity = now[batch].viscosity
    for limits in @classes {
      most = limits.max_viscosity * viscosity_margin
      if masks.bitmask_x16(k => (viscosity[k] <= most) & (patch.film[k] > limits.min_film)) != 0 {
        return false
      }
    }
  }

  true
}

pub inline fn can_work(limits: Limits, viscosity: F32, waves: F32, film: F32) -> Bool {
  suits_oil(limits, viscosity, film) & suits_sea(limits, waves)
}
