// Scenarios, and orders of their skimmers, for the tests of several modules.
import sim
import ./equipment { Cost }
import ./scenario { Scenario }

pub const example: Str = embed "../examples/bonny.txt"
pub const offshore: Str = embed "../examples/offshore.txt"

// Nothing is uncertain here, so its results can be worked out by hand.
pub const steady = """
  spill amount=1000m3
  oil viscosity=10cSt distilled=20% max_water=70%
  weather wind=4m/s waves=0.5m temperature=25C

  """

// The same, but the oil takes up no water, so the share of oil in a skimmer's liquid never changes.
pub const water_free = steady.replace("max_water=70%", "max_water=0%")

// Nor does this oil thicken as it evaporates, so its viscosity never changes either.
pub const never_thickening = water_free.replace("max_water=0%", "max_water=0% thickening=0")

// Chooses a spill, an oil and weather, from ordinary values and the ends of what's accepted.
pub fn any_spill() -> Text {
  amount = sim.one_of(["300..900m3", "20..5000bbl", "40m3", "0.001m3", "10000000m3"])
  viscosity = sim.one_of(["5..9", "2..300", "0.1", "1000000000"])
  distilled = sim.one_of(["22..28", "0..100", "0", "100"])
  max_water = sim.one_of(["55..75", "0..95", "0", "95"])
  thickening = sim.one_of(["10", "0..30", "0", "30"])
  wind = sim.one_of(["2..8", "0..20", "0", "100"])
  waves = sim.one_of(["0.2..1.4", "0..3", "0", "0..40"])
  temperature = sim.one_of(["26..30", "-2..60", "-2", "60"])
  """
    spill amount={amount}
    oil viscosity={viscosity}cSt distilled={distilled}% max_water={max_water}% thickening={thickening}
    weather wind={wind}m/s waves={waves}m temperature={temperature}C

    """
}

// Adds up to four skimmers and three tanks, and perhaps a shift.
pub fn any_scenario() -> Text { any_scenario_with(4, 3, 8) }

// Adds up to 80 skimmers and 70 tanks, which all arrive early.
pub fn any_fleet() -> Text { any_scenario_with(80, 70, 3) }

pub fn any_scenario_with(most_skimmers: Int, most_tanks: Int, arrival_hours: Int) -> Text {
  var text = if Sim.below(2) == 0 { any_spill() } else { steady.replace("0.5m", "0.2..1.4m") }
  if Sim.below(3) == 0 {
    text.add("shift spilled_at={Sim.below(24)}:30 starts=06:00 ends=18:00\n")
  }

  for index in 0..most_skimmers - Sim.below(most_skimmers + 1) {
    kind = sim.one_of(["disc", "weir", "brush", "suction"])
    rate = sim.one_of(["20", "75.5", "0.001", "1000000"])
    swath = sim.one_of(["15", "100", "0.01", "10000"])
    extra = sim.one_of(["", "efficiency=1%", "efficiency=100% min_film=0mm max_waves=40m"])
    text.add("skimmer name=S{index} kind={kind} arrives={Sim.below(arrival_hours)}h ")
    text.add("rate={rate}m3/h swath={swath}m {extra}\n")
  }

  for index in 0..most_tanks - Sim.below(most_tanks + 1) {
    capacity = sim.one_of(["50", "400", "0.001", "1000000"])
    extra = sim.one_of(["", "turnaround=0h", "turnaround=3h", "turnaround=100000h"])
    text.add(
      "tank name=T{index} arrives={Sim.below(arrival_hours)}h capacity={capacity}m3 {extra}\n"
    )
  }

  text
}

// Has a skimmer, and from one to four standby tanks. Their few prices and sizes make ties likely.
pub fn any_standby_scenario() -> Text {
  var text = any_scenario_with(2, 2, 6)
  text.add("skimmer name=Belt kind=belt arrives={Sim.below(4)}h rate=30m3/h swath=20m\n")
  for index in 0..=Sim.below(4) {
    capacity = sim.one_of(["30", "60", "150", "0.001", "1000000"])
    notice = sim.one_of(["0", "1", "2.5", "7", "100000"])
    cost = sim.one_of([100, 200, 300, 0, 1_000_000_000_000])
    extra = sim.one_of(["", "turnaround=0h", "turnaround=2h"])
    text.add("standby name=X{index} notice={notice}h capacity={capacity}m3 cost={cost} {extra}\n")
  }

  text
}

pub fn any_budget() -> Cost? {
  if Sim.below(2) == 0 { none } else { Cost(sim.one_of([300, 299, 0, 1_000_000_000_000])) }
}

// Every skimmer's position, as they're listed.
pub fn all_skimmers(scenario: Scenario) -> List<Size> {
  List.filled_by(scenario.skimmers.size, at => Size(at))
}

// Every skimmer's position, shuffled.
pub fn any_order(scenario: Scenario) -> List<Size> {
  var order = List<Size>()
  for at in 0..scenario.skimmers.size { order.insert(Sim.below(at + 1), at) }
  order
}
