import random
import sim
import ./ledger { whole_spill }
import ./plain_forecast { plain_forecast }
import ./report { report }
import ./response { simulate_response }
import ./samples {
  all_skimmers, any_fleet, any_order, any_scenario, example, never_thickening, offshore, steady,
  water_free,
}
import ./units { Unit }

test "the average fates add up to the average spill" (seed: Int, extra: u8) {
  scenario = Scenario.parse(any_scenario())
  order = all_skimmers(scenario)
  fate = Forecast.new(scenario, Ensemble { histories: 1 + extra % 40, hours: 12, seed }, order).fate
  total = fate.floating.mean + fate.evaporated.mean + fate.dispersed.mean + fate.recovered.mean
  expect (total / fate.spilled.mean).is_near(1.0, 1e-12)
  expect fate.spilled.low >= scenario.spill.amount.low * 0.999999
  expect fate.spilled.high <= scenario.spill.amount.high * 1.000001
}

// The steady spill passes 500 cSt, and also thins to under 4 mm, in its fifth hour.
fn steady_window(fields: Str, hours: Int = 12) -> Window {
  scenario = Scenario.parse("{steady}skimmer name=A kind=brush rate=1m3/h swath=1m {fields}")
  Forecast.new(scenario, Ensemble { histories: 3, hours, seed: 1 }, [0]).windows[0]
}

test "a window closes at the first limit that the oil passes" {
  thick = steady_window("arrives=1h max_viscosity=500cSt")
  expect thick.closes.typical == 4.0 and thick.usual_ending == :too_thick
  expect thick.in_time == 1.0 and thick.workable_hours.typical == 3.0
  expect thick.timeline[..6] == [0.0, 1.0, 1.0, 1.0, 0.0, 0.0]

  thin = steady_window("arrives=4h min_film=4mm")
  expect thin.closes.typical == 4.0 and thin.usual_ending == :too_thin
  expect thin.in_time == 0.0 and thin.workable_hours.high == 0.0
}

test "waves and the shift take hours out of a window, but don't close it" {
  rough = steady_window("arrives=0h max_waves=0.4m")
  expect rough.closes.low == 12.0 and rough.usual_ending == :still_open
  expect rough.workable_hours.high == 0.0

  short = steady_window("arrives=0h\nshift spilled_at=00:00 starts=03:00 ends=05:00")
  expect short.closes.low == 12.0 and short.workable_hours.typical == 2.0
}

test "a long forecast's timeline has longer periods, and the last may be short" {
  timeline = steady_window("arrives=3h", 73).timeline
  expect timeline.size == 37 and timeline[..3] == [0.0, 0.5, 1.0] and timeline[36] == 1.0
}

test "a skimmer only works inside the window that's reported" (seed: Int) {
  scenario = Scenario.parse(any_scenario())
  ensemble = Ensemble { histories: 1, hours: 30, seed }
  order = all_skimmers(scenario)
  windows = Forecast.new(scenario, ensemble, order).windows
  for job in simulate_response(scenario, order, ensemble.batch(scenario, 0)).roster.assignments {
    if job.liters[0] == 0 { continue }
    expect F64(job.hour) < windows[job.skimmer].closes.typical
    expect windows[job.skimmer].timeline[job.hour] == 1.0
  }
}

// It goes by the oil that's left, and not by any film. Rounding can leave a trace afloat for good.
test "no skimmer has a workable hour, or works, once under a millionth of the spill is afloat" (
  seed: Int,
) {
  film = sim.one_of(["0", "1e-30", "0.00001", "0.001", "0.1"])
  scenario = Scenario.parse(
    any_scenario() + """
      skimmer name=Last kind=belt arrives={Sim.below(3)}h rate=1000000m3/h swath=10000m min_film={film}mm
      tank name=Line arrives={sim.one_of([0, 100])}h capacity=1000000m3 turnaround=0h
      """
  )
  ensemble = Ensemble { histories: 1, hours: 72, seed }
  order = all_skimmers(scenario)
  run = simulate_response(scenario, order, ensemble.batch(scenario, 0))
  last = run.hours.find_where(hour => hour.ledger.floating[0] < whole_spill / 1_000_000) else return
  expect run.roster.assignments.all(job => job.hour <= last or job.liters[0] == 0)

  forecast = Forecast.new(scenario, ensemble, order)
  for window in forecast.windows + forecast.kind_windows {
    expect window.closes.high <= F64(last + 1) and window.workable_hours.high <= F64(last + 1)
    expect window.timeline[last + 1..].all(chance => chance == 0.0)
  }
}

test "the skimmers' hauls add up to the oil recovered" (seed: Int) {
  scenario = Scenario.parse(any_scenario())
  order = all_skimmers(scenario)
  forecast = Forecast.new(scenario, Ensemble { histories: 20, hours: 12, seed }, order)
  expect forecast.hauls
    .sum(haul => haul.oil.mean)
    .is_near(forecast.fate.recovered.mean, 1e-6 * forecast.fate.spilled.mean)
  expect forecast.hauls.all(haul => haul.chance == 0.0 or haul.oil_share <= 1.0)
}

test "storage counts the water too, with the tanks that are listed and without a limit" {
  scenario = Scenario.parse(
    water_free + """
      skimmer name=Sent kind=weir arrives=2h rate=10m3/h swath=20m
      skimmer name=Held kind=brush arrives=7h rate=5m3/h swath=20m
      tank name=Bladder arrives=0h capacity=40m3
      """
  )
  forecast = Forecast.new(scenario, Ensemble { histories: 2, hours: 12, seed: 1 }, [0])

  // The weir fills the bladder, with 30% oil.
  expect forecast.storage.liquid.typical == 40.0
  expect forecast.storage.oil.typical.is_near(12.0, 0.001)
  expect forecast.storage.water.typical.is_near(28.0, 0.001)

  // It could have pumped 10 m3 for ten hours, and the brush 5 m3 of 80% oil for five.
  expect forecast.unlimited_storage.liquid.typical == 125.0
  expect forecast.unlimited_storage.oil.typical.is_near(50.0, 0.001)
  expect forecast.unlimited_storage.water.typical.is_near(75.0, 0.001)
}

fn check_forecast(forecast: Forecast, scenario: Scenario, ensemble: Ensemble, order: [Size]) {
  plain = plain_forecast(scenario, ensemble, order)
  expect report(scenario, ensemble, forecast) == report(scenario, ensemble, plain)
  expect forecast.windows == plain.windows and forecast.kind_windows == plain.kind_windows
  expect forecast.hauls.map(haul => haul.chance) == plain.hauls.map(haul => haul.chance)
  expected = exact_volumes(plain)
  for at, estimate in exact_volumes(forecast) {
    expect Estimate { ..estimate, mean: expected[at].mean } == expected[at]
    expect estimate.mean.is_near(expected[at].mean, 1e-12 * expected[at].mean)
  }
}

fn exact_volumes(forecast: Forecast) -> List<Estimate> {
  Fate { floating, evaporated, dispersed, recovered, spilled } = forecast.fate
  Storage { oil, water, liquid } = forecast.storage
  forecast.hauls.map(haul => haul.oil)
    + [floating, evaporated, dispersed, recovered, spilled, oil, water, liquid]
}

test "any forecast is the plain one" (seed: Int) {
  is_large = Sim.below(4) == 0
  scenario = Scenario.parse(if is_large { any_fleet() } else { any_scenario() })
  ensemble = Ensemble { histories: 1 + Sim.below(40), hours: if is_large { 5 } else { 26 }, seed }
  order = any_order(scenario).filter(_ => Sim.below(4) > 0)
  check_forecast(Forecast.new(scenario, ensemble, order), scenario, ensemble, order)
}

test "the offshore example's forecast is the plain one" {
  scenario = Scenario.parse(offshore)
  ensemble = Ensemble { histories: 70, hours: 168, seed: 1 }
  order = List.filled_by(37, at => Size(at * 7 % 40))
  check_forecast(Forecast.new(scenario, ensemble, order), scenario, ensemble, order)
}

test "a forecast of several rounds is the plain one, even if it has to be run again" {
  scenario = Scenario.parse(example)
  ensemble = Ensemble { histories: 2100, hours: 12, seed: 1 }
  order: List<Size> = [3, 0, 1]
  study = Study.new(scenario, ensemble, order)
  expect sum_up(study, run_rounds(study, 1, 0.5)) is none
  check_forecast(run_until_exact(study, 1, each(0.5, first_margin)), scenario, ensemble, order)
}

// It pumps a liter an hour of 22.5% oil, which prints as 22% or 23% by the share's last bit.
test "a share of oil that's halfway between two percentages is the plain one to the last bit" {
  scenario = Scenario.parse("""
    spill amount=1000m3
    oil viscosity=10cSt distilled=0% max_water=70% thickening=0
    weather wind=100m/s waves=0..3m temperature=25C
    skimmer name=A kind=belt arrives=0h rate=0.001m3/h swath=20m min_film=0mm
    tank name=B arrives=0h capacity=9m3
    """)
  ensemble = Ensemble { histories: each(20..40), hours: 3, seed: 1 }
  expect Forecast.new(scenario, ensemble, [0]).hauls
    == plain_forecast(scenario, ensemble, [0]).hauls
}

// The proofs would also allow a forecast in which nobody ever worked, so these are worked by hand.
// The oil stays as it was spilled, so a weir's liquid is 30% oil.
fn lasting_forecast(equipment: Str, order: [Size], hours: Int) -> Forecast {
  scenario = Scenario.parse(never_thickening + equipment)
  Forecast.new(scenario, Ensemble { histories: 17, hours, seed: 1 }, order)
}

// What each forecast from one to eight hours long has stored, in cubic meters.
fn stored_so_far(tank_fields: Str) -> List<F64> {
  equipment = "skimmer name=A kind=weir arrives=1h rate=4m3/h swath=20m\ntank name=B {tank_fields}"
  List.filled_by(8, at => lasting_forecast(equipment, [0], at + 1).storage.liquid.typical)
}

test "a forecast's tank takes nothing before it arrives, while it's full or while it's away" {
  expect stored_so_far("arrives=3h capacity=99m3") == [0.0, 0.0, 0.0, 4.0, 8.0, 12.0, 16.0, 20.0]
  expect stored_so_far("arrives=0h capacity=6m3") == [0.0, 4.0, 6.0, 6.0, 6.0, 6.0, 6.0, 6.0]
  expect stored_so_far("arrives=0h capacity=6m3 turnaround=3h")
    == [0.0, 4.0, 6.0, 6.0, 6.0, 6.0, 10.0, 12.0]
  expect stored_so_far("arrives=0h capacity=3m3 turnaround=0h")
    == [0.0, 3.0, 6.0, 9.0, 12.0, 15.0, 18.0, 21.0]
}

test "a tank of 400 bbl is full after two hours at 200 bbl/h, and leaves then" {
  forecast = lasting_forecast(
    """
      skimmer name=A kind=weir arrives=0h rate=200bbl/h swath=20m
      tank name=B arrives=0h capacity=400bbl turnaround=1h
      """,
    [0],
    5,
  )
  expect (forecast.storage.liquid.typical / Unit.barrels.size).is_near(800.0, 0.1)
}

// It's worked from the figures as the team wrote them, in hundredths of their unit, since the other
// models start from the scenario as it was read. Some tanks are full just as an hour ends.
test "a tank fills in the hours that its figures say, in either unit" (seed: Int) {
  var rng = random.new(seed)
  unit = each(Unit.barrels, Unit.cubic_meters)
  (rate, hours_to_fill, away) = (100 + rng.below(4000), 1 + rng.below(4), 1 + rng.below(2))
  capacity = rate * hours_to_fill - each(0, rng.below(rate - 20))
  equipment = """
    skimmer name=A kind=weir arrives=0h rate={rate}e-2{unit.symbol}/h swath=20m
    tank name=B arrives=0h capacity={capacity}e-2{unit.symbol} turnaround={away}h
    """
  hours = 8 + rng.below(5)
  cycle = hours_to_fill + away
  hundredths = hours / cycle * capacity + min(hours % cycle * rate, capacity)

  // Rounding may cost or gain a liter an hour, but never an hour's work.
  expect lasting_forecast(equipment, [0], hours).storage.liquid.typical
    .is_near(F64(hundredths) / 100.0 * unit.size, 0.001 * F64(hours))
}

// The film starts the hour at 8.142 mm, over 103,923 m2. The first takes it down to 4 mm.
test "a skimmer gets nothing from a slick that an earlier one has just made too thin for it" {
  forecast = lasting_forecast(
    """
      skimmer name=First kind=weir arrives=0h rate=9000m3/h swath=900m min_film=4mm
      skimmer name=Fussy kind=weir arrives=0h rate=10m3/h swath=20m min_film=5mm
      skimmer name=Last kind=weir arrives=0h rate=10m3/h swath=20m min_film=3mm
      tank name=A arrives=0h capacity=9000m3
      tank name=B arrives=0h capacity=9000m3
      """,
    [0, 1, 2],
    1,
  )
  expect forecast.hauls[0].oil.typical.is_near(430.4, 0.5)
  expect forecast.hauls[1].chance == 0.0

  // Its tank goes to the next in the same hour.
  expect forecast.hauls[2].oil.typical.is_near(3.0, 0.001)
  expect forecast.unlimited_storage.oil.typical.is_near(433.4, 0.5)
}

fn unlimited_liquid(fields: Str) -> F64 {
  skimmer = "skimmer name=A kind=weir rate=1m3/h swath=20m {fields}"
  forecast = Forecast.new(
    Scenario.parse(steady + skimmer),
    Ensemble { histories: 3, hours: 12, seed: 1 },
    [],
  )
  forecast.unlimited_storage.liquid.typical
}

test "a skimmer that's never short of a tank still waits to arrive, and stops at its limits" {
  expect unlimited_liquid("arrives=2h") == 10.0
  expect unlimited_liquid("arrives=12h") == 0.0
  expect unlimited_liquid("arrives=2h max_viscosity=500cSt") == 2.0
  expect unlimited_liquid("arrives=2h min_film=4mm") == 2.0
  expect unlimited_liquid("arrives=2h max_waves=0.4m") == 0.0
  expect unlimited_liquid("arrives=2h max_waves=0.5m") == 10.0
  expect unlimited_liquid("arrives=2h\nshift spilled_at=00:00 starts=01:00 ends=05:30") == 3.0
}
