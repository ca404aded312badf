import ./plain_slick { PlainSlick, plain_liters }
import ./rows { lanes }
import ./samples { any_order, any_scenario, example, steady }

const weir = "skimmer name=Weir kind=weir arrives=2h rate=10m3/h swath=20m"
const barge = "tank name=Barge arrives=0h capacity=9000m3"

// The hours in which the first skimmer collects anything in the steady spill's first two days.
fn hours_worked(equipment: Str) -> List<Int> {
  scenario = Scenario.parse(steady + equipment)
  run = simulate_response(scenario, [0], Batch.new(scenario, 1, 0, 48))
  run.roster.assignments.map(job => Int(job.hour))
}

test "an hour's skimming agrees with the formulas, worked by hand" {
  scenario = Scenario.parse("{steady}{weir.replace("2h", "0h")}\n{barge}")
  run = simulate_response(scenario, [0], Batch.new(scenario, 1, 0, 1))

  // 30% of the 10 m3 is emulsion, and 84.128% of that is oil.
  expect run.roster.loads[0][0] == 10_000
  expect 2_523_700 < run.ledger.recovered[0] < 2_523_900
}

test "each limit stops a skimmer" {
  expect hours_worked("{weir}\n{barge}").size == 46

  // The viscosity is 399 cSt after four hours, and 572 after five.
  expect hours_worked("{weir} max_viscosity=500cSt\n{barge}") == [2, 3]

  // The film is 4.2 mm after four hours, and 3.7 after five.
  expect hours_worked("{weir} min_film=4mm\n{barge}") == [2, 3]
  expect hours_worked("{weir} max_waves=0.4m\n{barge}") == []
  expect hours_worked("{weir}\n{barge.replace("9000", "25")}") == [2, 3, 4]
  expect hours_worked("{weir}\n{barge}\nshift spilled_at=03:00 starts=08:00 ends=10:00")
    == [5, 6, 29, 30]
}

// Replays one history in the plain model. Whether a limit has been reached is judged on the run's
// own figures, since 32-bit and 64-bit floats could fall on different sides of it.
fn check_history(scenario: Scenario, order: [Size], batch: Batch, run: Run, k: Size) {
  spilled = F64(batch.spilled[k])
  var model = PlainSlick { floating: spilled }
  var loads = List.filled(scenario.tanks.size, 0)
  var back_at = scenario.tanks.map(tank => Int(tank.arrives))
  for hour, now in batch.hours {
    model.weather(F64(now.evaporating[k]), F64(now.wind[k]), F64(now.viscosity[k]))
    var jobs = run.roster.assignments.filter(job => job.hour == hour and job.liters[k] != 0)
    var busy = Set<Int>()
    for index in order {
      skimmer = scenario.skimmers[index]
      free = List.filled_by(loads.size, at => at).first_where(at => {
        back_at[at] <= hour and not busy.has(at) and loads[at] < scenario.tanks[at].capacity
      })

      at = free else break
      is_allowed = hour >= skimmer.arrives
        and scenario.shift.covers(hour)
        and now.viscosity[k] <= skimmer.limits.max_viscosity
        and now.waves[k] <= skimmer.limits.max_waves
        and run.hours[hour].film[k] > skimmer.limits.min_film
      if not is_allowed { continue }

      tank = scenario.tanks[at]
      share = F64(skimmer.efficiency) * (1.0 - F64(now.water[k]))
      expected = min(plain_liters(model, skimmer, share), F64(tank.capacity - loads[at]))
      var liters = 0
      if jobs.first() is some(job) and job.skimmer == index {
        expect job.tank == at and job.load[k] == loads[at] + job.liters[k]
        liters = jobs.remove(0).liters[k]
      }

      // It pumps whole liters, and the two slicks may differ by the tolerance below.
      expect F64(liters).is_near(expected, 1.0 + 1000.0 * spilled * tolerance / share)
      if liters == 0 { continue }

      model.recover(F64(liters) / 1000.0 * share)
      expect model.floating + spilled * tolerance >= F64(skimmer.limits.min_film) * model.area
      busy.add(at)
      loads[at] += liters
      if tank.turnaround is some(away) and (away == 0 or loads[at] == tank.capacity) {
        loads[at] = 0
        back_at[at] = hour + 1 + away
      }
    }

    expect jobs.is_empty()  // The model has accounted for each one.
    ledger = run.hours[hour].ledger
    expect (F64(ledger.floating[k]) / 1e9).is_near(model.floating / spilled, tolerance)
    expect (F64(ledger.evaporated[k]) / 1e9).is_near(model.evaporated / spilled, tolerance)
    expect (F64(ledger.dispersed[k]) / 1e9).is_near(model.dispersed / spilled, tolerance)
    expect (F64(ledger.recovered[k]) / 1e9).is_near(model.recovered / spilled, tolerance)
  }
}

// As a share of the spill.
const tolerance = 1e-5

fn check_batch(scenario: Scenario, order: [Size], seed: Int, hour_count: Size) {
  batch = Batch.new(scenario, seed, 0, hour_count)
  run = simulate_response(scenario, order, batch)
  for k in 0..lanes { check_history(scenario, order, batch, run, k) }
}

test "any response follows the plain model" (seed: Int) {
  scenario = Scenario.parse(any_scenario())
  check_batch(scenario, any_order(scenario), seed, 20)
}

test "the example follows the plain model" {
  check_batch(Scenario.parse(example), [0, 2, 3, 4, 1], 1, 72)
}
