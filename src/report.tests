import sim
import ./dispatch { Dispatch, suggest_dispatch }
import ./ensemble { HourCount }
import ./equipment { Hours }
import ./response { simulate_response }
import ./samples { all_skimmers, any_scenario, steady }

fn report_on(text: Str, seed: Int = 1) -> Text {
  ensemble = Ensemble { histories: 3, hours: 24, seed }
  Dispatch { scenario, order } = suggest_dispatch(Scenario.parse(text), ensemble)
  report(scenario, ensemble, Forecast.new(scenario, ensemble, order))
}

fn says_to_hold(fields: Str, reason: Str) -> Bool {
  report_on("{steady}skimmer name=A kind=disc rate=9m3/h swath=9m {fields}")
    .contains("\nHold back A: {reason}.\n")
}

test "the report says why a skimmer is held back" {
  expect says_to_hold("arrives=24h", "it arrives after the forecast ends")
  expect says_to_hold("arrives=20h", "its window closes before it arrives")
  expect says_to_hold("arrives=0h max_waves=0.1m", "waves or the shift leave it no hours to work")
  expect says_to_hold("arrives=0h", "there's no tank to pump into")
  expect says_to_hold(
    "arrives=0h\ntank name=B arrives=20h capacity=9m3",
    "with these tanks, the search found no gain from sending it",
  )
}

test "any scenario gives a report of real numbers" (seed: Int) {
  text = report_on(any_scenario(), seed)
  expect not text.contains("NaN") and not text.contains("Infinity") and not text.contains(" -0")
}

// The oil still suits it at hour 40 in a few histories, none of which the search looks at.
test "a skimmer that can work only rarely isn't said to be unable to" {
  scenario = Scenario.parse("""
    spill amount=5000bbl
    oil viscosity=7.5..30cSt distilled=22..28% max_water=55..75%
    weather wind=4..14kn waves=0.3..1m temperature=26..30C
    skimmer name=A kind=disc arrives=40h rate=20m3/h swath=20m
    tank name=B arrives=0h capacity=4000bbl
    """)
  ensemble = Ensemble { histories: 2000, hours: 41, seed: 1 }
  order = suggest_dispatch(scenario, ensemble).order
  expect order == [] and Forecast.new(scenario, ensemble, [0]).hauls[0].chance > 0.0
  expect report(scenario, ensemble, Forecast.new(scenario, ensemble, order))
    .contains("\nDISPATCH ORDER, in bbl. The search found no skimmer worth sending.\n")
}

// The search can miss a skimmer that's of use, so here it's taken to have missed them all.
test "the report says that a skimmer can't work only if it can't" (seed: Int) {
  scenario = Scenario.parse(any_scenario())
  ensemble = Ensemble { histories: 5, hours: 1 + Sim.below(12), seed }
  text = report(scenario, ensemble, Forecast.new(scenario, ensemble, []))
  for at, skimmer in scenario.skimmers {
    if Forecast.new(scenario, ensemble, [at]).hauls[0].chance == 0.0 { continue }

    // All that may be said against it is what the search found.
    for line in text.lines() {
      if line.starts_with("DISPATCH") or line.starts_with("Hold back {skimmer.name}:") {
        expect line.contains("search found")
      }
    }
  }
}

// It's counted from the hours that --show would print, without the windows' own code.
test "each kind's row ends with the typical number of hours in which it could work" (seed: Int) {
  scenario = Scenario.parse(any_scenario())
  ensemble = Ensemble { histories: 5, hours: 1 + Sim.below(30), seed }
  order = all_skimmers(scenario)
  batch = ensemble.batch(scenario, 0)
  run = simulate_response(scenario, order, batch)
  text = report(scenario, ensemble, Forecast.new(scenario, ensemble, order))
  lines = text.lines()
  for kind in Kind.all {
    var counts = List.filled(ensemble.histories, 0)
    for k, edit count in counts {
      for hour, now in batch.hours {
        if now.viscosity[k] > F32(kind.max_viscosity) { break }
        if run.hours[hour].film[k] <= F32(kind.min_film / 1000.0) { break }
        count += Int(scenario.shift.covers(hour) and now.waves[k] <= F32(kind.max_waves))
      }
    }

    row = lines.first_where(line => line.starts_with("{kind.name} ")) else panic("it has no row")
    expect row.ends_with(" {counts.sorted()[2]} h")
  }
}

// The skimmer is sure to work from its arrival to the forecast's end, and at no other time. Unless
// the report says otherwise, a reader takes each mark for one hour.
fn expect_timeline_reads_true(hours: HourCount, arrives: Int) {
  scenario = Scenario.parse("""
    spill amount=100000m3
    oil viscosity=1000000cSt distilled=0% max_water=0% thickening=0
    weather wind=0m/s waves=0m temperature=25C
    skimmer name=A kind=belt arrives={arrives}h rate=1m3/h swath=1m max_viscosity=1e9cSt min_film=0mm
    """)
  ensemble = Ensemble { histories: 1, hours, seed: 1 }
  text = report(scenario, ensemble, Forecast.new(scenario, ensemble, []))
  section = text.split_text("\n\n").first_where(part => part.starts_with("CHANCE"))
    else panic("there's no timeline")
  lines = section.lines()
  var span = 1
  if lines[3..] is [note] {
    span = note.words().list()[6].to_int() else panic("no number")
    expect span > 1
    expect note
      == "Each mark is the average of {span} hours, so a short spell of work can look unlikely."
  }

  marks = List.filled_by(hours, hour => hour >= arrives).chunks(span).map(covered => {
    chance_mark(F64(covered.count(can_work => can_work)) / F64(covered.size))
  })

  expect lines[2] == "A     {marks.join("")}"
}

test "a timeline of any length is true when it's read as the report says" (hours: HourCount) {
  expect_timeline_reads_true(hours, Sim.below(hours))
}

test "a timeline reads true on either side of a change in its marks' length" {
  expect_timeline_reads_true(HourCount(each(1, 72, 73, 144, 145, 2160, 8760)), each(0, 71))
}

// Each list has volumes that a reader would take for the same, with how they're printed, and the
// lists rise. They stand on both sides of each place where the form of a figure changes.
const rising_figures: List<List<(F64, Text)>> = [
  [(0.0, "0"), (0.0004, "0")],
  [(0.0006, "0.001")],
  [(0.9996, "1.000"), (1.04, "1.0")],
  [(1.06, "1.1")],
  [(9.96, "10.0"), (10.4, "10")],
  [(10.6, "11")],
  [(998.6, "999"), (999.4, "999")],
  [(999.6, "1,000"), (1000.4, "1,000")],
  [(2_000_000.0, "2,000,000")],
]

fn Storage.with_high(self, high: F64) -> Storage {
  Storage { ..self, liquid: Estimate { ..@liquid, high } }
}

test "the storage advice has a second figure just when it reads as more room" {
  unit = each(Unit.barrels, Unit.cubic_meters)
  blank = Forecast.new(Scenario.parse(steady), Ensemble { histories: 1, hours: 1, seed: 1 }, [])
  (first_rank, second_rank) = (each(0..rising_figures.size), each(0..rising_figures.size))
  for (planned, first) in rising_figures[first_rank] {
    for (unlimited, second) in rising_figures[second_rank] {
      forecast = Forecast {
        ..blank,
        storage: blank.storage.with_high(planned * unit.size),
        unlimited_storage: blank.storage.with_high(unlimited * unit.size),
      }

      more = ", or {second} {unit.symbol} to keep every skimmer working"
      ending = if second_rank > first_rank { more } else { "" }
      expect storage_section(forecast, unit).lines().last()
        == "For nine histories in ten, find room for {first} {unit.symbol}{ending}."
    }
  }
}

test "the standby section ends with a warning just when there are two calls, and one can wait" {
  (hours, is_warned) = each(
    ("", false),
    ("0", false),
    ("5", false),
    ("0 0", false),
    ("0 0 0", false),
    ("1 0", true),
    ("0 0 1", true),
    ("4 4", true),
  )
  lines = List.filled_by(3, at => "standby name=T{at} notice=0h capacity=9m3 cost=1\n")
  var advice = Advice { calls: Map(), cost: 0, adds: [0.0, 0.0, 0.0], gain: 0.0 }
  for at, hour in hours.words().list() {
    advice.calls["T{at}"] = Hours(hour.to_int() else panic("no hour"))
  }

  section = standby_section(Scenario.parse(steady + lines.join("")), advice)
  expect section.ends_with(" Calling only some early can lose more.\n") == is_warned
}
