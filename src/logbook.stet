// Shows one history hour by hour, so that a responder can see what's behind the forecast.
import ./ensemble { Ensemble }
import ./layout { columns, volume_text }
import ./ledger { cubic_meters }
import ./response { simulate_response }
import ./rows { lanes }
import ./scenario { Scenario }

// Histories are numbered from 1.
pub fn logbook(scenario: Scenario, ensemble: Ensemble, order: [Size], history: Int) -> Text {
  require 1 <= history <= ensemble.histories

  k = (history - 1) % lanes
  batch = ensemble.batch(scenario, (history - 1) / lanes)
  run = simulate_response(scenario, order, batch)
  unit = scenario.spill.unit

  var jobs = List.filled(ensemble.hours, List<Text>())
  for job in run.roster.assignments {
    if job.liters[k] == 0 { continue }
    liquid = volume_text(F64(job.liters[k]) / 1000.0, unit)
    jobs[job.hour].push(
      "{scenario.skimmers[job.skimmer].name} > {scenario.tanks[job.tank].name} {liquid}"
    )
  }

  var rows: List<List<Text>> = [
    [
      "Hour",
      "Wind",
      "Waves",
      "Viscosity",
      "Water",
      "Film",
      "Floating",
      "Evaporated",
      "Dispersed",
      "Recovered",
      "Skimmer > tank, oil and water",
    ],
    ["", "m/s", "m", "cSt", "%", "mm"],
  ]
  for hour, now in batch.hours {
    ledger = run.hours[hour].ledger
    var row: List<Text> = [
      "{hour}-{hour + 1}",
      now.wind[k].to_fixed(1),
      now.waves[k].to_fixed(2),
      now.viscosity[k].to_fixed(0).with_commas(),
      (100.0 * now.water[k]).to_fixed(0),
      (1000.0 * run.hours[hour].film[k]).to_fixed(2),
    ]
    for parts in [ledger.floating, ledger.evaporated, ledger.dispersed, ledger.recovered] {
      row.push(volume_text(cubic_meters(parts[k], batch.spilled[k]), unit))
    }

    row.push(jobs[hour].join(", "))
    rows.push(row)
  }

  spilled = volume_text(F64(batch.spilled[k]), unit)
  "HISTORY {history}, with {spilled} {unit.symbol} spilled. Volumes are in {unit.symbol}.\n{columns(rows, "rrrrrrrrrrl")}"
}
