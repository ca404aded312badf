// Words a forecast for the response team.
import unicode
import ./ensemble { Ensemble }
import ./estimate { Estimate }
import ./forecast { Fate, Forecast }
import ./scenario { Scenario }
import ./units { Unit }

pub fn report(scenario: Scenario, ensemble: Ensemble, forecast: Forecast) -> Text {
  unit = scenario.spill.unit
  [introduction(ensemble), fate_section(forecast.fate, ensemble, unit)].join("\n")
}

fn introduction(ensemble: Ensemble) -> Text {
  """
    Forecast from {ensemble.histories.with_noun("history", "histories").with_commas()} of {ensemble.hours.with_noun("hour", "hours")}. Hours count from the spill.
    One history in ten is below "low", half are below "typical", and one in ten is above "high".

    """
}

fn fate_section(fate: Fate, ensemble: Ensemble, unit: Unit) -> Text {
  var rows: List<List<Text>> = [["", "Low", "Typical", "High", "Average", "Share"]]
  for (label, estimate) in [
    ("Floating", fate.floating),
    ("Evaporated", fate.evaporated),
    ("Dispersed", fate.dispersed),
    ("Recovered", fate.recovered),
    ("Spilled", fate.spilled),
  ] {
    share = "{(100.0 * estimate.mean / fate.spilled.mean).to_fixed(1)}%"
    rows.push(volume_row(label, estimate, unit) + [volume_text(estimate.mean, unit), share])
  }

  "WHERE THE OIL IS AT HOUR {ensemble.hours}, in {unit.symbol}\n{columns(rows, "lrrrrr")}"
}

fn volume_row(label: Str, estimate: Estimate, unit: Unit) -> List<Text> {
  [
    label,
    volume_text(estimate.low, unit),
    volume_text(estimate.typical, unit),
    volume_text(estimate.high, unit),
  ]
}

// Shows at least two digits of any volume that a team could measure.
pub fn volume_text(cubic_meters: F64, unit: Unit) -> Text {
  value = cubic_meters / unit.size
  places = if value == 0.0 or value >= 10.0 { 0 } else if value >= 1.0 { 1 } else { 3 }
  value.to_fixed(places).with_commas()
}

// `alignments` has an l or an r for each column.
pub fn columns(rows: [List<Text>], alignments: Str) -> Text {
  unicode.format_table(rows, alignments.bytes.map(side => if side == 'r' {
    unicode.Align.right
  } else {
    :left
  }))
}

expect volume_text(1589.9, :barrels) == "10,000"

expect [0.0, 0.0123, 2.46].map(volume => volume_text(volume, :cubic_meters))
  == ["0", "0.012", "2.5"]
