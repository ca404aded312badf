// Words a forecast for the response team.
import ./ensemble { Ensemble }
import ./equipment { Kind, Skimmer }
import ./estimate { Estimate }
import ./forecast { Fate, Forecast, Storage }
import ./layout { columns, volume_text }
import ./scenario { Scenario }
import ./shift { Shift }
import ./standby { Advice }
import ./units { Unit }
import ./window { Window, period_hours }

pub fn report(
  scenario: Scenario,
  ensemble: Ensemble,
  forecast: Forecast,
  standby: Advice? = none,
) -> Text {
  unit = scenario.spill.unit
  var sections: List<Text> = [introduction(ensemble)]
  if not scenario.skimmers.is_empty() {
    sections.push(windows_section(scenario.skimmers, forecast.windows, ensemble))
    sections.push(timeline_section(scenario.skimmers, forecast.windows, ensemble))
    sections.push(dispatch_section(scenario, forecast, ensemble))
    if standby is some(advice) { sections.push(standby_section(scenario, advice)) }
    sections.push(storage_section(forecast, unit))
  }

  sections.push(kinds_section(forecast.kind_windows, ensemble))
  sections.push(fate_section(forecast.fate, ensemble, unit))
  sections.join("\n")
}

fn introduction(ensemble: Ensemble) -> Text {
  """
    Forecast from {ensemble.histories.with_noun("history", "histories").with_commas()} of {ensemble.hours.with_noun("hour", "hours")}. Hours count from the spill.
    One history in ten is below "low", half are below "typical", and one in ten is above "high".

    """
}

fn windows_section(skimmers: [Skimmer], windows: [Window], ensemble: Ensemble) -> Text {
  var rows: List<List<Text>> = [
    [
      "Skimmer", "Kind", "From", "Until: low", "Typical", "High", "Usual end", "In time",
      "Workable",
    ],
  ]
  for at, window in windows {
    skimmer = skimmers[at]
    var row: List<Text> = [skimmer.name, skimmer.kind.name, "{skimmer.arrives}"]
    row.append(closing_cells(window, ensemble))
    row.push(if skimmer.arrives < ensemble.hours { percent_text(window.in_time) } else { "-" })
    row.push(workable_cell(window))
    rows.push(row)
  }

  """
    USEFUL WINDOWS, by the hour
    {columns(rows, "llrrrrlrr")}"In time" is the chance that the oil still suits it when it arrives.
    "Workable" is its typical number of useful hours, without rough seas and time off shift.

    """
}

fn closing_cells(window: Window, ensemble: Ensemble) -> List<Text> {
  hours = [window.closes.low, window.closes.typical, window.closes.high]
  var cells = hours.map(hour => if hour == F64(ensemble.hours) { "{hour}+" } else { "{hour}" })
  cells.push(window.usual_ending.text)
  cells
}

fn workable_cell(window: Window) -> Text { "{window.workable_hours.typical} h" }

fn timeline_section(skimmers: [Skimmer], windows: [Window], ensemble: Ensemble) -> Text {
  period = period_hours(ensemble.hours)
  var ruler = ""
  for hour in 0..ensemble.hours by 12 * period { ruler.add("{hour}".pad_end(12)) }

  var rows: List<List<Text>> = [["Hour", ruler.trim_end()]]
  for at, window in windows {
    rows.push([skimmers[at].name, window.timeline.map(chance => chance_mark(chance)).join("")])
  }

  """
    CHANCE OF BEING ABLE TO WORK:  # 90% or more   + 50% or more   - 10% or more   . less
    {columns(rows, "ll")}{averaging_note(period)}
    """
}

fn averaging_note(period: Size) -> Text {
  if period == 1 { return "" }
  "Each mark is the average of {period} hours, so a short spell of work can look unlikely.\n"
}

fn chance_mark(chance: F64) -> Str {
  if chance >= 0.9 { "#" } else if chance >= 0.5 { "+" } else if chance >= 0.1 { "-" } else { "." }
}

// Rounding never turns an unlikely thing into an impossible one, or a likely one into a sure one.
fn percent_text(chance: F64) -> Text {
  if 0.0 < chance < 0.01 { return "<1%" }
  if 0.99 < chance < 1.0 { return ">99%" }
  "{(100.0 * chance).to_fixed(0)}%"
}

fn dispatch_section(scenario: Scenario, forecast: Forecast, ensemble: Ensemble) -> Text {
  unit = scenario.spill.unit
  var rows: List<List<Text>> = [
    ["", "Skimmer", "Oil: low", "Typical", "High", "Oil in its liquid", "Chance it's used"],
  ]
  for at, haul in forecast.hauls {
    var row: List<Text> = ["{at + 1}."]
    row.append(volume_row(scenario.skimmers[haul.skimmer].name, haul.oil, unit))
    row.push(percent_text(haul.oil_share))
    row.push(percent_text(haul.chance))
    rows.push(row)
  }

  var text = "DISPATCH ORDER, in {unit.symbol}. "
  if forecast.hauls.is_empty() {
    text.add("The search found no skimmer worth sending.\n")
  } else {
    text.add("Each hour, give free tanks to the skimmers that can work, in this order.\n")
    text.add(columns(rows, "rlrrrrr"))
    if scenario.tanks.size > 1 {
      text.add("Take tanks in this order: {scenario.tanks.map(tank => tank.name).join(", ")}.\n")
    }
  }

  for at, skimmer in scenario.skimmers {
    if forecast.hauls.any(haul => haul.skimmer == at) { continue }
    reason = reason_to_hold(skimmer, forecast.windows[at], scenario, ensemble)
    text.add("Hold back {skimmer.name}: {reason}.\n")
  }

  text
}

fn reason_to_hold(skimmer: Skimmer, window: Window, scenario: Scenario, ensemble: Ensemble) -> Str {
  if skimmer.arrives >= ensemble.hours { return "it arrives after the forecast ends" }
  if window.in_time == 0.0 { return "its window closes before it arrives" }
  if window.workable_hours.mean == 0.0 { return "waves or the shift leave it no hours to work" }
  if scenario.tanks.is_empty() { return "there's no tank to pump into" }
  "with these tanks, the search found no gain from sending it"
}

fn standby_section(scenario: Scenario, advice: Advice) -> Text {
  unit = scenario.spill.unit
  var rows: List<List<Text>> = [["Tank", "Cost", "Adds", "Call by"]]
  for at, offer in scenario.standby {
    rows.push([
      offer.tank.name,
      offer.cost.with_commas(),
      volume_text(advice.adds[at], unit),
      if advice.calls.get(offer.tank.name) is some(hour) {
        hour_text(hour, scenario.shift)
      } else {
        "don't call"
      },
    ])
  }

  """
    STANDBY TANKS, with average oil in {unit.symbol}. The forecast assumes that calls are made at hour 0.
    {columns(rows, "lrrl")}{standby_summary(advice, unit)}

    """
}

fn hour_text(hour: Size, shift: Shift) -> Text {
  if shift.clock_text(hour) is some(clock) { "hour {hour} ({clock})" } else { "hour {hour}" }
}

fn standby_summary(advice: Advice, unit: Unit) -> Text {
  if advice.calls.is_empty() { return "Call none of them." }
  summary = "Calling costs {advice.cost.with_commas()} and adds {volume_text(advice.gain, unit)} {unit.symbol}."
    + " Calling as late as shown loses up to 1% of the oil."
  if advice.calls.size == 1 or advice.calls.all((_, hour) => hour == 0) { return summary }

  // One early call can change which tank is free when.
  "{summary}\nMake every call at hour 0, or each at the hour shown. Calling only some early can lose more."
}

fn storage_section(forecast: Forecast, unit: Unit) -> Text {
  var rows: List<List<Text>> = [["", "Low", "Typical", "High"]]
  rows.append(storage_rows("This dispatch, with the listed tanks", forecast.storage, unit))
  rows.append(
    storage_rows("Every skimmer, never short of a tank", forecast.unlimited_storage, unit)
  )
  """
    STORAGE NEEDED, in {unit.symbol}, counting what tanks unload ashore
    {columns(rows, "lrrr")}{storage_advice(forecast, unit)}

    """
}

// Keeping every skimmer working can take less room, since oil that's skimmed sooner holds less
// water. A team that ordered that much would run out.
fn storage_advice(forecast: Forecast, unit: Unit) -> Text {
  planned = volume_text(forecast.storage.liquid.high, unit)
  unlimited = volume_text(forecast.unlimited_storage.liquid.high, unit)
  advice = "For nine histories in ten, find room for {planned} {unit.symbol}"
  if printed_value(unlimited) <= printed_value(planned) { return "{advice}." }
  "{advice}, or {unlimited} {unit.symbol} to keep every skimmer working."
}

// The advice compares its figures as a reader would, since two volumes that print the same would
// offer no more room. Reading them back rounds just as printing did, and comparing the texts
// wouldn't do, since 9.96 prints as 10.0 and 10.4 as 10.
fn printed_value(figure: Str) -> F64 {
  figure.replace(",", "").to_float() else panic("a volume is printed as a number")
}

fn storage_rows(label: Str, storage: Storage, unit: Unit) -> List<List<Text>> {
  [
    volume_row(label, storage.liquid, unit),
    volume_row("  oil", storage.oil, unit),
    volume_row("  water", storage.water, unit),
  ]
}

fn kinds_section(windows: [Window], ensemble: Ensemble) -> Text {
  var rows: List<List<Text>> = [["Kind", "Until: low", "Typical", "High", "Usual end", "Workable"]]
  for at, kind in Kind.all {
    var row: List<Text> = [kind.name]
    row.append(closing_cells(windows[at], ensemble))
    row.push(workable_cell(windows[at]))
    rows.push(row)
  }

  "EVERY KIND OF SKIMMER, at its usual limits\n{columns(rows, "lrrrlr")}"
}

fn fate_section(fate: Fate, ensemble: Ensemble, unit: Unit) -> Text {
  var rows: List<List<Text>> = [["", "Low", "Typical", "High", "Average", "Share"]]
  for (label, estimate) in [
    ("Floating", fate.floating),
    ("Evaporated", fate.evaporated),
    ("Dispersed", fate.dispersed),
    ("Recovered", fate.recovered),
    ("Spilled", fate.spilled),
  ] {
    share = "{(100.0 * estimate.mean / fate.spilled.mean).to_fixed(1)}%"
    rows.push(volume_row(label, estimate, unit) + [volume_text(estimate.mean, unit), share])
  }

  "WHERE THE OIL IS AT HOUR {ensemble.hours}, in {unit.symbol}\n{columns(rows, "lrrrrr")}"
}

fn volume_row(label: Str, estimate: Estimate, unit: Unit) -> List<Text> {
  [
    label,
    volume_text(estimate.low, unit),
    volume_text(estimate.typical, unit),
    volume_text(estimate.high, unit),
  ]
}

expect [0.0, 0.001, 0.5, 0.999, 1.0].map(percent_text) == ["0%", "<1%", "50%", ">99%", "100%"]
