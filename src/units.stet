// Reads quantities such as `30m3` and ranges such as `4..16kn`. A unit is always required, since
// barrels that are taken for cubic meters would give a believable, wrong forecast.

// `size` is the unit in terms of its measure's first unit, which is the one used in calculations.
pub table Unit          | symbol: Str | size: F64 {
  cubic_meters          | "m3"        | 1.0
  barrels               | "bbl"       | 0.158987294928
  meters_per_second     | "m/s"       | 1.0
  knots                 | "kn"        | 1852.0 / 3600.0
  meters                | "m"         | 1.0
  millimeters           | "mm"        | 1.0
  cubic_meters_per_hour | "m3/h"      | 1.0
  barrels_per_hour      | "bbl/h"     | 0.158987294928
  hours                 | "h"         | 1.0
  celsius               | "C"         | 1.0
  centistokes           | "cSt"       | 1.0
  percent               | "%"         | 1.0
  number                | ""          | 1.0
}

// The bounds are generous. They rule out what's physically senseless, and keep the formulas finite.
pub table Measure | units: List<Unit>                           | least: F64 | most: F64 {
  spill_volume    | [:cubic_meters, :barrels]                   | 0.001      | 10_000_000.0
  wind            | [:meters_per_second, :knots]                | 0.0        | 100.0
  waves           | [:meters]                                   | 0.0        | 40.0
  temperature     | [:celsius]                                  | -2.0       | 60.0
  viscosity       | [:centistokes]                              | 0.1        | 1_000_000_000.0
  share           | [:percent]                                  | 0.0        | 100.0
  water_share     | [:percent]                                  | 0.0        | 95.0
  thickening      | [:number]                                   | 0.0        | 30.0
  hours           | [:hours]                                    | 0.0        | 100_000.0
  tank_volume     | [:cubic_meters, :barrels]                   | 0.001      | 1_000_000.0
  pump_rate       | [:cubic_meters_per_hour, :barrels_per_hour] | 0.001      | 1_000_000.0
  swath           | [:meters]                                   | 0.01       | 10_000.0
  film            | [:millimeters]                              | 0.0        | 1_000.0
  efficiency      | [:percent]                                  | 1.0        | 100.0
}

// A quantity that's only known to lie between two values, in its measure's first unit.
pub data Span { low: F64, high: F64 } where low <= high

pub fn Span.exactly(value: F64) -> Span { Span { low: value, high: value } }

pub data Reading { span: Span, unit: Unit }

pub data BadQuantity { problem: Text }

pub fn Measure.read(self, text: Str) -> Reading {
  // A third dot would pass for a decimal point, and 0...14 would end at 0.14.
  if text.contains("...") {
    fail BadQuantity { problem: "must have just two dots in a range" }
  }

  for unit in @units {
    numbers = text.strip_suffix(unit.symbol) else continue
    (first, second) = numbers.cut_text("..")
    low = (first.to_float() else continue) * unit.size
    high = ((second else first).to_float() else continue) * unit.size
    if not (@least <= low <= @most and @least <= high <= @most) {
      fail BadQuantity { problem: "must be from {@bounds_text()}" }
    }

    if low > high {
      fail BadQuantity { problem: "must have its lower end first" }
    }

    return Reading { span: Span { low, high }, unit }
  }

  fail BadQuantity { problem: "must be {@form_text()}" }
}

fn Measure.bounds_text(self) -> Text {
  "{@least.without_exponent()} to {@most.without_exponent()}{@units[0].symbol}"
}

fn Measure.form_text(self) -> Text {
  if @units == [:number] { return "a number" }
  "a number followed by {@units.map(unit => unit.symbol).join(" or ")}"
}

test "a quantity or a range is converted to the measure's first unit" {
  expect Measure.wind.read("3m/s").span == Span.exactly(3.0)
  expect Measure.temperature.read("-1..4.5C").span == Span { low: -1.0, high: 4.5 }
  expect Measure.wind.read("0..10kn").span.high.is_near(5.1444, 0.0001)
  expect Measure.spill_volume.read("1000bbl").span.low.is_near(158.987, 0.001)
  expect Measure.spill_volume.read("1000bbl").unit == :barrels
}

test "a missing or wrong unit is refused" {
  expect Measure.wind.read(
    each("5", "5m", "kn", "1..kn", "..2kn", "NaNkn", "1..2..3kn", "")
  ) fails BadQuantity { problem: "must be a number followed by m/s or kn" }
}

test "a value out of bounds, or a backward range, is refused" {
  expect Measure.share.read(each("-1%", "101%", "5..101%")) fails BadQuantity {
    problem: "must be from 0 to 100%",
  }

  expect Measure.share.read("9..3%") fails BadQuantity { problem: "must have its lower end first" }
}

test "a range with three dots is refused, and isn't read as ending at a fraction" {
  expect Measure.wind.read("0...14kn") fails BadQuantity {
    problem: "must have just two dots in a range",
  }
}
