// What the response team knows about a spill, and the file in which they write it.
import ./entry { BadScenario, Entry }
import ./equipment { Skimmer, Standby, Tank }
import ./shift { Shift }
import ./units { Span, Unit }

// The amount is in cubic meters. The report uses `unit`, in which the team gave it.
pub data Spill { amount: Span, unit: Unit }

pub data Oil {
  viscosity: Span,   // when fresh, in cSt at 25 C
  distilled: Span,   // the percentage that boils off by 180 C
  max_water: Span,   // the percentage of water in its final emulsion
  thickening: Span,  // how fast the logarithm of its viscosity rises with the share evaporated
}

// These are in meters per second, meters and degrees Celsius.
pub data Weather { wind: Span, waves: Span, temperature: Span }

pub data Scenario {
  spill: Spill,
  oil: Oil,
  weather: Weather,
  shift: Shift,
  skimmers: List<Skimmer>,
  tanks: List<Tank>,       // a skimmer takes the first that's free
  standby: List<Standby>,  // one takes nothing unless it's added to `tanks`
}

// Every set of them may need a search of its own.
const max_standby = 10

// Mackay's value for crude oil.
const usual_thickening = 10.0

pub fn Scenario.parse(text: Str) -> Scenario {
  var spill: Spill? = none, oil: Oil? = none, weather: Weather? = none, shift: Shift? = none
  var skimmers = List<Skimmer>(), tanks = List<Tank>(), standby = List<Standby>()
  var names = Set<Text>()
  for index, line in text.trim_prefix("\u{feff}").lines() {
    var entry = Entry.parse(index + 1, line) else continue
    match entry.keyword {
      "spill" => set_once(edit spill, read_spill(edit entry), entry)
      "oil" => set_once(edit oil, read_oil(edit entry), entry)
      "weather" => set_once(edit weather, read_weather(edit entry), entry)
      "shift" => set_once(edit shift, Shift.read(edit entry), entry)
      "skimmer" => {
        skimmer = Skimmer.read(edit entry)
        add_name(edit names, skimmer.name, entry)
        skimmers.push(skimmer)
      }
      "tank" => {
        tank = Tank.read(edit entry)
        add_name(edit names, tank.name, entry)
        tanks.push(tank)
      }
      "standby" => {
        if standby.size == max_standby {
          fail entry.error("there can be at most {max_standby} standby tanks")
        }

        offer = Standby.read(edit entry)
        add_name(edit names, offer.tank.name, entry)
        standby.push(offer)
      }
      else => fail entry.error(
        "expected spill, oil, weather, shift, skimmer, tank or standby, not {entry.keyword}"
      )
    }

    entry.finish()
  }

  Scenario {
    spill: spill else fail missing_line("spill"),
    oil: oil else fail missing_line("oil"),
    weather: weather else fail missing_line("weather"),
    shift: shift else :around_the_clock,
    skimmers,
    tanks,
    standby,
  }
}

fn set_once<T>(edit slot: T?, take value: T, entry: Entry) {
  if slot is not none {
    fail entry.error("there's already a line for {entry.keyword}")
  }

  slot = some(value)
}

// A line that's pasted twice would otherwise put one machine in two places.
fn add_name(edit names: Set<Text>, name: Str, entry: Entry) {
  if names.has(name) { fail entry.error("{name} is already listed") }
  names.add(name)
}

fn missing_line(keyword: Str) -> BadScenario {
  BadScenario { problem: "the scenario has no {keyword} line" }
}

fn read_spill(edit entry: Entry) -> Spill {
  amount = entry.reading("amount", :spill_volume)
  Spill { amount: amount.span, unit: amount.unit }
}

fn read_oil(edit entry: Entry) -> Oil {
  Oil {
    viscosity: entry.span("viscosity", :viscosity),
    distilled: entry.span("distilled", :share),
    max_water: entry.span("max_water", :water_share),
    thickening: entry.span("thickening", :thickening, usual_thickening),
  }
}

fn read_weather(edit entry: Entry) -> Weather {
  Weather {
    wind: entry.span("wind", :wind),
    waves: entry.span("waves", :waves),
    temperature: entry.span("temperature", :temperature),
  }
}
