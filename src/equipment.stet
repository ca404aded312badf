// Skimmers and storage tanks.
import ./entry { Entry }

// Typical figures for each kind, which a scenario can override. The viscosity is in cSt, the film
// in mm and the waves in m. The efficiency is the percentage of emulsion in what it pumps, and the
// rest is seawater.
pub table Kind | max_viscosity: F64 | min_film: F64 | max_waves: F64 | efficiency: F64 {
  disc         | 2_000.0            | 0.3           | 1.0            | 85.0
  rope_mop     | 5_000.0            | 0.1           | 1.5            | 75.0
  drum         | 8_000.0            | 0.3           | 0.8            | 85.0
  weir         | 10_000.0           | 1.0           | 1.0            | 30.0
  suction      | 20_000.0           | 1.5           | 0.5            | 20.0
  brush        | 100_000.0          | 0.2           | 1.5            | 80.0
  belt         | 500_000.0          | 0.5           | 1.2            | 75.0
}

// The viscosity is in cSt, and the film and the waves are in meters. Rounding leaves a trace of any
// slick afloat, and no limit is low enough to take that for oil to work on.
pub data Limits { max_viscosity: F32, min_film: F32, max_waves: F32 } where min_film >= 0.000001

pub const max_liters = 1_000_000_000

pub type Hours = i32 where 0 <= it <= 100_000
pub type Liters = i32 where 0 <= it <= max_liters

pub data Skimmer {
  name: Text,
  kind: Kind,
  arrives: Hours,
  hourly_liters: Liters,
  swath: F32,       // the width that it and its booms sweep, in meters
  efficiency: F32,  // from 0 to 1
  limits: Limits,
}

// A full tank leaves for `turnaround` hours and comes back empty. With none, it stays full. With 0,
// it's emptied where it is after every hour, as by a line to the shore.
pub data Tank { name: Text, arrives: Hours, capacity: Liters, turnaround: Hours? }
  where capacity > 0

const max_cost = 1_000_000_000_000

pub type Cost = Int where 0 <= it <= max_cost

// A tank that the team can call out, for a flat price. `tank` is as it would be if it were called
// at hour 0, so its arrival is the notice that it needs.
pub data Standby { tank: Tank, cost: Cost }

pub fn Kind.limits(self) -> Limits { limits_of(@max_viscosity, @min_film, @max_waves) }

// A limit that's lower than this counts as this.
const least_min_film_mm = 0.001

fn limits_of(max_viscosity: F64, min_film_mm: F64, max_waves: F64) -> Limits {
  Limits {
    max_viscosity: F32(max_viscosity),
    min_film: F32(max(min_film_mm, least_min_film_mm) / 1000.0),
    max_waves: F32(max_waves),
  }
}

pub fn Skimmer.read(edit entry: Entry) -> Skimmer {
  name = read_name(edit entry)
  kind = Kind.from_name(entry.text("kind"))
    else fail entry.error("kind must be one of {Kind.all.map(known => known.name).join(", ")}")
  Skimmer {
    name,
    kind,
    arrives: read_hours(edit entry, "arrives"),
    hourly_liters: read_rate(edit entry),
    swath: F32(entry.value("swath", :swath)),
    efficiency: F32(entry.value("efficiency", :efficiency, kind.efficiency) / 100.0),
    limits: limits_of(
      entry.value("max_viscosity", :viscosity, kind.max_viscosity),
      entry.value("min_film", :film, kind.min_film),
      entry.value("max_waves", :waves, kind.max_waves),
    ),
  }
}

pub fn Tank.read(edit entry: Entry) -> Tank { read_tank(edit entry, "arrives") }

pub fn Standby.read(edit entry: Entry) -> Standby {
  tank = read_tank(edit entry, "notice")
  cost = parse_cost(entry.text("cost"))
    else fail entry.error("cost must be digits alone, from 0 to {max_cost}")
  Standby { tank, cost }
}

fn parse_cost(text: Str) -> Cost? { Cost.of(try text.parse_digits(10)) }

fn read_tank(edit entry: Entry, arrival_key: Str) -> Tank {
  Tank {
    name: read_name(edit entry),
    arrives: read_hours(edit entry, arrival_key),
    capacity: read_capacity(edit entry),
    turnaround: if entry.has("turnaround") { read_hours(edit entry, "turnaround") } else { none },
  }
}

fn read_name(edit entry: Entry) -> Text {
  name = entry.text("name")

  // A field that's joined to the name, as by a comma, would otherwise be lost.
  if name.has('=') {
    fail entry.error("the name {name} can't have = in it. Put a space before each field")
  }

  if name.is_empty() or name.char_list().any(c => c.is_unsafe_to_print()) {
    fail entry.error("name must be a printable word")
  }

  name
}

// Rounds up, so that nothing is counted on before it's there.
fn read_hours(edit entry: Entry, key: Str) -> Hours {
  Hours(entry.value(key, :hours).ceil().to_int() else panic("the measure is bounded"))
}

const microliters_per_liter = 1_000_000

// A rate is rounded up and a capacity down, so that hours of pumping that would fill a tank still
// do. A liter of room left over would keep the tank, and a skimmer, for another whole hour.
fn read_rate(edit entry: Entry) -> Liters {
  Liters(microliters(entry.value("rate", :pump_rate)).ceil_div(microliters_per_liter))
}

fn read_capacity(edit entry: Entry) -> Liters {
  Liters(microliters(entry.value("capacity", :tank_volume)) / microliters_per_liter)
}

// A float can be a hair off a whole number of liters, and that mustn't be rounded up or down.
fn microliters(cubic_meters: F64) -> Int {
  (cubic_meters * 1e9).round().to_int() else panic("the measure is bounded")
}
