import ./equipment { Limits, max_liters }

const basics = """
  spill amount=100..200m3  # A comment.

  oil viscosity=8cSt distilled=25% max_water=60..70%
  weather wind=2..8m/s waves=0.5m temperature=28C

  """

const fleet = """
  shift spilled_at=05:00 starts=06:30 ends=18:30
  skimmer name=Ọ̀kpọ̀ kind=weir arrives=2.1h rate=100bbl/h swath=20m max_waves=2m
  tank name=Barge arrives=0h capacity=0.3m3 turnaround=4h

  """

fn problem_with(text: Str) -> Text {
  _ = Scenario.parse(text) catch e { return e.problem }
  "none"
}

test "a scenario is read, even from an editor that adds a byte-order mark and CR LF" {
  scenario = Scenario.parse(each(basics, "\u{feff}{basics.replace("\n", "\r\n")}"))
  expect scenario.spill == Spill { amount: Span { low: 100.0, high: 200.0 }, unit: :cubic_meters }
  expect scenario.oil == Oil {
    viscosity: Span.exactly(8.0),
    distilled: Span.exactly(25.0),
    max_water: Span { low: 60.0, high: 70.0 },
    thickening: Span.exactly(10.0),
  }

  expect scenario.weather == Weather {
    wind: Span { low: 2.0, high: 8.0 },
    waves: Span.exactly(0.5),
    temperature: Span.exactly(28.0),
  }
}

test "a mistake is named, with its line" {
  expect problem_with("") == "the scenario has no spill line"
  expect problem_with("\nspill") == "line 2: spill needs amount="
  expect problem_with("spill 5m3") == "line 1: expected name=value, not 5m3"
  expect problem_with("spill amount=5") == "line 1: amount must be a number followed by m3 or bbl"
  expect problem_with("spill amount=5m3 amount=6m3") == "line 1: amount is given twice"
  expect problem_with("spill amount=5m3 size=2") == "line 1: spill has no field named size"
  expect problem_with("{basics}spill amount=5m3") == "line 5: there's already a line for spill"
  expect problem_with("boom").ends_with(", not boom")
}

test "equipment takes its kind's figures unless it has its own, and a late start is rounded up" {
  scenario = Scenario.parse(basics + fleet)
  expect scenario.shift == :daily(300, 390, 1110)
  expect scenario.tanks == [Tank { name: "Barge", arrives: 0, capacity: 300, turnaround: 4 }]
  expect scenario.skimmers[0] == Skimmer {
    name: "Ọ̀kpọ̀",
    kind: :weir,
    arrives: 3,
    hourly_liters: 15_899,
    swath: 20.0,
    efficiency: 0.3,
    limits: Limits { max_viscosity: 10_000.0, min_film: 0.001, max_waves: 2.0 },
  }
}

fn film_limit(millimeters: Str) -> F32 {
  text = basics + fleet.replace("max_waves=2m", "min_film={millimeters}mm")
  Scenario.parse(text).skimmers[0].limits.min_film
}

test "a min_film from 0 up to 0.001mm counts as 0.001mm" {
  expect film_limit(each("0", "-0", "1e-300", "0.0005", "0.001")) == 0.000001
  expect film_limit("0.0011") == 0.0000011
  expect problem_with(fleet.replace("max_waves=2m", "min_film=-0.0001mm"))
    == "line 2: min_film must be from 0 to 1000mm"
}

test "a rate or a capacity that's a whole number of liters isn't rounded" (drawn: u32) {
  liters = each(1, 1 + Int(drawn) % max_liters, max_liters)
  volume = "{liters}e-3m3"
  scenario = Scenario.parse(basics + fleet.replace("0.3m3", volume).replace("100bbl", volume))
  expect scenario.skimmers[0].hourly_liters == liters and scenario.tanks[0].capacity == liters
}

test "a mistake in the equipment is named" {
  expect problem_with(fleet.replace("weir", "sponge"))
    == "line 2: kind must be one of disc, rope_mop, drum, weir, suction, brush, belt"
  expect problem_with(fleet.replace("2.1h", "2..3h"))
    == "line 2: arrives must be one value, not a range"
  expect problem_with(fleet.replace("Ọ̀kpọ̀", "Barge")) == "line 3: Barge is already listed"
  expect problem_with(fleet.replace("Barge", each("", "\u{1b}[2J")))
    == "line 3: name must be a printable word"
  expect problem_with(fleet.replace("18:30", "06:30"))
    == "line 1: to work around the clock, leave out the shift line"
}

const standby_line = "standby name=Tanker notice=2.1h capacity=375m3 cost=1200\n"

test "a standby tank is read like a tank, and isn't one of the team's own" {
  scenario = Scenario.parse(basics + standby_line.replace("\n", " turnaround=0.5h\n") + fleet)
  tank = Tank { name: "Tanker", arrives: 3, capacity: 375_000, turnaround: 1 }
  expect scenario.standby == [Standby { tank, cost: 1200 }]
  expect scenario.tanks == Scenario.parse(basics + fleet).tanks
}

test "a cost is digits alone, from 0 to a trillion" {
  for cost in [0, 1_000_000_000_000] {
    expect Scenario.parse(basics + standby_line.replace("1200", "{cost}")).standby[0].cost == cost
  }

  bad = each(
    "",
    "-1",
    "-0",
    "+5",
    "1,200",
    "1_200",
    "12.0",
    "1e3",
    "$5",
    "1..2",
    "1000000000001",
    "99999999999999999999",
  )
  expect problem_with(standby_line.replace("1200", bad))
    == "line 1: cost must be digits alone, from 0 to 1000000000000"
}

test "a mistake in a standby line is named" {
  expect problem_with(standby_line.replace("notice", "arrives")) == "line 1: standby needs notice="
  expect problem_with(standby_line.replace("cost=1200", "")) == "line 1: standby needs cost="
  expect problem_with(standby_line.replace("\n", " arrives=1h"))
    == "line 1: standby has no field named arrives"
  expect problem_with(standby_line + standby_line) == "line 2: Tanker is already listed"

  name = each("Barge", "Ọ̀kpọ̀")
  clash = standby_line.replace("Tanker", name)
  expect problem_with(fleet + clash) == "line 4: {name} is already listed"
  expect problem_with(clash + fleet).ends_with(": {name} is already listed")
}

test "there may be ten standby lines, and an eleventh is a mistake on its line" {
  ten = basics + List.filled_by(10, at => standby_line.replace("Tanker", "T{at}")).join("")
  expect Scenario.parse(ten).standby.size == 10
  expect problem_with(ten + standby_line) == "line 15: there can be at most 10 standby tanks"
}

test "a damaged file is read or refused, and never crashes" (position: u16, inserted: Text) {
  whole = (basics + fleet + standby_line).into_bytes()
  at = Int(position) % whole.size
  _ = problem_with(concat([whole[..at], inserted, whole[at + 1..]]).utf8_lossy())
}

// Any of these might be taken to end a line.
const marks = "#!\"$%&'()*+,-./:;<=>?@[\\]^_`\{|}~"

fn scenario_in(text: Str) -> Scenario? {
  some(Scenario.parse(text)) catch _ { none }
}

test "nothing on a line is ignored, unless it follows a # that begins a word" {
  whole = basics.replace("# A comment.", "") + fleet.replace("Ọ̀kpọ̀ ", "Weir\t") + standby_line
  mark = each(marks.char_list())
  for at in 0..whole.size {
    (before, (rest, after)) = (whole[..at], whole[at..].cut('\n'))

    // No line has this field, so a line that's read to its end is refused.
    found = scenario_in("{before}{mark}{rest} unknown=1\n{after else ""}")
    begins_comment = mark == '#' and (at == 0 or whole[at - 1].is_space())
    expected = if begins_comment { scenario_in("{before}\n{after else ""}") } else { none }
    expect (before, found) == (before, expected)
  }
}

test "a name is kept whole, and so are the fields after it" {
  mark = each(marks.replace("=", "").char_list())
  name = each("{mark}", "{mark}1", "Barge{mark}2", "Barge{mark}")
  expect Scenario.parse(basics + fleet.replace("Barge", name)).tanks
    == [Tank { name, arrives: 0, capacity: 300, turnaround: 4 }]
}

// Unicode's White_Space characters, apart from the line feed.
const spaces = "\t\u{b}\u{c}\r \u{85}\u{a0}\u{1680}\u{2000}\u{2001}\u{2002}\u{2003}\u{2004}\u{2005}"
  + "\u{2006}\u{2007}\u{2008}\u{2009}\u{200a}\u{2028}\u{2029}\u{202f}\u{205f}\u{3000}"

test "any white space is as good as a plain space, and doesn't end a line or its comment" {
  whole = " \n #A comment.\n {basics}{fleet}{standby_line}"
  space = "{each(spaces.char_list())}"
  expect scenario_in(whole.replace(" ", space)) == Scenario.parse(whole)
  expect problem_with("{whole}boom".replace(" ", space)).starts_with("line 11: ")
}

// Each would be complete without the field that's beside it.
const lines_and_fields: List<(Text, Text)> = [
  ("skimmer kind=weir arrives=0h rate=9m3/h swath=9m name=A", "max_waves=2m"),
  ("tank arrives=0h capacity=9m3 name=A", "turnaround=2h"),
  ("standby notice=0h capacity=9m3 cost=1 name=A", "turnaround=2h"),
]

// Either the field is read, or the message gives the line and the whole name.
fn expect_field_not_lost(joint: Str) {
  for (line, field) in lines_and_fields {
    text = "{basics}{line}{joint}{field}"
    if joint.size > 0 and joint.char_list().all(c => spaces.char_list().has(c)) {
      expect scenario_in(text) == Scenario.parse("{basics}{line} {field}")
    } else {
      expect problem_with(text).starts_with("line 5: the name A{joint}{field} ")
    }
  }
}

test "a field after a name isn't lost, whatever character is between them" (joint: Char) {
  expect_field_not_lost(if joint == '\n' { " " } else { "{joint}" })
}

test "a field isn't lost in a name after a space, a mark, something invisible or nothing" {
  for joint in (spaces + marks + "\u{200b}\u{2060}\u{feff}\u{ad}\u{1b}").char_list() {
    expect_field_not_lost("{joint}")
  }

  expect_field_not_lost("")
}
