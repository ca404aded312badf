const basics = """
  spill amount=100..200m3  # A comment.

  oil viscosity=8cSt distilled=25% max_water=60..70%
  weather wind=2..8m/s waves=0.5m temperature=28C

  """

fn problem_with(text: Str) -> Text {
  _ = Scenario.parse(text) catch e { return e.problem }
  "none"
}

test "a scenario is read, even from an editor that adds a byte-order mark and CR LF" {
  scenario = Scenario.parse(each(basics, "\u{feff}{basics.replace("\n", "\r\n")}"))
  expect scenario.spill == Spill { amount: Span { low: 100.0, high: 200.0 }, unit: :cubic_meters }
  expect scenario.oil == Oil {
    viscosity: Span.exactly(8.0),
    distilled: Span.exactly(25.0),
    max_water: Span { low: 60.0, high: 70.0 },
    thickening: Span.exactly(10.0),
  }

  expect scenario.weather == Weather {
    wind: Span { low: 2.0, high: 8.0 },
    waves: Span.exactly(0.5),
    temperature: Span.exactly(28.0),
  }
}

test "a mistake is named, with its line" {
  expect problem_with("") == "the scenario has no spill line"
  expect problem_with("\nspill") == "line 2: spill needs amount="
  expect problem_with("spill 5m3") == "line 1: expected name=value, not 5m3"
  expect problem_with("spill amount=5") == "line 1: amount must be a number followed by m3 or bbl"
  expect problem_with("spill amount=5m3 amount=6m3") == "line 1: amount is given twice"
  expect problem_with("spill amount=5m3 size=2") == "line 1: spill has no field named size"
  expect problem_with("{basics}spill amount=5m3") == "line 5: there's already a line for spill"
  expect problem_with("boom").ends_with(", not boom")
}

test "a damaged file is read or refused, and never crashes" (position: u16, inserted: Text) {
  at = Int(position) % basics.size
  _ = problem_with("{basics[..at]}{inserted}{basics[at + 1..]}")
}
