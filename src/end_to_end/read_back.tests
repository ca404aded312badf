// Reads a printed report back, as a team would, so that tests can follow what it says.
import ../equipment { Tank }
import ../scenario { Scenario }

// The words of the first line that begins with `label`, with the figures as plain numbers.
pub fn words_of(output: Str, label: Str) -> List<Text> {
  line =
    output.lines().first_where(line => line.trim().starts_with(label)) else panic("no such line")
  line.words().map(word => word.replace(",", ""))
}

// What a team would do on reading the report. Unless it says otherwise, they take tanks as listed.
pub fn printed_plan(input: Str, output: Str) -> (Scenario, List<Size>) {
  var scenario = Scenario.parse(input), order = List<Size>()
  for line in output.lines() {
    words = line.words().list()
    if words.first() == "{order.size + 1}." {
      order.push(
        scenario.skimmers.find_where(skimmer => skimmer.name == words[1]) else panic("no such name")
      )
    }

    if line.strip_prefix("Take tanks in this order: ") is some(names) {
      tank_count = scenario.tanks.size
      scenario = relisted(input, names.trim_suffix(".").split_text(", ").map(name => "{name}"))
      expect scenario.tanks.size == tank_count
    }
  }

  (scenario, order)
}

// The scenario that the team would get by putting their tank lines in this order.
pub fn relisted(input: Str, tank_names: [Text]) -> Scenario {
  lines = input.lines()
  tank_lines =
    tank_names.flat_map(name => lines.filter(line => line.starts_with("tank name={name} ")))
  Scenario.parse((lines.filter(line => not line.starts_with("tank ")) + tank_lines).join("\n"))
}

// The scenario that a team would write after calling the tanks that the report says to, either at
// their printed hours or at once. Also returns what they'd pay.
pub fn after_calls(input: Str, output: Str, is_late: Bool) -> (Text, Int) {
  var lines = input.lines().filter(line => not line.starts_with("standby ")).map(line => "{line}")
  var paid = 0
  for offer in Scenario.parse(input).standby {
    Tank { name, arrives, capacity, turnaround } = offer.tank
    [_, _, _, "hour", hour, ..] = words_of(output, "{name} ") else continue
    delay = if is_late { hour.to_int() else panic("no hour") } else { 0 }
    trips = if turnaround is some(away) { "turnaround={away}h" } else { "" }
    lines.push("tank name={name} arrives={arrives + delay}h capacity={capacity}e-3m3 {trips}")
    paid += offer.cost
  }

  (lines.join("\n"), paid)
}

// The ways to meet every deadline by making each call at once, halfway or at its printed hour.
pub fn ways_to_call(listed: Scenario, output: Str) -> List<List<Int?>> {
  var ways: List<List<Int?>> = [[]]
  for offer in listed.standby {
    var hours: List<Int?> = [none]
    if words_of(output, "{offer.tank.name} ") is [_, _, _, "hour", printed, ..] {
      latest = printed.to_int() else panic("no hour")
      hours = [0, latest / 2, latest]
    }

    ways = ways.flat_map(way => hours.map(hour => way + [hour]))
  }

  ways
}
