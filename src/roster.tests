import ./equipment { Kind, Liters }

fn skimmer_at(arrives: Hours) -> Skimmer {
  Skimmer {
    name: "skimmer",
    kind: :weir,
    arrives,
    hourly_liters: 1000,
    swath: 10.0,
    efficiency: 0.5,
    limits: Kind.weir.limits(),
  }
}

fn tank_at(arrives: Hours, capacity: Liters, turnaround: Hours? = none) -> Tank {
  Tank { name: "tank", arrives, capacity, turnaround }
}

// What's stored in each of eight hours, when one skimmer always offers 40 liters.
fn stored_by_hour(skimmer_arrives: Hours, tanks: [Tank]) -> List<i32> {
  skimmers = [skimmer_at(skimmer_arrives)]
  var roster = Roster.new(skimmers, tanks), stored = List<i32>()
  for hour in 0..8 { stored.push(roster.assign(Hours(hour), 0, [40; lanes])[3]) }
  stored
}

test "nothing is stored until both the skimmer and the tank are there" {
  expect stored_by_hour(5, [tank_at(2, 999)]) == [0, 0, 0, 0, 0, 40, 40, 40]
  expect stored_by_hour(2, [tank_at(6, 999)]) == [0, 0, 0, 0, 0, 0, 40, 40]
  expect stored_by_hour(0, []) == [0, 0, 0, 0, 0, 0, 0, 0]
}

test "a full tank stays full, leaves to unload, or is emptied where it is" {
  expect stored_by_hour(0, [tank_at(0, 100)]) == [40, 40, 20, 0, 0, 0, 0, 0]
  expect stored_by_hour(0, [tank_at(0, 100, 2)]) == [40, 40, 20, 0, 0, 40, 40, 20]
  expect stored_by_hour(0, [tank_at(0, 100, 0)]) == [40, 40, 40, 40, 40, 40, 40, 40]
  expect stored_by_hour(0, [tank_at(0, 30, 0)]) == [30, 30, 30, 30, 30, 30, 30, 30]
}

test "a skimmer moves to the next tank only in the next hour" {
  expect stored_by_hour(0, [tank_at(0, 50), tank_at(0, 90)]) == [40, 10, 40, 40, 10, 0, 0, 0]
}

test "skimmers that want one tank at once get it in turn, lane by lane" {
  skimmers = [skimmer_at(0), skimmer_at(0)]
  tanks = [tank_at(0, 999)]
  var roster = Roster.new(skimmers, tanks), first_lane_only = zero_counts
  first_lane_only[0] = 7
  expect roster.assign(0, 0, first_lane_only) == first_lane_only
  expect roster.assign(0, 1, [40; lanes])[..3] == [0, 40, 40]
  expect roster.assign(0, 1, [40; lanes]) == zero_counts
  expect roster.assign(1, 1, [40; lanes]) == [40; lanes]
  expect roster.loads[0][..2] == [47, 80]
}
