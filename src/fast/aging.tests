import ../aging { Batch }
import ../samples { any_spill, offshore }
import ../scenario { Scenario }

fn check_aging(text: Str, seed: Int, hour_count: Size) {
  scenario = Scenario.parse(text)
  batches = List.filled_by(2, index => Batch.new(scenario, seed, index, hour_count))
  var aging = Aging.new(List.filled_by(2, index => Start.draw(scenario, seed, index)))
  for hour in 0..hour_count {
    aging.advance()
    expect aging.now == batches.map(batch => batch.hours[hour])
  }
}

test "any oil ages exactly as it does in a plain batch" (seed: Int) {
  check_aging(any_spill(), seed, 30)
}

test "the offshore example ages exactly as it does in a plain batch" {
  check_aging(offshore, 1, 400)
}
