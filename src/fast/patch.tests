import ../aging { Batch }
import ../samples { any_spill, example }
import ../scenario { Scenario }
import ../slick { Slick }

fn check_weathering(text: Str, seed: Int, hour_count: Size) {
  batches = List.filled_by(3, index => Batch.new(Scenario.parse(text), seed, index, hour_count))
  var slicks = batches.map(batch => Slick.new(batch.spilled))
  var patches = batches.map(batch => Patch.new(batch.spilled))
  for hour in 0..hour_count {
    weather_for_hour(edit patches, batches.map(batch => batch.hours[hour]))
    for at, edit slick in slicks {
      slick.weather_for_hour(batches[at].hours[hour])
      expect patches[at].ledger == slick.ledger
      expect patches[at].area == slick.area and patches[at].film == slick.film()
    }
  }
}

test "any patch weathers exactly as a plain slick does" (seed: Int) {
  check_weathering(any_spill(), seed, 24)
}

test "the example weathers as a plain slick does, for long enough to need cbrt and stop spreading" {
  check_weathering(example, each(0..8), 400)
}
