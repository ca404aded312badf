import sim
import ../plain_forecast { plain_forecast }
import ../samples { any_scenario }
import ../scenario { Scenario }
import ./patch { weather_for_hour }

test "with nobody sent, the windows are exactly the plain forecast's" (seed: Int) {
  scenario = Scenario.parse(any_scenario())
  ensemble = Ensemble { histories: 1 + Sim.below(40), hours: sim.one_of([1, 5, 30, 75]), seed }
  batches = List.filled_by(ensemble.batch_count(), index => ensemble.batch(scenario, index))
  subjects = Subjects.new(scenario.skimmers)
  var patches = batches.map(batch => Patch.new(batch.spilled))
  var watch = Watch.new(subjects, ensemble.histories), part = WindowTally.new(subjects)
  for hour in 0..ensemble.hours {
    now = batches.map(batch => batch.hours[hour])
    weather_for_hour(edit patches, now)
    watch.observe(subjects, Hours(hour), scenario.shift.covers(hour), patches, now, edit part)
  }

  watch.finish(subjects, edit part)
  var tally = WindowTally.new(subjects)
  tally.merge(part)
  plain = plain_forecast(scenario, ensemble, [])
  expect tally.windows(subjects, ensemble)
    == Windows { of_skimmers: plain.windows, of_kinds: plain.kind_windows }
}
