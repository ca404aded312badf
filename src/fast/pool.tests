import sim
import ../samples { any_scenario }

test "a pool has each of its histories once, and unchanged" (seed: Int) {
  scenario = Scenario.parse(any_scenario())
  count = sim.one_of([1, 17, 100, pool_batches * lanes])
  ensemble = Ensemble { histories: 2 * lanes + count, hours: 1 + Sim.below(20), seed }
  pool = Pool.draw(scenario, ensemble, 2, ensemble.batch_count())
  expect pool.origins.sorted() == List.filled_by(count, at => Size(at))

  drawn = List.filled_by(pool.starts.size, at => Start.draw(scenario, seed, 2 + at))
  var restored = copy drawn
  for at, origin in pool.origins {
    restored[origin / lanes].copy_lane(origin % lanes, pool.starts[at / lanes], at % lanes)
  }

  expect restored == drawn
}
