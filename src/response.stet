// Follows a batch of slicks from the spill to the forecast's end.
import ./aging { Batch }
import ./ledger { Ledger }
import ./rows { Floats }
import ./slick { Slick }

// A batch's slicks at the end of an hour.
pub data Snapshot { ledger: Ledger, area: Floats, film: Floats }

pub data Run { hours: List<Snapshot>, ledger: Ledger }

pub simd fn simulate_response(batch: Batch) -> Run {
  var slick = Slick.new(batch.spilled), hours = List<Snapshot>()
  hours.reserve(batch.hours.size)
  for now in batch.hours {
    slick.weather_for_hour(now)
    hours.push(Snapshot { ledger: slick.ledger, area: slick.area, film: slick.film() })
  }

  Run { hours, ledger: slick.ledger }
}
