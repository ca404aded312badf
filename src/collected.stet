// Adds up a run's assignments.
import ./aging { Batch }
import ./response { Run }
import ./rows { lanes }
import ./skimming { oil_in }

// What was collected in each lane of a batch, in cubic meters. `liquid` is the oil and the water.
pub data Collected { oil: [F64; lanes] = [0.0; lanes], liquid: [F64; lanes] = [0.0; lanes] }

pub simd fn collected_by_skimmer(batch: Batch, run: Run) -> List<Collected> {
  var totals = List.filled(run.roster.skimmers.size, Collected {})
  for job in run.roster.assignments {
    oil = oil_in(job.liters, run.roster.skimmers[job.skimmer], batch.hours[job.hour])
    edit total = totals[job.skimmer]
    for k in 0..lanes {
      total.oil[k] += F64(oil[k])
      total.liquid[k] += F64(F32(job.liters[k]) / 1000.0)
    }
  }

  totals
}

pub fn Collected.total(parts: [Collected]) -> Collected {
  var total = Collected {}
  for part in parts {
    for k in 0..lanes {
      total.oil[k] += part.oil[k]
      total.liquid[k] += part.liquid[k]
    }
  }

  total
}
