// How long a skimmer stays useful. Its window opens when it arrives, and closes for good when the
// oil gets too thick or the slick too thin. Waves and nights only interrupt it.
import ./aging { Batch }
import ./ensemble { Ensemble }
import ./equipment { Limits }
import ./estimate { Estimate }
import ./response { Run }
import ./rows { Counts, lanes, zero_counts }
import ./shift { Shift }
import ./skimming { suits_oil, suits_sea }

// A timeline divides the forecast into at most this many periods, of whole hours.
pub const max_periods = 72

pub fn period_hours(hour_count: Size) -> Size { hour_count.ceil_div(max_periods) }

pub table Ending | text: Str {
  too_thick      | "oil too thick"
  too_thin       | "slick too thin"
  still_open     | "still useful"
}

pub data Window {
  closes: Estimate,  // the forecast's length, if it's still open then
  usual_ending: Ending,
  in_time: F64,  // the share of histories in which it arrives before the window closes
  workable_hours: Estimate,  // in the window, in the shift and in waves that it can stand
  timeline: List<F64>,  // for each period, the share of all the histories' hours that are workable
}

// The windows in one batch. `timeline` counts workable hours.
pub data BatchWindows {
  closes: Counts,
  endings: [Ending; lanes],
  workable_hours: Counts,
  timeline: [u16; max_periods],
}

// Only the first `lanes_used` lanes count in the timeline.
pub simd fn BatchWindows.measure(
  limits: Limits,
  arrives: Int,
  shift: Shift,
  batch: Batch,
  run: Run,
  lanes_used: Size,
) -> BatchWindows {
  var closes = zero_counts, workable_hours = zero_counts, timeline = [u16(0); max_periods]
  period = period_hours(batch.hours.size)
  used = i32(lanes_used)
  for hour, now in batch.hours {
    film = run.hours[hour].film
    is_at_work = hour >= arrives and shift.covers(hour)
    this_hour = i32(hour)
    var workable_lanes: i32 = 0
    for k in 0..lanes {
      is_open = (closes[k] == this_hour) & suits_oil(limits, now.viscosity[k], film[k])
      is_workable = is_open & is_at_work & suits_sea(limits, now.waves[k])

      // These count hours and lanes, so they can't wrap, and a guard would stop vectorization.
      closes[k] = closes[k] +% i32(is_open)
      workable_hours[k] = workable_hours[k] +% i32(is_workable)
      workable_lanes = workable_lanes +% i32(is_workable & (i32(k) < used))
    }

    timeline[hour / period] += u16(workable_lanes)
  }

  BatchWindows { closes, endings: endings_at(closes, limits, batch), workable_hours, timeline }
}

fn endings_at(closes: Counts, limits: Limits, batch: Batch) -> [Ending; lanes] {
  var endings = [Ending.still_open; lanes]
  for k in 0..lanes {
    now = batch.hours.get(closes[k]) else continue
    endings[k] = if now.viscosity[k] > limits.max_viscosity { :too_thick } else { :too_thin }
  }

  endings
}

pub fn Window.of(ensemble: Ensemble, arrives: Int, batches: [BatchWindows]) -> Window {
  period = period_hours(ensemble.hours)
  Window {
    closes: ensemble.estimate(batches, (batch, k) => F64(batch.closes[k])),
    usual_ending: Ending.all.max_by(ending => {
      ensemble.share(batches, (batch, k) => batch.endings[k] == ending)
    }) else panic("there are endings"),
    in_time: ensemble.share(batches, (batch, k) => batch.closes[k] > arrives),
    workable_hours: ensemble.estimate(batches, (batch, k) => F64(batch.workable_hours[k])),
    timeline: List.filled_by(ensemble.hours.ceil_div(period), at => {
      hours = min(period, ensemble.hours - at * period)
      F64(batches.sum(batch => Int(batch.timeline[at]))) / F64(hours * ensemble.histories)
    }),
  }
}
