// How long a skimmer stays useful. Its window opens when it arrives, and closes for good when the
// oil gets too thick or the slick too thin. Waves and nights only interrupt it.
import ./estimate { Estimate }

// A timeline divides the forecast into at most this many periods, of whole hours.
pub const max_periods = 72

pub fn period_hours(hour_count: Size) -> Size { hour_count.ceil_div(max_periods) }

pub table Ending | text: Str {
  too_thick      | "oil too thick"
  too_thin       | "slick too thin"
  still_open     | "still useful"
}

pub data Window {
  closes: Estimate,  // the forecast's length, if it's still open then
  usual_ending: Ending,
  in_time: F64,  // the share of histories in which it arrives before the window closes
  workable_hours: Estimate,  // in the window, in the shift and in waves that it can stand
  timeline: List<F64>,  // for each period, the share of all the histories' hours that are workable
}
