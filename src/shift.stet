// The part of each day in which crews skim, which is usually the daylight.
import ./entry { Entry }

const day_minutes = 24 * 60

// Minutes after midnight.
pub type TimeOfDay = Int where 0 <= it < day_minutes

pub type Shift = around_the_clock | daily(spilled_at: TimeOfDay, starts: TimeOfDay, ends: TimeOfDay)

// A shift may run past midnight.
spec fn is_between(starts: Int, ends: Int, time: Int) -> Bool {
  if starts <= ends { starts <= time < ends } else { time >= starts or time < ends }
}

// Says whether all of the hour that begins `hour` hours after the spill is working time.
pub fn Shift.covers(self, hour: Size) -> Bool {
  claim if self is :daily(spilled_at, starts, ends) {
    result == every minute in 0..60 {
      is_between(starts, ends, (spilled_at + 60 * hour + minute) % day_minutes)
    }
  } else {
    result
  }

  :daily(spilled_at, starts, ends) = self else return true
  into_shift = (spilled_at + 60 * (hour % 24) - starts).floor_mod(day_minutes)
  into_shift + 60 <= (ends - starts).floor_mod(day_minutes)
}

// Says whether the moment `hour` hours after the spill is in the shift, which is enough for a call.
pub fn Shift.is_on_at(self, hour: Size) -> Bool {
  claim if self is :daily(spilled_at, starts, ends) {
    result == is_between(starts, ends, (spilled_at + 60 * hour) % day_minutes)
  } else {
    result
  }

  :daily(spilled_at, starts, ends) = self else return true
  into_shift = (spilled_at + 60 * (hour % 24) - starts).floor_mod(day_minutes)
  into_shift < (ends - starts).floor_mod(day_minutes)
}

// The latest hour in the shift, up to `hour`. If there's none, it's hour 0, when the team is up and
// running the forecast.
pub fn Shift.bring_forward(self, hour: Size) -> Size {
  claim result <= hour and (result == 0 or @is_on_at(result))
  claim every later in result + 1..=hour { not @is_on_at(later) }

  var at = hour
  while at > 0 and not @is_on_at(at) { at -= 1 }
  at
}

// The day and the time, `hour` hours after the spill, which is on day 1. Without a shift line, the
// time of the spill isn't known.
pub fn Shift.clock_text(self, hour: Size) -> Text? {
  :daily(spilled_at, _, _) = self else return none
  minutes = spilled_at + 60 * hour
  time = minutes % day_minutes
  "day {minutes / day_minutes + 1}, {(time / 60).zero_pad(2)}:{(time % 60).zero_pad(2)}"
}

pub fn Shift.read(edit entry: Entry) -> Shift {
  spilled_at = read_time(edit entry, "spilled_at")
  starts = read_time(edit entry, "starts")
  ends = read_time(edit entry, "ends")
  if starts == ends {
    fail entry.error("to work around the clock, leave out the shift line")
  }

  :daily(spilled_at, starts, ends)
}

fn read_time(edit entry: Entry, key: Str) -> TimeOfDay {
  parse_time(entry.text(key)) else fail entry.error("{key} must be a time from 00:00 to 23:59")
}

fn parse_time(text: Str) -> TimeOfDay? {
  (hour_digits, some(minute_digits)) = text.cut(':') else return none
  hour = try hour_digits.parse_digits(10)
  minute = try minute_digits.parse_digits(10)
  if hour >= 24 or minute >= 60 or minute_digits.size != 2 { return none }
  TimeOfDay(60 * hour + minute)
}

fn working_hours(shift: Shift) -> List<Int> {
  List.filled_by(30, hour => hour).filter(hour => shift.covers(hour))
}

expect parse_time("6:30") == 390 and parse_time("23:59") == 1439
expect parse_time(each("24:00", "6:60", "6:3", "6", "-1:00", "")) is none

// A spill at 15:00, with a shift from 06:30 to 18:00, and then one from 22:00 to 01:00.
expect working_hours(:daily(900, 390, 1080))
  == [0, 1, 2, 16, 17, 18, 19, 20, 21, 22, 23, 24, 25, 26]

expect working_hours(:daily(900, 1320, 60)) == [7, 8, 9]
expect working_hours(:around_the_clock).size == 30

test "the spill is on day 1, and days change at midnight" {
  expect Shift.daily(1380, 390, 1080).clock_text(0) == "day 1, 23:00"
  expect Shift.daily(1380, 390, 1080).clock_text(1) == "day 2, 00:00"
  expect Shift.daily(59, 390, 1080).clock_text(23) == "day 1, 23:59"
  expect Shift.daily(305, 390, 1080).clock_text(8759) == "day 366, 04:05"
  expect Shift.around_the_clock.clock_text(9) is none
}

// The shift is from 06:00 to 19:00, and the spills are at 14:00, 14:30 and 22:00.
test "an hour outside the shift is brought forward to the latest that's in it, or to hour 0" {
  expect Shift.daily(840, 360, 1140).bring_forward(each(4..16)) == 4
  expect Shift.daily(840, 360, 1140).bring_forward(16) == 16
  expect Shift.daily(840, 360, 1140).bring_forward(8748) == 8740
  expect Shift.daily(870, 360, 1140).bring_forward(11) == 4
  expect Shift.daily(1320, 360, 1140).bring_forward(each(0..8)) == 0
  expect Shift.around_the_clock.bring_forward(12) == 12
}

// A spill at 23:00, with a shift from 20:00 to 04:00, and then one from 06:10 to 06:40.
test "a shift may run past midnight, or fall between the hours" {
  expect Shift.daily(1380, 1200, 240).bring_forward(each(4..21)) == 4
  expect Shift.daily(1380, 1200, 240).bring_forward(25) == 25
  expect Shift.daily(1380, 370, 400).bring_forward(100) == 0
}
