// Measures the windows of ../window as the hours pass. Skimmers with the same limits share a window
// apart from its start, so each class of limits is followed only once.
import ../aging { Conditions }
import ../ensemble { Ensemble }
import ../equipment { Hours, Kind, Limits, Skimmer }
import ../rows { Counts, lanes, zero_counts }
import ../skimming { suits_oil, suits_sea }
import ../window { Ending, Window, period_hours }
import ./histogram { Histogram }
import ./patch { Patch }

data Subject { class: Size, arrives: Hours }

// There's a subject for each skimmer, and then one for each kind.
pub data Subjects { classes: List<Limits>, all: List<Subject> }

pub fn Subjects.new(skimmers: [Skimmer]) -> Subjects {
  var subjects = Subjects { classes: [], all: [] }
  for skimmer in skimmers { subjects.add(skimmer.limits, skimmer.arrives) }
  for kind in Kind.all { subjects.add(kind.limits(), 0) }
  subjects
}

fn Subjects.add(edit self, limits: Limits, arrives: Hours) {
  @classes.push_unique(limits)
  @all.push(Subject { class: @classes.find(limits) else panic("it was just added"), arrives })
}

// `workable` has the number of histories in which each hour is workable.
data ClassTally {
  closes: Histogram = Histogram.new(),
  too_thick: Int = 0,
  workable: List<u32> = [],
}

// What has been measured of any number of histories.
pub type WindowTally { classes: List<ClassTally>, workable_hours: List<Histogram> }

pub fn WindowTally.new(subjects: Subjects) -> WindowTally {
  WindowTally {
    classes: List.filled(subjects.classes.size, ClassTally {}),
    workable_hours: List.filled(subjects.all.size, Histogram.new()),
  }
}

pub fn WindowTally.merge(edit self, other: WindowTally) {
  for at, edit class in @classes {
    class.closes.merge(other.classes[at].closes)
    class.too_thick += other.classes[at].too_thick
    class.workable.grow_to(other.classes[at].workable.size, 0)
    for hour, count in other.classes[at].workable { class.workable[hour] += count }
  }

  for at, edit hours in @workable_hours { hours.merge(other.workable_hours[at]) }
}

// These follow the scenario's skimmers, and Kind.all.
pub data Windows { of_skimmers: List<Window>, of_kinds: List<Window> }

pub fn WindowTally.windows(self, subjects: Subjects, ensemble: Ensemble) -> Windows {
  var windows = List.filled_by(subjects.all.size, at => {
    Subject { class, arrives } = subjects.all[at]
    tally = @classes[class]
    Window {
      closes: tally.closes.estimate(),
      usual_ending: tally.usual_ending(ensemble),
      in_time: F64(tally.closes.count_above(arrives)) / F64(ensemble.histories),
      workable_hours: @workable_hours[at].estimate(),
      timeline: tally.timeline(arrives, ensemble),
    }
  })

  of_kinds = windows.split_off(windows.size - Kind.all.size)
  Windows { of_skimmers: windows, of_kinds }
}

fn ClassTally.usual_ending(self, ensemble: Ensemble) -> Ending {
  still_open = @closes.count_above(ensemble.hours - 1)
  Ending.all.max_by(ending => match ending {
    :too_thick => @too_thick
    :too_thin => ensemble.histories - @too_thick - still_open
    :still_open => still_open
  }) else panic("there are endings")
}

fn ClassTally.timeline(self, arrives: Hours, ensemble: Ensemble) -> List<F64> {
  period = period_hours(ensemble.hours)
  List.filled_by(ensemble.hours.ceil_div(period), at => {
    start = at * period
    end = min(start + period, ensemble.hours)
    var count = 0
    for hour in max(start, Int(arrives))..min(end, @workable.size) { count += @workable[hour] }
    F64(count) / F64((end - start) * ensemble.histories)
  })
}

// One class in one batch. `closes` keeps up with the hour for as long as the window is open.
// `workable_hours` counts from the spill.
data Timer { closes: Counts, workable_hours: Counts = zero_counts }

data ClassWatch { timers: List<Timer>, is_open: Bool = true }

// The windows of one group, as far as it has got.
pub type Watch {
  histories: Size,
  classes: List<ClassWatch>,
  // for each subject that has arrived, the workable ones before it did
  missed_hours: List<List<Counts>?>,
}

pub fn Watch.new(subjects: Subjects, histories: Size) -> Watch {
  // The last batch may have lanes to spare, whose windows never open.
  var timers = List.filled(histories.ceil_div(lanes), Timer { closes: zero_counts })
  for at in histories..timers.size * lanes { timers[at / lanes].closes[at % lanes] = -1 }
  Watch {
    histories,
    classes: List.filled(subjects.classes.size, ClassWatch { timers }),
    missed_hours: List.filled(subjects.all.size, none),
  }
}

// Call it in each hour, before any skimming.
pub simd fn Watch.observe(
  edit self,
  subjects: Subjects,
  hour: Hours,
  is_in_shift: Bool,
  patches: [Patch],
  now: [Conditions],
  edit tally: WindowTally,
) {
  for at, subject in subjects.all {
    if subject.arrives != hour { continue }
    @missed_hours[at] = @classes[subject.class].timers.map(timer => timer.workable_hours)
  }

  for at, edit class in @classes {
    if not class.is_open { continue }

    // With a literal, the loop for hours off shift leaves out the waves.
    if is_in_shift {
      class.observe(subjects.classes[at], hour, true, patches, now, edit tally.classes[at])
    } else {
      class.observe(subjects.classes[at], hour, false, patches, now, edit tally.classes[at])
    }
  }
}

inline fn ClassWatch.observe(
  edit self,
  limits: Limits,
  hour: Hours,
  is_in_shift: Bool,
  patches: [Patch],
  now: [Conditions],
  edit tally: ClassTally,
) {
  require patches.size == @timers.size, now.size == @timers.size

  // These count hours and batches, so they can't wrap.
  var open = zero_counts, too_thick = zero_counts, workable = zero_counts
  for at, edit timer in @timers {
    for k in 0..lanes {
      was_open = timer.closes[k] == hour
      is_open = was_open & suits_oil(limits, now[at].viscosity[k], patches[at].film[k])
      is_workable = is_open & is_in_shift & suits_sea(limits, now[at].waves[k])
      timer.closes[k] = timer.closes[k] +% i32(is_open)
      timer.workable_hours[k] = timer.workable_hours[k] +% i32(is_workable)
      open[k] = open[k] +% i32(is_open)
      too_thick[k] = too_thick[k] +% i32(was_open & (now[at].viscosity[k] > limits.max_viscosity))
      workable[k] = workable[k] +% i32(is_workable)
    }
  }

  @is_open = total(open) > 0
  tally.too_thick += total(too_thick)
  tally.workable.grow_to(Int(hour) + 1, 0)
  tally.workable[Int(hour)] += u32(total(workable))
}

inline fn total(row: Counts) -> i32 {
  var sum: i32 = 0
  for k in 0..lanes { sum = sum +% row[k] }
  sum
}

pub simd fn Watch.finish(self, subjects: Subjects, edit tally: WindowTally) {
  var hours = List<i32>()
  for at, class in @classes {
    hours.clear()
    for timer in class.timers { hours.extend(timer.closes) }
    tally.classes[at].closes.add(hours[..@histories])
  }

  for at, subject in subjects.all {
    hours.fill(0)
    if @missed_hours[at] is some(missed) {
      for batch, timer in @classes[subject.class].timers {
        edit row = hours.chunk(batch, lanes)
        for k in 0..lanes { row[k] = timer.workable_hours[k] - missed[batch][k] }
      }
    }

    tally.workable_hours[at].add(hours[..@histories])
  }
}
