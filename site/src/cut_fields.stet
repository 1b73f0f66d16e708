// What the cut's form holds, and how that's saved.
import calls
import time { Date }
import ../../share/cut { ClockTime, Cut, Every, Reach, SkipRanges, UtcOffset, Weekday, Weekdays }
import ./backend { Backend }
import ./skip_text

// A Cut, but with its ranges as they were typed.
pub data Fields {
  utc_offset: UtcOffset,
  first_day: Date?,
  last_day: Date?,
  weekdays: Weekdays,
  start: ClockTime,
  end: ClockTime,
  skip: Text,
  every: Every,
  reach: Reach,
  full_windows: Bool,
}

// The boxes' value is a set of days, so this also drops repeats.
pub fn in_week_order(days: [Weekday]) -> List<Weekday> { Weekday.all.filter(day => days.has(day)) }

pub fn Fields.of(cut: Cut) -> Fields {
  Fields {
    utc_offset: cut.utc_offset,
    first_day: cut.first_day,
    last_day: cut.last_day,
    weekdays: in_week_order(cut.weekdays),
    start: cut.start,
    end: cut.end,
    skip: skip_text.format(cut.skip),
    every: cut.every,
    reach: cut.reach,
    full_windows: cut.full_windows,
  }
}

// Replaces `saved` on the server, and returns the cut as it was stored. A refusal names its field.
pub fn Fields.save(self, project: Str, saved: Cut) -> Cut {
  await Backend.save_cut(project, @to_cut(saved)) catch error { fail backend.beside_field(error) }
}

// The boxes can't show the order of `saved`'s weekdays, so the same days are saved as they were.
fn Fields.to_cut(self, saved: Cut) -> Cut {
  ranges = skip_text.parse(@skip) catch mistake {
    fail calls.invalid(mistake.advice, field: "skip")
  }

  skip = SkipRanges.of(ranges) else fail calls.invalid("Use at most 1,000 ranges.", field: "skip")
  ticked = in_week_order(@weekdays)
  Cut {
    utc_offset: @utc_offset,
    first_day: @first_day,
    last_day: @last_day,
    weekdays: if ticked == in_week_order(saved.weekdays) { saved.weekdays } else { ticked },
    start: @start,
    end: @end,
    skip,
    every: @every,
    reach: @reach,
    full_windows: @full_windows,
  }
}
