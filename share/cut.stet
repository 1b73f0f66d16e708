// A project's cut, which chooses the frames to render. It's saved as it's sent, so a change to
// these types is a change to the stored data too.
import json { Json }
import time { Date }

pub const minutes_per_day = 1_440

pub type UtcOffset = Int where -720 <= it <= 840, "must be from -720 to 840 minutes"
pub type Every = Int where 0 <= it <= minutes_per_day, "must be from 0 to 1,440 minutes"
pub type Reach = Int where 0 <= it <= 100, "must be from 0 to 100 frames"

pub type Weekday = mon | tue | wed | thu | fri | sat | sun
pub type Weekdays = List<Weekday> where not it.is_empty(), "must have at least one day"

pub type MinuteOfDay = Int where 0 <= it < minutes_per_day

// A local time. Unlike a `time.TimeOfDay`, it's written only as HH:MM.
pub data ClockTime { minute: MinuteOfDay }

pub ClockTime is Shown {
  fn text(self) -> Text { "{(@minute / 60).zero_pad(2)}:{(@minute % 60).zero_pad(2)}" }
}

pub ClockTime is FromText {
  misfit = "must be a time from 00:00 to 23:59"

  fn read(text: Str) -> ClockTime? {
    if text.size != "HH:MM".size { return none }
    parsed = try time.TimeOfDay.parse(text)
    ClockTime { minute: parsed.hour * 60 + parsed.minute }
  }
}

pub type SkippedNumber = Int where 0 <= it <= 0xffff_ffff

// The sequence numbers from `first` to `last`, including both.
pub data SkipRange { first: SkippedNumber, last: SkippedNumber }
  where first <= last, "can't end before it begins"

pub type SkipRanges = List<SkipRange> where it.size <= 1_000, "can have at most 1,000 ranges"

// README.md explains each field. The defaults list every frame.
pub data Cut {
  utc_offset: UtcOffset = 0,
  first_day: Date? = none,
  last_day: Date? = none,
  weekdays: Weekdays = Weekday.all,
  start: ClockTime = ClockTime { minute: 0 },
  end: ClockTime = ClockTime { minute: 0 },
  skip: SkipRanges = [],
  every: Every = 0,
  reach: Reach = 3,
  full_windows: Bool = false,
}

pub Cut is Json { writes_null = true }
