// What a cut says of one frame: whether its local time fits, its slot, and whether it's skipped.
import ../share/cut { Cut, minutes_per_day, SkipRange, Weekday }

// Counts from the local midnight that began 1970. This isn't a `time.Date`, since an offset can
// take a frame past the year 9999.
fn local_minute(cut: Cut, captured_at: Moment) -> Int {
  captured_at.ms().floor_div(60_000) + cut.utc_offset
}

// Whether a frame's own local date, weekday and time fit the cut.
pub fn fits(cut: Cut, captured_at: Moment) -> Bool {
  local = local_minute(cut, captured_at)
  (day, minute) = (local.floor_div(minutes_per_day), local.floor_mod(minutes_per_day))
  if cut.first_day is some(first) and day < first.day_number() { return false }
  if cut.last_day is some(last) and day > last.day_number() { return false }

  weekday = (day + Int(Weekday.thu)).floor_mod(7)  // 1970 began on a Thursday.
  if not cut.weekdays.any(chosen => Int(chosen) == weekday) { return false }

  (start, end) = (cut.start.minute, cut.end.minute)
  if start < end { start <= minute < end } else { minute >= start or minute < end }
}

// The local minute at which a frame's slot begins, or none if the cut has no slots.
pub fn slot_of(cut: Cut, captured_at: Moment) -> Int? {
  if cut.every == 0 { return none }
  local = local_minute(cut, captured_at)
  local - local.floor_mod(minutes_per_day) % cut.every
}

// Tells which of some rising numbers are skipped, without searching all the ranges for each.
pub type Skips { ahead: List<SkipRange> }  // The one that begins first is last.

pub fn Skips.new(ranges: [SkipRange]) -> Skips {
  Skips { ahead: ranges.sorted_by(range => -range.first) }
}

// This forgets ranges that end before `sequence`, so don't ask about a lower number afterward.
pub fn Skips.advance_to(edit self, sequence: Int) -> Bool {
  while @ahead.last() is some(range) and range.last < sequence { _ = @ahead.pop() }
  @ahead.last() is some(range) and range.first <= sequence
}
