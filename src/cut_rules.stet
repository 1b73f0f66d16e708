// What a cut says of one frame: whether it passes, and which slot it's in.
import ../share/cut { Cut, minutes_per_day, SkipRange, Weekday }

// Counts from the local midnight that began 1970. This isn't a `time.Date`, since an offset can
// take a frame past the year 9999.
fn local_minute(cut: Cut, captured_at: Moment) -> Int {
  captured_at.ms().floor_div(60_000) + cut.utc_offset
}

// The local minute at which a frame's slot begins, or none if the cut has no slots.
pub fn slot_of(cut: Cut, captured_at: Moment) -> Int? {
  if cut.every == 0 { return none }
  local = local_minute(cut, captured_at)
  local - local.floor_mod(minutes_per_day) % cut.every
}

// Tells which frames pass a cut, without searching the whole of its lists for each one. Ask about
// them in the order of their numbers.
pub type Sieve {
  cut: Cut,
  weekdays: List<Weekday>,  // without the cut's repeats
  ahead: List<SkipRange>,   // the ranges that may still matter, with the one that begins first last
}

pub fn Sieve.new(cut: Cut) -> Sieve {
  Sieve {
    cut,
    weekdays: Weekday.all.filter(day => cut.weekdays.has(day)),
    ahead: cut.skip.sorted_by(range => -range.first),
  }
}

pub fn Sieve.passes(edit self, sequence: Int, captured_at: Moment) -> Bool {
  while @ahead.last() is some(range) and range.last < sequence { _ = @ahead.pop() }
  if @ahead.last() is some(range) and range.first <= sequence { return false }

  local = local_minute(@cut, captured_at)
  (day, minute) = (local.floor_div(minutes_per_day), local.floor_mod(minutes_per_day))
  if @cut.first_day is some(first) and day < first.day_number() { return false }
  if @cut.last_day is some(last) and day > last.day_number() { return false }

  weekday = (day + Int(Weekday.thu)).floor_mod(7)  // 1970 began on a Thursday.
  if not @weekdays.any(chosen => Int(chosen) == weekday) { return false }

  (start, end) = (@cut.start.minute, @cut.end.minute)
  if start < end { start <= minute < end } else { minute >= start or minute < end }
}
