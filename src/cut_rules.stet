// What a cut says of one frame: whether it passes, and which slot it's in.
import ../share/cut { Cut, minutes_per_day, SkipRange, Weekday }

// These follow README.md's words, in milliseconds. Day 0 is 1 January 1970.
spec fn local_ms(cut: Cut, at: Moment) -> Int { at.ms() + cut.utc_offset * 60_000 }
spec fn local_day(cut: Cut, at: Moment) -> Int { local_ms(cut, at).floor_div(86_400_000) }
spec fn ms_of_day(cut: Cut, at: Moment) -> Int { local_ms(cut, at).floor_mod(86_400_000) }

spec fn date_fits(cut: Cut, day: Int) -> Bool {
  (if cut.first_day is some(first) { first.day_number() <= day })
    and if cut.last_day is some(last) { day <= last.day_number() }
}

// Day 4 was a Monday.
spec fn weekday_fits(weekdays: [Weekday], day: Int) -> Bool {
  any chosen in weekdays { Int(chosen) == (day - 4).floor_mod(7) }
}

spec fn time_fits(cut: Cut, ms: Int) -> Bool {
  (start, end) = (cut.start.minute * 60_000, cut.end.minute * 60_000)
  if end > start { start <= ms < end } else { not (end <= ms < start) }
}

spec fn is_skipped(ranges: [SkipRange], sequence: Int) -> Bool {
  any range in ranges { range.first <= sequence <= range.last }
}

pub spec fn lets_pass(cut: Cut, sequence: Int, at: Moment) -> Bool {
  date_fits(cut, local_day(cut, at))
    and weekday_fits(cut.weekdays, local_day(cut, at))
    and time_fits(cut, ms_of_day(cut, at))
    and not is_skipped(cut.skip, sequence)
}

pub spec fn in_same_slot(cut: Cut, a: Moment, b: Moment) -> Bool {
  cut.every > 0
    and local_day(cut, a) == local_day(cut, b)
    and ms_of_day(cut, a) / 60_000 / cut.every == ms_of_day(cut, b) / 60_000 / cut.every
}

// The local day, and the minute of that day. The day isn't a `time.Date`, since an offset can take
// a frame past the year 9999.
fn local_time(cut: Cut, captured_at: Moment) -> (Int, Int) {
  claim result.0 == local_day(cut, captured_at)
  claim result.1 == ms_of_day(cut, captured_at) / 60_000

  minutes = captured_at.ms().floor_div(60_000) + cut.utc_offset
  (minutes.floor_div(minutes_per_day), minutes.floor_mod(minutes_per_day))
}

// `number` counts from that day's midnight.
pub data Slot { day: Int, number: Int }

// Returns none if the cut has no slots.
pub fn slot_of(cut: Cut, captured_at: Moment) -> Slot? {
  if cut.every == 0 { return none }
  (day, minute) = local_time(cut, captured_at)
  Slot { day, number: minute / cut.every }
}

// Tells which frames pass a cut, without searching the whole of its lists for each one. Ask about
// them in the order of their numbers.
pub type Sieve {
  cut: Cut,
  weekdays: List<Weekday>,  // without the cut's repeats
  ahead: List<SkipRange>,   // the ranges that may still matter, with the one that begins first last
}

// Whether it can answer for this cut, about any number from `lowest` up.
pub spec fn Sieve.is_ready(self, cut: Cut, lowest: Int) -> Bool {
  identical(@cut, cut)
    and (every day: Weekday { @weekdays.has(day) == cut.weekdays.has(day) })
    and (every j in 0..@ahead.size {
      every i in 0..j { @ahead[i].first >= @ahead[j].first }
    })
    and (every range in @ahead { cut.skip.has(range) })
    and every range in cut.skip { range.last < lowest or @ahead.has(range) }
}

pub fn Sieve.new(cut: Cut) -> Sieve {
  claim result.is_ready(cut, 0)

  Sieve {
    cut,
    weekdays: Weekday.all.filter(day => cut.weekdays.has(day)),
    ahead: cut.skip.sorted_by(range => -range.first),
  }
}

pub fn Sieve.passes(edit self, sequence: Int, captured_at: Moment) -> Bool {
  proved require @is_ready(@cut, sequence)
  claim @is_ready(old @cut, sequence)
  claim result == lets_pass(@cut, sequence, captured_at)

  while @ahead.last() is some(range) and range.last < sequence { _ = @ahead.pop() }

  if @ahead.last() is some(range) and range.first <= sequence { return false }

  (day, minute) = local_time(@cut, captured_at)
  if @cut.first_day is some(first) and day < first.day_number() { return false }
  if @cut.last_day is some(last) and day > last.day_number() { return false }

  weekday = (day + Int(Weekday.thu)).floor_mod(7)  // 1970 began on a Thursday.
  if not @weekdays.any(chosen => Int(chosen) == weekday) { return false }

  (start, end) = (@cut.start.minute, @cut.end.minute)
  if start < end { start <= minute < end } else { minute >= start or minute < end }
}
