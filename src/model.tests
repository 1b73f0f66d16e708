// Runs generated uploads, cuts and power failures against the real server, and after each one
// compares all that it shows with a plain list of the frames that it should have. The answers here
// are worked out from SPEC.md and README.md alone, in stops, and with none of the server's code.
import json
import time { Date }
import server/scenarios { power_loss, start }
import server/store
import ../share/api { Span }
import ../share/cut { ClockTime, Cut, Every, MinuteOfDay, SkipRange, UtcOffset, Weekday }
import ./exposure
import ./frame_format
import ./helpers { create_project, get, put_cut, send_frame, with_server }
import ./render_pages
import ./state { fake_frame, Frames, StoredFrame }

with scenarios

// One name begins with the other, so their rows are next to each other in the store.
table Site | project: Str {
  first    | "tower"
  second   | "tower-2"
}

table Light | stops: F64 | bits: u16 {
  night     | -3.0       | 0xc200
  dusk      | 0.0        | 0x0000
  cloud     | 1.25       | 0x3d00
  sun       | 9.5        | 0x48c0
}

// With so few numbers, uploads often repeat one, join two runs or fill a whole window. A capture
// time has nothing to do with its frame's number, as after a camera's clock is reset.
type Number = Int where 0 <= it <= 11
data Shot { site: Site, sequence: Number, capture_step: u8, light: Light }

// Any cut whose dates and ranges are near the shots' own.
type Day = Int where -1 <= it <= 4
type ShortReach = Int where 0 <= it <= 6

data DrawnCut {
  utc_offset: UtcOffset,
  first_day: Day?,
  more_days: u8?,
  days_off: List<Weekday>,
  hours: (MinuteOfDay, MinuteOfDay)?,
  skip: (Number, Number, Number, Number)?,
  every: Every?,
  reach: ShortReach,
  full_windows: Bool,
}

type Step = upload(Shot) | upload_without_pixels(Shot) | save_cut(Site, DrawnCut) | lose_power
type Steps = List<Step> where it.size <= 24

// The shots are spread over the first days of 1970, and half of them are just before a minute ends.
fn Shot.captured_at(self) -> Moment {
  Moment.from_ms(Int(@capture_step) * 20 * 60_000 - Int(@capture_step % 2))
}

fn Shot.bytes(self, pixels: Str = "pixels") -> List<u8> {
  frame_format.encode(u32(@sequence), u64(@captured_at().ms()), @light.bits, pixels)
}

fn DrawnCut.cut(self) -> Cut {
  (start, end) = @hours else (0, 0)
  var weekdays = Weekday.all.filter(day => not @days_off.first_items(2).has(day))
  var skip = List<SkipRange>()
  if @skip is some((a, b, c, d)) {
    skip = [SkipRange { first: a, last: a + b / 3 }, SkipRange { first: c, last: c + d / 3 }]
  }

  Cut {
    utc_offset: @utc_offset,
    first_day: @first_day.map(day => Date.from_day_number(day)),
    last_day: @more_days.map(more => Date.from_day_number((@first_day else 0) + Int(more % 4))),
    weekdays,
    start: ClockTime { minute: start },
    end: ClockTime { minute: end },
    skip,
    every: @every else 0,
    reach: @reach,
    full_windows: @full_windows,
  }
}

// Cuts one project's frames into unbroken runs, in order.
fn runs_of(shots: [Shot]) -> List<List<Shot>> {
  var runs = List<List<Shot>>()
  for shot in shots.sorted_by(it => it.sequence) {
    if not shots.any(other => other.sequence == shot.sequence - 1) { runs.push([]) }
    runs[runs.size - 1].push(shot)
  }

  runs
}

fn span_of(shots: [Shot]) -> Span {
  Span { first: shots[0].sequence, last: shots[shots.size - 1].sequence }
}

fn plain_report(shots: [Shot]) -> api.GapReport {
  spans = runs_of(shots).map(run => span_of(run))
  var gaps = List<Span>()
  for i in 1..spans.size {
    gaps.push(Span { first: spans[i - 1].last + 1, last: spans[i].first - 1 })
  }

  received = if shots.is_empty() { none } else { some(span_of(shots.sorted_by(it => it.sequence))) }
  missing_count = received.map(span => span.last - span.first + 1 - shots.size) else 0
  api.GapReport { frame_count: shots.size, missing_count, received, gaps }
}

fn plain_median(shots: [Shot]) -> F64 {
  stops = shots.map(it => it.light.stops).sorted_by(it => it)
  (stops[(stops.size - 1) / 2] + stops[stops.size / 2]) / 2.0
}

fn plain_table(shots: [Shot]) -> List<api.Entry> {
  var entries = List<api.Entry>()
  for run in runs_of(shots) {
    for at, shot in run {
      near = run[max(at - 3, 0)..min(at + 4, run.size)]
      median = plain_median(near)
      entries.push(api.Entry {
        sequence: shot.sequence,
        captured_at: shot.captured_at(),
        exposure: shot.light.stops,
        window: span_of(near),
        median,
        correction: median - shot.light.stops,
      })
    }
  }

  entries
}

// The local date, and the minute of that day.
fn local_time(shot: Shot, cut: Cut) -> (Date, Int) {
  local = shot.captured_at() + 1m * cut.utc_offset
  clock = time.time_of_day(local)
  (time.date(local), clock.hour * 60 + clock.minute)
}

fn passes(shot: Shot, cut: Cut) -> Bool {
  (date, minute) = local_time(shot, cut)

  // Turn a clock's hand from the start until it reaches the end.
  var hand: Int = cut.start.minute
  while hand != minute {
    hand = (hand + 1) % 1_440
    if hand == cut.end.minute { return false }
  }

  (cut.first_day else date) <= date <= (cut.last_day else date)
    and cut.weekdays.has(Weekday.all[date.weekday() - 1])
    and not cut.skip.any(range => range.first <= shot.sequence <= range.last)
}

fn shares_slot(a: Shot, b: Shot, cut: Cut) -> Bool {
  ((a_date, a_minute), (b_date, b_minute)) = (local_time(a, cut), local_time(b, cut))
  cut.every > 0 and a_date == b_date and a_minute / cut.every == b_minute / cut.every
}

// A full window takes the nearest frame that's left, one at a time, until it has enough.
fn plain_window(run: [Shot], at: Int, cut: Cut) -> List<Shot> {
  var first = max(at - cut.reach, 0), end = min(at + cut.reach + 1, run.size)
  while cut.full_windows and end - first < min(2 * cut.reach + 1, run.size) {
    if first > 0 { first -= 1 } else { end += 1 }
  }

  copy run[first..end]
}

fn plain_list(shots: [Shot], cut: Cut) -> List<api.RenderEntry> {
  passing = shots.sorted_by(it => it.sequence).filter(shot => passes(shot, cut))
  var listed = List<Shot>()
  for i, shot in passing {
    if i == 0 or not shares_slot(passing[i - 1], shot, cut) { listed.push(shot) }
  }

  var entries = List<api.RenderEntry>()
  for whole_run in runs_of(shots) {
    run = whole_run.filter(shot => listed.has(shot))
    for at, shot in run {
      near = plain_window(run, at, cut)
      entries.push(api.RenderEntry {
        position: entries.size + 1,
        sequence: shot.sequence,
        captured_at: shot.captured_at(),
        exposure: shot.light.stops,
        window: span_of(near),
        median: plain_median(near),
        correction: plain_median(near) - shot.light.stops,
      })
    }
  }

  entries
}

fn play(steps: [Step]) {
  with_server(() => {
    for site in Site.all { expect create_project(site.project).status() == 201 }
    var kept = List<Shot>(), cuts = Map<Site, Cut>()
    for step in steps {
      match step {
        :upload(shot) => {
          is_repeat = kept.any(other => other.site == shot.site and other.sequence == shot.sequence)
          status = send_frame(shot.site.project, shot.bytes()).status()
          expect status == if is_repeat { 409 } else { 201 }
          if not is_repeat { kept.push(shot) }
        }
        :upload_without_pixels(shot) => {
          expect send_frame(shot.site.project, shot.bytes("")).status() == 400
        }
        :save_cut(site, drawn) => {
          expect put_cut(site.project, json.encode(drawn.cut())).status() == 200
          cuts[site] = drawn.cut()
        }
        :lose_power => {
          power_loss()
          start([])
        }
      }

      for site in Site.all {
        shots = kept.filter(shot => shot.site == site)
        expect json.decode<api.GapReport>(get("{site.project}/gaps").body) == plain_report(shots)
        expect json.decode<api.TablePage>(get("{site.project}/deflicker").body).entries
          == plain_table(shots)

        cut = cuts.get(site) else Cut {}
        entries = plain_list(shots, cut)
        expect json.decode<Cut>(get("{site.project}/cut").body) == cut
        expect json.decode<api.RenderPage>(get("{site.project}/render").body)
          == api.RenderPage { count: entries.size, entries, next: none }
      }
    }

    for shot in kept {
      expect get("{shot.site.project}/frames/{shot.sequence}").bytes() == shot.bytes()
    }
  })
}

test "the server agrees with a plain list of frames" (steps: Steps) { play(steps) }

test "it also agrees as a long run fills in out of order, with capture times that tie and fall" {
  play([11, 0, 5, 6, 2, 9, 4, 1, 10, 7, 3, 8].map(sequence => Step.upload(Shot {
    site: :first,
    sequence,
    capture_step: u8(200 - sequence / 2),
    light: Light.all[sequence * 3 % 4],
  })))
}

// The server's shoots above are short, so this tries full ones without it. Each capture time is
// usually a little after the last, so that frames often share a slot.
test "every page of a cut agrees with the plain list" (drawn: DrawnCut, luck: [(u8, Light); 12]) {
  var frames: Frames = store.Table(), shots = List<Shot>(), capture_step: u8 = 0
  for sequence, (roll, light) in luck {
    capture_step = if roll % 5 == 4 { roll } else { capture_step +% roll % 4 }
    if roll % 11 == 10 { continue }

    shot = Shot { site: :first, sequence, capture_step, light }
    stored = fake_frame(exposure.from_half(light.bits) else panic("it's finite"))
    frames.put(("tower", sequence), StoredFrame { ..stored, captured_at: shot.captured_at() })
    shots.push(shot)
  }

  whole = plain_list(shots, drawn.cut())
  for from in 1..=whole.size + 1 {
    for limit in [1, 2, 12] {
      entries = whole[from - 1..].first_items(limit)
      next = whole.get(from - 1 + limit)?.position
      expect render_pages.page(frames, "tower", drawn.cut(), from, limit)
        == api.RenderPage { count: whole.size, entries, next }
    }
  }
}
