// The form that changes a project's cut.
import calls
import editing { Draft }
import time { Date }
import ../../share/cut { ClockTime, Cut, Every, Reach, SkipRanges, UtcOffset, Weekday, Weekdays }
import ./backend { Backend }
import ./skip_text

// A Cut, but with its ranges as they were typed.
data Fields {
  utc_offset: UtcOffset,
  first_day: Date?,
  last_day: Date?,
  weekdays: Weekdays,
  start: ClockTime,
  end: ClockTime,
  skip: Text,
  every: Every,
  reach: Reach,
  full_windows: Bool,
}

// The boxes' value is a set of days, so this also drops repeats.
fn in_week_order(days: [Weekday]) -> List<Weekday> { Weekday.all.filter(day => days.has(day)) }

fn Fields.of(cut: Cut) -> Fields {
  Fields {
    utc_offset: cut.utc_offset,
    first_day: cut.first_day,
    last_day: cut.last_day,
    weekdays: in_week_order(cut.weekdays),
    start: cut.start,
    end: cut.end,
    skip: skip_text.format(cut.skip),
    every: cut.every,
    reach: cut.reach,
    full_windows: cut.full_windows,
  }
}

// The boxes can't show the order of `saved`'s weekdays, so the same days are saved as they were.
fn Fields.to_cut(self, saved: Cut) -> Cut {
  ranges = skip_text.parse(@skip) catch mistake {
    fail calls.invalid(mistake.advice, field: "skip")
  }

  skip = SkipRanges.of(ranges) else fail calls.invalid("Use at most 1,000 ranges.", field: "skip")
  ticked = in_week_order(@weekdays)
  Cut {
    utc_offset: @utc_offset,
    first_day: @first_day,
    last_day: @last_day,
    weekdays: if ticked == in_week_order(saved.weekdays) { saved.weekdays } else { ticked },
    start: @start,
    end: @end,
    skip,
    every: @every,
    reach: @reach,
    full_windows: @full_windows,
  }
}

// Whether a field follows its saved value from `was` to `now`. `typed` is the value that it has, or
// none if that can't be read.
fn follows<T: Equal>(typed: T?, was: T, now: T) -> Bool {
  typed is some(value) and value == was and now != was
}

// A blank day can be read, and means that there's no bound.
fn typed_day(day: Draft<Date?>) -> Date?? {
  if day.is_on() { day.value().map(date => some(date)) } else { some(none) }
}

pub view CutForm(project: Str, saved: Cut, on.saved: Cut) {
  var draft = Draft.of(Fields.of(saved))
  var last_followed = saved
  var keys = Map<Text, Int>()  // by a field's name
  var is_just_saved = false

  task follow_saved {
    restart on saved

    follow(@last_followed, saved)
    @last_followed = saved
  }

  fn follow(was: Cut, now: Cut) {
    shown = Fields.of(now)
    if follows(@draft.utc_offset.value(), was.utc_offset, now.utc_offset) {
      @draft.utc_offset.set(shown.utc_offset)
    }

    if follows(typed_day(@draft.first_day), was.first_day, now.first_day) {
      @draft.first_day.set(shown.first_day)
      renew("first_day")
    }

    if follows(typed_day(@draft.last_day), was.last_day, now.last_day) {
      @draft.last_day.set(shown.last_day)
      renew("last_day")
    }

    ticked = @draft.weekdays.value().map(days => in_week_order(days))
    if follows(ticked, in_week_order(was.weekdays), shown.weekdays) {
      @draft.weekdays.set(shown.weekdays)
    }

    if follows(@draft.start.value(), was.start, now.start) {
      @draft.start.set(shown.start)
      renew("start")
    }

    if follows(@draft.end.value(), was.end, now.end) {
      @draft.end.set(shown.end)
      renew("end")
    }

    ranges = some(skip_text.parse(@draft.skip.text())) catch _ { none }
    if follows(ranges, was.skip, now.skip) { @draft.skip.set(shown.skip) }

    if follows(@draft.every.value(), was.every, now.every) { @draft.every.set(shown.every) }
    if follows(@draft.reach.value(), was.reach, now.reach) { @draft.reach.set(shown.reach) }
    if follows(@draft.full_windows.value(), was.full_windows, now.full_windows) {
      @draft.full_windows.set(shown.full_windows)
    }
  }

  // While someone is in a date or a time, it shows a new value only if its key changes.
  fn renew(name: Str) {
    if Window.find("[name={name}]:focus", "name").is_empty() { return }
    @keys.increment(name)
    Window.focus_match("[name={name}]", 0)
  }

  // Taking the form has it check each field. It's the draft that's saved, since that also has what
  // a field can't show, such as a date in the year 0.
  fn save(_checked: Fields) {
    fields = @draft.value() else panic("the form lets only fields that fit through")
    cut = await Backend.save_cut(project, fields.to_cut(saved)) catch error {
      fail backend.beside_field(error)
    }

    @draft.set(Fields.of(cut))
    @last_followed = cut
    on.saved(cut)
    @is_just_saved = true
  }

  // allow(unchecked-edit): the API replaces a cut whole, and has no way to refuse a stale save.
  <form
    class="cut"
    on.input={@is_just_saved = false}
    on.submit={
      @is_just_saved = false
      await save(form)
    }
  >
    <div>
      <label>
        "First day"
        <input
          name="first_day"
          type="date"
          value={edit @draft.first_day}
          key={@keys.get("first_day") else 0}
        />
      </label>
    </div>
    <div>
      <label>
        "Last day"
        <input
          name="last_day"
          type="date"
          value={edit @draft.last_day}
          key={@keys.get("last_day") else 0}
        />
      </label>
    </div>
    <div>
      <label>
        "UTC offset (minutes)" <input name="utc_offset" value={edit @draft.utc_offset}/>
      </label>
    </div>
    <fieldset class="wide" name="weekdays">
      <legend>"Weekdays"</legend>
      for day in Weekday.all {
        <label>
          <input name="weekdays" type="checkbox" value={day.name} checked={edit @draft.weekdays}/>
          {day.name}
        </label>
      }
    </fieldset>
    <div>
      <label>
        "Start time"
        <input name="start" type="time" value={edit @draft.start} key={@keys.get("start") else 0}/>
      </label>
    </div>
    <div>
      <label>
        "End time"
        <input name="end" type="time" value={edit @draft.end} key={@keys.get("end") else 0}/>
      </label>
    </div>
    <p class="quiet">"Dates and times are local. Equal times mean all day."</p>
    <div>
      <label>
        "Every (minutes)" <input name="every" inputmode="numeric" value={edit @draft.every}/>
      </label>
    </div>
    <div>
      <label>
        "Reach (frames)" <input name="reach" inputmode="numeric" value={edit @draft.reach}/>
      </label>
    </div>
    <p class="quiet">"Every 0 keeps all frames. A median reaches this far on each side."</p>
    <div class="wide">
      <label>
        <input name="full_windows" type="checkbox" checked={edit @draft.full_windows}/>
        "Full windows"
      </label>
    </div>
    <div class="wide">
      <label>
        "Skip frames"
        <textarea name="skip" placeholder="7, 120-180" value={edit @draft.skip}></textarea>
      </label>
    </div>
    <button>"Save the cut"</button>
    <p role="status">
      if @is_just_saved { "Saved." }
    </p>
  </form>
}
