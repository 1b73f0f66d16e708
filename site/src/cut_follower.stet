// Brings a cut that was saved elsewhere into the form, without wiping what's being typed.
import editing { Draft }
import time { Date }
import ../../share/cut { Cut }
import ./cut_fields { Fields, in_week_order }
import ./skip_text

// The inputs for dates and times. While someone is in one, it shows a new value only if it's
// replaced. So each takes its `name` from here, and its `key` from the Follower.
pub type Picker = first_day | last_day | start | end

pub type Follower { last_saved: Cut, replacement_counts: Map<Picker, Int> = Map() }

pub fn Follower.new(saved: Cut) -> Follower { Follower { last_saved: saved } }

// This changes whenever the picker has to be replaced.
pub fn Follower.key_of(self, picker: Picker) -> Int { @replacement_counts.get(picker) else 0 }

// Call this with each new saved cut.
pub fn Follower.follow(edit self, edit draft: Draft<Fields>, saved: Cut) {
  before = Picker.all.map(picker => picker.text_in(draft))
  follow_fields(edit draft, @last_saved, saved)
  @last_saved = saved

  for i, picker in Picker.all {
    if picker.text_in(draft) != before[i] { @replace_if_focused(picker) }
  }
}

fn Picker.text_in(self, draft: Draft<Fields>) -> Text {
  match self {
    :first_day => draft.first_day.text()
    :last_day => draft.last_day.text()
    :start => draft.start.text()
    :end => draft.end.text()
  }
}

fn Follower.replace_if_focused(edit self, picker: Picker) {
  input = "[name={picker.name}]"
  if Window.find("{input}:focus", "name").is_empty() { return }
  @replacement_counts.increment(picker)
  Window.focus_match(input, 0)
}

fn follow_fields(edit draft: Draft<Fields>, was: Cut, now: Cut) {
  follow(draft.utc_offset.value(), was.utc_offset, now.utc_offset, it => draft.utc_offset.set(it))
  follow(typed_day(draft.first_day), was.first_day, now.first_day, it => draft.first_day.set(it))
  follow(typed_day(draft.last_day), was.last_day, now.last_day, it => draft.last_day.set(it))
  follow(draft.start.value(), was.start, now.start, it => draft.start.set(it))
  follow(draft.end.value(), was.end, now.end, it => draft.end.set(it))
  follow(draft.every.value(), was.every, now.every, it => draft.every.set(it))
  follow(draft.reach.value(), was.reach, now.reach, it => draft.reach.set(it))

  is_ticked = draft.full_windows.value()
  follow(is_ticked, was.full_windows, now.full_windows, it => draft.full_windows.set(it))

  ticked_days = draft.weekdays.value().map(days => in_week_order(days))
  (old_days, new_days) = (in_week_order(was.weekdays), in_week_order(now.weekdays))
  follow(ticked_days, old_days, new_days, it => draft.weekdays.set(copy it))

  ranges = some(skip_text.parse(draft.skip.text())) catch _ { none }
  follow(ranges, was.skip, now.skip, it => draft.skip.set(skip_text.format(it)))
}

// Shows a field's new saved value, if the field still has the one from before. `typed` is the value
// that it has, or none if that can't be read.
fn follow<T: Equal>(typed: T?, was: T, now: T, show: fn(T)) {
  if typed is some(value) and value == was and now != was { show(now) }
}

// A blank day can be read, and means that there's no bound.
fn typed_day(day: Draft<Date?>) -> Date?? {
  if day.is_on() { day.value().map(date => some(date)) } else { some(none) }
}
