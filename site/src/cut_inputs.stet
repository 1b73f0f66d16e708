// The inputs of the cut's form. Each follows its own saved value, unless something else is typed in
// it.
import editing { Draft }
import time { Date }
import ../../share/cut { ClockTime, Cut, Every, Reach, SkipRange, UtcOffset, Weekday, Weekdays }
import ./cut_fields { Fields, in_week_order }
import ./skip_text

// Each input is named for its field of the cut, so that a refusal is shown beside it.
pub view CutInputs(edit draft: Draft<Fields>, saved: Cut) {
  <DayInput label="First day" name="first_day" day={edit @draft.first_day} saved={saved.first_day}/>
  <DayInput label="Last day" name="last_day" day={edit @draft.last_day} saved={saved.last_day}/>
  <UtcOffsetInput offset={edit @draft.utc_offset} saved={saved.utc_offset}/>
  <WeekdayBoxes days={edit @draft.weekdays} saved={in_week_order(saved.weekdays)}/>
  <TimeInput label="Start time" name="start" clock={edit @draft.start} saved={saved.start}/>
  <TimeInput label="End time" name="end" clock={edit @draft.end} saved={saved.end}/>
  <p class="quiet">"Dates and times are local. Equal times mean all day."</p>
  <EveryInput minutes={edit @draft.every} saved={saved.every}/>
  <ReachInput reach={edit @draft.reach} saved={saved.reach}/>
  <p class="quiet">"Every 0 keeps all frames. A median reaches this far on each side."</p>
  <FullWindowsBox is_ticked={edit @draft.full_windows} saved={saved.full_windows}/>
  <SkipInput text={edit @draft.skip} saved={saved.skip}/>
}

// Calls `on.follow` when `saved` changes, if the input still has the value from before. `typed`
// gives the value that it has, or none if that can't be read.
helper follower<T: Equal + Copy + Owned>(saved: T, typed: fn() -> T?, on.follow) {
  var was = saved

  task follow {
    restart on saved

    if saved != @was and typed() == some(@was) { on.follow() }
    @was = saved
  }
}

// A follower for a date or a time. While someone is in one of those, the browser shows a new value
// only if the input is replaced. So give the input this `key`, which changes to replace it.
helper picker_follower<T: Equal + Copy + Owned>(name: Str, saved: T, typed: fn() -> T?, on.follow) {
  pub var key = 0
  live _follower = follower(saved, typed, on.follow: follow())

  fn follow() {
    on.follow()
    if Window.find("[name={name}]:focus", "name").is_empty() { return }
    @key += 1
    Window.focus_match("[name={name}]", 0)
  }
}

view DayInput(label: Str, name: HtmlName, edit day: Draft<Date?>, saved: Date?) {
  // A blank day can be read, and means that there's no bound.
  live typed: Date?? = if @day.is_on() { @day.value().map(date => some(date)) } else { some(none) }
  live picker = picker_follower(name, saved, () => @typed, on.follow: @day.set(saved))

  <div>
    <label>{label} <input name={name} type="date" value={edit @day} key={@picker.key}/></label>
  </div>
}

view TimeInput(label: Str, name: HtmlName, edit clock: Draft<ClockTime>, saved: ClockTime) {
  live picker = picker_follower(name, saved, () => @clock.value(), on.follow: @clock.set(saved))

  <div>
    <label>{label} <input name={name} type="time" value={edit @clock} key={@picker.key}/></label>
  </div>
}

// `saved` is in the week's order.
view WeekdayBoxes(edit days: Draft<Weekdays>, saved: Weekdays) {
  live ticked = @days.value().map(days => in_week_order(days))
  live _follower = follower(saved, () => @ticked, on.follow: @days.set(saved))

  <fieldset class="wide" name="weekdays">
    <legend>"Weekdays"</legend>
    for day in Weekday.all {
      <label>
        <input name="weekdays" type="checkbox" value={day.name} checked={edit @days}/>
        {day.name}
      </label>
    }
  </fieldset>
}

view UtcOffsetInput(edit offset: Draft<UtcOffset>, saved: UtcOffset) {
  live _follower = follower(saved, () => @offset.value(), on.follow: @offset.set(saved))

  <div><label>"UTC offset (minutes)" <input name="utc_offset" value={edit @offset}/></label></div>
}

view EveryInput(edit minutes: Draft<Every>, saved: Every) {
  live _follower = follower(saved, () => @minutes.value(), on.follow: @minutes.set(saved))

  <div>
    <label>"Every (minutes)" <input name="every" inputmode="numeric" value={edit @minutes}/></label>
  </div>
}

view ReachInput(edit reach: Draft<Reach>, saved: Reach) {
  live _follower = follower(saved, () => @reach.value(), on.follow: @reach.set(saved))

  <div>
    <label>"Reach (frames)" <input name="reach" inputmode="numeric" value={edit @reach}/></label>
  </div>
}

view FullWindowsBox(edit is_ticked: Draft<Bool>, saved: Bool) {
  live _follower = follower(saved, () => @is_ticked.value(), on.follow: @is_ticked.set(saved))

  <div class="wide">
    <label>
      <input name="full_windows" type="checkbox" checked={edit @is_ticked}/>
      "Full windows"
    </label>
  </div>
}

view SkipInput(edit text: Draft<Text>, saved: List<SkipRange>) {
  live ranges: List<SkipRange>? = some(skip_text.parse(@text.text())) catch _ { none }
  live _follower = follower(saved, () => @ranges, on.follow: @text.set(skip_text.format(saved)))

  <div class="wide">
    <label>
      "Skip frames"
      <textarea name="skip" placeholder="7, 120-180" value={edit @text}></textarea>
    </label>
  </div>
}
