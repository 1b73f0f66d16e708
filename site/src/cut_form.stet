// The form that changes a project's cut.
import calls { CallError }
import json
import time { Date }
import ../../share/api
import ../../share/cut { ClockTime, Cut, Every, Reach, SkipRanges, UtcOffset, Weekday, Weekdays }
import ./backend { Backend }
import ./skip_text

// A Cut, but with its ranges as they were typed.
data Fields {
  utc_offset: UtcOffset,
  first_day: Date?,
  last_day: Date?,
  weekdays: Weekdays,
  start: ClockTime,
  end: ClockTime,
  skip: Text,
  every: Every,
  reach: Reach,
  full_windows: Bool,
}

fn Fields.to_cut(self) -> Cut {
  ranges = skip_text.parse(@skip)
    else fail calls.invalid("Write numbers or rising ranges, as in 7, 120-180.", field: "skip")
  skip = SkipRanges.of(ranges) else fail calls.invalid("Use at most 1,000 ranges.", field: "skip")
  Cut {
    utc_offset: @utc_offset,
    first_day: @first_day,
    last_day: @last_day,
    weekdays: @weekdays,
    start: @start,
    end: @end,
    skip,
    every: @every,
    reach: @reach,
    full_windows: @full_windows,
  }
}

// Puts the server's refusal beside the field that it names, whose name begins its message.
fn explained(error: CallError) -> CallError {
  refusal = json.try_decode<api.Refusal>(error.reply else "") else return copy error
  field = refusal.field else return copy error
  calls.invalid(refusal.message.trim_prefix("{field}: "), field)
}

// Each field follows `saved` until someone changes that field, and again once the form is reset.
pub view CutForm(project: Str, saved: Cut, on.saved: Cut) {
  var is_just_saved = false

  fn save(fields: Fields) {
    cut = await Backend.save_cut(project, fields.to_cut()) catch error { fail explained(error) }
    on.saved(cut)
    @is_just_saved = true
  }

  // allow(unchecked-edit): the API replaces a cut whole, and has no way to refuse a stale save.
  <form
    class="cut"
    on.input={@is_just_saved = false}
    on.submit={
      @is_just_saved = false
      await save(form)
      form.reset()
    }
  >
    <div>
      <label>"First day" <input name="first_day" type="date" value={saved.first_day}/></label>
    </div>
    <div><label>"Last day" <input name="last_day" type="date" value={saved.last_day}/></label></div>
    <div>
      <label>"UTC offset (minutes)" <input name="utc_offset" value={saved.utc_offset}/></label>
    </div>
    <fieldset class="wide" name="weekdays">
      <legend>"Weekdays"</legend>
      for day in Weekday.all {
        <label>
          <input
            name="weekdays"
            type="checkbox"
            value={day.name}
            checked={saved.weekdays.has(day)}
          />
          {day.name}
        </label>
      }
    </fieldset>
    <div><label>"Start time" <input name="start" type="time" value={saved.start}/></label></div>
    <div><label>"End time" <input name="end" type="time" value={saved.end}/></label></div>
    <p class="quiet">"Dates and times are local. Equal times mean all day."</p>
    <div>
      <label>"Every (minutes)" <input name="every" inputmode="numeric" value={saved.every}/></label>
    </div>
    <div>
      <label>"Reach (frames)" <input name="reach" inputmode="numeric" value={saved.reach}/></label>
    </div>
    <p class="quiet">"Every 0 keeps all frames. A median reaches this far on each side."</p>
    <div class="wide">
      <label>
        <input name="full_windows" type="checkbox" checked={saved.full_windows}/>
        "Full windows"
      </label>
    </div>
    <div class="wide">
      <label>
        "Skip frames"
        <textarea
          name="skip"
          placeholder="7, 120-180"
          value={skip_text.format(saved.skip)}
        ></textarea>
      </label>
    </div>
    <button>"Save the cut"</button>
    <p role="status">
      if @is_just_saved { "Saved." }
    </p>
  </form>
}
