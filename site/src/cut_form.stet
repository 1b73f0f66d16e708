// Lays out the form that changes a project's cut. cut_fields.stet saves what's in it, and
// cut_follower.stet keeps it up with the saved cut.
import editing { Draft }
import ../../share/cut { Cut, Weekday }
import ./cut_fields { Fields }
import ./cut_follower { Follower, Picker }

pub view CutForm(project: Str, saved: Cut, on.saved: Cut) {
  var draft = Draft.of(Fields.of(saved))
  var follower = Follower(saved)
  var is_just_saved = false

  task follow_saved {
    restart on saved

    @follower.follow(edit @draft, saved)
  }

  // Taking the form has it check each field. It's the draft that's saved, since that also has what
  // a field can't show, such as a date in the year 0.
  fn save(_checked: Fields) {
    fields = @draft.value() else panic("the form lets only fields that fit through")
    cut = await fields.save(project, saved)
    @draft.set(Fields.of(cut))
    on.saved(cut)
    @is_just_saved = true
  }

  // allow(unchecked-edit): the API replaces a cut whole, and has no way to refuse a stale save.
  <form
    class="cut"
    on.input={@is_just_saved = false}
    on.submit={
      @is_just_saved = false
      await save(form)
    }
  >
    <div>
      <label>
        "First day"
        <input
          name={Picker.first_day.name}
          type="date"
          value={edit @draft.first_day}
          key={@follower.key_of(:first_day)}
        />
      </label>
    </div>
    <div>
      <label>
        "Last day"
        <input
          name={Picker.last_day.name}
          type="date"
          value={edit @draft.last_day}
          key={@follower.key_of(:last_day)}
        />
      </label>
    </div>
    <div>
      <label>
        "UTC offset (minutes)" <input name="utc_offset" value={edit @draft.utc_offset}/>
      </label>
    </div>
    <fieldset class="wide" name="weekdays">
      <legend>"Weekdays"</legend>
      for day in Weekday.all {
        <label>
          <input name="weekdays" type="checkbox" value={day.name} checked={edit @draft.weekdays}/>
          {day.name}
        </label>
      }
    </fieldset>
    <div>
      <label>
        "Start time"
        <input
          name={Picker.start.name}
          type="time"
          value={edit @draft.start}
          key={@follower.key_of(:start)}
        />
      </label>
    </div>
    <div>
      <label>
        "End time"
        <input
          name={Picker.end.name}
          type="time"
          value={edit @draft.end}
          key={@follower.key_of(:end)}
        />
      </label>
    </div>
    <p class="quiet">"Dates and times are local. Equal times mean all day."</p>
    <div>
      <label>
        "Every (minutes)" <input name="every" inputmode="numeric" value={edit @draft.every}/>
      </label>
    </div>
    <div>
      <label>
        "Reach (frames)" <input name="reach" inputmode="numeric" value={edit @draft.reach}/>
      </label>
    </div>
    <p class="quiet">"Every 0 keeps all frames. A median reaches this far on each side."</p>
    <div class="wide">
      <label>
        <input name="full_windows" type="checkbox" checked={edit @draft.full_windows}/>
        "Full windows"
      </label>
    </div>
    <div class="wide">
      <label>
        "Skip frames"
        <textarea name="skip" placeholder="7, 120-180" value={edit @draft.skip}></textarea>
      </label>
    </div>
    <button>"Save the cut"</button>
    <p role="status">
      if @is_just_saved { "Saved." }
    </p>
  </form>
}
