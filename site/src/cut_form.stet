// The form that changes a project's cut.
import editing { Draft }
import ../../share/cut { Cut }
import ./backend { Backend }
import ./cut_fields { Fields }
import ./cut_inputs { CutInputs }

pub view CutForm(project: Str, saved: Cut, on.saved: Cut) {
  var draft = Draft.of(Fields.of(saved))
  var is_just_saved = false

  // Taking the form has it check each field. It's the draft that's saved, since that also has what
  // a field can't show, such as a date in the year 0.
  fn save(_checked: Fields) {
    fields = @draft.value() else panic("the form lets only fields that fit through")
    cut = await Backend.save_cut(project, fields.to_cut(saved)) catch error {
      fail backend.beside_field(error)
    }

    @draft.set(Fields.of(cut))
    on.saved(cut)
    @is_just_saved = true
  }

  // allow(unchecked-edit): the API replaces a cut whole, and has no way to refuse a stale save.
  <form
    class="cut"
    on.input={@is_just_saved = false}
    on.submit={
      @is_just_saved = false
      await save(form)
    }
  >
    <CutInputs draft={edit @draft} saved={saved}/>
    <button>"Save the cut"</button>
    <p role="status">
      if @is_just_saved { "Saved." }
    </p>
  </form>
}
