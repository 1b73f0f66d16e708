// Types in the cut's form, saves it and saves cuts elsewhere, in generated orders. After each step
// it compares the form and the saved cut with README.md's rule, worked out with none of the page's
// code.
import test_tabs { BrowserTab, open_tab }
import server/scenarios
import ../share/cut { Weekday }
import ./helpers { save_cut, saved_cut, with_tower }
import ./page_helpers { save_elsewhere, ticked_days }

with scenarios, test_tabs

// In the order of a cut's JSON.
table Field    | label: Str {
  utc_offset   | "UTC offset (minutes)"
  first_day    | "First day"
  last_day     | "Last day"
  weekdays     | "Weekdays"
  start        | "Start time"
  end          | "End time"
  skip         | "Skip frames"
  every        | "Every (minutes)"
  reach        | "Reach (frames)"
  full_windows | "Full windows"
}

// One value of a field, as the form shows and saves it, and then as someone else might write it.
data Value { text: Text, json: Text, other_text: Text, other_json: Text }

fn value(text: Str, json: Str, other_text: Str? = none, other_json: Str? = none) -> Value {
  Value { text, json, other_text: other_text else text, other_json: other_json else json }
}

fn quoted(text: Str) -> Value { value(text, "\"{text}\"") }

// With so few values, the form and the saved cut often meet and part.
fn values_of(field: Field) -> List<Value> {
  match field {
    :utc_offset => [value("0", "0", "00"), value("60", "60", "+60"), value("-30", "-30", "-030")]
    :first_day => [value("", "null"), quoted("2027-01-01"), quoted("2027-01-02")]
    :last_day => [value("", "null"), quoted("2027-03-01"), quoted("2027-03-02")]
    :weekdays => [
      value("mon tue", `["mon","tue"]`, other_json: `["tue","mon"]`),
      value("mon sun", `["mon","sun"]`, other_json: `["mon","sun","mon"]`),
      value("sat", `["sat"]`, other_json: `["sat","sat"]`),
    ]
    :start => [quoted("00:00"), quoted("08:00"), quoted("09:30")]
    :end => [quoted("00:00"), quoted("17:00"), quoted("18:30")]
    :skip => [
      value("", "[]", " "),
      value("7", `[{"first":7,"last":7}]`, "07-7, "),
      value("7, 12-18", `[{"first":7,"last":7},{"first":12,"last":18}]`, "7,12–18"),
    ]
    :every => [value("0", "0", "00"), value("5", "5", " 5"), value("1440", "1440", "1,440")]
    :reach => [value("3", "3", "03"), value("9", "9", "09"), value("0", "0", "0 ")]
    :full_windows => [value("false", "false"), value("true", "true")]
  }
}

table unreadable_text(field: Field) -> Str? {
  :utc_offset => "-"
  :weekdays   => ""
  :skip       => "7-"
  :every      => ""
  :reach      => "101"
  else        => none
}

fn text_in(tab: BrowserTab, field: Field) -> Text {
  match field {
    :weekdays => ticked_days(tab)
    :full_windows => "{tab.is_checked(field.label)}"
    else => tab.value(field.label)
  }
}

fn enter(tab: BrowserTab, field: Field, text: Str) {
  match field {
    :weekdays => {
      for day in Weekday.all {
        if tab.is_checked(day.name) != text.contains(day.name) { tab.click(day.name) }
      }
    }
    :full_windows => if text_in(tab, field) != text { tab.click(field.label) }
    else => tab.type(field.label, text)
  }
}

// What one field should have. `chosen` is the value of `text`, or none if that can't be read.
data Expected { field: Field, saved: Value, json: Text, chosen: Value?, text: Text }

fn Expected.show_saved(edit self) {
  @chosen = @saved
  @text = @saved.text
}

fn cut_json(fields: [Expected]) -> Text {
  "\{" + fields.map(it => "\"{it.field.name}\":{it.json}").join(",") + "}"
}

// Steps choose between two of the fields, and among a field's values.
type Which = Int where 0 <= it <= 1
type Choice = Int where 0 <= it <= 2
data Pick { which: Which, choice: Choice, is_respelled: Bool }
type Step = enter(Pick) | enter_unreadable(Which) | save_elsewhere(Pick) | save

fn Pick.value(self, field: Field) -> Value {
  values = values_of(field)
  values[@choice % values.size]
}

fn play(pair: [Field], steps: [Step]) {
  with_tower(() => {
    var fields = Field.all.map(field => {
      first = values_of(field)[0]
      Expected { field, saved: first, json: first.other_json, chosen: first, text: first.text }
    })

    save_cut(cut_json(fields))
    tab = open_tab("/projects/tower")
    for step in steps {
      match step {
        :enter(pick) => {
          edit it = fields[Int(pair[pick.which])]
          picked = pick.value(it.field)
          it.text = if pick.is_respelled { picked.other_text } else { picked.text }
          it.chosen = picked
          enter(tab, it.field, it.text)
        }
        :enter_unreadable(which) => {
          edit it = fields[Int(pair[which])]
          it.text = unreadable_text(it.field) else continue
          it.chosen = none
          enter(tab, it.field, it.text)
        }
        :save_elsewhere(pick) => {
          edit it = fields[Int(pair[pick.which])]
          picked = pick.value(it.field)
          follows = it.chosen == it.saved and picked != it.saved
          it.json = if pick.is_respelled { picked.other_json } else { picked.json }
          it.saved = picked
          if follows { it.show_saved() }
          save_elsewhere(cut_json(fields))
        }
        :save => {
          tab.click("Save the cut")
          if fields.all(it => it.chosen is not none) {
            for edit it in fields {
              if it.chosen is some(chosen) and chosen != it.saved {
                it.json = chosen.json
                it.saved = chosen
              }

              it.show_saved()
            }
          }
        }
      }

      expect Field.all.map(field => text_in(tab, field)) == fields.map(it => it.text)
      expect saved_cut() == cut_json(fields)
    }
  })
}

test "the form keeps and saves just what I chose" (pair: [Field; 2], steps: [Step; 12]) {
  play(pair, steps)
}

fn pick(choice: Choice, is_respelled: Bool = false) -> Pick {
  Pick { which: 0, choice, is_respelled }
}

test "every field is kept while it differs, and follows once it's changed back or matched" {
  play(
    [each(Field.all)],
    [
      :enter(pick(1)),
      :enter(pick(0, is_respelled: true)),
      :save_elsewhere(pick(1)),
      :enter(pick(0, is_respelled: true)),
      :save_elsewhere(pick(2, is_respelled: true)),
      :save_elsewhere(pick(0)),
      :save_elsewhere(pick(1, is_respelled: true)),
      :save,
      :enter(pick(2)),
      :save,
    ],
  )
}
