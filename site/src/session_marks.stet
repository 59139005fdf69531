// What a session's row is marked with, in a pond's log or a logbook.
import fields

pub type Mark = empty | withdrawn | corrected | first_reported(figures: Text)

pub Mark is fields.Fields

fn Mark.text(self) -> Text {
  match self {
    :empty => "Empty"
    :withdrawn => "Withdrawn"
    :corrected => "Corrected"
    :first_reported(figures) => "First reported as {figures}"
  }
}

// One takes the place of the fish, and the rest go before the note. A table only searches its rows'
// fields, so their text is kept too.
pub data Marks { on_fish: Mark?, on_note: List<Mark>, fish_text: Text, note_text: Text }

pub Marks is fields.Fields

// This is the only list of a row's marks, so whatever is drawn can be searched for.
pub fn Marks.new(
  fish: Int,
  is_withdrawn: Bool,
  is_corrected: Bool = false,
  first_figures: Text? = none,
) -> Marks {
  on_fish: Mark? = if fish == 0 { :empty } else { none }
  var on_note = List<Mark>()
  if is_withdrawn { on_note.push(:withdrawn) }
  if is_corrected { on_note.push(:corrected) }
  if first_figures is some(figures) { on_note.push(:first_reported(figures)) }
  Marks {
    fish_text: on_fish?.text() else "",
    note_text: on_note.map(mark => mark.text()).join(" "),
    on_fish,
    on_note,
  }
}

pub view MarkLabel(mark: Mark) {
  match mark {
    :withdrawn => <span class="badge warning">{mark.text()}</span>
    :first_reported(_) => <small class="muted">{mark.text()}</small>
    :empty | :corrected => <span class="badge">{mark.text()}</span>
  }
}
