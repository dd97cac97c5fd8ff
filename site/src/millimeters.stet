// The fields that take millimeters, in which a point or a comma is the decimal mark. A plain number
// field goes by the browser's language, in which either may separate thousands, so it would refuse
// 1.235 in German. These fields hold text instead, which `read` turns into a number.
import editing { Draft }
import unicode
import ../../share/condenser { Millimeters, ProbeError, SoundWall, Wall }
import ./layout { Field }

// ## In a form that edits a draft
// With `value={edit @part}`, the browser's language would decide what was typed. So each of these
// shows the draft's text, stores what's typed respelled, and says `form-part` to get the draft's
// messages. There's one for each type, since Stet has no view that's generic over a draft.

pub view SoundWallField(label: Str, edit part: Draft<SoundWall>) {
  <Field
    label={label}
    form-part={edit @part}
    value={@part.text()}
    on.input={editing.enter(edit @part, respelled(value), shown: value)}
    inputmode="decimal"
    required
  />
}

pub view ProbeErrorField(label: Str, edit part: Draft<ProbeError>, ...input) {
  <Field
    label={label}
    form-part={edit @part}
    value={@part.text()}
    on.input={editing.enter(edit @part, respelled(value), shown: value)}
    inputmode="decimal"
    required
    ...
  />
}

// This has no label of its own, so that it fits in a row.
pub view WallInput(edit part: Draft<Wall>, ...input) {
  <input
    form-part={edit @part}
    value={@part.text()}
    on.input={editing.enter(edit @part, respelled(value), shown: value)}
    inputmode="decimal"
    required
    ...
  />
}

// As a program would write it. Text that isn't a number is left for the form to refuse.
fn respelled(typed: Str) -> Text { read(typed).map(it => "{it}") else typed }

// ## In a form with named fields
// There's no draft to store in, so the function that's given `form` takes the field as this type.

pub type TypedWall = Text
  where read_wall(it) is not none, "Enter a thickness from 0 to 10 mm, with up to three decimals."

pub fn wall_of(typed: TypedWall) -> Wall { read_wall(typed) else never }

fn read_wall(typed: Str) -> Wall? { Wall.of(try read(typed)) }

// ## Reading the text

// Other keyboards have their own digits, points and commas.
fn read(typed: Str) -> Millimeters? {
  var plain = ""
  for char in unicode.trim(typed).chars {
    if unicode.digit_value(char) is some(digit) {
      plain.add("{digit}")
    } else {
      plain.push_char(if char is ',' | '，' | '．' | '٫' { '.' } else { char })
    }
  }

  Millimeters.read(plain)
}
