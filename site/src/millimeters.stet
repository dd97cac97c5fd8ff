// In a field for millimeters, a point or a comma is the decimal mark, in any language. A field that
// holds a number goes by the browser's language, in which either may separate thousands. So a named
// field is read as a `TypedWall`, and a draft's field stores its text through `respelled`.
import unicode
import ../../share/condenser { Millimeters, Wall }

pub type TypedWall = Text
  where read_wall(it) is not none, "Enter a thickness from 0 to 10 mm, with up to three decimals."

pub fn read_wall(typed: Str) -> Wall? { Wall.of(try read(typed)) }

// As a program would write it. Text that isn't a number is left for the form to refuse.
pub fn respelled(typed: Str) -> Text { read(typed).map(it => "{it}") else typed }

// Other keyboards have their own digits, points and commas.
fn read(typed: Str) -> Millimeters? {
  var plain = ""
  for char in unicode.trim(typed).chars {
    if unicode.digit_value(char) is some(digit) {
      plain.add("{digit}")
    } else {
      plain.push_char(if char is ',' | '，' | '．' | '٫' { '.' } else { char })
    }
  }

  Millimeters.read(plain)
}
