// How a condenser and its tubes are described. A form shows the message that follows each `where`.

pub const max_lines = 300

pub type Name = Text
  where not it.is_blank() and it.char_count() <= 100, "Enter a name of up to 100 characters."

// Its `units` are micrometers.
pub type Millimeters = Decimal(3)
pub type Wall = Millimeters where 0 <= it <= 10, "Enter a thickness from 0 to 10 mm."
pub type SoundWall = Millimeters where 0 < it <= 10, "Enter a thickness above 0, up to 10 mm."

// The most that a reading may be off, either way.
pub type ProbeError = Millimeters where 0 <= it <= 0.2, "Enter an error from 0 to 0.200 mm."

// The number of a row or a column.
pub type Line = Int where 1 <= it <= max_lines, "Enter a number from 1 to 300."

pub data Position { row: Line, column: Line }

pub Position is Ordered

pub fn Position.label(self) -> Text { "R{@row} C{@column}" }

// Reads a row and a column as people write them, such as "3, 12" or "R3 C12".
pub fn Position.read(text: Str) -> Position? {
  spaced = text.lower_ascii().replace(",", " ").replace(";", " ").replace("c", " c")
  [row, column] = spaced.words().list() else return none
  Position { row: try read_line(row, "r"), column: try read_line(column, "c") }
}

fn read_line(word: Str, prefix: Str) -> Line? {
  Line.of(try (word.strip_prefix(prefix) else word).to_int())
}

expect Position.read(each("3,12", " 3\t12 ", "R3 C12", "r3c12")) == Position { row: 3, column: 12 }
expect Position.read(each("3", "3 12 5", "0 1", "3.5 2", "C12 R3")) is none

// `new_wall` is the thickness of a tube that has never been used.
pub data Design { name: Name, rows: Line, columns: Line, new_wall: SoundWall }

pub fn Design.tube_count(self) -> Int { @rows * @columns }

pub fn Design.has_tube_at(self, position: Position) -> Bool {
  position.row <= @rows and position.column <= @columns
}
