// How a condenser and its tubes are described. A form shows the message that follows each `where`.

pub const max_lines = 300

pub type Name = Text
  where not it.is_blank() and it.char_count() <= 100, "Enter a name of up to 100 characters."

// Its `units` are micrometers.
pub type Millimeters = Decimal(3)
pub type Wall = Millimeters where 0 <= it <= 10, "Enter a thickness from 0 to 10 mm."
pub type SoundWall = Millimeters where 0 < it <= 10, "Enter a thickness above 0, up to 10 mm."

// The number of a row or a column.
pub type Line = Int where 1 <= it <= max_lines, "Enter a number from 1 to 300."

pub data Position { row: Line, column: Line }

pub Position is Ordered

pub fn Position.label(self) -> Text { "R{@row} C{@column}" }

// `new_wall` is the thickness of a tube that has never been used.
pub data Design { name: Name, rows: Line, columns: Line, new_wall: SoundWall }

pub fn Design.tube_count(self) -> Int { @rows * @columns }

pub fn Design.has_tube_at(self, position: Position) -> Bool {
  position.row <= @rows and position.column <= @columns
}
