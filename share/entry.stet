// A reading as the firm enters it, with the tube that it's of.
import fields
import time { Date }
import ./condenser { Line, Position, Wall }

pub data Entry { date: Date, row: Line, column: Line, wall: Wall }

pub Entry is fields.Fields

pub fn Entry.position(self) -> Position { Position { row: @row, column: @column } }
