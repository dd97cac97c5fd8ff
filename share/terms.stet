// What a station decides about one of its condensers.
import time { Date }
import ./condenser { SoundWall }

// The largest condenser has this many tubes.
pub type PlugLimit = Int where 0 <= it <= 90_000, "Enter a whole number from 0 to 90,000."

pub data Terms { shutdown: Date, minimum: SoundWall, plug_limit: PlugLimit }

pub fn Terms.has_expired(self, today: Date) -> Bool { @shutdown < today }

// The day that tubes have to last until. Judging them at a day that has passed would hide the wear
// since then.
pub fn Terms.horizon(self, today: Date) -> Date {
  claim result >= today and result >= @shutdown and (result == today or result == @shutdown)

  if @has_expired(today) { today } else { @shutdown }
}

// A tube counts against the limit from when it's approved.
pub table Stage | label: Str {
  approved      | "Approved"
  plugged       | "Plugged"
}

pub data Plug { stage: Stage, since: Date }
