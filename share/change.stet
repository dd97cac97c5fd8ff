// What a condenser's history can say happened.
import time { Date }
import ./condenser { Position, ProbeError, Wall }
import ./entry { Entry }
import ./terms { Terms }

pub type Change =
  | entered(Entry)
  | imported(reading_count: Int)
  | corrected(Entry, was: Wall)
  | removed(List<Entry>)
  | set_terms(Terms)
  | approved(List<Position>)
  | withdrew(List<Position>)
  | plugged(List<Position>)
  | unplugged(List<Position>)
  | set_probe_error(ProbeError)
  | replaced(Position, Date, was: Date?)
  | removed_replacement(Position, Date)
