// A station's terms for a condenser, and the plugs that count against them. They're one saved row,
// so its type can hold the limit.
import calls
import server/store
import ../share/condenser { Position }
import ../share/terms { Plug, Terms }

pub type Plan { pub readonly terms: Terms, pub readonly plugs: Map<Position, Plug> = Map() }
  // Plugged and approved tubes together never exceed the station's limit.
  claim @plugs.size <= @terms.plug_limit

pub Plan is store.Row

pub fn Plan.new(terms: Terms) -> Plan { Plan { terms } }

// How many more tubes may be approved or plugged.
pub fn Plan.room(self) -> Size {
  claim @plugs.size + result == @terms.plug_limit

  @terms.plug_limit - @plugs.size
}

pub fn Plan.set_terms(edit self, terms: Terms) {
  claim succeeds == (old @plugs.size <= terms.plug_limit)
  claim identical(@plugs, old @plugs) and (fails or @terms == terms)

  if terms.plug_limit < @plugs.size {
    fail calls.invalid(
      "The limit can't be below the {@plugs.size} already plugged or approved.",
      field: "plug_limit",
    )
  }

  @terms = terms
}

// Gives each of these tubes the plug, or none of them if they don't all fit the limit.
pub fn Plan.mark(edit self, positions: [Position], plug: Plug) {
  claim @terms == old @terms
  claim if old @plugs.size + positions.size <= @terms.plug_limit { succeeds }
  claim @plugs.size <= old @plugs.size + positions.size
  claim if fails {
    identical(self, old self)
  } else {
    every position: Position {
      @plugs.get(position)
        == if positions.has(position) { some(plug) } else { (old @plugs).get(position) }
    }
  }

  var plugs = copy @plugs
  for position in positions { plugs[position] = plug }
  if plugs.size > @terms.plug_limit {
    fail calls.invalid(
      "That would make {plugs.size} plugged or approved, and the limit is {@terms.plug_limit}."
    )
  }

  @plugs = plugs
}

pub fn Plan.unmark(edit self, position: Position) {
  claim @terms == old @terms
  claim every other: Position {
    @plugs.get(other) == if other == position { none } else { (old @plugs).get(other) }
  }

  _ = @plugs.swap_remove(position)
}
