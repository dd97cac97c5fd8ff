// What the portal says about a condenser. The server works it out, and the page draws it.
import codec
import json { Json }
import sha256
import time { Date }
import ./condenser { Millimeters, Position, Wall }
import ./terms { Plug, Terms }
import ./wear { Verdict, Wear }

// `projected` is the wall at the shutdown, and the probe's error could hide `margin` more wear.
pub data Forecast { verdict: Verdict, projected: Wall?, margin: Millimeters?, too_thin_from: Date? }

// A tube that has readings. It has no forecast until the station has set its terms.
pub data Tube { position: Position, wear: Wear, forecast: Forecast? }

pub fn Tube.is_risky(self) -> Bool { @forecast is some(forecast) and forecast.verdict.is_risky() }

// The tubes at risk that aren't plugged or approved, most urgent first. Those that are `offered`
// fit in the `room` that's left under the limit. Then come the `borderline` tubes that aren't
// plugged or approved, with the one that could be thinnest first.
pub data Shortlist {
  terms: Terms,
  room: Size,
  offered: List<Tube>,
  left_over: List<Tube>,
  borderline: List<Tube>,
}

pub Shortlist is Json

pub fn Shortlist.ranked(self) -> List<Tube> { @offered + @left_over }

// The plugs that no tube at risk needs, which may go to borderline tubes.
pub fn Shortlist.spare(self) -> Int { max(0, @room - @offered.size - @left_over.size) }

pub fn Shortlist.spare_in_words(self) -> Text {
  "{@spare().with_noun("plug is", "plugs are")} spare"
}

// An approval carries this to show which list was on the screen, since that may be very long.
pub fn Shortlist.fingerprint(self) -> Text { codec.hex(sha256.sha256(json.encode(self))) }

// This is sent as a reply, so its fields keep their names.
pub data Report {
  today: Date,
  tubes: List<Tube>,
  plugs: List<(Position, Plug)>,

  // Not every replaced tube, but just those in `plugs`, whose plug or approval may have been the
  // old tube's. Each has the day that it was replaced.
  replaced: List<(Position, Date)>,
  shortlist: Shortlist?,  // It's none until the station has set its terms.
}

// `unknown` is a tube whose readings are too few, too close or too old to say that it can wait. Its
// name doesn't match its label because addresses, such as ?filter=standing:unknown, and replies
// have it. A tube is only `not_judged` while there are no terms.
pub table Standing | label: Str {
  plug_now         | "Plug now"
  left_over        | "Left over"
  borderline       | "Borderline"
  approved         | "Approved"
  plugged          | "Plugged"
  unknown          | "Read again"
  can_wait         | "Can wait"
  not_judged       | "Not judged"
}

// Where each tube stands, if it has a reading or a plug.
pub fn Report.standings(self) -> Map<Position, Standing> {
  claim if @plugs.all_distinct(it => it.0) {
    every it in @plugs {
      result.get(it.0) == if it.1.stage is :plugged { Standing.plugged } else { Standing.approved }
    }
  }

  claim every position: Position {
    if every it in @plugs { it.0 != position } {
      if @shortlist is some(list) and has_tube(list.offered, position) {
        result.get(position) == :plug_now
      } else if has_tube(@tubes, position) {
        any tube in @tubes {
          tube.position == position and result.get(position) == standing_alone(tube)
        }
      } else {
        result.get(position) is none
      }
    }
  }

  var standings = Map.of(@tubes, tube => (tube.position, standing_alone(tube)))
  if @shortlist is some(shortlist) {
    spec alone = standings
    for done, tube in shortlist.offered {
      invariant every other: Position {
        standings.get(other)
          == if has_tube(shortlist.offered[..done], other) {
            some(Standing.plug_now)
          } else {
            alone.get(other)
          }
      }

      standings[tube.position] = :plug_now
    }
  }

  spec unplugged = standings
  for done, (position, plug) in @plugs {
    invariant every other: Position {
      (any i in 0..done { @plugs[i].0 == other }) or standings.get(other) == unplugged.get(other)
    }

    standings[position] = if plug.stage is :plugged { :plugged } else { :approved }
  }

  standings
}

pub spec fn has_tube(tubes: [Tube], position: Position) -> Bool {
  any tube in tubes { tube.position == position }
}

// Where a tube stands if it has no plug and isn't offered one.
fn standing_alone(tube: Tube) -> Standing {
  forecast = tube.forecast else return :not_judged
  match forecast.verdict {
    :too_thin | :wears_out => :left_over
    :unknown(_) => :unknown
    :borderline => :borderline
    :lasts => :can_wait
  }
}

// How many tubes have each standing that may call for a plug or another reading. This is sent as a
// reply too, so its fields keep their names.
pub data Tally {
  plug_now: Int,
  left_over: Int,
  borderline: Int,
  approved: Int,
  plugged: Int,
  unknown: Int,   // To be read again.
  replaced: Int,  // Just the replaced tubes that have a plug or an approval.
}

pub fn Report.tally(self) -> Tally {
  Tally {
    plug_now: @shortlist?.offered.size else 0,
    left_over: @shortlist?.left_over.size else 0,
    borderline: @shortlist?.borderline.size else 0,
    approved: @plugs.count(it => it.1.stage is :approved),
    plugged: @plugs.count(it => it.1.stage is :plugged),
    unknown: @standings().values().count(it => it is :unknown),
    replaced: @replaced.size,
  }
}
