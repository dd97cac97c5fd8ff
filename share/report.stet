// What the portal says about a condenser. The server works it out, and the page draws it.
import codec
import json { Json }
import sha256
import time { Date }
import ./condenser { Position, Wall }
import ./terms { Plug, Terms }
import ./wear { Verdict, Wear }

// `projected` is the wall at the shutdown.
pub data Forecast { verdict: Verdict, projected: Wall?, too_thin_from: Date? }

// A tube that has readings. It has no forecast until the station has set its terms.
pub data Tube { position: Position, wear: Wear, forecast: Forecast? }

pub fn Tube.is_risky(self) -> Bool { @forecast is some(forecast) and forecast.verdict.is_risky }

// The tubes at risk that aren't plugged or approved, most urgent first. Those that are `offered`
// fit in the `room` that's left under the limit.
pub data Shortlist { terms: Terms, room: Size, offered: List<Tube>, left_over: List<Tube> }

pub Shortlist is Json

pub fn Shortlist.ranked(self) -> List<Tube> { @offered + @left_over }

// An approval carries this to show which list was on the screen, since that may be very long.
pub fn Shortlist.fingerprint(self) -> Text { codec.hex(sha256.sha256(json.encode(self))) }

// The shortlist is none until the station has set its terms.
pub data Report {
  today: Date,
  tubes: List<Tube>,
  plugs: List<(Position, Plug)>,
  shortlist: Shortlist?,
}

pub table Standing | label: Str {
  plug_now         | "Plug now"
  left_over        | "Left over"
  approved         | "Approved"
  plugged          | "Plugged"
  unknown          | "One reading"
  can_wait         | "Can wait"
  not_judged       | "Not judged"
}

// Where each tube stands, if it has a reading or a plug.
pub fn Report.standings(self) -> Map<Position, Standing> {
  var standings = Map.of(@tubes, tube => (tube.position, standing_alone(tube)))
  if @shortlist is some(shortlist) {
    for tube in shortlist.offered { standings[tube.position] = :plug_now }
  }

  for (position, plug) in @plugs {
    standings[position] = if plug.stage is :plugged { :plugged } else { :approved }
  }

  standings
}

// Where a tube stands if it has no plug and isn't offered one.
fn standing_alone(tube: Tube) -> Standing {
  forecast = tube.forecast else return :not_judged
  match forecast.verdict {
    :too_thin | :wears_out => :left_over
    :unknown => :unknown
    :lasts => :can_wait
  }
}

// How many tubes have each standing that calls for a plug or another reading.
pub data Tally { plug_now: Int, left_over: Int, approved: Int, plugged: Int, unknown: Int }

pub fn Report.tally(self) -> Tally {
  all = @standings().values()
  Tally {
    plug_now: all.count(it => it is :plug_now),
    left_over: all.count(it => it is :left_over),
    approved: all.count(it => it is :approved),
    plugged: all.count(it => it is :plugged),
    unknown: all.count(it => it is :unknown),
  }
}
