import server/scenarios
import ../share/terms { Terms }
import ../share/wear { day }
import ./helpers { at, inspected }
import ./main { play }
import ./plugs

test "the sample sheet has 16 tubes at risk, for the 12 plugs that are left" with scenarios {
  play(() => {
    portal = inspected().add_sample_condenser()
    portal.set_terms(Terms { shutdown: day("2028-10-10"), minimum: 0.7, plug_limit: 18 })
    plugged = [at(1, 8), at(1, 9), at(2, 33), at(14, 51), at(30, 7), at(31, 7)]
    portal.engineer.send(Server.plugs.record(portal.id, plugged))
    expect portal.report().tally() == Tally {
      plug_now: 12,
      left_over: 4,
      borderline: 0,
      approved: 0,
      plugged: 6,
      unknown: 8,
      replaced: 0,
    }
  })
}
