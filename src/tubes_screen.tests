// The Tubes screen, which lists every tube that has a reading or a plug.
import test_tabs { css }
import server/scenarios
import ./helpers { at, download, inspected }
import ./main { play }
import ./plugs

test "every tube is listed with its standing" with scenarios, test_tabs {
  play(() => {
    portal = inspected()
    portal.engineer.send(portal.approval([at(2, 12)]))
    portal.engineer.send(Server.plugs.record(portal.id, [at(10, 1)]))
    tab = portal.engineer.open_tab("/condensers/{portal.id}/tubes")
    expect tab.texts(css("tbody tr")) == [
      "R1 C11 Left over 0.750 0.100 0.650 Jul 3, 2027 Jan 1, 2027",
      "R2 C12 Approved 0.690 0.010 0.680 Already Jan 1, 2027",
      "R3 C13 Left over 0.900 0.300 0.600 Sep 2, 2027 Jan 1, 2027",
      "R4 C14 Left over 0.710 0.040 0.670 Apr 3, 2027 Jan 1, 2027",
      "R5 C15 Plug now 0.600 No rate – Already Jan 1, 2027",
      "R6 C16 Can wait 0.800 0.100 0.700 Jan 2, 2028 Jan 1, 2027",
      "R7 C17 Read again 0.720 No rate – – Jan 1, 2027",
      "R8 C18 Can wait 1.100 0.000 1.100 – Jan 1, 2027",
      "R10 C1 Plugged – – – – –",
    ]

    tab.click("Too thin from")
    expect tab.texts(css("tbody a"))[..4] == ["R2 C12", "R5 C15", "R4 C14", "R1 C11"]
    tab.click("Tube")
    expect tab.texts(css("tbody a"))[7..] == ["R8 C18", "R10 C1"]
    tab.visit("/condensers/{portal.id}/tubes?filter=standing:left_over")
    expect tab.texts(css("tbody a")) == ["R1 C11", "R3 C13", "R4 C14"]
    expect download(tab)[1..].map(line => line.first_bytes(4)) == ["1,11", "3,13", "4,14"]
  })
}
