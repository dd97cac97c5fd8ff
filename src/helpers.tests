// What the scenes share.
import server/scenarios { TestClient }
import ./people { invited }
import ./stations

// Ivy is an inspector, and Ned is Northfleet's engineer.
pub data Portal { ivy: TestClient, ned: TestClient, station_id: Text }

pub fn set_up() -> Portal {
  ivy = invited("ivy", :inspector).0
  station_id = ivy.send(Server.stations.add("Northfleet"))
  Portal { ivy, ned: invited("ned", :engineer, station_id).0, station_id }
}

// Adds the station Southport, and returns its engineer, Sue.
pub fn Portal.outsider(self) -> TestClient {
  invited("sue", :engineer, @ivy.send(Server.stations.add("Southport"))).0
}
