// The first screen, which lists the stations that the person may see.
import icons { Icon }
import ../../src/account
import ../../src/stations
import ./layout { Shell }
import ./station_forms { NewStationDialog }

view Overview() at "/" in Shell {
  live me = await Server.account.me()
  live all_stations = await Server.stations.list()
  var is_adding = false

  <title>"Overview"</title>
  <header>
    <h1>"Stations"</h1>
    if @me.works_for_firm {
      <button class="primary" on.click={@is_adding = true}>
        <Icon name={icons.plus}/>"Add a station"
      </button>
    }
  </header>
  if @all_stations.is_empty() {
    <p class="empty">"There are no stations yet."</p>
  }
  for station in @all_stations {
    <section><h2>{station.name}</h2></section>
  }
  if @is_adding { <NewStationDialog on.close={@is_adding = false}/> }
}
