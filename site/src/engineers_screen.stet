// Who can decide for the station. Only the firm can change that, on its own screen.
import extra/data_table { DataTable }
import ../../src/engineers
import ./layout { Shell }

view EngineersScreen() at "/engineers" in Shell {
  live colleagues = await Server.engineers.list()
  live columns = [
    data_table.column("name", "Name"),
    data_table.column("email", "Email"),
    data_table.column("status", "Status"),
  ]
  live table = data_table.table(@colleagues, it => it.email, @columns, default_sort: "name")

  <title>"Engineers"</title>
  <header>
    <hgroup>
      <h1>"Your station's engineers"</h1>
      <p>
        "An active engineer can see your condensers and decide for them. The inspection firm chooses"
        " them, so tell it if there's an address here that you don't know."
      </p>
    </hgroup>
  </header>
  <DataTable table={@table} label="Engineers" empty="You don't belong to a station.">
    view cell(engineer, field) {
      match field {
        "status" => "{engineer.status.label}"
        else => "{@table.cell_text(engineer, field)}"
      }
    }
  </DataTable>
}
