// What the scenes share.
import calls { Edit, ExportCall, Seen }
import test_tabs { BrowserTab, css, role }
import server/scenarios { TestClient }
import ../share/condenser { Design, Line, Position, ProbeError, Wall }
import ../share/entry { Entry }
import ../share/report { Report }
import ../share/terms { Stage, Terms }
import ../share/wear { day }
import ./readings
import ./people { invited }
import ./stations
import ./condensers
import ./planning
import ./replacements
import ./reports

// ## Plain values

pub const unit_1 = Design { name: "Unit 1", rows: 10, columns: 20, new_wall: 1.2 }
pub const square = Design { name: "Unit 1", rows: 10, columns: 10, new_wall: 1.245 }

pub fn at(row: Line, column: Line) -> Position { Position { row, column } }

pub fn entry(date: Str, row: Line, column: Line, wall: Wall) -> Entry {
  Entry { date: day(date), row, column, wall }
}

pub fn until(shutdown: Str) -> Terms {
  Terms { shutdown: day(shutdown), minimum: 0.7, plug_limit: 5 }
}

pub fn usual_terms() -> Terms {
  Terms { shutdown: day("2028-01-01"), minimum: 0.7, plug_limit: 3 }
}

// Eight tubes, one in each row, with what the usual terms make of them, worked out by hand.
pub fn usual_readings() -> List<Entry> {
  [
    // It loses 0.1 a year, is too thin from Jul 3, and is 0.65 at the shutdown. It ranks 4th.
    entry("2026-01-01", 1, 11, 0.85),
    entry("2027-01-01", 1, 11, 0.75),
    // It's too thin already, loses 0.01 a year, and is 0.68 at the shutdown. It ranks 2nd.
    entry("2026-01-01", 2, 12, 0.7),
    entry("2027-01-01", 2, 12, 0.69),
    // It loses 0.3 a year, is too thin from Sep 2, and is 0.6 at the shutdown. It ranks 5th.
    entry("2026-01-01", 3, 13, 1.2),
    entry("2027-01-01", 3, 13, 0.9),
    // It loses 0.04 a year, is too thin from Apr 3, and is 0.67 at the shutdown. It ranks 3rd.
    entry("2026-01-01", 4, 14, 0.75),
    entry("2027-01-01", 4, 14, 0.71),
    // It has one reading, which is too thin already. It ranks 1st.
    entry("2027-01-01", 5, 15, 0.6),
    // It loses 0.1 a year, and is exactly the minimum at the shutdown, so it can wait.
    entry("2026-01-01", 6, 16, 0.9),
    entry("2027-01-01", 6, 16, 0.8),
    // It has one reading, far below a new tube's wall but above the minimum.
    entry("2027-01-01", 7, 17, 0.72),
    // It hasn't worn at all.
    entry("2026-01-01", 8, 18, 1.1),
    entry("2027-01-01", 8, 18, 1.1),
  ]
}

// ## Where a scene starts

// One condenser, whose id is `id`, with an inspector and an engineer of its station.
pub data Portal { inspector: TestClient, engineer: TestClient, station_id: Text, id: Text }

// A condenser at Northfleet, with nothing on record. Ivy is the inspector, and Ned the engineer.
pub fn bare_portal(design: Design = unit_1) -> Portal {
  add_station(invited("ivy", :inspector).0, "Northfleet", "ned", design)
}

// It has a shutdown on 2028-10-01, a minimum of 0.7 mm and a limit of 5, and no readings.
pub fn portal_with_terms(design: Design) -> Portal {
  portal = bare_portal(design)
  portal.set_terms(until("2028-10-01"))
  portal
}

// Unit 1 with the usual readings and terms.
pub fn inspected() -> Portal {
  portal = bare_portal()
  portal.read(usual_readings())
  portal.set_terms(usual_terms())
  portal
}

// A second station, with a bare Unit 1 of its own. Sue is its engineer.
pub fn Portal.add_southport(self) -> Portal { add_station(@inspector, "Southport", "sue", unit_1) }

fn add_station(inspector: TestClient, name: Str, engineer_name: Str, design: Design) -> Portal {
  station_id = inspector.send(Server.stations.add(name))
  id = inspector.send(Server.condensers.add(station_id, design))
  Portal { inspector, engineer: invited(engineer_name, :engineer, station_id).0, station_id, id }
}

// Another condenser at the same station.
pub fn Portal.add_condenser(self, design: Design) -> Portal {
  Portal { ..self, id: @inspector.send(Server.condensers.add(@station_id, design)) }
}

pub const sample_sheet: Str = embed "../sample/readings.csv"

// Another condenser with the sample readings and no terms, for trying things at a realistic size.
pub fn Portal.add_sample_condenser(self) -> Portal {
  portal = @add_condenser(Design { name: "Unit 2", rows: 36, columns: 60, new_wall: 1.245 })
  portal.import_sheet(sample_sheet)
  portal
}

// ## What the inspector does

pub fn Portal.set_design(self, design: Design) {
  saved = @inspector.send(Server.condensers.heading(@id)).design
  _ = @inspector.send(Server.condensers.update(@id, Edit.of(saved, design)))
}

pub fn Portal.set_probe_error(self, probe_error: ProbeError) {
  saved = @inspector.send(Server.condensers.heading(@id)).probe_error
  _ = @inspector.send(Server.condensers.set_probe_error(@id, Edit.of(saved, probe_error)))
}

// Enters these readings.
pub fn Portal.read(self, entries: [Entry]) {
  for it in entries { @inspector.send(Server.readings.add(@id, it)) }
}

// `date` is the form's, for the lines that have none.
pub fn Portal.import_sheet(self, text: Str, date: Str? = none) {
  _ = @inspector.send(Server.readings.add_sheet(@id, text, date.map(day)))
}

// Records that the tube was replaced on that day, or changes its day to that.
pub fn Portal.replace(self, position: Position, date: Str) {
  saved = @inspector.send(Server.reports.tube(@id, position.row, position.column)).replaced_on
  _ = @inspector.send(Server.replacements.set(@id, position, Edit.of(saved, some(day(date)))))
}

pub fn Portal.remove_replacement(self, position: Position) {
  saved = @inspector.send(Server.reports.tube(@id, position.row, position.column)).replaced_on
    else panic("it has none")
  @inspector.send(Server.replacements.remove(@id, position, Seen.of(saved)))
}

// ## What the engineer does

pub fn Portal.set_terms(self, terms: Terms) {
  saved = @engineer.send(Server.condensers.heading(@id)).terms
  _ = @engineer.send(Server.planning.set_terms(@id, Edit.of(saved, some(terms))))
}

// The call that approves these tubes from the list as it is now.
pub fn Portal.approval(self, positions: List<Position>) -> ExportCall<()> {
  shortlist = @report().shortlist else panic("it has no terms")
  Server.planning.approve(@id, Seen.of(shortlist.fingerprint()), positions)
}

// ## What the server says

pub fn Portal.report(self) -> Report { @engineer.send(Server.reports.latest(@id)) }

// The tubes that are at this stage.
pub fn Portal.plugs(self, stage: Stage) -> List<Position> {
  @report().plugs.filter(it => it.1.stage == stage).map(it => it.0)
}

// The walls that were read on that day, or else on the latest day that has any.
pub fn Portal.walls(self, on: Str? = none) -> List<Wall> {
  @engineer.send(Server.readings.log(@id, on.map(day))).entries.map(it => it.wall)
}

// ## The engineer's screens

pub fn Portal.open_plan(self) -> BrowserTab { @engineer.open_tab("/condensers/{@id}") }

pub fn Portal.open_tube(self, row: Line, column: Line) -> BrowserTab {
  @engineer.open_tab("/condensers/{@id}/tubes/{row}/{column}")
}

// What the Tubes screen lists, by row and then column.
pub fn Portal.rows(self) -> List<Text> {
  @engineer.open_tab("/condensers/{@id}/tubes").texts(css("tbody tr"))
}

// The standing in each of those rows.
pub fn Portal.standings(self) -> List<Text> {
  @engineer.open_tab("/condensers/{@id}/tubes").texts(css("tbody .standing"))
}

// ## In any tab

// The links on one of the lists, on the plan or the Plugs screen.
pub fn listed(tab: BrowserTab, list: Literal) -> List<Text> { tab.texts(css(".list-{list} a")) }

pub fn attributes(tab: BrowserTab, selector: Literal, names: [Str]) -> List<Text> {
  names.map(name => tab.attribute(css(selector), name) else "")
}

// Presses Download, and gives the file's lines. They leave out the mark that it starts with.
pub fn download(tab: BrowserTab) -> List<Text> {
  tab.click("Download")
  text = tab.downloads().last()?.text() else panic("nothing was downloaded")
  (text.strip_prefix("\u{feff}") else text).lines().map(line => Text(line))
}

// Fills in the form on the Readings screen, and sends it.
pub fn enter_reading(tab: BrowserTab, row: Int, column: Int, wall: Str) {
  tab.type(role(:field, "Row"), "{row}")
  tab.type(role(:field, "Column"), "{column}")
  tab.type(role(:field, "Wall (mm)"), wall)
  tab.click("Save reading")
}
