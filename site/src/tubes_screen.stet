// Every tube that has a reading or a plug, to search, sort and filter.
import extra/data_table { DataTable, FilterOption, Query }
import ../../share/report { Standing }
import ../../src/condensers
import ../../src/reports
import ./condenser_frame { CondenserFrame }
import ./download { DownloadButton }
import ./layout { Shell }
import ./tube_rows { TubeCell, all_rows, tube_column, wear_columns }

view TubesScreen(
  id: Text,
  edit search: Text = "",
  edit filter: Text = "",
  edit sort: Text = "",
  edit page: Int = 1,
  edit page_size: Int = 25,
) at "/condensers/{id}/tubes" in Shell {
  live heading = await Server.condensers.heading(id)
  live report = await Server.reports.latest(id)
  live options = Standing.all.map(it => FilterOption { value: it.name, label: it.label })
  live columns = [tube_column(), data_table.column("standing", "Standing", options: @options)]
    + wear_columns(@heading)
  live query = Query {
    search: @search,
    filter: @filter,
    sort: @sort,
    page: @page,
    page_size: @page_size,
  }

  live table = data_table.table(
    all_rows(@report),
    row => row.tube,
    @columns,
    @query,
    on.query: (@search, @filter, @sort, @page, @page_size) = value.parts(),
  )

  <CondenserFrame heading={@heading} current={:tubes}>
    <DataTable table={@table} label="Tubes" empty="No tube has a reading yet.">
      view buttons() {
        <DownloadButton
          rows={@table.matching_rows()}
          file_name="{@heading.design.name} tubes"
          heading={@heading}
        />
      }
      view cell(row, field) {
        <TubeCell id={id} row={row} field={field} text={@table.cell_text(row, field)}/>
      }
    </DataTable>
  </CondenserFrame>
}
