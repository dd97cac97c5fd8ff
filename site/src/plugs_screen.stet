// The tubes that count against the limit: those that are approved, and those that are plugged.
import icons { Icon }
import extra/data_table { Column }
import widgets/dialog
import ../../share/condenser { Position }
import ../../share/terms { Stage }
import ../../src/condensers { Heading }
import ../../src/plugs
import ../../src/reports
import ./condenser_frame { CondenserFrame }
import ./download { DownloadButton }
import ./layout { Shell }
import ./plug_form { RecordPlugsDialog }
import ./tube_rows { TubeCell, TubeRow, all_rows, has_replacements, tube_column, wear_columns }

view PlugsScreen(id: Text) at "/condensers/{id}/plugs" in Shell {
  live heading = await Server.condensers.heading(id)
  live report = await Server.reports.latest(id)
  live rows = all_rows(@report)
  live approved = @rows.filter(it => it.standing is :approved)
  live plugged = @rows.filter(it => it.standing is :plugged)
  var is_recording = false

  <CondenserFrame heading={@heading} current={:plugs}>
    <PlugList heading={@heading} stage={:approved} rows={@approved}>
      if not @approved.is_empty() {
        <DownloadButton
          rows={@approved}
          file_name="{@heading.design.name} tubes to plug"
          heading={@heading}
          with_replacements={has_replacements(@approved)}
        />
        <button on.click={Window.print()}><Icon name={icons.printer}/>"Print"</button>
      }
    </PlugList>
    <PlugList heading={@heading} stage={:plugged} rows={@plugged}>
      if @heading.may_decide and @heading.terms is not none {
        <button on.click={@is_recording = true}>
          <Icon name={icons.plus}/>"Record other plugs"
        </button>
      }
    </PlugList>
    if @is_recording {
      <RecordPlugsDialog id={id} on.close={@is_recording = false}/>
    }
  </CondenserFrame>
}

table purpose_of(stage: Stage) -> Str {
  :approved => "Waiting for the crew, in order of row and column."
  :plugged  => "Out of service, and no longer at risk."
}

fn plug_columns(heading: Heading, rows: [TubeRow]) -> List<Column> {
  var columns: List<Column> = [tube_column()]
  if has_replacements(rows) {
    columns.push(data_table.column("replaced_on", "Replaced on"))
  }

  columns.push(data_table.column("since", "Recorded"))
  columns + wear_columns(heading)
}

// `children` are more buttons for the list's header.
view PlugList(heading: Heading, stage: Stage, rows: List<TubeRow>, children: view()) {
  live columns = plug_columns(heading, rows)
  live table = data_table.table(
    rows,
    row => row.tube,
    @columns,
    is_paged: false,
    selectable: heading.may_decide,
  )

  <section class="stack list-{stage.name}">
    <header>
      <hgroup>
        <h2>"{stage.label} ({rows.size.with_commas()})"</h2>
        <p>{purpose_of(stage)}</p>
      </hgroup>
      <div class="row">
        children()
        if heading.may_decide and not rows.is_empty() {
          <PlugButtons
            id={heading.id}
            stage={stage}
            ticked={@table.selected_rows().map(row => row.position)}
            on.done={@table.clear_selection()}
          />
        }
      </div>
    </header>
    if rows.is_empty() {
      <p class="empty">"No tubes are {stage.name}."</p>
    } else {
      <data_table.Table table={@table} label={stage.label} class="long-list">
        view cell(row, field) {
          <TubeCell id={heading.id} row={row} field={field} text={@table.cell_text(row, field)}/>
        }
      </data_table.Table>
    }
  </section>
}

view PlugButtons(id: Text, stage: Stage, ticked: List<Position>, on.done) {
  fn release(positions: List<Position>) {
    tubes = positions.size.with_noun("tube", "tubes")
    detail = "Any that are at risk will go back on the ranked list."
    title: Text = if stage is :approved {
      "Withdraw {tubes}?"
    } else {
      "Take back the record of {tubes}?"
    }

    if await dialog.confirm(title, detail, accept: "Yes", is_destructive: true) {
      await Server.plugs.release(id, stage, positions)
      await on.done()
    }
  }

  <button disabled={ticked.is_empty()} on.click={await release(ticked)}>
    if stage is :approved { "Withdraw ticked" } else { "Take back ticked" }
  </button>
  if stage is :approved {
    <button
      class="primary"
      disabled={ticked.is_empty()}
      on.click={
        await Server.plugs.finish(id, ticked)
        await on.done()
      }
    >
      "Mark ticked as plugged"
    </button>
  }
}
