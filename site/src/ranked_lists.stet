// The tubes at risk, in the order that they should be plugged, and then the borderline ones.
import calls
import extra/data_table
import widgets/toasts
import ../../share/report { Shortlist, Standing }
import ../../src/condensers { Heading }
import ../../src/planning
import ./tube_rows { TubeCell, TubeRow, tube_column, wear_columns }

pub view RankedLists(heading: Heading, shortlist: Shortlist) {
  live may_approve = heading.may_decide and not heading.has_expired
  live decision = calls.deciding_on(shortlist.fingerprint())
  live offered_count = shortlist.offered.size
  live risky_count = @offered_count + shortlist.left_over.size
  live rows = ranked_rows(shortlist)
  live can_tick = @may_approve and shortlist.room > 0
  live can_spare = @may_approve and shortlist.spare() > 0

  fn approve(chosen: List<TubeRow>) {
    await Server.planning.approve(heading.id, @decision.seen, chosen.map(row => row.position))
    toasts.show("Approved {chosen.size.with_noun("tube", "tubes")} for plugging.", kind: :success)
  }

  <RankedList
    heading={heading}
    rows={@rows[..@offered_count]}
    standing={:plug_now}
    can_tick={@can_tick}
    on.approve={await approve(value)}
  >
    "The most urgent tubes that fit the limit."
    if @may_approve { " Approve them all, or tick the ones that you want." }
  </RankedList>
  <RankedList
    heading={heading}
    rows={@rows[@offered_count..@risky_count]}
    standing={:left_over}
    can_tick={@can_tick}
    on.approve={await approve(value)}
  >
    "These are at risk too, but the limit leaves no plugs for them."
    if @can_tick { " Approving one pushes the last tube off the list above." }
  </RankedList>
  <RankedList
    heading={heading}
    rows={@rows[@risky_count..]}
    standing={:borderline}
    can_tick={@can_spare}
    on.approve={await approve(value)}
  >
    "These are projected to last, but by less than their margin for the probe's error. "
    <strong class="spare">"{shortlist.spare_in_words()}."</strong>
    if @can_spare { " You may tick up to that many, and approve them." }
  </RankedList>
}

fn ranked_rows(shortlist: Shortlist) -> List<TubeRow> {
  var rows = List<TubeRow>()
  for i, tube in shortlist.ranked() {
    standing = if i < shortlist.offered.size { Standing.plug_now } else { Standing.left_over }
    rows.push(TubeRow { ..TubeRow(tube, standing), rank: i + 1 })
  }

  for tube in shortlist.borderline {
    rows.push(TubeRow { ..TubeRow(tube, :borderline), rank: rows.size + 1 })
  }

  rows
}

fn has_all(rows: [TubeRow], wanted: [TubeRow]) -> Bool {
  listed = Set.of(rows.map(row => row.position))
  wanted.all(row => listed.has(row.position))
}

// After someone else's change, `calls.deciding_on` stops the next click, but not on a button that
// the change has brought. So a list keeps its one button, and both are hidden instead of removed.
view RankedList(
  heading: Heading,
  rows: List<TubeRow>,
  standing: Standing,
  can_tick: Bool,
  children: view(),
  on.approve: List<TubeRow>,
) {
  live columns = [tube_column(), data_table.column("rank", "Rank")] + wear_columns(heading)
  live table =
    data_table.table(rows, row => row.tube, @columns, default_sort: "rank", selectable: can_tick)
  live ticked = if can_tick { @table.selected_rows() } else { [] }
  live offers_all = can_tick and standing is :plug_now and @ticked.is_empty()
  live chosen = if @offers_all { rows } else { @ticked }
  var last_ticked = List<TubeRow>()

  fn approve() {
    await on.approve(@chosen)
    @table.clear_selection()
    @last_ticked = []
  }

  // A tick's button may go with it, and then there's no click to stop.
  task warn_of_lost_ticks {
    restart on @ticked

    if @ticked.size < @last_ticked.size and not (can_tick and has_all(rows, @last_ticked)) {
      toasts.show(
        "The list has changed, and a tube that you chose is no longer ticked.",
        kind: :warning,
        duration: 10s,
      )
    }

    @last_ticked = @ticked
  }

  <section class="stack list-{standing.name}" hidden={rows.is_empty()}>
    <header>
      if not rows.is_empty() {
        <hgroup>
          <h2>"{standing.label} ({rows.size.with_commas()})"</h2>
          <p>children()</p>
        </hgroup>
      }
      <button class="primary" hidden={@chosen.is_empty()} on.click={await approve()}>
        if not @ticked.is_empty() {
          "Approve {@ticked.size} ticked"
        } else if not @chosen.is_empty() {
          "Approve {@chosen.size.with_noun("tube", "tubes")}"
        }
      </button>
    </header>
    if not rows.is_empty() {
      <data_table.Table table={@table} label={standing.label}>
        view cell(row, field) {
          <TubeCell id={heading.id} row={row} field={field} text={@table.cell_text(row, field)}/>
        }
      </data_table.Table>
    }
    if rows.size > 25 or @table.page_count > 1 { <data_table.Footer table={@table}/> }
  </section>
}
