// The end of the condenser, with a mark at each tube that has a reading or a plug.
import extra/zoomable { Zoomable }
import ../../share/condenser { Design, Position }
import ../../share/report { Standing }
import ./tube_rows { StandingBadge, tube_address }

// The distance between tubes, in the drawing's units.
const pitch = 10

pub view TubeSheet(id: Text, design: Design, standings: Map<Position, Standing>) {
  // The labels and their margin grow with the sheet, so they're about the same size on any screen.
  live text_size = max(4, max(design.columns, design.rows * 3 / 2) * pitch / 48)
  live margin = 3 * @text_size
  live width = design.columns * pitch + @margin + @text_size
  live height = design.rows * pitch + @margin + @text_size
  live step = if @text_size > 20 { 20 } else if @text_size > 8 { 10 } else { 5 }

  <Zoomable label="Tube sheet" most={16.0}>
    <svg viewBox="{-@margin} {-@margin} {@width} {@height}" font-size={@text_size}>
      for column in 1..=design.columns if column == 1 or column % @step == 0 {
        <text x={middle(column)} y={-@text_size} text-anchor="middle">"{column}"</text>
      }
      for row in 1..=design.rows {
        if row == 1 or row % @step == 0 {
          <text x={-@text_size / 2} y={middle(row)} dy="0.35em" text-anchor="end">"{row}"</text>
        }

        // A dotted line draws a whole row of tubes, of which there may be 90,000 in all.
        <line x1={middle(1)} x2={middle(design.columns) + 1} y1={middle(row)} y2={middle(row)}/>
      }
      for position, standing in standings key position {
        <a
          href={tube_address(id, position)}
          class="tube is-{standing.name}"
          tabindex="-1"
          aria-label="{position.label()}: {standing.label}"
          data-tip="{position.label()}: {standing.label}"
        >
          <rect x={middle(position.column) - 4} y={middle(position.row) - 4} width="8" height="8"/>
        </a>
      }
    </svg>
  </Zoomable>
  <div class="row legend">
    for standing in Standing.all.filter(it => standings.values().has(it)) key standing {
      <StandingBadge standing={standing}/>
    }
  </div>
}

fn middle(line: Int) -> Int { line * pitch - pitch / 2 }
