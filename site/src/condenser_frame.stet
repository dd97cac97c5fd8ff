// The frame around a condenser's screens.
import icons { Icon }
import ../../src/condensers { Heading }
import ./condenser_forms { EditCondenserDialog }

pub table Part | label: Str {
  plan         | "Plan"
  readings     | "Readings"
}

fn Part.address(self, id: Str) -> Href {
  if self is :plan { "/condensers/{id}" } else { "/condensers/{id}/{@name}" }
}

pub view CondenserFrame(heading: Heading, current: Part, children: view()) {
  live design = heading.design
  var is_editing = false

  <title>"{@design.name}, {heading.station}"</title>
  <header>
    <hgroup>
      <h1>{@design.name}</h1>
      <p>
        "{heading.station} · {@design.rows} rows × {@design.columns} columns"
        " · {@design.new_wall} mm wall when new"
      </p>
    </hgroup>
    if heading.may_inspect {
      <button class="ghost" on.click={@is_editing = true}>
        <Icon name={icons.pencil}/>"Edit condenser"
      </button>
    }
  </header>
  <nav class="parts" aria-label="This condenser">
    for part in Part.all key part {
      <a href={part.address(heading.id)} aria-current={if part == current { "page" }}>
        {part.label}
      </a>
    }
  </nav>
  children()
  if @is_editing {
    <EditCondenserDialog heading={heading} on.close={@is_editing = false}/>
  }
}
