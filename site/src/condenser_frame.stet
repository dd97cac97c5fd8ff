// The frame around a condenser's screens.
import icons { Icon }
import ../../src/condensers { Heading }
import ./condenser_forms { EditCondenserDialog }

pub view CondenserFrame(heading: Heading, children: view()) {
  live design = heading.design
  var is_editing = false

  <title>"{@design.name}, {heading.station}"</title>
  <header>
    <hgroup>
      <h1>{@design.name}</h1>
      <p>
        "{heading.station} · {@design.rows} rows × {@design.columns} columns"
        " · {@design.new_wall} mm wall when new"
      </p>
    </hgroup>
    if heading.may_inspect {
      <button class="ghost" on.click={@is_editing = true}>
        <Icon name={icons.pencil}/>"Edit condenser"
      </button>
    }
  </header>
  children()
  if @is_editing {
    <EditCondenserDialog heading={heading} on.close={@is_editing = false}/>
  }
}
