// The frame around a condenser's screens.
import icons { Icon }
import locale
import ../../src/condensers { Heading }
import ./condenser_forms { EditCondenserDialog, ProbeErrorDialog }
import ./terms_form { TermsDialog }

pub table Part | label: Str {
  plan         | "Plan"
  tubes        | "Tubes"
  plugs        | "Plugs"
  readings     | "Readings"
  history      | "History"
}

fn Part.address(self, id: Str) -> Href {
  if self is :plan { "/condensers/{id}" } else { "/condensers/{id}/{@name}" }
}

pub view CondenserFrame(heading: Heading, current: Part, children: view()) {
  live design = heading.design
  var is_editing = false
  var is_setting_error = false
  var is_setting_terms = false

  <title>"{@design.name}, {heading.station}"</title>
  <header>
    <hgroup>
      <h1>{@design.name}</h1>
      <p>
        "{heading.station} · {@design.rows} rows × {@design.columns} columns"
        " · {@design.new_wall} mm wall when new"
      </p>
    </hgroup>
    <div class="row facts">
      <TermsList heading={heading}/>
      if heading.may_inspect {
        <button on.click={@is_setting_error = true}>
          <Icon name={icons.ruler}/>"Set probe error"
        </button>
        <button on.click={@is_editing = true}><Icon name={icons.pencil}/>"Edit condenser"</button>
      }
      if heading.may_decide and heading.terms is none {
        <button class="primary" on.click={@is_setting_terms = true}>
          "Set shutdown and limits"
        </button>
      } else if heading.may_decide {
        <button aria-label="Change shutdown and limits" on.click={@is_setting_terms = true}>
          <Icon name={icons.sliders_horizontal}/>"Change"
        </button>
      }
    </div>
  </header>
  if heading.has_expired and heading.terms is some(terms) {
    <p class="alert warning">
      "The shutdown of {locale.date(terms.shutdown)} has passed, so tubes are only judged as of"
      " today. None can be approved until the station sets its next shutdown."
    </p>
  }
  <nav class="parts" aria-label="This condenser">
    for part in Part.all key part {
      <a href={part.address(heading.id)} aria-current={if part == current { "page" }}>
        {part.label}
      </a>
    }
  </nav>
  children()
  if @is_setting_terms {
    <TermsDialog heading={heading} on.close={@is_setting_terms = false}/>
  }
  if @is_setting_error {
    <ProbeErrorDialog heading={heading} on.close={@is_setting_error = false}/>
  }
  if @is_editing {
    <EditCondenserDialog heading={heading} on.close={@is_editing = false}/>
  }
}

view TermsList(heading: Heading) {
  <dl class="terms">
    if heading.terms is some(terms) {
      <div><dt>"Next shutdown"</dt><dd>{locale.date(terms.shutdown)}</dd></div>
      <div><dt>"Minimum wall"</dt><dd>"{terms.minimum} mm"</dd></div>
      <div><dt>"Plug limit"</dt><dd>{terms.plug_limit.with_noun("tube", "tubes")}</dd></div>
    }
    <div><dt>"Probe error"</dt><dd>"{heading.probe_error} mm"</dd></div>
  </dl>
}
