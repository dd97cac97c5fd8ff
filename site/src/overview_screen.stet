// The first screen, which has each station that the person may see, with its condensers.
import icons { Icon }
import locale
import ../../src/account
import ../../src/stations { Site, Summary }
import ./advice { BorderlineCount, Budget, ReadAgainCount, ReplacedWithPlugsCount, headline }
import ./condenser_forms { NewCondenserDialog }
import ./layout { Shell }
import ./station_forms { NewStationDialog, RenameDialog }

view Overview() at "/" in Shell {
  live me = await Server.account.me()
  live sites = await Server.stations.overview()
  var is_adding = false

  <title>"Overview"</title>
  <header>
    <h1>
      if @me.works_for_firm { "Stations" } else { "Your condensers" }
    </h1>
    if @me.works_for_firm {
      <button class="primary" on.click={@is_adding = true}>
        <Icon name={icons.plus}/>"Add a station"
      </button>
    }
  </header>
  if @sites.is_empty() {
    <p class="empty">
      if @me.works_for_firm {
        "There are no stations yet. Add one and its condensers, and then invite its engineer."
      } else {
        "You don't belong to a station yet. Ask the inspection firm to add you to yours."
      }
    </p>
  }
  for site in @sites key site.station.id {
    <SiteSection site={site} may_edit={@me.works_for_firm}/>
  }
  if @is_adding { <NewStationDialog on.close={@is_adding = false}/> }
}

view SiteSection(site: Site, may_edit: Bool) {
  live station = site.station
  var is_adding = false
  var is_renaming = false

  <section class="stack">
    <header class="row">
      <h2>{@station.name}</h2>
      if may_edit {
        <button
          class="ghost small end"
          aria-label="Rename {@station.name}"
          on.click={@is_renaming = true}
        >
          "Rename"
        </button>
        <button
          class="small"
          aria-label="Add a condenser to {@station.name}"
          on.click={@is_adding = true}
        >
          <Icon name={icons.plus}/>"Add a condenser"
        </button>
      }
    </header>
    if site.condensers.is_empty() {
      <p class="empty">"The firm hasn't added a condenser here yet."</p>
    }
    <div class="cards">
      for summary in site.condensers { <CondenserCard summary={summary}/> }
    </div>
    if @is_adding {
      <NewCondenserDialog station={@station} on.close={@is_adding = false}/>
    }
    if @is_renaming {
      <RenameDialog station={@station} on.close={@is_renaming = false}/>
    }
  </section>
}

view CondenserCard(summary: Summary) {
  <div class="card stack">
    <hgroup>
      <h3><a href="/condensers/{summary.id}">{summary.design.name}</a></h3>
      <p>
        "{summary.design.tube_count().with_noun("tube", "tubes")}, {summary.read_count.with_commas()} read"
      </p>
    </hgroup>
    if summary.terms is some(terms) {
      shutdown = locale.date(terms.shutdown)
      if summary.has_expired {
        <p class="status warning">"The shutdown of {shutdown} has passed"</p>
      } else {
        <p class="muted">"Next shutdown {shutdown}"</p>
      }
      <strong class.danger={summary.tally.left_over > 0}>
        {headline(summary.tally, has_readings: summary.read_count > 0)}
      </strong>
      <ReplacedWithPlugsCount tally={summary.tally}/>
      <BorderlineCount tally={summary.tally}/>
      <ReadAgainCount tally={summary.tally}/>
      <Budget tally={summary.tally} limit={terms.plug_limit}/>
    } else {
      <p class="status warning">"Waiting for the station's shutdown date and limits"</p>
    }
  </div>
}
