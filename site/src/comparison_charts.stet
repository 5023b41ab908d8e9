// Four linked charts, each of which sets the pilot's share of a value against the fleet's.
import ./bars { StandingBar }
import ./combination { Facet }
import ./comparison
import ./dashboard
import ./direction
import ./selection { Choice }
import ./tally { Segment, Tally }
import ./wording

const usual_rows = 7

pub view ComparisonCharts() {
  <section class="panel comparison" aria-labelledby="comparison-title">
    <header>
      <hgroup>
        <h2 id="comparison-title">"The pilot and everyone"</h2>
        <p>"Choose rows to narrow the other charts."</p>
      </hgroup>
    </header>
    <p class="key">
      <span><span class="swatch pilot"></span>"Share of testers"</span>
      <span><span class="swatch everyone"></span>"Share of all devices"</span>
    </p>
    <div class="charts">
      for facet in Facet.all { <Chart facet={facet} key={dashboard.fleets_opened}/> }
    </div>
  </section>
}

view Chart(facet: Facet) {
  var shows_all = false

  live compared = comparison.compare(dashboard.groups, facet, dashboard.selected)
  live shown = if @shows_all { @compared.rows } else { @usual }
  live usual = @compared.first_and_chosen(usual_rows, dashboard.selected.values(facet))
  live more = @compared.rows.size - @usual.size

  // Folding a long chart takes its button far up the page.
  action fold() {
    restart if running

    @shows_all = false
    await next_draw()
    Window.scroll_into_view("more-{facet.name}")
  }

  <div class="chart" role="group" aria-label={facet.label} data-facet={facet.name}>
    <h3>{facet.label}</h3>
    <div class="rows" class.long-names={@compared.rows.any(row => combination.is_long(row.value))}>
      for row in @shown { <Row facet={facet} row={row} whole={@compared.whole}/> }
    </div>
    if @more > 0 {
      <button
        id="more-{facet.name}"
        class="link more"
        aria-expanded={@shows_all}
        on.click={if @shows_all { fold() } else { @shows_all = true }}
      >
        if @shows_all { "Show fewer" } else { "Show {@more} more" }
      </button>
    }
  </div>
}

view Row(facet: Facet, row: Segment, whole: Tally) {
  live choice = Choice { facet, value: row.value }
  live part = Tally.of(row.groups)
  live summary = wording.tally_summary(direction.isolated(row.value), @part)

  <button
    class="plain chart-row"
    class.faded={@part.devices == 0 or not dashboard.selected.allows(facet, row.value)}
    aria-pressed={dashboard.selected.choices.has(@choice)}
    aria-label={@summary}
    data-tip={@summary}
    on.click={dashboard.toggle(@choice)}
  >
    <span class="name">{row.value}</span>
    <span class="bar">
      <span class="pilot" style.width="{bars.percent_of(@part.testers, whole.testers)}%"></span>
    </span>
    <span class="share of-pilot">
      if @part.testers == 0 { "none" } else { {wording.share(@part.testers, whole.testers)} }
    </span>
    <StandingBar groups={row.groups} whole={whole.devices}/>
    <span class="share of-fleet">
      if @part.devices == 0 { "none" } else { {wording.share(@part.devices, whole.devices)} }
    </span>
  </button>
}

// Floats over the page while anything is selected, since the selection reaches all down it.
pub view SelectionBar() {
  <div class="selection-bar" role="status">
    if not dashboard.selected.is_empty() {
      <p>
        {wording.tally_summary(dashboard.selected.label(), Tally.of(dashboard.selected_groups))}
      </p>
      <button class="small" on.click={dashboard.select([])}>"Show everyone"</button>
    }
  </div>
}
