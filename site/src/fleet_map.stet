// Every combination as a tile, whose area is its devices and whose color is its standing.
import browser
import ./combination { Facet }
import ./dashboard
import ./direction
import ./evidence { Assessed, Standing }
import ./tally { Segment }
import ./treemap { Rect }
import ./wording

// This only guides the tiles' shapes. Their areas are in proportion at any width.
const usual_width = 680.0

// The bands share this height, and any room that taller panels beside the map leave.
const least_height = 540.0

// Any more bands than this don't make the map taller, so it scrolls unless it's given the room.
const max_unscrolled = 9

pub view FleetMap() {
  var facet = Facet.system
  var is_cut_off = false

  live segments = tally.segments(dashboard.groups, @facet)
  live scrolls = @segments.size > max_unscrolled

  fn watch_overflow(frame: HTMLElement) {
    ResizeObserver(_ => @is_cut_off = frame.scroll_height > frame.client_height).observe(frame)
  }

  <section class="panel fleet-map" aria-labelledby="map-title">
    <header>
      <hgroup>
        <h2 id="map-title">"The whole fleet"</h2>
        <p>
          "A tile is one combination. Its size is its devices, and its number is how high its failure rate could still be."
        </p>
      </hgroup>
      <label class="inline">
        "Arrange by"
        <select value={edit @facet}>
          for choice in Facet.all { <option value={choice.name}>{choice.label}</option> }
        </select>
      </label>
    </header>
    <div
      class="bands"
      class.scrolls={@scrolls}
      key={(dashboard.fleets_opened, @facet)}
      on.mount={watch_overflow(element)}
    >
      for segment in @segments { <Band segment={segment} facet={@facet}/> }
    </div>
    if @scrolls {
      <p class="goes-on">
        if @is_cut_off {
          "Scroll the map to see all {@segments.size.with_noun(@facet.label.lower_ascii())}."
        }
      </p>
    }
    <Legend/>
  </section>
}

view Band(segment: Segment, facet: Facet) {
  var drawn_height = 0.0

  live height = least_height * F64(segment.devices()) / F64(dashboard.fleet.devices)
  live aspect = usual_width / max(@height, @drawn_height)
  live places = treemap.tiles(segment.groups.map(it => it.group.devices), @aspect)

  fn watch_height(tiles: HTMLElement) {
    ResizeObserver(_ => @drawn_height = F64(tiles.client_height)).observe(tiles)
  }

  <div class="band" style.flex-grow="{segment.devices()}">
    <h3>
      {direction.isolated(segment.value)} " " <small>{segment.devices().with_noun("device")}</small>
    </h3>
    <div class="tiles" style.height="{@height}px" on.mount={watch_height(element)}>
      for at, assessed in segment.groups key assessed.group.id {
        <Tile assessed={assessed} place={@places[at]} arranged_by={facet}/>
      }
    </div>
  </div>
}

view Tile(assessed: Assessed, place: Rect, arranged_by: Facet) {
  live others = Facet.all.filter(facet => facet != arranged_by)
  live asked = dashboard.proposed.asked_of(assessed.group.id)

  <button
    class="plain tile"
    class.faded={not dashboard.selected.includes(assessed.group.combination)}
    data-standing={assessed.standing().name}
    data-tip={wording.summary(assessed)}
    aria-label={wording.summary(assessed)}
    on.click={dashboard.inspect(assessed.group.id)}
    style.left="{place.left}%"
    style.top="{place.top}%"
    style.width="{place.width}%"
    style.height="{place.height}%"
  >
    <span class="caption">
      <strong>{wording.worst_rate(assessed)}</strong>
      <span class="details">
        for facet in @others { <span>{assessed.group.combination.value(facet)}</span> }
      </span>
    </span>
    if @asked > 0 {
      <span class="pin" class.long={@asked >= 1000}>"+{@asked.with_commas()}"</span>
    }
  </button>
}

view Legend() {
  <ul class="legend">
    for standing in Standing.all {
      <li>
        <span class="swatch" data-standing={standing.name}></span>
        <strong>{standing.label}</strong>
        <small>{standing.meaning}</small>
      </li>
    }
    <li>
      <span class="pin">"+"</span>
      <strong>"Next wave"</strong>
      <small>
        if dashboard.proposed.retest_count() > 0 {
          "New testers and retests"
        } else {
          "New testers"
        }
      </small>
    </li>
  </ul>
}
