// A rollout dashboard that shows which devices a pilot says nothing about.
import widgets/tooltips
import ./fleet_map { FleetMap }
import ./headline { Headline }

view Page() {
  <div class="page">
    <header class="top-bar">
      <span class="wordmark">
        <span class="swatch" data-standing="unknown"></span>"Who the Pilot Missed"
      </span>
    </header>
    <main>
      <Headline/>
      <div class="board">
        <FleetMap/>
      </div>
    </main>
    <tooltips.Tooltips/>
  </div>
}
