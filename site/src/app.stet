// A rollout dashboard that shows which devices a pilot says nothing about.
import widgets/tooltips
import ./blind_spot_cards { BlindSpotCards }
import ./comparison_charts { ComparisonCharts, SelectionBar }
import ./dashboard
import ./fleet_map { FleetMap }
import ./group_sheet { GroupSheet }
import ./group_table { GroupTable }
import ./headline { Headline }
import ./method { Method }
import ./top_bar { TopBar }
import ./unsaved_notice { UnsavedNotice }
import ./wave_panel { WavePanel }

view Page() {
  <div class="page">
    <TopBar/>
    <UnsavedNotice/>
    <main>
      <Headline/>
      <div class="board">
        <FleetMap/>
        <ComparisonCharts/>
        <WavePanel/>
      </div>
      <BlindSpotCards/>
      <GroupTable key={dashboard.fleets_opened}/>
    </main>
    <Method/>
    <SelectionBar/>
    if dashboard.inspected is some(assessed) { <GroupSheet assessed={assessed}/> }
    <tooltips.Tooltips/>
  </div>
}
