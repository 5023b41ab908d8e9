// The proposed wave: its limits, what it would find out, and who is in it.
import browser
import icons { Icon }
import ./bars { StandingBar }
import ./combination_name { CombinationName }
import ./dashboard
import ./evidence { Assessed }
import ./results_dialog { ResultsDialog }
import ./tally { Tally }
import ./tester_list { Listed }
import ./wave { Ask }
import ./wave_download
import ./wave_limits { WaveLimits }
import ./wording

const max_named_retests = 5

pub view WavePanel() {
  live proposed = dashboard.proposed

  <section class="panel wave" aria-labelledby="wave-title" tabindex="-1">
    <header>
      <hgroup>
        <h2 id="wave-title">"The next wave"</h2>
        if @proposed.retest_count() > 0 {
          <p>"Retests go first, and then the largest untested combinations."</p>
        } else {
          <p>"The largest untested combinations go first."</p>
        }
      </hgroup>
    </header>
    <WaveLimits/>
    <p class="promise">{wave_limits.complaint else wording.wave_summary(@proposed)}</p>
    if not @proposed.asks.is_empty() {
      <div class="forecast">
        <Outlook label="Now" groups={dashboard.groups}/>
        <Outlook label="If they all pass" groups={dashboard.forecast}/>
      </div>
      <div class="actions">
        if dashboard.source is :sample(_) {
          // The second half of a double click would run a wave that nobody has seen.
          <button
            class="primary"
            data-tip="Plays it out on this made-up fleet, which has hidden faults"
            on.click={if event.click_count < 2 { dashboard.run_wave() }}
          >
            <Icon name={icons.play}/>"Run this wave"
          </button>
        }
        <button on.click={download_wave()}><Icon name={icons.download}/>"Download list"</button>
      </div>
    }
    if dashboard.source is :file(_) { <AddResults/> }
    <LastOutcome/>
    if not @proposed.asks.is_empty() {
      <ol class="asks" aria-label="Devices to ask for" tabindex="0">
        for ask in @proposed.asks key ask.group.id { <AskRow ask={ask}/> }
      </ol>
    }
  </section>
}

view Outlook(label: Str, groups: List<Assessed>) {
  live fleet = Tally.of(groups)

  <div class="outlook">
    <p><span>{label}</span><strong>"{@fleet.unknown_devices.with_commas()} unknown"</strong></p>
    <StandingBar groups={groups} whole={@fleet.devices}/>
  </div>
}

view AddResults() {
  var is_adding = false

  <div class="actions">
    <button class="primary" on.click={@is_adding = true}>
      <Icon name={icons.file_plus}/>"Add results"
    </button>
  </div>
  if @is_adding { <ResultsDialog on.close={@is_adding = false}/> }
}

view LastOutcome() {
  <div class="last-outcome" role="status">
    if dashboard.last_change is some(change) {
      <p class.danger={change.found_failures()}>{wording.change_summary(change)}</p>
    }
    if dashboard.can_undo {
      // The second half of a double click would lose another change, and there's no Redo.
      <button class="small" on.click={if event.click_count < 2 { dashboard.undo_change() }}>
        "Undo"
      </button>
    }
  </div>
}

view AskRow(ask: Ask) {
  <li class.faded={not dashboard.selected.includes(ask.group.combination)}>
    <span class="pin">"+{ask.devices.with_commas()}"</span>
    <span class="who">
      <CombinationName combination={ask.group.combination}/>
      <small>{wording.head_count(ask.group.devices, ask.group.testers, ask.group.failed)}</small>
      if ask.group.fixed_in is some(build) { <small class="fixed">"Fixed in build {build}"</small> }
      if not ask.retests.is_empty() { <NamedRetests retests={ask.retests}/> }
    </span>
  </li>
}

// Each name has a box, since a name can have any comma or quote that might set it off.
view NamedRetests(retests: List<Listed>) {
  live more = retests.size - max_named_retests

  <small class="named">
    <span>"Retest"</span>
    for retest in retests[..min(retests.size, max_named_retests)] {
      " " <span class="retest">{retest.name}</span>
    }
    if @more > 0 { " " <span>"and {@more.with_commas()} more"</span> }
  </small>
}

fn download_wave() {
  list = wave_download.wave_file(dashboard.proposed)
  Files.download(File([list.text], list.name))
}
