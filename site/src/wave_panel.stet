// The proposed wave: its limits, what it would find out, and who is in it.
import browser
import icons { Icon }
import ./bars { StandingBar }
import ./dashboard
import ./evidence { Assessed }
import ./tally { Tally }
import ./usage_file
import ./wave { Ask }
import ./wave_limits { WaveLimits }
import ./wording

pub view WavePanel() {
  live proposed = dashboard.proposed

  <section class="panel wave" aria-labelledby="wave-title">
    <header>
      <hgroup>
        <h2 id="wave-title">"The next wave"</h2>
        <p>"The largest untested combinations go first."</p>
      </hgroup>
    </header>
    <WaveLimits/>
    <p class="promise">{wave_limits.complaint else wording.wave_summary(@proposed)}</p>
    if not @proposed.asks.is_empty() {
      <div class="forecast">
        <Outlook label="Now" groups={dashboard.groups}/>
        <Outlook label="If they all pass" groups={dashboard.forecast}/>
      </div>
      <div class="actions">
        <button on.click={download_wave()}><Icon name={icons.download}/>"Download list"</button>
      </div>
      <ol class="asks" aria-label="Devices to ask for" tabindex="0">
        for ask in @proposed.asks key ask.group.id { <AskRow ask={ask}/> }
      </ol>
    }
  </section>
}

view Outlook(label: Str, groups: List<Assessed>) {
  live fleet = Tally.of(groups)

  <div class="outlook">
    <p><span>{label}</span><strong>"{@fleet.unknown_devices.with_commas()} unknown"</strong></p>
    <StandingBar groups={groups} whole={@fleet.devices}/>
  </div>
}

view AskRow(ask: Ask) {
  <li class.faded={not dashboard.selected.includes(ask.group.combination)}>
    <span class="pin">"+{ask.devices}"</span>
    <span class="who">
      <span>{ask.group.combination.label()}</span>
      <small>{wording.head_count(ask.group.devices, ask.group.testers, ask.group.failed)}</small>
    </span>
  </li>
}

fn download_wave() {
  Files.download(File([usage_file.write_wave(dashboard.proposed)], "next-wave.csv"))
}
