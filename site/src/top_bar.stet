// The page's name, and the choice of what it shows.
import icons { Icon }
import widgets/menus
import ./dashboard
import ./evidence { Confidence }
import ./open_dialog { OpenDialog }
import ./samples { Sample }

pub view TopBar() {
  var is_opening = false

  <header class="top-bar">
    <span class="wordmark">
      <span class="swatch" data-standing="unknown"></span>
      "Who the Pilot Missed"
      <small class="tagline">"A rollout of new sign-in software"</small>
    </span>
    <label class="inline">
      "Confidence"
      <select value={dashboard.confidence} on.change={dashboard.set_confidence(value)}>
        for choice in Confidence.all { <option value={choice.name}>"{choice.percent}%"</option> }
      </select>
    </label>
    <SourceMenu/>
    <button on.click={@is_opening = true}><Icon name={icons.folder_open}/>"Open a file"</button>
  </header>
  if @is_opening { <OpenDialog on.close={@is_opening = false}/> }
}

view SourceMenu() {
  <menus.Menu id="source" popup_label="Made-up fleets">
    view label() {
      <span class="source-title">{dashboard.source.title()}</span>
      if dashboard.source is :sample(_) { <span class="badge">"Made up"</span> }
      <Icon name={icons.chevron_down}/>
    }
    for sample in Sample.all {
      <menus.RadioItem
        checked={dashboard.source == :sample(sample)}
        on.click={dashboard.open_sample(sample)}
      >
        {sample.title}
      </menus.RadioItem>
    }
  </menus.Menu>
}
