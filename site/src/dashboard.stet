// What the page has open, and everything that follows from it.
import ./evidence { Confidence }
import ./rollout { Rollout }
import ./samples { Sample }
import ./selection { Choice, Selection }
import ./tally { Tally }
import ./wave
import ./wave_limits

pub type Source = sample(Sample) | file(name: Text)

pub fn Source.title(self) -> Text {
  match self {
    :sample(sample) => sample.title
    :file(name) => name
  }
}

pub var source = Source.sample(:city)
pub var current = Sample.city.pilot()
pub var confidence = Confidence.usual
pub var selected = Selection {}

pub live groups = @current.groups.map(group => evidence.assess(group, @confidence))
pub live fleet = Tally.of(@groups)
pub live selected_groups = @selected.narrow(@groups)

pub live proposed = match (wave_limits.limit, wave_limits.target) {
  (some(limit), some(target)) => wave.propose(@current, limit, target)
  else => wave.propose(@current, 0, 1)
}

pub live forecast =
  @proposed.if_all_pass(@current.groups).map(group => evidence.assess(group, @confidence))

pub fn open(chosen: Source, rollout: Rollout) {
  @source = chosen
  @current = rollout
  @selected = Selection {}
}

pub fn set_confidence(chosen: Confidence) { @confidence = chosen }

pub fn toggle(choice: Choice) { @selected.toggle(choice) }

pub fn select(choices: List<Choice>) { @selected = Selection { choices } }
