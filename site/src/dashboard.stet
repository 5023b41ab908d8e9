// What the page has open, and everything that follows from it.
import ./evidence { Confidence }
import ./rollout { Rollout }
import ./samples { Sample }
import ./selection { Choice, Selection }
import ./tally { Tally }

pub type Source = sample(Sample) | file(name: Text)

pub fn Source.title(self) -> Text {
  match self {
    :sample(sample) => sample.title
    :file(name) => name
  }
}

pub var source = Source.sample(:city)
pub var current = Sample.city.pilot()
pub var confidence = Confidence.usual
pub var selected = Selection {}

pub live groups = @current.groups.map(group => evidence.assess(group, @confidence))
pub live fleet = Tally.of(@groups)
pub live selected_groups = @selected.narrow(@groups)

pub fn open(chosen: Source, rollout: Rollout) {
  @source = chosen
  @current = rollout
  @selected = Selection {}
}

pub fn set_confidence(chosen: Confidence) { @confidence = chosen }

pub fn toggle(choice: Choice) { @selected.toggle(choice) }

pub fn select(choices: List<Choice>) { @selected = Selection { choices } }
