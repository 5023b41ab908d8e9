// What the page has open, and everything that follows from it.
import extra/undo
import ./evidence { Confidence }
import ./rollout { Rollout }
import ./samples { Outcome, Sample }
import ./selection { Choice, Selection }
import ./tally { Tally }
import ./usage_file { Document }
import ./wave
import ./wave_limits

pub type Source = sample(Sample) | file(Document)

pub fn Source.title(self) -> Text {
  match self {
    :sample(sample) => sample.title
    :file(file) => file.name
  }
}

pub fn Source.document(self) -> Document? {
  if self is :file(file) { file } else { none }
}

// A rollout, and how each wave that has been run on it went.
data Progress { rollout: Rollout, outcomes: List<Outcome> = [] }

var progress = Progress { rollout: Sample.city.pilot() }
var history = undo.History<Progress>.new()

pub var source = Source.sample(:city)

// Tells one fleet from the next, even if their files have the same name.
pub var fleets_opened = 0
pub var confidence = Confidence.usual
pub var selected = Selection {}
var inspected_id: Size? = none

pub live current = @progress.rollout
pub live outcomes = @progress.outcomes
pub live groups = evidence.assess_all(@current, @confidence)
pub live inspected = @groups.first_where(it => it.group.id == @inspected_id)
pub live fleet = Tally.of(@groups)
pub live selected_groups = @selected.narrow(@groups)

pub live proposed = match (wave_limits.limit, wave_limits.target) {
  (some(limit), some(target)) => wave.propose(@current, limit, target)
  else => wave.propose(@current, 0, 1)
}

pub live forecast = @proposed.if_all_pass(@groups, @confidence)

// The proofs are about one call each. These say that the page makes those calls with what's on
// screen, and the page tests check them after each event.
tested claim @proposed.asks.sum(ask => ask.devices) <= (wave_limits.limit else 0)

tested claim every ask in @proposed.asks {
  ask.group == @current.groups[ask.group.id]
    and ask.group.testers + ask.devices <= (wave_limits.target else 0)
}

tested claim @fleet.groups == @current.groups.size
  and @fleet.testers == @current.devices.count((_, it) => @current.groups[it.group].has_tester(it))

tested claim Tally.of(@forecast).testers == @fleet.testers + @proposed.size()
tested claim every it in @groups { it.ceiling == evidence.ceiling(it.group, @confidence) }
tested claim every it in @forecast { it.ceiling == evidence.ceiling(it.group, @confidence) }

// Choosing the fleet that's already open keeps its waves.
pub fn open_sample(sample: Sample) {
  if @source != :sample(sample) { open(:sample(sample), sample.pilot()) }
}

pub fn open_file(file: Document, rollout: Rollout) { open(:file(file), rollout) }

fn open(chosen: Source, rollout: Rollout) {
  @source = chosen
  @fleets_opened += 1
  @progress = Progress { rollout }
  @history.clear()
  @selected = Selection {}
  @inspected_id = none
}

// Only a made-up fleet can be given made-up results.
pub fn run_wave() {
  :sample(sample) = @source else return
  next = copy @proposed
  if next.asks.is_empty() { return }
  @history.change(edit @progress, it => {
    outcome = sample.run(edit it.rollout, next)
    it.outcomes.push(outcome)
  })
}

pub fn undo_wave() { @history.undo(edit @progress) }

pub fn set_confidence(chosen: Confidence) { @confidence = chosen }

pub fn inspect(id: Size?) { @inspected_id = id }

pub fn toggle(choice: Choice) { @selected.toggle(choice) }

pub fn select(choices: List<Choice>) { @selected = Selection { choices } }
