// What the page has open, and everything that follows from it.
import browser
import extra/undo
import ./counts_download
import ./device { Build }
import ./document { Document }
import ./evidence { Confidence }
import ./follow_up { Change }
import ./intake
import ./rollout { Rollout }
import ./samples { Sample }
import ./selection { Choice, Selection }
import ./tally { Tally }
import ./wave { Wave }
import ./wave_limits

pub type Source = sample(Sample) | file(Document)

pub fn Source.title(self) -> Text {
  match self {
    :sample(sample) => sample.title
    :file(file) => file.name
  }
}

fn Source.document(self) -> Document? {
  if self is :file(file) { file } else { none }
}

// A rollout, and the changes that it has been through since it was opened.
data Progress { rollout: Rollout, changes: List<Change> = [], version: Int = 0 }

var progress = Progress { rollout: Sample.city.pilot() }
var history = undo.History<Progress>.new()

// No version is used twice, so a change that follows an Undo can't pass for one that was
// downloaded.
var last_version = 0
var downloaded_version = 0

pub var source = Source.sample(:city)

// Tells one fleet from the next, even if their files have the same name.
pub var fleets_opened = 0
pub var confidence = Confidence.usual
pub var selected = Selection {}
var inspected_id: Size? = none

pub live current = @progress.rollout
pub live last_change = @progress.changes.last()
pub live can_undo = @history.can_undo()
pub live has_changes_to_download = @source is :file(_) and @progress.version != @downloaded_version
pub live groups = evidence.assess_all(@current, @confidence)
pub live inspected = @groups.first_where(it => it.group.id == @inspected_id)
pub live fleet = Tally.of(@groups)
pub live selected_groups = @selected.narrow(@groups)

// There's no wave while either of its fields is blank or wrong.
pub live proposed = match (wave_limits.limit, wave_limits.target) {
  (some(limit), some(target)) => wave.propose(@current, limit, target)
  else => Wave.empty()
}

pub live forecast = @proposed.if_all_pass(@groups, @confidence)

// The proofs are about one call each. These say that the page makes those calls with what's on
// screen, and the page tests check them after each event.
tested claim @proposed.asks.sum(ask => ask.devices) <= (wave_limits.limit else 0)

tested claim every ask in @proposed.asks {
  ask.group == @current.groups[ask.group.id]
    and ask.new_testers() <= max(0, (wave_limits.target else 0) - ask.group.testers)
    and every it in ask.retests {
      @current.devices.get(it.name) is some(device) and ask.group.awaits_retest_of(device)
    }
}

tested claim @fleet.groups == @current.groups.size
  and @fleet.testers == @current.devices.count((_, it) => @current.groups[it.group].has_tester(it))

tested claim Tally.of(@forecast).testers == @fleet.testers + @proposed.size()
tested claim every it in @groups { it.ceiling == evidence.ceiling(it.group, @confidence) }
tested claim every it in @forecast { it.ceiling == evidence.ceiling(it.group, @confidence) }

// Choosing the fleet that's already open keeps its waves.
pub fn open_sample(sample: Sample) {
  if @source != :sample(sample) { open(:sample(sample), sample.pilot()) }
}

pub fn open_file(file: Document) { open(:file(file), intake.parse(file.text)) }

fn open(chosen: Source, rollout: Rollout) {
  @source = chosen
  @fleets_opened += 1
  @progress = Progress { rollout }
  @history.clear()
  @downloaded_version = 0
  @selected = Selection {}
  @inspected_id = none
}

// Only a made-up fleet can be given made-up results.
pub fn run_wave() {
  :sample(sample) = @source else return
  next = copy @proposed
  if next.asks.is_empty() { return }
  var rollout = @current
  outcome = sample.run(edit rollout, next)
  keep(rollout, :wave(@progress.changes.count(change => change is :wave(_, _)) + 1, outcome))
}

// Nor is a made-up fleet ever given real ones.
pub fn add_results(file: Document) {
  if @source is :sample(_) { return }
  (rollout, added) = follow_up.with_results(@current, file.text)
  keep(rollout, :results(file.name, added))
}

pub fn mark_fixed(id: Size, build: Build) {
  keep(follow_up.with_fix(@current, id, build), :fix(@current.groups[id].combination, build))
}

fn keep(take rollout: Rollout, take change: Change) {
  @history.record(@progress)
  @last_version += 1
  @progress = Progress { rollout, changes: @progress.changes + [change], version: @last_version }
}

pub fn undo_change() { @history.undo(edit @progress) }

pub fn download_counts() {
  counts = counts_download.counts_file(@current, @source.document())
  Files.download(File([counts.text], counts.name))
  @downloaded_version = @progress.version
}

pub fn set_confidence(chosen: Confidence) { @confidence = chosen }

pub fn inspect(id: Size?) { @inspected_id = id }

pub fn toggle(choice: Choice) { @selected.toggle(choice) }

pub fn select(choices: List<Choice>) { @selected = Selection { choices } }
