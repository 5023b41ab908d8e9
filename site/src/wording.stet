// Puts figures into words, without rounding a risk away.
import ./direction
import ./evidence { Assessed, Confidence }
import ./follow_up { Added, Change }
import ./rollout { Group }
import ./samples { Outcome }
import ./tally { Tally }
import ./tester_list { Excerpt, Listed }
import ./wave { Wave }

// A share to the nearest percent. It's only 0% for none, and only 100% for all.
pub fn share(part: Int, whole: Int) -> Text {
  claim if 0 <= part <= whole { (result == "0%") == (part == 0) }
  claim if 0 < part <= whole { (result == "100%") == (part == whole) }

  if part == 0 { return "0%" }
  percent = (part * 200 + whole) / (whole * 2)
  if percent == 0 { return "<1%" }
  if percent == 100 and part < whole { ">99%" } else { "{percent}%" }
}

// How high a group's failure rate could be. Every view gets its words for that from here.
pub fn worst_rate(assessed: Assessed) -> Text {
  claim (result == "Unknown") == (assessed.group.testers == 0)

  // Its figure is the ceiling, rounded up to a whole percent or to a tenth.
  claim if assessed.ceiling is :at_most(most) {
    tenths = (most * 1000).ceil_div(assessed.group.devices)
    whole = (most * 100).ceil_div(assessed.group.devices)
    result == "≤ {whole}%" or result == "≤ {tenths / 10}.{tenths % 10}%"
  }

  rate = assessed.worst_rate() else return "Unknown"
  if rate >= 100 { "≤ {rate.ceil_div(10)}%" } else { "≤ {rate / 10}.{rate % 10}%" }
}

// A whole group in one line, for a tooltip or a screen reader.
pub fn summary(assessed: Assessed) -> Text {
  group = assessed.group
  counts = head_count(group.devices, group.testers, group.failed)
  "{group.combination.label()}: {counts}. Failure rate: {worst_rate(assessed)}"
}

// What a group's evidence says, in full sentences.
pub fn finding(assessed: Assessed, confidence: Confidence) -> Text {
  group = assessed.group
  devices = group.devices.with_noun("device")
  :at_most(most) = assessed.ceiling
    else return "It has {devices} and no testers, so the pilot says nothing about it."

  failed = if group.failed == 0 { "none" } else { group.failed.with_commas() }
  tried = "{group.testers.with_commas()} of its {devices} tried the update, and {failed} failed."
  if group.still_to_come() == 0 { return "{tried} There's nobody left to test." }
  "{tried} With {confidence.percent}% confidence, no more than {most.with_commas()} would fail in all."
}

// Which of a group's testers are in its list, and how many that failed aren't.
pub fn listed_testers(group: Group, lines: [Listed]) -> Text {
  failed = lines.count(line => line.trial.failures > 0)
  passed = lines.size - failed
  more = group.failed - failed
  if more > 0 {
    return "These are the {failed} testers with the most failures. {more.with_commas()} more failed, and {named_in_counts(more)}."
  }

  if lines.size == group.testers {
    return if lines.size == 1 {
      "This is its only tester."
    } else {
      "These are all of its testers."
    }
  }

  if failed == 0 { return "These are the {passed} busiest." }
  failing = if failed == 1 { "the tester that failed" } else { "the {failed} testers that failed" }
  match passed {
    0 => "These are {failing}."
    1 => "These are {failing}, and the busiest of the others."
    else => "These are {failing}, and the {passed} busiest of the others."
  }
}

// Why a fixed group's devices are listed, and how many more there are.
pub fn listed_awaiting(list: Excerpt) -> Text {
  reason = "A device is listed if it failed before the fix, and hasn't signed in on that build or a later one."
  more = list.total - list.lines.size
  if more == 0 { return reason }
  "These are the {list.lines.size} with the most failures. {more.with_commas()} more {if more == 1 { "awaits" } else { "await" }} a retest, and {named_in_counts(more)}. {reason}"
}

fn named_in_counts(devices: Int) -> Text {
  "the downloaded counts name {if devices == 1 { "it" } else { "them" }}"
}

pub fn awaiting(devices: Int) -> Text {
  "{devices.with_noun("device awaits", "devices await")} a retest"
}

// Several groups in one line.
pub fn tally_summary(name: Str, part: Tally) -> Text {
  if part.devices == 0 { return "{name}: no devices" }
  counts = head_count(part.devices, part.testers, part.failed)
  "{name}: {counts}. {share(part.unknown_devices, part.devices)} of the devices are unknown."
}

pub fn head_count(devices: Int, testers: Int, failed: Int) -> Text {
  trials = if testers == 0 { "no testers" } else { testers.with_noun("tester") }
  failures = if failed > 0 { ", {failed.with_commas()} failed" } else { "" }
  "{devices.with_noun("device")}, {trials}{failures}"
}

// The page's headline: how the pilot went, and then what it leaves open.
pub fn verdict(fleet: Tally, awaiting_count: Int) -> (Text, Text) {
  claim (result.0 == "The pilot is clean.")
    == (fleet.testers != 0 and fleet.failed == 0 and awaiting_count == 0)
  claim (result.0 == "Nobody has tried the update.")
    == (fleet.testers == 0 and fleet.failed == 0 and awaiting_count == 0)
  claim if fleet.failed == 0 and awaiting_count != 0 { result.0 == "{awaiting(awaiting_count)}." }
  claim (result.1 == "Every combination has at least one tester.")
    == (fleet.testers != 0 and fleet.unknown_devices == 0)

  outcome = if fleet.failed != 0 {
    "{fleet.failed.with_noun("tester")} failed."
  } else if awaiting_count != 0 {
    "{awaiting(awaiting_count)}."
  } else if fleet.testers == 0 {
    "Nobody has tried the update."
  } else {
    "The pilot is clean."
  }

  if fleet.testers == 0 { return (outcome, "Every device is unknown.") }
  if fleet.unknown_devices == 0 {
    return (outcome, "Every combination has at least one tester.")
  }

  missed = share(fleet.unknown_devices, fleet.still_to_come())
  (outcome, "Nothing is known about {missed} of the devices still to come.")
}

// What a wave would do, or why it's empty.
pub fn wave_summary(wave: Wave) -> Text {
  if wave.limit == 0 { return "Raise the size limit to plan a wave." }
  if wave.asks.is_empty() {
    return "There's nobody to add. Each combination has the testers that you asked for, has no devices left, or has already failed."
  }

  untested = wave.asks.count(ask => ask.group.testers == 0)
  topped_up = wave.asks.size - untested
  first_trials = "give {untested.with_noun("combination")} a first trial"
  effect = match (untested, topped_up) {
    (_, 0) => first_trials
    (0, _) => "top up {topped_up.with_noun("combination")}"
    else => "{first_trials}, and top up {topped_up.with_commas()} more"
  }

  of_which = match (wave.size(), wave.retest_count()) {
    (_, 0) => ""
    (1, _) => ", which is a retest,"
    (_, 1) => ", of which 1 is a retest,"
    (_, several) => ", of which {several.with_commas()} are retests,"
  }

  "{wave.size().with_noun("device")}{of_which} would {effect}."
}

pub fn change_summary(change: Change) -> Text {
  match change {
    :wave(number, outcome) => outcome_summary(number, outcome)
    :results(file_name, added) => "{direction.isolated(file_name)}: {added_summary(added)}"
    :fix(combination, build) => "{combination.label()} is marked as fixed in build {build}."
  }
}

fn added_summary(added: Added) -> Text {
  testers = added.testers.with_noun("tester was", "testers were")
  failed = if added.newly_failed == 0 { "none" } else { added.newly_failed.with_commas() }
  rows = added.rows_set_aside.with_noun("row was", "rows were")
  "{testers} added, {failed} newly failed, and {rows} set aside."
}

fn outcome_summary(number: Int, outcome: Outcome) -> Text {
  ran = "Wave {number} ran on {outcome.devices.with_noun("device")}"
  if outcome.failed == 0 { return "{ran}, and none failed." }
  "{ran}, and {outcome.failed.with_commas()} failed, in {outcome.failing_groups.with_noun("combination")}."
}
