// What a group's testers do and don't say about the rest of it.
import ./chance
import ./rollout { Group, Rollout }

pub table Confidence | percent: Int {
  loose              | 90
  usual              | 95
  strict             | 99
}

// An untested group has no number at all, so nothing can draw it as a rate.
pub type Ceiling = unknown | at_most(devices: Int)

// How many of a group's devices could fail, given how its testers fared.
pub fn ceiling(group: Group, confidence: Confidence) -> Ceiling {
  claim (result == :unknown) == (group.testers == 0)
  claim if result is :at_most(most) { group.failed <= most <= group.failed + group.still_to_come() }

  // A group is never called faultless while one of its devices has yet to try the update.
  claim if result == :at_most(0) { group.testers == group.devices and group.failed == 0 }

  // It never flatters: the testers' results rule out every number of faulty devices above it.
  claim if result is :at_most(most) {
    every faulty in most + 1..=group.devices {
      chance.is_ruled_out(group.devices, faulty, group.testers, group.failed, confidence.percent)
    }
  }

  // Nor does it make a group look better than its own testers.
  claim if result is :at_most(most) { most * group.testers >= group.failed * group.devices }

  if group.testers == 0 { return :unknown }
  :at_most(most_that_could_fail(group.devices, group.testers, group.failed, confidence))
}

pub proof fn sign_ins_are_not_evidence(group: Group, sign_ins: Int, confidence: Confidence) {
  claim ceiling(Group { ..group, sign_ins }, confidence) == ceiling(group, confidence)
}

// Finds the largest number of faulty devices that the testers could plausibly have overlooked.
// This is the exact upper confidence bound for drawing without replacement, except that it always
// allows for one more failure while any device is still to come.
fn most_that_could_fail(devices: Int, testers: Int, failed: Int, confidence: Confidence) -> Int {
  require 0 <= failed <= testers <= devices, testers > 0
  claim min(failed + 1, failed + devices - testers) <= result <= failed + devices - testers
  claim result * testers >= failed * devices
  claim every faulty in result + 1..=devices {
    chance.is_ruled_out(devices, faulty, testers, failed, confidence.percent)
  }

  percent = confidence.percent
  still_to_come = devices - testers
  at_testers_rate = (failed * devices).ceil_div(testers)
  var low = max(failed + min(1, still_to_come), at_testers_rate), high = failed + still_to_come
  proof chance.passes_are_sound(devices, high + 1, testers, failed, percent)
  while low < high {
    // The search only gives up numbers that the results rule out.
    invariant chance.is_ruled_out(devices, high + 1, testers, failed, percent)

    middle = high - (high - low) / 2
    if chance.rules_out(devices, middle, testers, failed, percent) {
      high = middle - 1
    } else {
      low = middle
    }
  }

  prove every faulty in low + 1..=devices {
    chance.is_ruled_out(devices, faulty, testers, failed, percent)
  } by {
    chance.more_are_ruled_out(devices, low + 1, faulty, testers, failed, percent)
  }

  low
}

// The classes that the charts color by, from the most reassuring to the least.
pub table Standing | label: Str      | meaning: Str {
  strong           | "Well tested"   | "Up to 10% may fail"
  fair             | "Partly tested" | "Up to 30%"
  thin             | "Barely tested" | "Over 30%"
  failing          | "Failures seen" | "A tester failed"
  unknown          | "Unknown"       | "No trials"
}

// A group, with what its evidence says.
pub type Assessed { pub readonly group: Group, pub readonly ceiling: Ceiling }
  claim (@ceiling == :unknown) == (@group.testers == 0)
  claim if @ceiling is :at_most(most) { @group.failed <= most <= @group.devices }

pub fn assess(group: Group, confidence: Confidence) -> Assessed {
  claim result.group == group and result.ceiling == ceiling(group, confidence)

  Assessed { group, ceiling: ceiling(group, confidence) }
}

// Each group of a rollout, in its order.
pub fn assess_all(rollout: Rollout, confidence: Confidence) -> List<Assessed> {
  claim result.map(it => it.group) == rollout.groups
  claim every it in result { it.ceiling == ceiling(it.group, confidence) }

  rollout.groups.map(group => assess(group, confidence))
}

pub fn Assessed.standing(self) -> Standing {
  claim (result == :unknown) == (@group.testers == 0)
  claim (result == :failing) == (@group.failed > 0)

  // The colors keep the legend's promises of "Up to 10%" and "Up to 30%".
  claim if @ceiling is :at_most(most) and @group.failed == 0 {
    (result == :strong) == (most * 10 <= @group.devices)
      and (result == :thin) == (most * 10 > @group.devices * 3)
  }

  :at_most(most) = @ceiling else return :unknown
  if @group.failed > 0 { return :failing }
  if most * 100 <= @group.devices * 10 { return :strong }
  if most * 100 <= @group.devices * 30 { :fair } else { :thin }
}

// The ceiling as a failure rate, in tenths of a percent. It's rounded up, so it never flatters.
pub fn Assessed.worst_rate(self) -> Int? {
  claim (result is none) == (@group.testers == 0)
  claim if result is some(rate) and @ceiling is :at_most(most) {
    (rate - 1) * @group.devices < most * 1000 <= rate * @group.devices
  }

  :at_most(most) = @ceiling else return none
  (most * 1000).ceil_div(@group.devices)
}

// How a group would stand after a few, some or many more testers, if none of them failed.
pub fn prospects(group: Group, confidence: Confidence) -> List<Assessed> {
  claim result.is_empty() == (group.failed > 0 or group.testers == group.devices)
  claim every later in result {
    later.group.testers > group.testers
      and Group { ..later.group, testers: group.testers } == group
      and later.ceiling == ceiling(later.group, confidence)
  }

  if group.failed > 0 { return [] }
  var found = List<Assessed>(), testers = group.testers
  for more in [3, 10, 30, 100] {
    if testers == group.devices { break }
    testers = group.testers + min(more, group.still_to_come())
    found.push(assess(Group { ..group, testers }, confidence))
  }

  found
}
