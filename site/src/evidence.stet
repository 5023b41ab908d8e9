// What a group's testers do and don't say about the rest of it.
import ./rollout { Group }

pub table Confidence | percent: Int {
  loose              | 90
  usual              | 95
  strict             | 99
}

// An untested group has no number at all, so nothing can draw it as a rate.
pub type Ceiling = unknown | at_most(devices: Int)

// How many of a group's devices could fail, given how its testers fared.
pub fn ceiling(group: Group, confidence: Confidence) -> Ceiling {
  claim (result == :unknown) == (group.testers == 0)
  claim if result is :at_most(most) { group.failed <= most <= group.failed + group.still_to_come() }

  // A group is never called faultless while one of its devices has yet to try the update.
  claim if result == :at_most(0) { group.testers == group.devices and group.failed == 0 }

  if group.testers == 0 { return :unknown }
  :at_most(most_that_could_fail(group.devices, group.testers, group.failed, confidence))
}

pub proof fn sign_ins_are_not_evidence(group: Group, sign_ins: Int, confidence: Confidence) {
  claim ceiling(Group { ..group, sign_ins }, confidence) == ceiling(group, confidence)
}

// Finds the largest number of faulty devices that the testers could plausibly have overlooked.
// This is the exact upper confidence bound for drawing without replacement, except that it always
// allows for one more failure while any device is still to come.
fn most_that_could_fail(devices: Int, testers: Int, failed: Int, confidence: Confidence) -> Int {
  require 0 <= failed <= testers <= devices
  claim min(failed + 1, failed + devices - testers) <= result <= failed + devices - testers

  // The margin settles an exact tie on the side of caution, whichever way the floats round.
  least_chance = F64(100 - confidence.percent) / 100.0 * (1.0 - 1e-6)
  still_to_come = devices - testers
  var low = failed + min(1, still_to_come), high = failed + still_to_come
  while low < high {
    middle = high - (high - low) / 2
    if chance_of_so_few(devices, middle, testers, failed) >= least_chance {
      low = middle
    } else {
      high = middle - 1
    }
  }

  low
}

// The chance that testers picked at random would include no more than `failed` faulty devices.
fn chance_of_so_few(devices: Int, faulty: Int, testers: Int, failed: Int) -> F64 {
  sound = devices - faulty
  all_ways = log_choose(devices, testers)
  var chance = 0.0
  for found in max(0, testers - sound)..=failed {
    chance += (log_choose(faulty, found) + log_choose(sound, testers - found) - all_ways).exp()
  }

  chance
}

fn log_choose(total: Int, picked: Int) -> F64 {
  log_factorial(total) - log_factorial(picked) - log_factorial(total - picked)
}

fn log_factorial(number: Int) -> F64 { (F64(number) + 1.0).ln_gamma() }

// The classes that the charts color by, from the most reassuring to the least.
pub table Standing | label: Str      | meaning: Str {
  strong           | "Well tested"   | "Up to 10% may fail"
  fair             | "Partly tested" | "Up to 30%"
  thin             | "Barely tested" | "Over 30%"
  failing          | "Failures seen" | "A tester failed"
  unknown          | "Unknown"       | "No trials"
}

// A group, with what its evidence says.
pub type Assessed { pub readonly group: Group, pub readonly ceiling: Ceiling }
  claim (@ceiling == :unknown) == (@group.testers == 0)

pub fn assess(group: Group, confidence: Confidence) -> Assessed {
  claim result.group == group and result.ceiling == ceiling(group, confidence)

  Assessed { group, ceiling: ceiling(group, confidence) }
}

pub fn Assessed.standing(self) -> Standing {
  claim (result == :unknown) == (@group.testers == 0)
  claim (result == :failing) == (@group.failed > 0)

  :at_most(most) = @ceiling else return :unknown
  if @group.failed > 0 { return :failing }
  if most * 100 <= @group.devices * 10 { return :strong }
  if most * 100 <= @group.devices * 30 { :fair } else { :thin }
}

// The ceiling as a failure rate, in tenths of a percent. It's rounded up, so it never flatters.
pub fn Assessed.worst_rate(self) -> Int? {
  claim (result is none) == (@group.testers == 0)
  claim if result is some(rate) and @ceiling is :at_most(most) {
    (rate - 1) * @group.devices < most * 1000 <= rate * @group.devices
  }

  :at_most(most) = @ceiling else return none
  (most * 1000).ceil_div(@group.devices)
}

// How a group would stand after a few, some or many more testers, if none of them failed.
pub fn prospects(group: Group, confidence: Confidence) -> List<Assessed> {
  if group.failed > 0 { return [] }
  var found = List<Assessed>(), testers = group.testers
  for more in [3, 10, 30, 100] {
    if testers == group.devices { break }
    testers = group.testers + min(more, group.still_to_come())
    found.push(assess(Group { ..group, testers }, confidence))
  }

  found
}
