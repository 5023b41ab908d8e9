// How easily testers who are picked at random can miss a group's faulty devices.
part proofs/chance

// The number of ways to pick some of `total` devices, by Pascal's rule.
pub spec fn choose(total: Int, picked: Int) -> Int {
  decreases total
  claim result >= 0
  claim (result > 0) == (0 <= picked <= total)

  if picked < 0 or picked > total { return 0 }
  if picked == 0 { 1 } else { choose(total - 1, picked - 1) + choose(total - 1, picked) }
}

// The ways to pick the testers so that just `found` of them are faulty.
pub spec fn ways(faulty: Int, sound: Int, testers: Int, found: Int) -> Int {
  claim result >= 0

  choose(faulty, found) * choose(sound, testers - found)
}

// The ways to pick them so that no more than `found` are.
pub spec fn ways_up_to(faulty: Int, sound: Int, testers: Int, found: Int) -> Int {
  decreases found + 1
  claim result >= 0

  if found < 0 { return 0 }
  ways_up_to(faulty, sound, testers, found - 1) + ways(faulty, sound, testers, found)
}

// With this many faulty devices, more than `percent` in 100 picks would have found more failures.
pub spec fn is_ruled_out(
  devices: Int,
  faulty: Int,
  testers: Int,
  failed: Int,
  percent: Int,
) -> Bool {
  ways_up_to(faulty, devices - faulty, testers, failed) * 100
    < choose(devices, testers) * (100 - percent)
}

// The counts themselves can have a million digits, so the code keeps each as a multiple of the ways
// to find just the failures that were seen, in these units. That leaves an i128 room to spare for
// the largest group that a file may have.
const unit: i128 = 1 << 48

// Whether the testers' results rule out so many faulty devices. Everything is rounded toward no,
// which only matters within a hair of a tie.
pub fn rules_out(devices: Int, faulty: Int, testers: Int, failed: Int, percent: Int) -> Bool {
  require 0 <= failed <= testers <= devices, failed <= faulty <= failed + devices - testers
  require 0 < percent < 100

  // Far below the testers' own rate, the multiples would overflow.
  require faulty * testers >= failed * devices
  claim if result { is_ruled_out(devices, faulty, testers, failed, percent) }

  sound = devices - faulty
  fewest = max(0, testers - sound)
  proof none_below(faulty, sound, testers, fewest - 1)

  // The ways to find no more failures than were seen, rounded up.
  var so_few = unit
  for found in fewest..failed {
    invariant so_few * ways(faulty, sound, testers, found)
      >= unit * ways_up_to(faulty, sound, testers, found)

    (gain, loss) = next_ratio(faulty, sound, testers, found)
    scaled = (so_few * loss + gain - 1) / gain
    spec before = ways(faulty, sound, testers, found)
    spec after = ways(faulty, sound, testers, found + 1)
    proof rounds_up(so_few, scaled, gain, loss, before, after)
    so_few = unit + scaled
  }

  // The ways to find more, rounded down, and only added up until the answer is clear.
  enough = so_few * percent / (100 - percent)
  spec seen = ways(faulty, sound, testers, failed)
  spec up_to_seen = ways_up_to(faulty, sound, testers, failed)
  var latest = unit, more: i128 = 0
  for found in failed..min(faulty, testers) {
    invariant latest >= 0 and latest * seen <= unit * ways(faulty, sound, testers, found)
    invariant more * seen <= unit * (ways_up_to(faulty, sound, testers, found) - up_to_seen)

    (gain, loss) = next_ratio(faulty, sound, testers, found)
    scaled = latest * gain / loss
    spec before = unit * ways(faulty, sound, testers, found)
    spec after = unit * ways(faulty, sound, testers, found + 1)
    proof rounds_down(latest * seen, scaled * seen, gain, loss, before, after)
    latest = scaled
    more += latest
    if more > enough {
      proof at_most_all_ways(faulty, sound, testers, found + 1)
      proof settles(so_few, more, seen, up_to_seen, choose(devices, testers), percent)
      return true
    }

    if latest == 0 { break }
  }

  false
}

// The ways to find one more faulty device, as a fraction of the ways to find `found`.
fn next_ratio(faulty: Int, sound: Int, testers: Int, found: Int) -> (Int, Int) {
  require max(0, testers - sound) <= found < min(faulty, testers)
  claim result.0 > 0 and result.1 > 0
  claim ways(faulty, sound, testers, found + 1) * result.1
    == ways(faulty, sound, testers, found) * result.0

  proof ways_ratio(faulty, sound, testers, found)
  ((faulty - found) * (testers - found), (found + 1) * (sound - testers + found + 1))
}

// More faulty devices are never easier to miss.
pub proof fn more_are_ruled_out(
  devices: Int,
  faulty: Int,
  more: Int,
  testers: Int,
  failed: Int,
  percent: Int,
) {
  require 0 <= faulty <= more <= devices, failed >= 0
  require is_ruled_out(devices, faulty, testers, failed, percent)
  decreases more - faulty
  claim is_ruled_out(devices, more, testers, failed, percent)

  if faulty < more {
    one_more_faulty(faulty, devices - faulty, testers, failed)
    more_are_ruled_out(devices, faulty + 1, more, testers, failed, percent)
  }
}

// A device that passed isn't faulty.
pub proof fn passes_are_sound(devices: Int, faulty: Int, testers: Int, failed: Int, percent: Int) {
  require 0 <= failed <= testers <= devices, faulty > failed + devices - testers, percent < 100
  claim is_ruled_out(devices, faulty, testers, failed, percent)
}
