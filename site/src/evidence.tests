import big { Integer }
import ./testing/rollouts { group_of }

expect ceiling(group_of(4000, 0), :usual) == :unknown
expect ceiling(group_of(1, 0), :loose) == :unknown

// These were worked out separately, in exact arithmetic.
expect ceiling(group_of(4000, 100), :loose) == :at_most(89)
expect ceiling(group_of(4000, 100), :usual) == :at_most(116)
expect ceiling(group_of(4000, 100), :strict) == :at_most(177)
expect ceiling(group_of(4000, 100, failed: 7), :usual) == :at_most(507)
expect ceiling(group_of(1_000_000, 300), :usual) == :at_most(9934)
expect ceiling(group_of(1_000_000, 2000, failed: 150), :usual) == :at_most(85_397)

// These have about as many testers as a file has room for, and were worked out to 80 digits.
expect ceiling(group_of(10_000_000, 50_000, failed: 25_000), :usual) == :at_most(5_036_787)
expect ceiling(group_of(10_000_000, 250_000, failed: 125_000), :strict) == :at_most(5_022_990)
expect ceiling(group_of(10_000_000, 250_000, failed: 249_999), :loose) == :at_most(9_999_995)
expect ceiling(group_of(10_000_000, 250_000), :loose) == :at_most(90)
expect ceiling(group_of(250_000, 249_000, failed: 3000), :usual) == :at_most(3018)

// A margin for floats once made this one too high, by two devices.
expect ceiling(group_of(10_000_000, 2), :loose) == :at_most(6_837_721)

// One tester in 20 would miss 19 faulty devices exactly 5% of the time.
expect ceiling(group_of(20, 1), :usual) == :at_most(19)

expect ceiling(group_of(100, 99), :usual) == :at_most(1)
expect ceiling(group_of(100, 100), :usual) == :at_most(0)
expect ceiling(group_of(100, 100, failed: 3), :usual) == :at_most(3)

fn choose(total: Int, picked: Int) -> Int {
  if picked > total { return 0 }
  var ways = 1
  for step in 0..picked { ways = ways * (total - step) / (step + 1) }
  ways
}

// Counts every way to pick the testers, for every number of faulty devices.
fn slow_ceiling(devices: Int, testers: Int, failed: Int, percent: Int) -> Int {
  var most = if testers < devices { failed + 1 } else { failed }
  for faulty in 0..=devices {
    var ways = 0
    for found in 0..=failed {
      ways += choose(faulty, found) * choose(devices - faulty, testers - found)
    }

    if ways * 100 >= (100 - percent) * choose(devices, testers) { most = max(most, faulty) }
  }

  if failed == testers { devices } else { most }
}

test "every ceiling for up to 25 devices matches one found by counting" {
  confidence = each(Confidence.loose, Confidence.usual, Confidence.strict)
  for devices in 1..=25 {
    for testers in 1..=devices {
      for failed in 0..=testers {
        expected = slow_ceiling(devices, testers, failed, confidence.percent)
        expect ceiling(group_of(devices, testers, failed), confidence) == :at_most(expected)
      }
    }
  }
}

fn big_choose(total: Int, picked: Int) -> Integer {
  var ways = Integer.from_int(Int(picked <= total))
  for step in 0..min(picked, total - picked) {
    division = ways.mul_int(total - step).div_rem_floor(Integer.from_int(step + 1))
    ways = division?.quotient else panic("a step is never zero")
  }

  ways
}

// Whether testers could plausibly have found so few of this many faulty devices, by exact counting.
fn could_be_missed(group: Group, faulty: Int, percent: Int) -> Bool {
  var ways = Integer.from_int(0)
  for found in 0..=group.failed {
    sound_ways = big_choose(group.devices - faulty, group.testers - found)
    ways = ways.add(big_choose(faulty, found).mul(sound_ways))
  }

  ways.mul_int(100).compare(big_choose(group.devices, group.testers).mul_int(100 - percent)) >= 0
}

// The ceiling could have been missed, and one more faulty device couldn't.
fn is_exact(group: Group, confidence: Confidence) -> Bool {
  :at_most(most) = ceiling(group, confidence) else return false
  (most == group.failed + 1 or could_be_missed(group, most, confidence.percent))
    and (most == group.devices or not could_be_missed(group, most + 1, confidence.percent))
}

test "the ceilings of large groups match exact counting" {
  confidence = each(Confidence.loose, Confidence.usual, Confidence.strict)
  for devices in [101, 540, 4000, 65_537, 1_000_000, 9_999_991, 10_000_000] {
    for testers in [1, 2, 3, 10, 37, 100] {
      for failed in [0, 1, testers / 2, testers - 1, testers] {
        expect is_exact(group_of(devices, testers, failed), confidence)
      }
    }
  }
}

type Untested = Int where 0 <= it <= 9_999_000

test "any group's ceiling matches exact counting" (
  passed: u8,
  failed: u8,
  untested: Untested,
  confidence: Confidence,
) {
  testers = Int(passed) + failed
  if testers > 0 {
    expect is_exact(group_of(testers + untested, testers, failed), confidence)
  }
}

fn standing_of(testers: Int, failed: Int = 0) -> Standing {
  assess(group_of(100, testers, failed), :usual).standing()
}

test "a standing changes just past 10% and 30%" {
  expect standing_of(0) == :unknown
  expect standing_of(7) == :thin     // 33 could fail.
  expect standing_of(8) == :fair     // 30 could fail.
  expect standing_of(22) == :fair    // 11 could fail.
  expect standing_of(23) == :strong  // 10 could fail.
  expect standing_of(99, failed: 1) == :failing
}
