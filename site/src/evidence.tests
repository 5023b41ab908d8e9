import ./helpers { group_of }

expect ceiling(group_of(4000, 0), :usual) == :unknown
expect ceiling(group_of(1, 0), :loose) == :unknown

// These were worked out separately, in exact arithmetic.
expect ceiling(group_of(4000, 100), :loose) == :at_most(89)
expect ceiling(group_of(4000, 100), :usual) == :at_most(116)
expect ceiling(group_of(4000, 100), :strict) == :at_most(177)
expect ceiling(group_of(4000, 100, failed: 7), :usual) == :at_most(507)
expect ceiling(group_of(1_000_000, 300), :usual) == :at_most(9934)
expect ceiling(group_of(1_000_000, 2000, failed: 150), :usual) == :at_most(85_397)

// One tester in 20 would miss 19 faulty devices exactly 5% of the time.
expect ceiling(group_of(20, 1), :usual) == :at_most(19)

expect ceiling(group_of(100, 99), :usual) == :at_most(1)
expect ceiling(group_of(100, 100), :usual) == :at_most(0)
expect ceiling(group_of(100, 100, failed: 3), :usual) == :at_most(3)

fn choose(total: Int, picked: Int) -> Int {
  if picked > total { return 0 }
  var ways = 1
  for step in 0..picked { ways = ways * (total - step) / (step + 1) }
  ways
}

// Counts every way to pick the testers, for every number of faulty devices.
fn slow_ceiling(devices: Int, testers: Int, failed: Int, percent: Int) -> Int {
  var most = if testers < devices { failed + 1 } else { failed }
  for faulty in 0..=devices {
    var ways = 0
    for found in 0..=failed {
      ways += choose(faulty, found) * choose(devices - faulty, testers - found)
    }

    if ways * 100 >= (100 - percent) * choose(devices, testers) { most = max(most, faulty) }
  }

  if failed == testers { devices } else { most }
}

test "every ceiling for up to 25 devices matches one found by counting" {
  confidence = each(Confidence.loose, Confidence.usual, Confidence.strict)
  for devices in 1..=25 {
    for testers in 1..=devices {
      for failed in 0..=testers {
        expected = slow_ceiling(devices, testers, failed, confidence.percent)
        expect ceiling(group_of(devices, testers, failed), confidence) == :at_most(expected)
      }
    }
  }
}

fn standing_of(testers: Int, failed: Int = 0) -> Standing {
  assess(group_of(100, testers, failed), :usual).standing()
}

test "a standing changes just past 10% and 30%" {
  expect standing_of(0) == :unknown
  expect standing_of(7) == :thin     // 33 could fail.
  expect standing_of(8) == :fair     // 30 could fail.
  expect standing_of(22) == :fair    // 11 could fail.
  expect standing_of(23) == :strong  // 10 could fail.
  expect standing_of(99, failed: 1) == :failing
}
