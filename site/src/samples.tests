import ./tester_list
import ./wave

test "each pilot is clean, and its first wave finds a fault" {
  sample = each(Sample.city, Sample.hospital)
  var rollout = sample.pilot()
  expect rollout.groups.all(group => group.failed == 0)

  before = rollout.devices.size
  outcome = sample.run(edit rollout, wave.propose(rollout, 100, 10))
  expect rollout.devices.size == before + 100
  expect outcome.devices == 100 and outcome.failed > 0
  expect outcome.failed == rollout.devices.count((_, device) => device.has_failed_since(1))
  expect outcome.failing_groups == rollout.groups.count(group => group.failed > 0)
}

test "only groups with a hidden fault ever fail" {
  var rollout = Sample.city.pilot()
  _ = Sample.city.run(edit rollout, wave.propose(rollout, 10_000, 100))
  failing = rollout.groups.filter(group => group.failed > 0)
  expect failing.map(group => group.devices) == [1240, 260, 130, 960]
}

test "a fix always works, and the next waves retest the devices that failed before any others" {
  sample = each(Sample.city, Sample.hospital)
  var rollout = sample.pilot()

  // Some of the failing groups have fewer than 100 devices left that have never tested.
  _ = sample.run(edit rollout, wave.propose(rollout, 10_000, 100))
  failing = rollout.groups.filter(group => group.failed > 0)
  for group in failing { rollout.fix(group.id, 7) }
  expect rollout.awaiting_count() == failing.sum(group => group.failed)

  named = rollout.devices.size
  for target in [1, 40, 100] {
    expect sample.run(edit rollout, wave.propose(rollout, 10_000, target)).failed == 0
    expect rollout.awaiting_count() == 0

    // The retests came on top of the first of these waves' one new tester.
    expect failing.all(group => rollout.groups[group.id].testers == max(group.failed + 1, target))
  }

  expect rollout.devices.size == named
  expect rollout.devices.count((_, device) => device.latest_build == 7) == 100 * failing.size
}

test "a fixed group's wave goes on to new devices once the others have tested again" {
  var rollout = Sample.city.pilot()
  _ = Sample.city.run(edit rollout, wave.propose(rollout, 10, 10))
  rollout.fix(15, 2)
  _ = Sample.city.run(edit rollout, wave.propose(rollout, 25, 25))
  expect rollout.groups[15] is Group { testers: 25, failed: 0, .. }
  expect rollout.devices.count((_, device) => device.group == 15) == 25
}

test "a wave with room for only some retests runs on just those that it names" {
  var rollout = Sample.city.pilot()
  _ = Sample.city.run(edit rollout, wave.propose(rollout, 30, 30))
  rollout.fix(15, 2)

  // The sheet's order isn't the one in which these devices failed.
  awaiting = tester_list.awaiting_on_sheet(rollout, 15).lines
  expect awaiting != awaiting.sorted_by(line => line.name)

  for done in 1..=awaiting.size {
    expect Sample.city.run(edit rollout, wave.propose(rollout, 1, 10)).devices == 1
    expect tester_list.awaiting_on_sheet(rollout, 15).lines == awaiting[done..]
  }
}
