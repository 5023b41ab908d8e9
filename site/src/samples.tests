import ./wave

test "each pilot is clean, and its first wave finds a fault" {
  sample = each(Sample.city, Sample.hospital)
  var rollout = sample.pilot()
  expect rollout.groups.all(group => group.failed == 0)

  before = rollout.devices.size
  outcome = sample.run(edit rollout, wave.propose(rollout, 100, 10))
  expect rollout.devices.size == before + 100
  expect outcome.devices == 100 and outcome.failed > 0
  expect outcome.failed == rollout.devices.count((_, device) => device.has_failed_since(1))
  expect outcome.failing_groups == rollout.groups.count(group => group.failed > 0)
}

test "only groups with a hidden fault ever fail" {
  var rollout = Sample.city.pilot()
  _ = Sample.city.run(edit rollout, wave.propose(rollout, 10_000, 100))
  failing = rollout.groups.filter(group => group.failed > 0)
  expect failing.map(group => group.devices) == [1240, 260, 130, 960]
}
