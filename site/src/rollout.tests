import ./testing/rollouts { office }

const kiosk = Combination { system: "Linux", browser: "Firefox", reader: "Pad", task: "Counter" }
const passed = Trial { sign_ins: 1, failures: 0 }
const failed = Trial { sign_ins: 1, failures: 1 }

fn two_groups() -> Rollout {
  var rollout = Rollout()
  _ = rollout.add_group(office, 100)
  _ = rollout.add_group(kiosk, 1)
  rollout
}

test "a device that signs in again and again is one tester" {
  var rollout = two_groups()
  for _ in 0..500 { rollout.record("laptop", 0, passed) }
  expect rollout.groups[0] is Group { testers: 1, failed: 0, sign_ins: 500, .. }
  expect rollout.groups[1] is Group { testers: 0, sign_ins: 0, .. }
}

test "a device that ever fails is one failed tester" {
  var rollout = two_groups()
  for trial in [passed, failed, failed, passed] { rollout.record("laptop", 0, trial) }
  expect rollout.groups[0] is Group { testers: 1, failed: 1, sign_ins: 4, .. }
}

test "a full group takes more sign-ins, but no more testers" {
  var rollout = two_groups()
  rollout.record("kiosk", 1, passed)
  rollout.record("kiosk", 1, passed)
  expect rollout.record("stranger", 1, passed) fails Refusal.too_many_testers
}

test "a device can't vouch for two groups" {
  var rollout = two_groups()
  rollout.record("laptop", 0, passed)
  expect rollout.record("laptop", 1, passed) fails Refusal.in_another_group
}

test "a combination is counted only once" {
  var rollout = two_groups()
  expect rollout.add_group(kiosk, 7) fails Refusal.counted_twice
}

test "a device is known again, however busy it was at first" {
  var rollout = two_groups()
  rollout.record("k", 0, Trial { sign_ins: each(1, 6000, 10_000_000), failures: 0 })
  rollout.record("k", 0, passed)
  expect rollout.devices.keys() == ["k"] and rollout.groups[0].testers == 1
}

test "a fix sets aside its own group's earlier trials, passes too, whenever they arrive" {
  var rollout = two_groups()
  rollout.record("kiosk", 1, passed)
  rollout.record("a", 0, passed)
  rollout.record("b", 0, failed)
  rollout.record("c", 0, passed, build: 3)
  rollout.fix(0, 2)
  rollout.record("d", 0, failed)
  expect rollout.groups[0] is Group { testers: 1, failed: 0, sign_ins: 1, .. }
  expect rollout.groups[1] is Group { testers: 1, sign_ins: 1, .. }

  for build in [2, 3] { rollout.record("b", 0, passed, build: build) }
  expect rollout.groups[0] is Group { testers: 2, failed: 0, sign_ins: 3, .. }
}

test "only a failing group can be fixed, in a build above all that it failed on" {
  var rollout = two_groups()
  rollout.record("kiosk", 1, failed, build: 9)
  rollout.record("a", 0, passed, build: 7)
  expect rollout.fix(0, 8) fails FixRefusal.not_failing

  for build in [4, 2] { rollout.record("b", 0, failed, build: build) }
  expect rollout.fix(0, 4) fails FixRefusal.too_early(4)
  rollout.fix(0, 5)
  expect rollout.fix(0, 6) fails FixRefusal.not_failing

  rollout.record("b", 0, failed, build: 5)
  expect rollout.fix(0, 5) fails FixRefusal.too_early(5)
  rollout.fix(0, 6)
  expect rollout.groups[0] is Group { testers: 1, failed: 0, fixed_in: some(6), .. }
}

test "a device whose trials are set aside keeps its place in its group" {
  var rollout = two_groups()
  rollout.record("kiosk", 1, failed)
  rollout.fix(1, 2)
  expect rollout.record("stranger", 1, passed, build: 2) fails Refusal.too_many_testers
  expect rollout.record("kiosk", 0, passed, build: 2) fails Refusal.in_another_group
  rollout.record("kiosk", 1, passed, build: 2)
  expect rollout.groups[1] is Group { testers: 1, failed: 0, .. }
}
