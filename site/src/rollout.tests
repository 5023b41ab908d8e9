const office = Combination { system: "Windows", browser: "Edge", reader: "Slot", task: "Desk" }
const kiosk = Combination { system: "Linux", browser: "Firefox", reader: "Pad", task: "Counter" }
const passed = Trial { sign_ins: 1, failures: 0 }
const failed = Trial { sign_ins: 1, failures: 1 }

fn two_groups() -> Rollout {
  var rollout = Rollout()
  _ = rollout.add_group(office, 100)
  _ = rollout.add_group(kiosk, 1)
  rollout
}

test "a device that signs in again and again is one tester" {
  var rollout = two_groups()
  for _ in 0..500 { rollout.record("laptop", 0, passed) }
  expect rollout.groups[0] is Group { testers: 1, failed: 0, sign_ins: 500, .. }
  expect rollout.groups[1] is Group { testers: 0, sign_ins: 0, .. }
}

test "a device that ever fails is one failed tester" {
  var rollout = two_groups()
  for trial in [passed, failed, failed, passed] { rollout.record("laptop", 0, trial) }
  expect rollout.groups[0] is Group { testers: 1, failed: 1, sign_ins: 4, .. }
}

test "a full group takes more sign-ins, but no more testers" {
  var rollout = two_groups()
  rollout.record("kiosk", 1, passed)
  rollout.record("kiosk", 1, passed)
  expect rollout.record("stranger", 1, passed) fails Refusal.too_many_testers
}

test "a device can't vouch for two groups" {
  var rollout = two_groups()
  rollout.record("laptop", 0, passed)
  expect rollout.record("laptop", 1, passed) fails Refusal.in_another_group
}

test "a combination is counted only once" {
  var rollout = two_groups()
  expect rollout.add_group(kiosk, 7) fails Refusal.counted_twice
}

test "a device is known again, however busy it was at first" {
  var rollout = two_groups()
  rollout.record("k", 0, Trial { sign_ins: each(1, 6000, 10_000_000), failures: 0 })
  rollout.record("k", 0, passed)
  expect rollout.testers.keys() == ["k"] and rollout.groups[0].testers == 1
}
