import ./testing/rollouts { rollout_of }

test "a group's list has the tester that failed before a busier one, and nobody else's" {
  var rollout = rollout_of([(100, 0, 0), (1, 0, 0)])
  rollout.record("quiet", 0, Trial { sign_ins: 2, failures: 1 })
  rollout.record("kiosk", 1, Trial { sign_ins: 900, failures: 0 })
  for _ in 0..3 {
    rollout.record("busy", 0, Trial { sign_ins: 1, failures: 0 })
  }

  expect choose(rollout, 0).map(it => (it.name, it.trial.sign_ins, it.trial.failures))
    == [("quiet", 2, 1), ("busy", 3, 0)]
}

type Few = Int where 0 <= it <= 2

// With so few values, testers often tie.
data Report { device: u8, is_elsewhere: Bool, passes: Few, failures: Few }

// The list as README.md words it, picked one line at a time from testers in order of first report.
fn expected_lines(testers: [Listed]) -> List<Listed> {
  var lines = List<Listed>(), left = List.filled_by(testers.size, at => testers[at])
  while not left.is_empty() {
    var best = 0
    for at, it in left {
      (ours, theirs) = (it.trial, left[best].trial)
      if (ours.failures, ours.sign_ins) > (theirs.failures, theirs.sign_ins) { best = at }
    }

    if lines.size >= (if left[best].trial.failures > 0 { 50 } else { 6 }) { break }
    lines.push(left.remove(best))
  }

  lines
}

test "any group's list matches one that's picked line by line" (reports: List<Report>) {
  // These start the group below, at and above each of the limits.
  (testers, failed) = each((0, 0), (8, 0), (8, 5), (49, 49), (60, 50), (60, 55))
  var rollout = rollout_of([(400, testers, failed), (400, 1, 1)])
  for it in reports {
    id = Int(it.is_elsewhere)
    trial = Trial { sign_ins: max(1, it.passes + it.failures), failures: it.failures }
    rollout.record("{id}-{it.device}", id, trial)
  }

  var own = List<Listed>()
  for name, device in rollout.devices {
    if device.group == 0 { own.push(Listed { name, trial: device.trials[1] }) }
  }

  expect choose(rollout, 0) == expected_lines(own)
}

test "each group's retests start as its sheet does, and go on past 50" {
  var rollout = rollout_of([(100, 60, 55), (9, 3, 0), (9, 3, 2)])
  rollout.record("0-54", 0, Trial { sign_ins: 1, failures: 1 })
  for id in [0, 2] { rollout.fix(id, 2) }

  found = awaiting_by_group(rollout)
  expect found[0][..50] == awaiting_on_sheet(rollout, 0).lines
  expect found.map(lines => lines.map(line => line.name))
    == [["0-54"] + List.filled_by(54, at => "0-{at}"), [], ["2-0", "2-1"]]
}
