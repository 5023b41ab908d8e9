// Builds groups and rollouts from their counts alone, with no file.
import ../combination { Combination }
import ../device { Trial }
import ../rollout { Group, Rollout }

pub const office = Combination { system: "Windows", browser: "Edge", reader: "Slot", task: "Desk" }

pub fn group_of(devices: Int, testers: Int, failed: Int = 0) -> Group {
  Group { id: 0, combination: office, devices, testers, failed, sign_ins: testers }
}

// Builds a rollout from each group's devices, testers and failed testers.
pub fn rollout_of(counts: [(Int, Int, Int)]) -> Rollout {
  var rollout = Rollout()
  for number, (devices, testers, failed) in counts {
    id = rollout.add_group(Combination { ..office, task: "Task {number}" }, devices)
    for tester in 0..testers {
      rollout.record("{id}-{tester}", id, Trial { sign_ins: 3, failures: Int(tester < failed) })
    }
  }

  rollout
}
