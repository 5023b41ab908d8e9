import ./combination { Combination }
import ./rollout { Group }

pub fn group_of(devices: Int, testers: Int, failed: Int = 0) -> Group {
  combination = Combination { system: "Windows", browser: "Edge", reader: "Slot", task: "Desk" }
  Group { id: 0, combination, devices, testers, failed, sign_ins: testers }
}
