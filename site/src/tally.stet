// Adds up groups. Ceilings are left out on purpose, since pooling them would let a well tested
// group vouch for an untested one.
import ./evidence { Assessed, Standing }

pub data Tally {
  groups: Int,
  devices: Int,
  testers: Int,
  failed: Int,
  sign_ins: Int,
  unknown_groups: Int,
  unknown_devices: Int,
}

pub fn Tally.of(groups: [Assessed]) -> Tally {
  claim result.unknown_groups == groups.count(it => it.group.testers == 0)
  claim result.unknown_devices
    == groups.sum(it => if it.group.testers == 0 { it.group.devices } else { 0 })

  Tally {
    groups: groups.size,
    devices: groups.sum(it => it.group.devices),
    testers: groups.sum(it => it.group.testers),
    failed: groups.sum(it => it.group.failed),
    sign_ins: groups.sum(it => it.group.sign_ins),
    unknown_groups: groups.count(it => it.standing() == :unknown),
    unknown_devices: devices_with(groups, :unknown),
  }
}

pub fn Tally.still_to_come(self) -> Int { @devices - @testers }

pub fn devices_with(groups: [Assessed], standing: Standing) -> Int {
  groups.sum(it => if it.standing() == standing { it.group.devices } else { 0 })
}
