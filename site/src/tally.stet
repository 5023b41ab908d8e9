// Adds up groups. Ceilings are left out on purpose, since pooling them would let a well tested
// group vouch for an untested one.
import ./combination { Facet }
import ./evidence { Assessed, Standing }

pub data Tally {
  groups: Int,
  devices: Int,
  testers: Int,
  failed: Int,
  sign_ins: Int,
  unknown_groups: Int,
  unknown_devices: Int,
}

pub fn Tally.of(groups: [Assessed]) -> Tally {
  claim result.unknown_groups == groups.count(it => it.group.testers == 0)
  claim result.unknown_devices
    == groups.sum(it => if it.group.testers == 0 { it.group.devices } else { 0 })

  Tally {
    groups: groups.size,
    devices: groups.sum(it => it.group.devices),
    testers: groups.sum(it => it.group.testers),
    failed: groups.sum(it => it.group.failed),
    sign_ins: groups.sum(it => it.group.sign_ins),
    unknown_groups: groups.count(it => it.standing() == :unknown),
    unknown_devices: devices_with(groups, :unknown),
  }
}

pub fn Tally.still_to_come(self) -> Int { @devices - @testers }

pub fn devices_with(groups: [Assessed], standing: Standing) -> Int {
  groups.sum(it => if it.standing() == standing { it.group.devices } else { 0 })
}

// The groups that share one value of a facet, such as all those on macOS.
pub data Segment { key value: Text, groups: List<Assessed> }

pub fn Segment.devices(self) -> Int { @groups.sum(it => it.group.devices) }

// Splits groups by a facet. The largest segment comes first, as does each one's largest group.
pub fn segments(groups: [Assessed], facet: Facet) -> List<Segment> {
  var by_value = Map<Text, List<Assessed>>()
  for assessed in groups.sorted_by(it => -it.group.devices) {
    by_value.get_or_insert(assessed.group.combination.value(facet), []).push(assessed)
  }

  by_value
    .map((value, members) => Segment { value, groups: members })
    .sorted_by(it => -it.devices())
}
