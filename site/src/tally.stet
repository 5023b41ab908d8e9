// Adds up groups. Ceilings are left out on purpose, since pooling them would let a well tested
// group vouch for an untested one.
import ./combination { Facet }
import ./evidence { Assessed, Standing }
import ./rollout { Rollout }

pub data Tally {
  groups: Int,
  devices: Int,
  testers: Int,
  failed: Int,
  sign_ins: Int,
  unknown_groups: Int,
  unknown_devices: Int,
}

pub fn Tally.of(groups: [Assessed]) -> Tally {
  claim result.groups == groups.size
  claim result.devices == groups.sum(it => it.group.devices)
  claim result.testers == groups.sum(it => it.group.testers)
  claim result.failed == groups.sum(it => it.group.failed)
  claim result.sign_ins == groups.sum(it => it.group.sign_ins)
  claim result.unknown_groups == groups.count(it => it.group.testers == 0)
  claim result.unknown_devices
    == groups.sum(it => if it.group.testers == 0 { it.group.devices } else { 0 })

  // No total hides a failure or an untested group.
  claim (result.failed == 0) == every it in groups { it.group.failed == 0 }
  claim (result.unknown_devices == 0) == every it in groups { it.group.testers > 0 }
  claim result.unknown_devices <= result.devices - result.testers

  Tally {
    groups: groups.size,
    devices: groups.sum(it => it.group.devices),
    testers: groups.sum(it => it.group.testers),
    failed: groups.sum(it => it.group.failed),
    sign_ins: groups.sum(it => it.group.sign_ins),
    unknown_groups: groups.count(it => it.standing() == :unknown),
    unknown_devices: devices_with(groups, :unknown),
  }
}

// The headline counts devices by name: each that has tried the update once, and each that has
// failed once. A device's trials count from its own group's fix on.
pub proof fn headline_counts_devices(rollout: Rollout, groups: [Assessed]) {
  require groups.map(it => it.group) == rollout.groups

  spec devices = rollout.devices.values()
  claim Tally.of(groups).testers
    == devices.count(it => it.has_tried_since(rollout.groups[it.group].first_build()))
  claim Tally.of(groups).failed
    == devices.count(it => it.has_failed_since(rollout.groups[it.group].first_build()))
  claim Tally.of(groups).sign_ins
    == devices.sum(it => it.sign_ins_since(rollout.groups[it.group].first_build()))

  // A device counts in just one group, so adding up by group is the same as adding up by device.
  all = rollout.groups
  sum_by_rows_or_columns(
    all,
    devices,
    (group, it) => Int(group.has_tester(it)),
    group => group.testers,
    it => Int(it.has_tried_since(all[it.group].first_build())),
  )
  sum_by_rows_or_columns(
    all,
    devices,
    (group, it) => Int(group.has_failed_tester(it)),
    group => group.failed,
    it => Int(it.has_failed_since(all[it.group].first_build())),
  )
  sum_by_rows_or_columns(
    all,
    devices,
    (group, it) => group.sign_ins_of(it),
    group => group.sign_ins,
    it => it.sign_ins_since(all[it.group].first_build()),
  )
}

pub fn Tally.still_to_come(self) -> Int {
  claim result + @testers == @devices

  @devices - @testers
}

pub fn devices_with(groups: [Assessed], standing: Standing) -> Int {
  claim result == groups.filter(it => it.standing() == standing).sum(it => it.group.devices)

  groups.sum(it => if it.standing() == standing { it.group.devices } else { 0 })
}

// The groups that share one value of a facet, such as all those on macOS.
pub data Segment { key value: Text, groups: List<Assessed> }

pub fn Segment.devices(self) -> Int { @groups.sum(it => it.group.devices) }

// Splits groups by a facet. The largest segment comes first, as does each one's largest group.
pub fn segments(groups: [Assessed], facet: Facet) -> List<Segment> {
  // Each group is in the segment of its own value, so none is missing from the map or a chart.
  claim every it in groups {
    any segment in result { segment.groups.has(it) }
  }

  claim every segment in result {
    every it in segment.groups {
      groups.has(it) and it.group.combination.value(facet) == segment.value
    }
  }

  claim result.sum(segment => segment.groups.size) == groups.size

  var by_value = Map<Text, List<Assessed>>()
  largest_first = groups.sorted_by(it => -it.group.devices)
  for at, assessed in largest_first {
    invariant every it in largest_first[..at] {
      by_value.get(it.group.combination.value(facet)) is some(members) and members.has(it)
    }

    invariant every value, members in by_value {
      every it in members {
        groups.has(it) and it.group.combination.value(facet) == value
      }
    }

    invariant by_value.values().sum(members => members.size) == at

    by_value.get_or_insert(assessed.group.combination.value(facet), []).push(assessed)
  }

  by_value
    .map((value, members) => Segment { value, groups: members })
    .sorted_by(it => -it.devices())
}
