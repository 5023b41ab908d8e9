// Who is in the fleet, which of them have tried the update, and which of those trials count.
import ./combination { Combination }
import ./device { Build, Device, Trial }

// All the devices that share one combination. `id` is the group's place in its rollout.
pub data Group {
  key id: Size,
  combination: Combination,
  devices: Int,
  testers: Int = 0,
  failed: Int = 0,
  sign_ins: Int = 0,
  fixed_in: Build? = none,
} where devices >= 1 and 0 <= failed <= testers <= devices

pub fn Group.still_to_come(self) -> Int {
  claim result + @testers == @devices

  @devices - @testers
}

// Trials from builds before this one are set aside.
pub fn Group.first_build(self) -> Build {
  claim every build: Build { (build < result) == (@fixed_in is some(fix) and build < fix) }

  @fixed_in else 1
}

// A trial counts unless it's from a build before its own group's fix.
spec fn Group.counts(self, build: Build) -> Bool { not (@fixed_in is some(fix) and build < fix) }

pub fn Group.has_tester(self, device: Device) -> Bool {
  claim result == (device.group == @id and any build, _ in device.trials { @counts(build) })

  device.group == @id and device.has_tried_since(@first_build())
}

pub fn Group.has_failed_tester(self, device: Device) -> Bool {
  claim result
    == (device.group == @id
      and any build, trial in device.trials { @counts(build) and trial.failures > 0 })

  device.group == @id and device.has_failed_since(@first_build())
}

pub fn Group.awaits_retest_of(self, device: Device) -> Bool {
  // The device failed before its group's fix, and has no trial on that build or later.
  claim result
    == (device.group == @id
      and @fixed_in is some(fix)
      and (any build, trial in device.trials { build < fix and trial.failures > 0 })
      and (every build, _ in device.trials { build < fix }))

  device.group == @id and device.has_failed_since(1) and not @has_tester(device)
}

pub spec fn Group.sign_ins_of(self, device: Device) -> Int {
  if device.group == @id { device.sign_ins_since(@first_build()) } else { 0 }
}

pub type Refusal = counted_twice | in_another_group | too_many_testers
pub type FixRefusal = not_failing | too_early(failed_on: Build)

// Devices are kept by name, so none can be here twice.
pub type Rollout {
  pub readonly groups: List<Group>,
  pub readonly devices: Map<Text, Device>,

  // How many of each group's devices are named here, whether or not they're testers.
  named: List<Int>,
}
  claim every id, group in @groups { group.id == id }
  claim every later in 0..@groups.size {
    every earlier in 0..later { @groups[earlier].combination != @groups[later].combination }
  }
  claim every _, device in @devices { device.group < @groups.size }
  // No group has more named devices than it contains.
  claim @named.size == @groups.size
  claim every id, group in @groups {
    @named[id] == @devices.values().count(device => device.group == id)
      and @named[id] <= group.devices
  }
  // A group's figures count devices, however often each of them signed in, and on however many
  // builds. They follow from its trials and its fix alone, so the order of those can't matter.
  claim every group in @groups {
    group.testers == @devices.values().count(device => group.has_tester(device))
  }
  claim every group in @groups {
    group.failed == @devices.values().count(device => group.has_failed_tester(device))
  }
  claim every group in @groups {
    group.sign_ins == @devices.values().sum(device => group.sign_ins_of(device))
  }

pub fn Rollout.new() -> Rollout { Rollout { groups: [], devices: Map(), named: [] } }

// Adds a group that nobody has tested yet, and returns its id.
pub fn Rollout.add_group(
  edit self,
  combination: Combination,
  devices: Int,
  fixed_in: Build? = none,
) -> Size {
  require devices >= 1
  claim fails == any group in old @groups { group.combination == combination }
  claim if succeeds {
    @groups == old @groups + [Group { id: result, combination, devices, fixed_in }]
  }

  claim if fails { identical(self, old self) } else { identical(@devices, old @devices) }

  if @groups.any(group => group.combination == combination) { fail Refusal.counted_twice }
  id = @groups.size
  @groups.push(Group { id, combination, devices, fixed_in })
  @named.push(0)
  id
}

// Records a device's sign-ins on a build. Only the first that count make it a tester.
pub fn Rollout.record(edit self, name: Str, id: Size, trial: Trial, build: Build = 1) {
  require id < @groups.size
  spec known = (old @devices).get(name)
  spec group_before = old @groups[id]
  claim succeeds == match known {
    some(device) => device.group == id
    none => (old @devices).values().count(device => device.group == id) < group_before.devices
  }

  claim if fails { identical(self, old self) }
  claim @groups.size == old @groups.size

  // A trial that's set aside changes no figure, and any other is counted.
  spec counts = group_before.counts(build)
  spec was_tester = known is some(device) and group_before.has_tester(device)
  claim if not counts { @groups == old @groups }
  claim if succeeds and counts {
    @groups[id].testers == group_before.testers + Int(not was_tester)
      and @groups[id].sign_ins == group_before.sign_ins + trial.sign_ins
  }

  // Signing in again never adds a tester to any group, and never takes back a failure.
  claim every at, before in old @groups {
    @groups[at].devices == before.devices
      and @groups[at].failed >= before.failed
      and if was_tester or at != id { @groups[at].testers == before.testers }
  }

  // The device is remembered under its own name, with these sign-ins added to its earlier ones on
  // that build, even if they're set aside.
  spec earlier = known?.trials.get(build)
  claim if succeeds {
    @devices.get(name) is some(device)
      and device.group == id
      and device.trials.get(build) is some(total)
      and total.sign_ins == (earlier?.sign_ins else 0) + trial.sign_ins
      and total.failures == (earlier?.failures else 0) + trial.failures
      and every other: Build {
        other == build or device.trials.get(other) == known?.trials.get(other)
      }
  }

  // Nobody else is added, forgotten or changed, and nor is any other group, or any fix.
  claim every other: Text {
    other == name or identical(@devices.get(other), (old @devices).get(other))
  }

  claim every at, before in old @groups {
    @groups[at].combination == before.combination
      and @groups[at].fixed_in == before.fixed_in
      and (at == id or @groups[at] == before)
  }

  // Only a device's first failure that counts adds a failed tester, so a clean trial never does.
  spec had_failed = known is some(device) and group_before.has_failed_tester(device)
  claim if succeeds {
    @groups[id].failed
      == group_before.failed + Int(counts and trial.failures > 0 and not had_failed)
  }

  first = @groups[id].first_build()
  var is_new_tester = true, is_new_failure = trial.failures > 0
  if edit @devices.get(name) is some(device) {
    if device.group != id { fail Refusal.in_another_group }
    if device.has_tried_since(first) { is_new_tester = false }
    if device.has_failed_since(first) { is_new_failure = false }
    device.add(build, trial)
  } else {
    if @named[id] == @groups[id].devices { fail Refusal.too_many_testers }
    @named[id] += 1
    @devices[name] = Device(id, build, trial)
  }

  if build < first { return }
  if is_new_tester { @groups[id].testers += 1 }
  if is_new_failure { @groups[id].failed += 1 }
  @groups[id].sign_ins += trial.sign_ins
}

// How many devices await a retest, in the whole fleet.
pub fn Rollout.awaiting_count(self) -> Int {
  claim result == @devices.values().count(device => @groups[device.group].awaits_retest_of(device))

  // No fix makes a failure vanish. The device is a tester, or is counted here until it's one.
  claim if result == 0 {
    every _, device in @devices {
      not device.has_failed_since(1) or @groups[device.group].has_tester(device)
    }
  }

  @devices.count((_, device) => @groups[device.group].awaits_retest_of(device))
}

// How many devices await a retest in one group.
pub spec fn Rollout.awaiting_count_in(self, group: Group) -> Int {
  @devices.values().count(device => group.awaits_retest_of(device))
}

// The highest build on which a group has failed, or none if it isn't failing.
pub fn Rollout.failed_on(self, id: Size) -> Build? {
  require id < @groups.size
  claim (result is none) == (@groups[id].failed == 0)
  claim if result is some(highest) {
    every build: Build {
      (build <= highest)
        == any _, device in @devices { device.group == id and device.has_failed_since(build) }
    }
  }

  if @groups[id].failed == 0 { return none }
  var highest = @groups[id].first_build()
  for _, device in @devices {
    invariant highest >= @groups[id].first_build()
    invariant any _, it in @devices { it.group == id and it.has_failed_since(highest) }
    invariant every name, it in @devices {
      _rest.has(name) or it.group != id or (it.latest_failure else 0) <= highest
    }

    if device.group == id and device.latest_failure is some(build) { highest = max(highest, build) }
  }

  highest
}

// Takes it on trust that a build fixes a failing group, and sets its earlier trials aside.
pub fn Rollout.fix(edit self, id: Size, build: Build) {
  require id < @groups.size
  claim succeeds
    == (old @groups[id].failed > 0 and every _, device in old @devices {
      device.group != id or not device.has_failed_since(build)
    })

  claim if fails { identical(self, old self) }
  claim if succeeds { @groups[id].fixed_in == build and @groups[id].failed == 0 }

  // No trial is forgotten, none that was set aside comes back, and other groups keep their
  // evidence.
  claim identical(@devices, old @devices)
  claim @groups.size == old @groups.size
  claim every at, before in old @groups {
    @groups[at].combination == before.combination
      and @groups[at].devices == before.devices
      and @groups[at].first_build() >= before.first_build()
      and (at == id or @groups[at] == before)
  }

  highest = @failed_on(id) else fail FixRefusal.not_failing
  if build <= highest { fail FixRefusal.too_early(highest) }
  @groups[id] = recounted(Group { ..@groups[id], fixed_in: build, failed: 0 }, @devices.values())
}

// Counts a group's testers and sign-ins afresh, once a fix has set all of its failures aside.
fn recounted(group: Group, devices: [Device]) -> Group {
  claim result.id == group.id and result.combination == group.combination
  claim result.devices == group.devices
    and result.failed == group.failed
    and result.fixed_in == group.fixed_in
  claim result.testers == devices.count(device => group.has_tester(device))
  claim result.sign_ins == devices.sum(device => group.sign_ins_of(device))

  var testers = 0, sign_ins = 0
  for device in devices {
    if not group.has_tester(device) { continue }
    testers += 1
    sign_ins += device.total_since(group.first_build()).sign_ins
  }

  Group { ..group, testers, sign_ins }
}

// A rule about two calls, which is only here to be proved. Whatever a device reports the first
// time, its next report is accepted, and the two add at most one tester. If the first counts, the
// next adds none.
pub fn is_counted_once(
  take rollout: Rollout,
  name: Str,
  id: Size,
  first: (Trial, Build),
  next: (Trial, Build),
) -> Bool {
  require id < rollout.groups.size
  claim result

  at_start = rollout.groups[id].testers
  rollout.record(name, id, first.0, build: first.1) catch _ { return true }
  (named, between) = (rollout.devices.size, rollout.groups[id].testers)
  rollout.record(name, id, next.0, build: next.1) catch _ { return false }
  group = rollout.groups[id]
  rollout.devices.size == named
    and group.testers <= at_start + 1
    and (first.1 < group.first_build() or group.testers == between)
}
