// Who is in the fleet, and which of them have tried the update.
import ./combination { Combination }

// All the devices that share one combination. `id` is the group's place in its rollout.
pub data Group {
  key id: Size,
  combination: Combination,
  devices: Int,
  testers: Int = 0,
  failed: Int = 0,
  sign_ins: Int = 0,
} where devices >= 1 and 0 <= failed <= testers <= devices

pub fn Group.still_to_come(self) -> Int {
  claim result + @testers == @devices

  @devices - @testers
}

// What one device did, in one sign-in or in many.
pub data Trial { sign_ins: Int, failures: Int } where sign_ins >= 1 and 0 <= failures <= sign_ins

// A device that has tried the update, with all of its trials added up.
pub data Tester { group: Size, trial: Trial }

pub fn Tester.has_failed(self) -> Bool {
  claim result == (@trial.failures != 0)

  @trial.failures > 0
}

pub type Refusal = counted_twice | in_another_group | too_many_testers

// Testers are kept by the name of their device, so no device can be here twice.
pub type Rollout { pub readonly groups: List<Group>, pub readonly testers: Map<Text, Tester> }
  claim every id, group in @groups { group.id == id }
  claim every later in 0..@groups.size {
    every earlier in 0..later { @groups[earlier].combination != @groups[later].combination }
  }
  claim every _, tester in @testers { tester.group < @groups.size }
  // A group's figures count devices, however often each of them signed in.
  claim every id, group in @groups {
    group.testers == @testers.values().count(tester => tester.group == id)
  }
  claim every id, group in @groups {
    group.failed == @testers.values().count(tester => tester.group == id and tester.has_failed())
  }
  claim every id, group in @groups {
    group.sign_ins
      == @testers.values().sum(tester => if tester.group == id { tester.trial.sign_ins } else { 0 })
  }
  // Nor is any tester left out of the whole fleet's figures, or counted in two groups.
  claim @groups.sum(group => group.testers) == @testers.size
  claim @groups.sum(group => group.failed) == @testers.values().count(Tester.has_failed)
  claim @groups.sum(group => group.sign_ins) == @testers.values().sum(it => it.trial.sign_ins)

pub fn Rollout.new() -> Rollout { Rollout { groups: [], testers: Map() } }

// Adds a group that nobody has tested yet, and returns its id.
pub fn Rollout.add_group(edit self, combination: Combination, devices: Int) -> Size {
  require devices >= 1
  claim fails == any group in old @groups { group.combination == combination }
  claim if succeeds {
    @groups == old @groups + [Group { id: result, combination, devices }]
  }

  claim if fails { identical(self, old self) } else { identical(@testers, old @testers) }

  if @groups.any(group => group.combination == combination) { fail Refusal.counted_twice }
  id = @groups.size
  @groups.push(Group { id, combination, devices })
  id
}

// Records a device's sign-ins. Only its first make it a tester.
pub fn Rollout.record(edit self, device: Str, id: Size, trial: Trial) {
  require id < @groups.size
  claim succeeds == match (old @testers).get(device) {
    some(tester) => tester.group == id
    none => old @groups[id].testers < old @groups[id].devices
  }

  claim if fails { identical(self, old self) }
  claim @groups.size == old @groups.size
  claim if succeeds {
    @groups[id].testers == old @groups[id].testers + Int(not (old @testers).has(device))
  }

  // Signing in again never adds a tester to any group, and never takes back a failure.
  claim every at, before in old @groups {
    @groups[at].devices == before.devices
      and @groups[at].failed >= before.failed
      and if (old @testers).has(device) or at != id { @groups[at].testers == before.testers }
  }

  claim if succeeds and trial.failures > 0 { @groups[id].failed > 0 }

  // The device is remembered under its own name, with these sign-ins added to its earlier ones.
  spec earlier = (old @testers).get(device)
  claim if succeeds {
    @testers.get(device) is some(tester)
      and tester.group == id
      and tester.trial.sign_ins == (earlier?.trial.sign_ins else 0) + trial.sign_ins
      and tester.trial.failures == (earlier?.trial.failures else 0) + trial.failures
  }

  // Nobody else is added, forgotten or changed, and nor is any other group.
  claim every other: Text {
    other == device or @testers.get(other) == (old @testers).get(other)
  }

  claim every at, before in old @groups {
    @groups[at].combination == before.combination and (at == id or @groups[at] == before)
  }

  // Only a device's first failure adds a failed tester, so a clean trial never does.
  spec is_first_failure = trial.failures > 0 and (earlier?.trial.failures else 0) == 0
  claim if succeeds {
    @groups[id].failed == old @groups[id].failed + Int(is_first_failure)
  }

  if @testers.get(device) is some(known) {
    if known.group != id { fail Refusal.in_another_group }
    if trial.failures > 0 and not known.has_failed() { @groups[id].failed += 1 }
    @testers[device] = Tester { group: id, trial: known.trial.plus(trial) }
  } else {
    if @groups[id].still_to_come() == 0 { fail Refusal.too_many_testers }
    @groups[id].testers += 1
    if trial.failures > 0 { @groups[id].failed += 1 }
    @testers[device] = Tester { group: id, trial }
  }

  @groups[id].sign_ins += trial.sign_ins
}

// A rule about two calls, which is only here to be proved. Whatever a device reports the first
// time, its next report is accepted and adds no tester.
pub fn is_counted_once(
  take rollout: Rollout,
  device: Str,
  id: Size,
  first: Trial,
  next: Trial,
) -> Bool {
  require id < rollout.groups.size
  claim result

  rollout.record(device, id, first) catch _ { return true }
  before = (rollout.testers.size, rollout.groups[id].testers)
  rollout.record(device, id, next) catch _ { return false }
  (rollout.testers.size, rollout.groups[id].testers) == before
}

fn Trial.plus(self, other: Trial) -> Trial {
  Trial { sign_ins: @sign_ins + other.sign_ins, failures: @failures + other.failures }
}
