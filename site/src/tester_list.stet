// Puts a group's devices in order, worst first: its testers for its sheet, and those that await a
// retest for both its sheet and the wave.
import ./device { Build, Device, Trial }
import ./rollout { Group, Rollout }

// Each of a sheet's two lists has at most this many lines. The wave isn't held to it.
const max_lines = 50
const usual_lines = 6

pub data Listed { key name: Text, trial: Trial }

// The most failures come first, and then the most sign-ins.
spec fn ranks_no_lower(a: Trial, b: Trial) -> Bool {
  a.failures > b.failures or (a.failures == b.failures and a.sign_ins >= b.sign_ins)
}

// The same, for a device's trials since a build.
spec fn ranks_no_lower_than_device(a: Trial, device: Device, first: Build) -> Bool {
  a.failures > device.failures_since(first)
    or (a.failures == device.failures_since(first) and a.sign_ins >= device.sign_ins_since(first))
}

spec fn is_total(trial: Trial, device: Device, first: Build) -> Bool {
  trial.sign_ins == device.sign_ins_since(first) and trial.failures == device.failures_since(first)
}

fn rank(line: Listed) -> (Int, Int) { (-line.trial.failures, -line.trial.sign_ins) }

// A line has one of the group's testers, with its own figures from the trials that count.
spec fn is_testers_line(rollout: Rollout, group: Group, line: Listed) -> Bool {
  rollout.devices.get(line.name) is some(device)
    and group.has_tester(device)
    and is_total(line.trial, device, group.first_build())
}

// Those that failed come first, and the busiest of the others fill any of the usual lines that are
// left. Testers that tie stay in the order of their first reports.
pub fn choose(rollout: Rollout, id: Size) -> List<Listed> {
  require id < rollout.groups.size
  spec group = rollout.groups[id]
  claim every line in result { is_testers_line(rollout, group, line) }

  // A tester that passed is never named while one that failed is left out.
  claim if result.any(line => line.trial.failures == 0) {
    every name, device in rollout.devices {
      not group.has_failed_tester(device) or result.any(line => line.name == name)
    }
  }

  // The lines are in order, and no tester that's left out should have come before one of them.
  claim every at in 1..result.size { ranks_no_lower(result[at - 1].trial, result[at].trial) }
  claim every name, device in rollout.devices {
    not group.has_tester(device)
      or result.any(line => line.name == name)
      or result.all(line => ranks_no_lower_than_device(line.trial, device, group.first_build()))
  }

  // There's a line for each tester that failed, up to 50, and at least six if it has the testers.
  claim result.size == max(min(group.failed, 50), min(group.testers, 6))

  var lines = testers_of(rollout, id)
  lines.sort_by(rank)
  lines.truncate(rollout.groups[id].failed.clamp(usual_lines, max_lines))
  lines
}

// All of a group's testers, in the order of their first reports.
fn testers_of(rollout: Rollout, id: Size) -> List<Listed> {
  require id < rollout.groups.size
  claim every line in result { is_testers_line(rollout, rollout.groups[id], line) }
  claim every name, device in rollout.devices {
    not rollout.groups[id].has_tester(device) or result.any(line => line.name == name)
  }

  claim result.size == rollout.groups[id].testers
  claim result.count(line => line.trial.failures > 0) == rollout.groups[id].failed

  group = rollout.groups[id]
  var lines = List<Listed>()
  for name, device in rollout.devices {
    invariant lines.size + _rest.entry_list().count(it => group.has_tester(it.value))
      == group.testers
    invariant lines.count(line => line.trial.failures > 0)
        + _rest.entry_list().count(it => group.has_failed_tester(it.value))
      == group.failed

    if group.has_tester(device) {
      lines.push(Listed { name, trial: device.total_since(group.first_build()) })
    }
  }

  lines
}

// A line has a device that awaits a retest, with its own figures from the trials that are set
// aside.
spec fn is_awaiting_line(rollout: Rollout, group: Group, line: Listed) -> Bool {
  rollout.devices.get(line.name) is some(device)
    and group.awaits_retest_of(device)
    and is_total(line.trial, device, 1)
}

spec fn are_distinct(lines: [Listed]) -> Bool {
  every later in 0..lines.size {
    every earlier in 0..later { lines[earlier].name != lines[later].name }
  }
}

// The lines have the first of a group's devices that await a retest, in order, and none twice.
pub spec fn are_first_awaiting(rollout: Rollout, group: Group, lines: [Listed]) -> Bool {
  (every line in lines { is_awaiting_line(rollout, group, line) })
    and are_distinct(lines)
    and (every later in 0..lines.size {
      every earlier in 0..later { ranks_no_lower(lines[earlier].trial, lines[later].trial) }
    })
    and every name, device in rollout.devices {
      not group.awaits_retest_of(device)
        or lines.any(line => line.name == name)
        or lines.all(line => ranks_no_lower_than_device(line.trial, device, 1))
    }
}

// No device of the group that awaits a retest is missing from the lines.
pub spec fn has_all_awaiting(rollout: Rollout, group: Group, lines: [Listed]) -> Bool {
  every name, device in rollout.devices {
    not group.awaits_retest_of(device) or lines.any(line => line.name == name)
  }
}

// Each group's devices that await a retest, in the order of testers that failed. The wave wants
// every group's, so the fleet is gone through just once. A sheet wants `only` its own group's, and
// the other lists are then left empty.
pub fn awaiting_by_group(rollout: Rollout, only: Size? = none) -> List<List<Listed>> {
  claim result.size == rollout.groups.size
  claim every id, group in rollout.groups {
    if only is none or only == id {
      are_first_awaiting(rollout, group, result[id])
        and has_all_awaiting(rollout, group, result[id])
        and result[id].size == rollout.awaiting_count_in(group)
    }
  }

  var found = List.filled(rollout.groups.size, List<Listed>())
  for name, device in rollout.devices {
    invariant found.size == rollout.groups.size
    invariant every id, group in rollout.groups {
      if only is none or only == id {
        found[id].size + _rest.entry_list().count(it => group.awaits_retest_of(it.value))
          == rollout.awaiting_count_in(group)
      }
    }

    invariant every id, group in rollout.groups {
      found[id].all(line => is_awaiting_line(rollout, group, line) and not _rest.has(line.name))
        and are_distinct(found[id])
    }

    invariant every done, it in rollout.devices {
      if (only is none or only == it.group) and rollout.groups[it.group].awaits_retest_of(it) {
        _rest.has(done) or found[it.group].any(line => line.name == done)
      }
    }

    is_wanted = only is none or only == device.group
    if is_wanted and rollout.groups[device.group].awaits_retest_of(device) {
      found[device.group].push(Listed { name, trial: device.total_since(1) })
    }
  }

  for edit lines in found { lines.sort_by(rank) }
  found
}

// The first `lines` of a list that has `total` in all.
pub data Excerpt { lines: List<Listed>, total: Int }

pub fn awaiting_on_sheet(rollout: Rollout, id: Size) -> Excerpt {
  require id < rollout.groups.size
  claim result.total == rollout.awaiting_count_in(rollout.groups[id])
  claim result.lines.size == min(result.total, 50)
  claim are_first_awaiting(rollout, rollout.groups[id], result.lines)

  lists = awaiting_by_group(rollout, only: id)
  total = lists[id].size
  Excerpt { lines: lists[id][..min(total, max_lines)], total }
}
