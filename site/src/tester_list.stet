// Chooses the testers, and the devices that await a retest, that a group's sheet names.
import ./device { Build, Device, Trial }
import ./rollout { Group, Rollout }

const max_failed = 50
const usual_lines = 6

pub data Listed { key name: Text, trial: Trial }

// The most failures come first, and then the most sign-ins.
spec fn ranks_no_lower(a: Trial, b: Trial) -> Bool {
  a.failures > b.failures or (a.failures == b.failures and a.sign_ins >= b.sign_ins)
}

// The same, for a device's trials since a build.
spec fn ranks_no_lower_than_device(a: Trial, device: Device, first: Build) -> Bool {
  a.failures > device.failures_since(first)
    or (a.failures == device.failures_since(first) and a.sign_ins >= device.sign_ins_since(first))
}

spec fn is_total(trial: Trial, device: Device, first: Build) -> Bool {
  trial.sign_ins == device.sign_ins_since(first) and trial.failures == device.failures_since(first)
}

fn rank(line: Listed) -> (Int, Int) { (-line.trial.failures, -line.trial.sign_ins) }

// A line has one of the group's testers, with its own figures from the trials that count.
spec fn is_testers_line(rollout: Rollout, group: Group, line: Listed) -> Bool {
  rollout.devices.get(line.name) is some(device)
    and group.has_tester(device)
    and is_total(line.trial, device, group.first_build())
}

// Those that failed come first, and the busiest of the others fill any of the usual lines that are
// left. Testers that tie stay in the order of their first reports.
pub fn choose(rollout: Rollout, id: Size) -> List<Listed> {
  require id < rollout.groups.size
  spec group = rollout.groups[id]
  claim every line in result { is_testers_line(rollout, group, line) }

  // A tester that passed is never named while one that failed is left out.
  claim if result.any(line => line.trial.failures == 0) {
    every name, device in rollout.devices {
      not group.has_failed_tester(device) or result.any(line => line.name == name)
    }
  }

  // The lines are in order, and no tester that's left out should have come before one of them.
  claim every at in 1..result.size { ranks_no_lower(result[at - 1].trial, result[at].trial) }
  claim every name, device in rollout.devices {
    not group.has_tester(device)
      or result.any(line => line.name == name)
      or result.all(line => ranks_no_lower_than_device(line.trial, device, group.first_build()))
  }

  // There's a line for each tester that failed, up to 50, and at least six if it has the testers.
  claim result.size == max(min(group.failed, 50), min(group.testers, 6))

  var lines = testers_of(rollout, id)
  lines.sort_by(rank)
  lines.truncate(rollout.groups[id].failed.clamp(usual_lines, max_failed))
  lines
}

// All of a group's testers, in the order of their first reports.
fn testers_of(rollout: Rollout, id: Size) -> List<Listed> {
  require id < rollout.groups.size
  claim every line in result { is_testers_line(rollout, rollout.groups[id], line) }
  claim every name, device in rollout.devices {
    not rollout.groups[id].has_tester(device) or result.any(line => line.name == name)
  }

  claim result.size == rollout.groups[id].testers
  claim result.count(line => line.trial.failures > 0) == rollout.groups[id].failed

  group = rollout.groups[id]
  var lines = List<Listed>()
  for name, device in rollout.devices {
    invariant lines.size + _rest.entry_list().count(it => group.has_tester(it.value))
      == group.testers
    invariant lines.count(line => line.trial.failures > 0)
        + _rest.entry_list().count(it => group.has_failed_tester(it.value))
      == group.failed

    if group.has_tester(device) {
      lines.push(Listed { name, trial: device.total_since(group.first_build()) })
    }
  }

  lines
}

// `lines` has the first of the `total` devices that await a retest.
pub data Retests { lines: List<Listed>, total: Int }

spec fn is_retests_line(rollout: Rollout, group: Group, line: Listed) -> Bool {
  rollout.devices.get(line.name) is some(device)
    and group.awaits_retest_of(device)
    and is_total(line.trial, device, 1)
}

// They're ordered and limited as failed testers are, by their trials that are set aside.
pub fn retests(rollout: Rollout, id: Size) -> Retests {
  require id < rollout.groups.size
  spec fixed = rollout.groups[id]
  claim result.total == rollout.devices.values().count(device => fixed.awaits_retest_of(device))
  claim result.lines.size == min(result.total, 50)
  claim every line in result.lines { is_retests_line(rollout, fixed, line) }
  claim every at in 1..result.lines.size {
    ranks_no_lower(result.lines[at - 1].trial, result.lines[at].trial)
  }

  claim every name, device in rollout.devices {
    not fixed.awaits_retest_of(device)
      or result.lines.any(line => line.name == name)
      or result.lines.all(line => ranks_no_lower_than_device(line.trial, device, 1))
  }

  var lines = awaiting_in(rollout, rollout.groups[id])
  total = lines.size
  lines.sort_by(rank)
  lines.truncate(max_failed)
  Retests { lines, total }
}

// All of a group's devices that await a retest, in the order of their first reports.
fn awaiting_in(rollout: Rollout, group: Group) -> List<Listed> {
  claim every line in result { is_retests_line(rollout, group, line) }
  claim every name, device in rollout.devices {
    not group.awaits_retest_of(device) or result.any(line => line.name == name)
  }

  claim result.size == rollout.devices.values().count(device => group.awaits_retest_of(device))

  var lines = List<Listed>()
  for name, device in rollout.devices {
    if group.awaits_retest_of(device) { lines.push(Listed { name, trial: device.total_since(1) }) }
  }

  lines
}

// The lines are a group's first retests in its sheet's order, and none is there twice.
pub spec fn are_first_retests(rollout: Rollout, group: Group, lines: [Listed]) -> Bool {
  (every line in lines { is_retests_line(rollout, group, line) })
    and (every later in 0..lines.size {
      every earlier in 0..later {
        lines[earlier].name != lines[later].name
          and ranks_no_lower(lines[earlier].trial, lines[later].trial)
      }
    })
    and every name, device in rollout.devices {
      not group.awaits_retest_of(device)
        or lines.any(line => line.name == name)
        or lines.all(line => ranks_no_lower_than_device(line.trial, device, 1))
    }
}

// All of each group's devices that await a retest, in its sheet's order. The fleet is only gone
// through once, however many groups have been fixed.
pub fn retests_by_group(rollout: Rollout) -> List<List<Listed>> {
  claim result.size == rollout.groups.size
  claim every id, group in rollout.groups { are_first_retests(rollout, group, result[id]) }
  claim every name, device in rollout.devices {
    not rollout.groups[device.group].awaits_retest_of(device)
      or result[device.group].any(line => line.name == name)
  }

  claim every id, group in rollout.groups {
    result[id].size == rollout.devices.values().count(device => group.awaits_retest_of(device))
  }

  awaiting_by_group(rollout).map(lines => lines.sorted_by(rank))
}

// The same, in the order of their first reports.
fn awaiting_by_group(rollout: Rollout) -> List<List<Listed>> {
  claim result.size == rollout.groups.size
  claim every id, group in rollout.groups {
    result[id].size == rollout.devices.values().count(device => group.awaits_retest_of(device))
      and result[id].all(line => is_retests_line(rollout, group, line))
      and are_distinct(result[id])
  }

  claim every name, device in rollout.devices {
    not rollout.groups[device.group].awaits_retest_of(device)
      or result[device.group].any(line => line.name == name)
  }

  var found = List.filled(rollout.groups.size, List<Listed>())
  for name, device in rollout.devices {
    invariant found.size == rollout.groups.size
    invariant every id, group in rollout.groups {
      found[id].size + _rest.entry_list().count(it => group.awaits_retest_of(it.value))
        == rollout.devices.values().count(it => group.awaits_retest_of(it))
    }

    invariant every id, group in rollout.groups {
      found[id].all(line => is_retests_line(rollout, group, line) and not _rest.has(line.name))
        and are_distinct(found[id])
    }

    invariant every done, it in rollout.devices {
      _rest.has(done)
        or not rollout.groups[it.group].awaits_retest_of(it)
        or found[it.group].any(line => line.name == done)
    }

    if rollout.groups[device.group].awaits_retest_of(device) {
      found[device.group].push(Listed { name, trial: device.total_since(1) })
    }
  }

  found
}

spec fn are_distinct(lines: [Listed]) -> Bool {
  every later in 0..lines.size {
    every earlier in 0..later { lines[earlier].name != lines[later].name }
  }
}
