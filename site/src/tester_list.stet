// Chooses the testers that a group's sheet names.
import ./rollout { Rollout, Tester, Trial }

const max_failed = 50
const usual_lines = 6

pub data Listed { key name: Text, trial: Trial }

// The most failures come first, and then the most sign-ins.
spec fn ranks_no_lower(a: Trial, b: Trial) -> Bool {
  a.failures > b.failures or (a.failures == b.failures and a.sign_ins >= b.sign_ins)
}

// Those that failed come first, and the busiest of the others fill any of the usual lines that are
// left. Testers that tie stay in the order of their first reports.
pub fn choose(rollout: Rollout, id: Size) -> List<Listed> {
  require id < rollout.groups.size

  // Each line is one of the group's testers, with its own figures.
  claim every line in result {
    rollout.testers.get(line.name) == Tester { group: id, trial: line.trial }
  }

  // A tester that passed is never named while one that failed is left out.
  claim if result.any(line => line.trial.failures == 0) {
    every name, tester in rollout.testers {
      tester.group != id or tester.trial.failures == 0 or result.any(line => line.name == name)
    }
  }

  // The lines are in order, and no tester that's left out should have come before one of them.
  claim every at in 1..result.size { ranks_no_lower(result[at - 1].trial, result[at].trial) }
  claim every name, tester in rollout.testers {
    tester.group != id
      or result.any(line => line.name == name)
      or result.all(line => ranks_no_lower(line.trial, tester.trial))
  }

  // There's a line for each tester that failed, up to 50, and at least six if it has the testers.
  spec group = rollout.groups[id]
  claim result.size == max(min(group.failed, 50), min(group.testers, 6))

  var lines = testers_of(rollout, id)
  lines.sort_by(line => (-line.trial.failures, -line.trial.sign_ins))
  lines.truncate(rollout.groups[id].failed.clamp(usual_lines, max_failed))
  lines
}

// All of a group's testers, in the order of their first reports.
fn testers_of(rollout: Rollout, id: Size) -> List<Listed> {
  require id < rollout.groups.size
  claim every line in result {
    rollout.testers.get(line.name) == Tester { group: id, trial: line.trial }
  }

  claim every name, tester in rollout.testers {
    tester.group != id or result.has(Listed { name, trial: tester.trial })
  }

  claim result.size == rollout.groups[id].testers
  claim result.count(line => line.trial.failures > 0) == rollout.groups[id].failed

  rollout.testers
    .filter((_, tester) => tester.group == id)
    .map((name, tester) => Listed { name, trial: tester.trial })
}
