// Chooses the testers that a group's sheet names.
import ./rollout { Rollout, Tester, Trial }

const usual_lines = 6

pub data Listed { key name: Text, trial: Trial }

pub fn choose(rollout: Rollout, id: Size) -> List<Listed> {
  // Each line is one of the group's testers, with its own figures.
  claim every line in result {
    rollout.testers.get(line.name) == Tester { group: id, trial: line.trial }
  }

  // A tester that passed is never named while one that failed is left out.
  claim if result.any(line => line.trial.failures == 0) {
    every name, tester in rollout.testers {
      tester.group != id or tester.trial.failures == 0 or result.any(line => line.name == name)
    }
  }

  var found = List<Listed>()
  for name, tester in rollout.testers {
    if tester.group == id { found.push(Listed { name, trial: tester.trial }) }
  }

  found.sort_by(line => -line.trial.sign_ins)
  found.truncate(usual_lines)
  found
}
