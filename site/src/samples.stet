// Two made-up fleets. Each has faults hidden in it, which its pilot happened to miss.
import csv
import random
import ./combination { Combination }
import ./device { Trial }
import ./rollout { Group, Rollout }
import ./wave { Wave }

const city_rows: Str = embed "samples/city.csv"
const hospital_rows: Str = embed "samples/hospital.csv"

pub table Sample | title: Str              | rows: Str {
  city           | "Harbor City staff"     | city_rows
  hospital       | "St. Brigid's Hospital" | hospital_rows
}

data Row {
  system: Text,
  browser: Text,
  reader: Text,
  task: Text,
  devices: Int,
  testers: Int,
  typical_sign_ins: Int,
  faulty_percent: Int,
}

Row is csv.Csv

// A row's position is also its group's id.
fn Sample.read(self) -> List<Row> {
  csv.decode<Row>(@rows, ',') catch _ { panic("a sample isn't valid CSV") }
}

// The rollout as it stands after the pilot, in which nothing went wrong.
pub fn Sample.pilot(self) -> Rollout {
  var rollout = Rollout(), rng = random.new(1)
  for row in @read() {
    combination = Combination {
      system: row.system,
      browser: row.browser,
      reader: row.reader,
      task: row.task,
    }

    id = rollout.add_group(combination, row.devices) catch _ { panic("a sample repeats a group") }
    for _ in 0..row.testers {
      sign_ins = row.typical_sign_ins / 2 + rng.below(row.typical_sign_ins) + 1
      add_tester(edit rollout, new_name(rollout), id, Trial { sign_ins, failures: 0 })
    }
  }

  rollout
}

// How a wave went.
pub data Outcome { devices: Int, failed: Int, failing_groups: Int }

// Gives the update to a wave's devices. A device fares the same whichever wave it's in, until
// its group is fixed, which always works.
pub fn Sample.run(self, edit rollout: Rollout, wave: Wave) -> Outcome {
  rows = @read()
  for ask in wave.asks {
    id = ask.group.id
    returning = ask.retests.map(it => it.name) + others_set_aside(rollout, ask.group)
    for at in 0..ask.devices {
      var rng = random.stream(id, rollout.groups[id].testers)
      is_faulty = rng.below(100) < rows[id].faulty_percent and ask.group.fixed_in is none
      trial = Trial { sign_ins: 1 + rng.below(12), failures: Int(is_faulty) }
      add_tester(edit rollout, returning.get(at) else new_name(rollout), id, trial)
    }
  }

  // A wave never includes a group with a failure that counts, so all of these failures are new.
  failures = wave.asks.map(ask => rollout.groups[ask.group.id].failed)
  Outcome {
    devices: wave.size(),
    failed: failures.sum(),
    failing_groups: failures.count(it => it > 0),
  }
}

// The devices whose trials were set aside, and which don't await a retest.
fn others_set_aside(rollout: Rollout, group: Group) -> List<Text> {
  rollout.devices
    .filter((_, device) => device.group == group.id and not group.has_tester(device))
    .filter((_, device) => not group.awaits_retest_of(device))
    .keys()
}

fn new_name(rollout: Rollout) -> Text { "device-{(rollout.devices.size + 1).zero_pad(4)}" }

fn add_tester(edit rollout: Rollout, name: Str, id: Size, trial: Trial) {
  rollout.record(name, id, trial, build: rollout.groups[id].first_build()) catch _ {
    panic("a sample has more testers than devices")
  }
}
