// Puts a file's rows into a rollout, and refuses one that doesn't fit with the others.
import ./blank_build
import ./file_rows { Report }
import ./problem { Problem, problem_at }
import ./rollout { Refusal, Rollout }

// Which kind of file a row is from only changes the words of its refusal.
type Kind = counts | results

pub fn parse(text: Str) -> Rollout fails Problem {
  (counts, reports) = file_rows.read_counts(text)
  var rollout = Rollout()
  for count in counts {
    _ = rollout.add_group(
      count.combination,
      count.devices,
      fixed_in: count.fixed_in,
    ) catch refusal {
      fail problem_at(count.line, explain(refusal, :counts))
    }
  }

  _ = record_all(edit rollout, reports, :counts)
  rollout
}

// Returns the rollout with a file's results added, and how many of its rows were set aside.
pub fn add_results(take rollout: Rollout, text: Str) -> (Rollout, Int) fails Problem {
  reports = file_rows.read_results(text, rollout)
  set_aside = record_all(edit rollout, reports, :results)
  (rollout, set_aside)
}

// Returns how many of the reports were set aside.
fn record_all(edit rollout: Rollout, reports: [Report], kind: Kind) -> Int {
  // A failure with no build counts, and its device has no trial on a later build. So any fix that
  // sets it aside sets all of that device's passes aside too.
  claim if succeeds {
    every report in reports {
      if report.build is none and report.trial.failures > 0 {
        rollout.devices.get(report.tester) is some(device)
          and rollout.groups[device.group].has_failed_tester(device)
          and device.has_failed_since(device.latest_build)
      }
    }
  }

  ids = Map.of(rollout.groups, group => (group.combination, group.id))
  latest = blank_build.latest_build(rollout, reports)
  var set_aside = 0
  for at, report in reports {
    invariant every _, device in rollout.devices { device.latest_build <= latest }
    invariant every done in reports[..at] {
      if done.build is none and done.trial.failures > 0 {
        latest == 1
          and rollout.devices.get(done.tester) is some(device)
          and rollout.groups[device.group].fixed_in is none
          and device.has_failed_since(1)
      }
    }

    id = ids.get(report.combination)
      else fail problem_at(report.line, "{no_such_group(kind)} {report.combination.label()}.")
    build = blank_build.build_of(report, rollout.groups[id], latest)
    rollout.record(report.tester, id, report.trial, build: build) catch refusal {
      fail problem_at(report.line, explain(refusal, kind))
    }

    if build < rollout.groups[id].first_build() { set_aside += 1 }
  }

  set_aside
}

table no_such_group(kind: Kind) -> Str {
  :counts  => "no row counts any devices for"
  :results => "the fleet has no"
}

table explain(refusal: Refusal, kind: Kind) -> Str {
  :counted_twice    | _        => "an earlier row already counts this combination's devices."
  :in_another_group | :counts  => "an earlier row has this tester in another combination."
  :in_another_group | :results => "this tester belongs to another combination."
  :too_many_testers | :counts  => "this combination has more testers than devices."
  :too_many_testers | :results => "this combination would have more named devices than it contains."
}
