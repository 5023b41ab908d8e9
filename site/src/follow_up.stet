// The changes that a fleet can go through once it's open. Each returns a new rollout, so one that's
// refused changes nothing.
import ./combination { Combination }
import ./device { Build }
import ./rollout { Rollout }
import ./samples { Outcome }
import ./usage_file { Problem }

// What a change did, for the page to report.
pub type Change = wave(number: Int, outcome: Outcome) | fix(combination: Combination, build: Build)

pub fn Change.found_failures(self) -> Bool { self is :wave(_, outcome) and outcome.failed > 0 }

pub fn with_fix(take rollout: Rollout, id: Size, build: Build) -> Rollout fails Problem {
  require id < rollout.groups.size
  claim if succeeds {
    result.groups[id].fixed_in == build and usage_file.fits(result)
  }

  rollout.fix(id, build) catch refusal {
    message = match refusal {
      :not_failing => "No tester has failed here."
      :too_early(failed_on) =>
        "It failed on build {failed_on}, so the fix has to be in a later one."
    }

    fail Problem { message }
  }

  check_size(rollout)
  rollout
}

// Counts that couldn't be opened again would lose the change.
fn check_size(rollout: Rollout) {
  if not usage_file.fits(rollout) {
    fail Problem {
      message: "That would take the downloaded counts over {usage_file.max_megabytes} MB.",
    }
  }
}
