// The changes that a fleet can go through once it's open. Each returns a new rollout, so one that's
// refused changes nothing.
import ./combination { Combination }
import ./counts_download
import ./device { Build }
import ./document
import ./problem { Problem }
import ./rollout { Rollout }
import ./samples { Outcome }
import ./intake

// What a change did, for the page to report.
pub type Change =
  | wave(number: Int, outcome: Outcome)
  | results(file_name: Text, added: Added)
  | fix(combination: Combination, build: Build)

pub data Added { testers: Int, newly_failed: Int, rows_set_aside: Int }

pub fn Change.found_failures(self) -> Bool {
  match self {
    :wave(_, outcome) => outcome.failed > 0
    :results(_, added) => added.newly_failed > 0
    :fix(_, _) => false
  }
}

pub fn with_results(rollout: Rollout, text: Str) -> (Rollout, Added) fails Problem {
  claim if succeeds { counts_download.fits(result.0) }

  (after, rows_set_aside) = intake.add_results(rollout, text)
  check_size(after)
  testers = after.groups.sum(it => it.testers) - rollout.groups.sum(it => it.testers)
  newly_failed = after.groups.sum(it => it.failed) - rollout.groups.sum(it => it.failed)
  (after, Added { testers, newly_failed, rows_set_aside })
}

pub fn with_fix(take rollout: Rollout, id: Size, build: Build) -> Rollout fails Problem {
  require id < rollout.groups.size
  claim if succeeds {
    result.groups[id].fixed_in == build and counts_download.fits(result)
  }

  rollout.fix(id, build) catch refusal {
    message = match refusal {
      :not_failing => "No tester has failed here."
      :too_early(failed_on) =>
        "It failed on build {failed_on}, so the fix has to be in a later one."
    }

    fail Problem { message }
  }

  check_size(rollout)
  rollout
}

// Counts that couldn't be opened again would lose the change.
fn check_size(rollout: Rollout) {
  if not counts_download.fits(rollout) {
    fail Problem {
      message: "That would take the downloaded counts over {document.max_megabytes} MB.",
    }
  }
}
