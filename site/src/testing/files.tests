// Writes the files that tests open, and says how one fares when it's read.
import ../counts_download
import ../follow_up
import ../rollout { Rollout }
import ../intake

// These are typed out, and not taken from the code, so that a change to a heading fails a test.
pub const counts_header = "system,browser,reader,task,devices,tester,sign_ins,failures"
pub const results_header = "system,browser,reader,task,tester,sign_ins,failures"
pub const wave_header = "system,browser,reader,task,devices,testers,new_testers,fixed_in,retest"

// The rest of the header, for counts that have builds and fixes.
pub const builds_and_fixes = ",build,fixed_in"

pub const on_mac = "Mac,Safari,USB,Desk"
pub const on_win = "Win,Edge,Slot,Desk"

// `more` is the rest of the header. The first row is on line 2.
pub fn counts_csv(rows: [Text], more: Str = "") -> Text { csv_of(counts_header + more, rows) }

pub fn results_csv(rows: [Text], more: Str = "") -> Text { csv_of(results_header + more, rows) }

fn csv_of(header: Str, rows: [Text]) -> Text { "{header}\n{rows.map(row => "{row}\n").join("")}" }

pub fn quoted(cell: Str) -> Text { `"` + cell.replace(`"`, `""`) + `"` }

// In Mac, A and C passed and B failed, so it reads "≤ 85%". Win is unknown.
pub const failing_counts = """
  {counts_header}
  {on_mac},40,,,
  {on_win},100,,,
  {on_mac},,A,5,0
  {on_mac},,B,5,2
  {on_mac},,C,5,0
  """

// The same fleet, with Mac fixed in build 2. A and C ran build 1, and B's row is on line 5.
pub fn fixed_counts(build_of_b: Str, fixed_in: Str = "2") -> Text {
  counts_csv(
    [
      "{on_mac},40,,,,,{fixed_in}",
      "{on_win},100,,,,,",
      "{on_mac},,A,5,0,1,",
      "{on_mac},,B,5,2,{build_of_b},",
      "{on_mac},,C,5,0,1,",
    ],
    more: builds_and_fixes,
  )
}

// Mac with 40 devices and Win with 100. Each row is one of Mac's testers, its sign-ins, its
// failures and its build.
pub fn mac_counts(rows: [Text]) -> Text {
  reports = rows.map(row => "{on_mac},,{row}")
  counts_csv(["{on_mac},40,,,,", "{on_win},100,,,,"] + reports, more: ",build")
}

// Each group's devices, testers, failed testers and sign-ins.
pub fn groups_in(counts: Str) -> List<(Int, Int, Int, Int)> {
  intake.parse(counts).groups.map(it => (it.devices, it.testers, it.failed, it.sign_ins))
}

pub fn counts_refusal(counts: Str) -> Text {
  _ = intake.parse(counts) catch problem { return problem.message }
  "accepted"
}

pub fn results_refusal(rollout: Rollout, results: Str) -> Text {
  _ = follow_up.with_results(rollout, results) catch problem { return problem.message }
  "accepted"
}

pub fn downloaded(rollout: Rollout) -> Text { counts_download.counts_file(rollout, none).text }

pub fn reopened(rollout: Rollout) -> Rollout { intake.parse(downloaded(rollout)) }
