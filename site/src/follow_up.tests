import ./testing/files {
  builds_and_fixes, counts_header, downloaded, fixed_counts, results_csv, results_refusal,
}

// A failing fleet whose downloaded counts have exactly this many bytes.
fn fleet_of_size(bytes: Int) -> Rollout {
  start = "\u{feff}{counts_header}{builds_and_fixes}\r\na,b,c,d,9,,,,,\r\na,b,c,d,,"
  end = ",1,1,2,\r\n"
  intake.parse(start + "x".repeat(bytes - start.size - end.size) + end)
}

test "a fix may take the downloaded counts to 5 MB, but not over" {
  rollout = fleet_of_size(4_999_999)
  expect downloaded(with_fix(rollout, 0, 9)).size == 5_000_000
  expect with_fix(rollout, 0, 10) fails Problem {
    message: "That would take the downloaded counts over 5 MB.",
  }
}

test "results may take the downloaded counts to 5 MB, but not over" {
  rollout = fleet_of_size(5_000_000 - "a,b,c,d,,k,9,0,1,\r\n".size)
  (after, _) = with_results(rollout, results_csv(["a,b,c,d,k,9,0,1"], more: ",build"))
  expect downloaded(after).size == 5_000_000
  expect results_refusal(rollout, results_csv(["a,b,c,d,k,10,0,1"], more: ",build"))
    == "That would take the downloaded counts over 5 MB."
}

test "a device that has failed on 100,000 builds is one tester, and then one retest" {
  var results = results_csv([], more: ",build")
  for build in reverse 1..=100_000 { results.add("Win,Edge,Slot,Desk,P,2,1,{build}\n") }
  (after, added) = with_results(intake.parse(fixed_counts("1")), results)
  expect added == Added { testers: 1, newly_failed: 1, rows_set_aside: 0 }
  expect after.failed_on(1) == 100_000 and after.groups[1].sign_ins == 200_000
  expect with_fix(after, 1, 100_001).awaiting_count() == after.awaiting_count() + 1
}
