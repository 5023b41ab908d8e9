import ./testing/files {
  builds_and_fixes, counts_header, downloaded, results_csv, results_header, results_refusal,
}

// A failing fleet whose downloaded counts have exactly this many bytes.
fn fleet_of_size(bytes: Int) -> Rollout {
  start = "\u{feff}{counts_header}{builds_and_fixes}\r\na,b,c,d,9,,,,,\r\na,b,c,d,,"
  end = ",1,1,2,\r\n"
  usage_file.parse(start + "x".repeat(bytes - start.size - end.size) + end)
}

test "a fix may take the downloaded counts to 5 MB, but not over" {
  rollout = fleet_of_size(4_999_999)
  expect downloaded(with_fix(rollout, 0, 9)).size == 5_000_000
  expect with_fix(rollout, 0, 10) fails Problem {
    message: "That would take the downloaded counts over 5 MB.",
  }
}

test "results may take the downloaded counts to 5 MB, but not over" {
  rollout = fleet_of_size(5_000_000 - "a,b,c,d,,k,9,0,1,\r\n".size)
  (after, _) = with_results(rollout, results_csv(["a,b,c,d,k,9,0,1"], more: ",build"))
  expect downloaded(after).size == 5_000_000
  expect results_refusal(rollout, results_csv(["a,b,c,d,k,10,0,1"], more: ",build"))
    == "That would take the downloaded counts over 5 MB."
}

const counts = """
  {counts_header}{builds_and_fixes}
  Mac OS,Safari,USB,Desk,2,,,,,2
  Win,Edge,Slot,Desk,100,,,,,
  Mac OS,Safari,USB,Desk,,LT 7,5,1,1,
  Mac OS,Safari,USB,Desk,,'007,5,0,2,
  """

test "results' names are matched with the fleet's, and keep the fleet's spelling" {
  (after, added) = with_results(usage_file.parse(counts), """
    Build;Tester;Failures;Sign_ins;Task;Reader;Browser;System;fixed_in
    2; lt\u{a0} 7\u{200b};0;1;DESK;usb;safari;mac  os;9
    3;007;1;1;Desk;USB;Safari;Mac OS;soon
    """)
  expect after.devices.keys() == ["LT 7", "007"]
  expect after.groups[0].combination.system == "Mac OS" and after.groups[0].fixed_in == 2
  expect added == Added { testers: 1, newly_failed: 1, rows_set_aside: 0 }
}

test "a row of results that can't be right is refused, with its line" {
  (row, reason) = each(
    ("Win,Edge,Slot,Desk,,,,,7", "results can't have a count of devices."),
    ("Win,Edge,Slot,Desk,Q,1,0,,0", "results can't have a count of devices."),
    ("Win,Edge,USB,Desk,Q,1,0,,", "the fleet has no Win · Edge · USB · Desk."),
    ("Win,Edge,Slot,Desk,lt 7,1,0,2,", "this tester belongs to another combination."),
    ("Mac OS,Safari,USB,Desk,P,1,0,2,", "this tester belongs to another combination."),
    (
      "Mac OS,Safari,USB,Desk,Q,1,0,1,",
      "this combination would have more named devices than it contains.",
    ),
    (
      "Mac OS,Safari,USB,Desk,LT 7,1,0,,",
      "give the build, as this combination was fixed in build 2.",
    ),
    (
      "Win,Edge,Slot,Desk,Q,1,0,,",
      "give the build, as other sign-ins ran on build 2, and these could be from before or after them.",
    ),
    ("Win,Edge,Slot,Desk,Q,1,2,,", "there are more failures than sign-ins."),
    ("Win,Edge,Slot,Desk,,,,,", "tester is blank."),
    (
      "Win,Edge,Slot,Desk,\"Q\nR\",1,0,,",
      "a cell runs over more than one line. Look for a stray quote.",
    ),
  )
  results = results_csv(["Win,Edge,Slot,Desk,P,1,0,1,", row], more: ",build,devices")
  expect results_refusal(usage_file.parse(counts), results) == "Line 3: {reason}"
}

test "results with no sign-ins, or that lack a column, are refused" {
  rollout = usage_file.parse(counts)
  expect results_refusal(rollout, "") == "The file is empty."
  expect results_refusal(rollout, results_header) == "No row has any sign-ins."
  expect results_refusal(rollout, results_csv(["Win,Edge,Slot,Desk,P,0,0,"], more: ",build"))
    == "No row has any sign-ins."
  expect results_refusal(rollout, results_header.replace(",failures", ""))
    == "Line 1: the header lacks failures."
}

test "a device that has failed on 100,000 builds is one tester, and then one retest" {
  var results = results_csv([], more: ",build")
  for build in reverse 1..=100_000 { results.add("Win,Edge,Slot,Desk,P,2,1,{build}\n") }
  (after, added) = with_results(usage_file.parse(counts), results)
  expect added == Added { testers: 1, newly_failed: 1, rows_set_aside: 0 }
  expect after.failed_on(1) == 100_000 and after.groups[1].sign_ins == 200_000
  expect with_fix(after, 1, 100_001).retests() == after.retests() + 1
}
