import random
import test_tabs { css }
import ./follow_up
import ./intake { parse }
import ./ledger { Name, Row, with_rows }
import ./tester_list
import ./testing/files {
  builds_and_fixes, counts_csv, counts_header, counts_refusal, failing_counts, fixed_counts,
  groups_in, mac_counts, on_mac, on_win, results_csv, results_header, results_refusal,
}
import ./testing/page {
  add_results, add_to_mac, awaiting_in_mac, choose_file, complaint, figures, fix_mac, inspect,
  open_counts, outcome, rate,
}

fn needs_build(line: Int, latest: Int) -> Text {
  "Line {line}: give the build, as other sign-ins ran on build {latest}, and these could be from before or after them."
}

test "a blank or missing build is 1, but is refused for a fixed combination" {
  expect parse(fixed_counts("", fixed_in: "")) == parse(fixed_counts("1", fixed_in: ""))
  fix = each("1", "2")
  reason = "give the build, as this combination was fixed in build {fix}."
  expect counts_refusal(fixed_counts("", fixed_in: fix)) == "Line 5: {reason}"
  expect counts_refusal("{counts_header},fixed_in\na,b,c,d,,k,1,1,\na,b,c,d,9,,,,{fix}")
    == "Line 2: {reason}"
}

test "a blank build is refused at its first line, even for a build that's later and set aside" {
  text = """
    {counts_header},build,fixed_in
    {on_mac},40,,,,,9
    Win,Edge,Slot,Desk,100,,,,,
    Win,Edge,Slot,Desk,,P,1,0,,
    Win,Edge,Slot,Desk,,Q,1,1,,
    {on_mac},,A,5,0,7,
    """
  expect counts_refusal(text)
    .starts_with("Line 4: give the build, as other sign-ins ran on build 7")

  // A build on a row with no sign-ins isn't that of any sign-in.
  expect groups_in(text.replace("A,5,0", "A,0,0")) == [(40, 0, 0, 0), (100, 2, 1, 2)]
}

test "a row is refused for its combination before its build, and for its build before its tester" {
  rows: List<Text> = ["{on_mac},40,,,,,2", "{on_win},100,,,,,", "{on_mac},,A,5,0,3,"]
  fleet = parse(counts_csv(rows, more: builds_and_fixes))
  (row, refusal) = each(
    ("Pad,Safari,USB,Desk,P", "Line 2: the fleet has no Pad · Safari · USB · Desk."),
    ("{on_mac},P", "Line 2: give the build, as this combination was fixed in build 2."),
    ("{on_win},A", needs_build(2, 3)),
  )
  expect results_refusal(fleet, results_csv(["{row},1,0,"], more: ",build")) == refusal
}

// A few rows of the first group, half of which have no build.
fn draw_file(edit rng: random.Rng) -> List<Row> {
  List.filled_by(1 + rng.below(3), _ => Row {
    name: Name.all[rng.below(3)],
    group: 0,
    sign_ins: 1,
    failures: rng.below(2),
    given_build: if rng.below(2) == 0 { none } else { [1, 1, 2, 7][rng.below(4)] },
  })
}

// However the sheet's offer of a fix is taken up, these rows' devices still have to be retested.
fn expect_none_cleared(rollout: Rollout, rows: [Row]) {
  failures = rows.filter(row => row.given_build is none and row.failures > 0)
  if failures.is_empty() { return }
  failed_on = rollout.failed_on(0) else panic("a failure with no build was set aside")
  awaiting = tester_list.awaiting_on_sheet(follow_up.with_fix(rollout, 0, failed_on + 1), 0).lines
  for row in failures { expect awaiting.any(line => line.name == row.name.name) }
}

test "a failure with no build is never cleared by a pass that's in its fleet or its file" (
  seed: u32,
) {
  var rng = random.new(seed)
  start = "{results_header},build,devices\na,b,c,0,,,,,9"
  counted = draw_file(edit rng)
  var rollout = parse(start + counted.map(row => "\n{row.text()},").join("")) catch _ {
    expect counted.any(row => row.given_build is none)
    return
  }

  expect_none_cleared(rollout, counted)
  for _ in 0..3 {
    rows = draw_file(edit rng)
    (after, _) = with_rows(rollout, rows) else continue
    expect_none_cleared(after, rows)
    rollout = after
  }
}

test "a fixed group's results need a build, and a refusal is no step for Undo" with test_tabs {
  tab = open_counts(failing_counts)
  expect fix_mac(tab, "2") == ""
  expect add_results(tab, ["{on_mac},A,1,0"], more: "")
    == "Line 2: give the build, as this combination was fixed in build 2."
  tab.click("Undo")
  expect outcome(tab) == "1 tester failed." and rate(tab, "Mac") == "≤ 85%"
}

test "failures with no build are refused, so that earlier passes can't clear them" with test_tabs {
  tab = open_counts(mac_counts(List.filled_by(30, at => "D{at},5,0,7")))
  failures = List.filled_by(3, at => "{on_mac},D{at},5,5")
  expect add_results(tab, failures, more: "") == needs_build(2, 7)
  expect add_results(tab, ["{on_win},P,1,0,"]) == needs_build(2, 7)
  expect figures(tab)[..2] == ["150", "30"] and not tab.is_visible("Undo")

  expect add_results(tab, failures.map(row => "{row},7")) == ""
  expect outcome(tab) == "3 testers failed."
  inspect(tab, "Mac")
  expect tab.value("Fixed in build") == "8"
  tab.click("Mark as fixed")
  expect outcome(tab) == "3 devices await a retest."
}

test "counts can only leave out a build if all of their sign-ins are on build 1" with test_tabs {
  text = """
    {counts_header},build
    {on_mac},40,,,,
    {on_mac},,A,5,5,
    {on_mac},,A,5,0,7
    """
  expect complaint(open_counts(text)) == "counts.csv wasn't opened. {needs_build(3, 7)}"

  on_first = open_counts(text.replace("A,5,0,7", "A,5,0,1"))
  expect figures(on_first)[..2] == ["10", "1"] and outcome(on_first) == "1 tester failed."

  idle = open_counts(text.replace("A,5,5,", "A,0,0,"))
  expect figures(idle)[..2] == ["5", "1"] and outcome(idle) == "The pilot is clean."
}

test "results need a build once there's a sign-in above build 1, and not just a fix"
    with test_tabs {
  tab = open_counts(
    failing_counts.replace("\n{on_mac},,A,5,0", "").replace("\n{on_mac},,C,5,0", "")
  )
  expect fix_mac(tab, "2") == "" and add_results(tab, ["{on_win},P,1,0"], more: "") == ""
  expect add_to_mac(tab, ["B,1,0,2"]) == ""
  expect add_results(tab, ["{on_win},Q,1,0"], more: "") == needs_build(2, 2)
  tab.click("Undo")
  expect add_results(tab, ["{on_win},Q,1,0"], more: "") == ""

  tab.click("Download the counts")
  tab.click("Open a file")
  choose_file(tab, "again.csv", tab.downloads()[0].body)
  expect tab.texts(css("#source")) == ["again.csv"]
  expect figures(tab)[1] == "2" and awaiting_in_mac(tab) == ["B"]
}
