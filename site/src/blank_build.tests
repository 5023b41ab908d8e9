// When a row may leave out its build, and that its failure is never lost if it does.
import test_tabs { css }
import ./testing/files { counts_header, failing_counts, mac_counts, on_mac, on_win }
import ./testing/page {
  add_results, add_to_mac, awaiting_in_mac, choose_file, complaint, figures, fix_mac, inspect,
  open_counts, outcome, rate,
}

fn needs_build(line: Int, latest: Int) -> Text {
  "Line {line}: give the build, as other sign-ins ran on build {latest}, and these could be from before or after them."
}

test "a fixed group's results need a build, and a refusal is no step for Undo" with test_tabs {
  tab = open_counts(failing_counts)
  expect fix_mac(tab, "2") == ""
  expect add_results(tab, ["{on_mac},A,1,0"], more: "")
    == "Line 2: give the build, as this combination was fixed in build 2."
  tab.click("Undo")
  expect outcome(tab) == "1 tester failed." and rate(tab, "Mac") == "≤ 85%"
}

test "failures with no build are refused, so that earlier passes can't clear them" with test_tabs {
  tab = open_counts(mac_counts(List.filled_by(30, at => "D{at},5,0,7")))
  failures = List.filled_by(3, at => "{on_mac},D{at},5,5")
  expect add_results(tab, failures, more: "") == needs_build(2, 7)
  expect add_results(tab, ["{on_win},P,1,0,"]) == needs_build(2, 7)
  expect figures(tab)[..2] == ["150", "30"] and not tab.is_visible("Undo")

  expect add_results(tab, failures.map(row => "{row},7")) == ""
  expect outcome(tab) == "3 testers failed."
  inspect(tab, "Mac")
  expect tab.value("Fixed in build") == "8"
  tab.click("Mark as fixed")
  expect outcome(tab) == "3 devices await a retest."
}

test "counts can only leave out a build if all of their sign-ins are on build 1" with test_tabs {
  text = """
    {counts_header},build
    {on_mac},40,,,,
    {on_mac},,A,5,5,
    {on_mac},,A,5,0,7
    """
  expect complaint(open_counts(text)) == "counts.csv wasn't opened. {needs_build(3, 7)}"

  on_first = open_counts(text.replace("A,5,0,7", "A,5,0,1"))
  expect figures(on_first)[..2] == ["10", "1"] and outcome(on_first) == "1 tester failed."

  idle = open_counts(text.replace("A,5,5,", "A,0,0,"))
  expect figures(idle)[..2] == ["5", "1"] and outcome(idle) == "The pilot is clean."
}

test "results need a build once there's a sign-in above build 1, and not just a fix"
    with test_tabs {
  tab = open_counts(
    failing_counts.replace("\n{on_mac},,A,5,0", "").replace("\n{on_mac},,C,5,0", "")
  )
  expect fix_mac(tab, "2") == "" and add_results(tab, ["{on_win},P,1,0"], more: "") == ""
  expect add_to_mac(tab, ["B,1,0,2"]) == ""
  expect add_results(tab, ["{on_win},Q,1,0"], more: "") == needs_build(2, 2)
  tab.click("Undo")
  expect add_results(tab, ["{on_win},Q,1,0"], more: "") == ""

  tab.click("Download the counts")
  tab.click("Open a file")
  choose_file(tab, "again.csv", tab.downloads()[0].body)
  expect tab.texts(css("#source")) == ["again.csv"]
  expect figures(tab)[1] == "2" and awaiting_in_mac(tab) == ["B"]
}
