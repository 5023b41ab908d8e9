import test_tabs
import ./testing/files { failing_counts, on_mac, on_win }
import ./testing/page { add_results, figures, is_unsaved, last_change, open_counts, rate, wave_list }

with test_tabs

test "results add to the fleet each time that they're added, and are undone one file at a time" {
  tab = open_counts(failing_counts)
  rows = List.filled_by(10, at => "win,EDGE,Slot,Desk,P{at + 1},2,0") + ["{on_mac},a,3,0"]
  expect add_results(tab, rows, more: "") == ""
  expect last_change(tab)
    == "week.csv: 10 testers were added, none newly failed, and 0 rows were set aside."
  expect figures(tab)[..2] == ["38", "13"] and wave_list(tab).is_empty() and is_unsaved(tab)
  expect rate(tab, "Win") == "≤ 24%" and rate(tab, "Mac") == "≤ 85%"

  expect add_results(tab, rows, more: "") == "" and figures(tab)[..2] == ["61", "13"]
  tab.click("Undo")
  expect figures(tab)[..2] == ["38", "13"]
  tab.click("Undo")
  expect figures(tab)[..2] == ["15", "3"] and rate(tab, "Win") == "Unknown"
}

test "results with one bad row change nothing" {
  tab = open_counts(failing_counts)
  good = "{on_win},P1,2,0"
  expect add_results(tab, [good, "{on_win},A,1,0"], more: "")
    == "Line 3: this tester belongs to another combination."
  expect add_results(tab, [good, "Pad,Safari,USB,Desk,P2,1,0"], more: "")
    == "Line 3: the fleet has no Pad · Safari · USB · Desk."
  expect add_results(tab, ["{good},", "{on_mac},P2,1,0,2.1"])
    == "Line 3: build has to be a whole number from 1 to 10,000,000."
  expect add_results(tab, ["{good},", "{on_mac},,,,7"], more: ",devices")
    == "Line 3: results can't have a count of devices."
  expect rate(tab, "Win") == "Unknown" and figures(tab)[..2] == ["15", "3"]
  expect not tab.is_visible("Undo") and not is_unsaved(tab)
}
