// Follows one small fleet, `failing_counts`, through its results and fixes, as the release manager
// would.
import test_tabs { BrowserTab, css }
import ./testing/files { failing_counts, on_win }
import ./testing/page {
  add_results, add_to_mac, awaiting_in_mac, download_and_reopen, figures, fix_mac, last_change,
  mac_summary, open_counts, outcome, wave_list,
}

with test_tabs

// A and D pass on build 2 or later, and C turns out to have failed on build 1.
const mixed_builds: List<Text> = ["A,4,0,2", "a,1,0,3", "C,9,1,1", "D,2,0,2"]

fn expect_two_retests_left(tab: BrowserTab) {
  expect mac_summary(tab) == "40 devices, 2 testers. Failure rate: ≤ 75%" and figures(tab)[0] == "7"
  expect wave_list(tab)[..3] == ["+10", "Mac · Safari · USB · Desk", "Fixed in build 2"]
  expect outcome(tab) == "2 devices await a retest." and awaiting_in_mac(tab) == ["B", "C"]
}

test "results from before a fix are set aside, survive a download, and are cleared by retests" {
  tab = open_counts(failing_counts)
  expect fix_mac(tab, "2") == "" and add_to_mac(tab, mixed_builds) == ""
  expect last_change(tab)
    == "week.csv: 2 testers were added, none newly failed, and 1 row was set aside."
  expect_two_retests_left(tab)

  download_and_reopen(tab)
  expect_two_retests_left(tab)

  expect add_to_mac(tab, ["B,1,0,2", "C,1,0,2"]) == ""
  expect outcome(tab) == "The pilot is clean."
  expect mac_summary(tab) == "40 devices, 4 testers. Failure rate: ≤ 50%"
}

test "a fix after its results comes to the same, and a group that fails again is fixed again" {
  tab = open_counts(failing_counts)
  expect add_to_mac(tab, mixed_builds) == ""
  expect last_change(tab)
    == "week.csv: 1 tester was added, 1 newly failed, and 0 rows were set aside."
  expect mac_summary(tab) == "40 devices, 4 testers, 2 failed. Failure rate: ≤ 88%"
  expect fix_mac(tab, "2") == ""
  expect_two_retests_left(tab)

  expect add_to_mac(tab, ["B,1,1,2"]) == ""
  expect mac_summary(tab) == "40 devices, 3 testers, 1 failed. Failure rate: ≤ 85%"
  expect wave_list(tab) == ["+10", "Win · Edge · Slot · Desk"]
  expect outcome(tab) == "1 tester failed." and awaiting_in_mac(tab) == ["C"]

  expect fix_mac(tab, "2") == "It failed on build 2, so the fix has to be in a later one."
  expect fix_mac(tab, "3") == ""
  expect mac_summary(tab) == "40 devices, 1 tester. Failure rate: ≤ 95%" and figures(tab)[0] == "1"
  expect awaiting_in_mac(tab) == ["B", "C"]
}

test "a small group's devices test again after a fix, and no others can join them" {
  tab = open_counts(failing_counts.replace(",40,", ",3,"))
  expect fix_mac(tab, "2") == "" and wave_list(tab)[0] == "+3"
  expect add_to_mac(tab, ["D,1,0,2"])
    == "Line 2: this combination would have more named devices than it contains."
  expect add_results(tab, ["{on_win},A,1,0,2"])
    == "Line 2: this tester belongs to another combination."
  expect add_to_mac(tab, ["A,1,0,2", "B,1,0,2", "C,1,0,2"]) == ""
  expect mac_summary(tab) == "3 devices, 3 testers. Failure rate: ≤ 0.0%"
}

test "the settings and the chosen rows stay through results, a fix and Undo" {
  tab = open_counts(failing_counts)
  tab.type("Confidence", "strict")
  tab.type("Size limit", "7")
  tab.type("Arrange by", "reader")
  tab.type(css("input[type=search]"), "usb")
  tab.click(css(".chart-row .name", text: "Mac"))
  expect add_to_mac(tab, mixed_builds) == "" and fix_mac(tab, "2") == ""
  tab.click("Undo")

  expect ["Confidence", "Size limit", "Arrange by"].map(field => tab.value(field))
    == ["strict", "7", "reader"]
  expect tab.value(css("input[type=search]")) == "usb"
  expect tab.texts(css(".chart-row[aria-pressed=true] .name")) == ["Mac"]
}
