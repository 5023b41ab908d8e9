// Follows one small fleet through its results and fixes, as the release manager would.
import test_tabs { BrowserTab, css, open_tab }
import ./testing/files { counts_header, fixed_counts, on_mac, on_win }
import ./testing/page {
  add_results, add_to_mac, awaiting_in_mac, choose_file, complaint, download, download_and_reopen,
  figures, fix_mac, inspect, is_unsaved, last_change, mac_summary, open_counts, outcome, rate, tile,
  wave_list,
}

with test_tabs

// The Mac group reads "≤ 85%", and the Win group is unknown.
const counts = """
  {counts_header}
  Mac,Safari,USB,Desk,40,,,
  Win,Edge,Slot,Desk,100,,,
  Mac,Safari,USB,Desk,,A,5,0
  Mac,Safari,USB,Desk,,B,5,2
  Mac,Safari,USB,Desk,,C,5,0
  """

fn expect_mac_just_fixed(tab: BrowserTab) {
  expect rate(tab, "Mac") == "Unknown" and outcome(tab) == "1 device awaits a retest."
  expect figures(tab) == ["0", "0", "0", "140"]
  expect wave_list(tab)
    == ["+11", "Mac · Safari · USB · Desk", "Fixed in build 2", "+10", "Win · Edge · Slot · Desk"]

  expect download(tab, "Download list")[1..] == [
    "Mac,Safari,USB,Desk,40,0,0,2,B", "Mac,Safari,USB,Desk,40,0,10,2,",
    "Win,Edge,Slot,Desk,100,0,10,,",
  ]

  inspect(tab, "Mac")
  expect tab.is_visible("Fixed in build 2. Its trials on earlier builds are set aside.")
  expect tab.texts(css(".retests :is(h3, .line > *)"))
    == ["1 device awaits a retest", "B", "2 of 5 sign-ins failed"]
  tab.click("Close")
}

test "counts open with their own fix, and the device that failed before it awaits a retest" {
  expect_mac_just_fixed(open_counts(fixed_counts("1")))
}

test "a failure on the build of the fix counts, and a row with no build is refused" {
  tab = open_counts(fixed_counts("2"))
  expect mac_summary(tab) == "40 devices, 1 tester, 1 failed. Failure rate: ≤ 100%"
  expect outcome(tab) == "1 tester failed." and awaiting_in_mac(tab).is_empty()

  expect complaint(open_counts(fixed_counts("")))
    == "counts.csv wasn't opened. Line 5: give the build, as this combination was fixed in build 2."
}

test "a sheet names 50 devices that await a retest, worst first, and says how many more do" {
  rows = List.filled_by(50, at => "T{at},1,1,1") + ["busy,9,1,1", "worst,1,1,1", "worst,1,1,2"]
  var text = fixed_counts("3").replace("40,,,,,2", "100,,,,,3")
  for row in rows { text.add("{on_mac},,{row},\n") }
  tab = open_counts(text)
  expect awaiting_in_mac(tab) == ["worst", "busy"] + List.filled_by(48, at => "T{at}")

  inspect(tab, "Mac")
  expect tab.is_visible("52 devices await a retest")
  expect tab.has_text(
    css(".retests p"),
    "These are the 50 with the most failures. 2 more await a retest, and the downloaded counts name them.",
  )
}

test "a failing group's sheet offers the next build, and Undo takes the fix back" {
  tab = open_counts(counts)
  inspect(tab, "Win")
  expect not tab.is_visible("Mark as fixed")
  tab.click("Close")

  inspect(tab, "Mac")
  expect tab.value("Fixed in build") == "2"
  tab.click("Mark as fixed")
  expect not tab.is_visible("Mark as fixed") and tab.is_focused(css("dialog"))
  tab.click("Close")
  expect_mac_just_fixed(tab)
  expect last_change(tab) == "Mac · Safari · USB · Desk is marked as fixed in build 2."

  tab.click("Undo")
  expect outcome(tab) == "1 tester failed." and rate(tab, "Mac") == "≤ 85%"
  expect not tab.is_visible("Undo")
}

test "a fix in a build that failed, or in no build, is refused" {
  tab = open_counts(counts)
  expect fix_mac(tab, "1") == "It failed on build 1, so the fix has to be in a later one."
  for typed in ["", "0", "2.1", "next", "10000001"] {
    expect fix_mac(tab, typed) == "Give a whole number from 2 to 10000000."
  }

  expect rate(tab, "Mac") == "≤ 85%" and not tab.is_visible("Undo")
  expect fix_mac(tab, "10000000") == "" and rate(tab, "Mac") == "Unknown"
}

test "a group that failed on the highest build says that it can't be fixed" {
  tab = open_counts(fixed_counts("10000000"))
  inspect(tab, "Mac")
  expect tab.has_text(css("dialog"), "can't be marked as fixed")
  expect not tab.is_visible("Mark as fixed")
}

test "a made-up fleet can be fixed, and its next wave retests that group first" {
  group = "Windows 10 · Chrome · USB reader · Shared counter"
  its_tile = css(tile(group))
  tab = open_tab("/")
  expect not tab.is_visible("Add results")
  tab.click("Run this wave")
  expect (tab.attribute(its_tile, "data-tip") else "").contains("10 testers, 4 failed.")

  tab.click(its_tile)
  tab.click("Mark as fixed")
  tab.click("Close")
  expect tab.attribute(its_tile, "data-standing") == "unknown" and not is_unsaved(tab)
  expect wave_list(tab)[..3] == ["+14", group, "Fixed in build 2"]

  tab.click("Run this wave")
  expect last_change(tab).starts_with("Wave 2 ran on 100 devices")
  tab.click(its_tile)
  expect tab.has_text(css(".finding"), "14 of its 1,240 devices tried the update, and none failed.")
  expect tab.count(css(".retests")) == 0
  tab.click("Close")

  tab.click("Undo")
  expect tab.attribute(its_tile, "data-standing") == "unknown"
  tab.click("Undo")
  expect tab.attribute(its_tile, "data-standing") == "failing"
  expect last_change(tab).starts_with("Wave 1 ran")
}

test "results add to the fleet each time that they're added, and are undone one file at a time" {
  tab = open_counts(counts)
  rows = List.filled_by(10, at => "win,EDGE,Slot,Desk,P{at + 1},2,0") + ["{on_mac},a,3,0"]
  expect add_results(tab, rows, more: "") == ""
  expect last_change(tab)
    == "week.csv: 10 testers were added, none newly failed, and 0 rows were set aside."
  expect figures(tab)[..2] == ["38", "13"] and wave_list(tab).is_empty() and is_unsaved(tab)
  expect rate(tab, "Win") == "≤ 24%" and rate(tab, "Mac") == "≤ 85%"

  expect add_results(tab, rows, more: "") == "" and figures(tab)[..2] == ["61", "13"]
  tab.click("Undo")
  expect figures(tab)[..2] == ["38", "13"]
  tab.click("Undo")
  expect figures(tab)[..2] == ["15", "3"] and rate(tab, "Win") == "Unknown"
}

test "results with one bad row change nothing" {
  tab = open_counts(counts)
  good = "{on_win},P1,2,0"
  expect add_results(tab, [good, "{on_win},A,1,0"], more: "")
    == "Line 3: this tester belongs to another combination."
  expect add_results(tab, [good, "Pad,Safari,USB,Desk,P2,1,0"], more: "")
    == "Line 3: the fleet has no Pad · Safari · USB · Desk."
  expect add_results(tab, ["{good},", "{on_mac},P2,1,0,2.1"])
    == "Line 3: build has to be a whole number from 1 to 10,000,000."
  expect add_results(tab, ["{good},", "{on_mac},,,,7"], more: ",devices")
    == "Line 3: results can't have a count of devices."
  expect rate(tab, "Win") == "Unknown" and figures(tab)[..2] == ["15", "3"]
  expect not tab.is_visible("Undo") and not is_unsaved(tab)
}

test "a fixed group's results need a build, and a refusal is no step for Undo" {
  tab = open_counts(counts)
  expect fix_mac(tab, "2") == ""
  expect add_results(tab, ["{on_mac},A,1,0"], more: "")
    == "Line 2: give the build, as this combination was fixed in build 2."
  tab.click("Undo")
  expect outcome(tab) == "1 tester failed." and rate(tab, "Mac") == "≤ 85%"
}

const mixed_builds: List<Text> = ["A,4,0,2", "a,1,0,3", "C,9,1,1", "D,2,0,2"]

fn expect_two_retests_left(tab: BrowserTab) {
  expect mac_summary(tab) == "40 devices, 2 testers. Failure rate: ≤ 75%" and figures(tab)[0] == "7"
  expect wave_list(tab)[..3] == ["+10", "Mac · Safari · USB · Desk", "Fixed in build 2"]
  expect outcome(tab) == "2 devices await a retest." and awaiting_in_mac(tab) == ["B", "C"]
}

test "results from before a fix are set aside, survive a download, and are cleared by retests" {
  tab = open_counts(counts)
  expect fix_mac(tab, "2") == "" and add_to_mac(tab, mixed_builds) == ""
  expect last_change(tab)
    == "week.csv: 2 testers were added, none newly failed, and 1 row was set aside."
  expect_two_retests_left(tab)

  download_and_reopen(tab)
  expect_two_retests_left(tab)

  expect add_to_mac(tab, ["B,1,0,2", "C,1,0,2"]) == ""
  expect outcome(tab) == "The pilot is clean."
  expect mac_summary(tab) == "40 devices, 4 testers. Failure rate: ≤ 50%"
}

test "a fix after its results comes to the same, and a group that fails again is fixed again" {
  tab = open_counts(counts)
  expect add_to_mac(tab, mixed_builds) == ""
  expect last_change(tab)
    == "week.csv: 1 tester was added, 1 newly failed, and 0 rows were set aside."
  expect mac_summary(tab) == "40 devices, 4 testers, 2 failed. Failure rate: ≤ 88%"
  expect fix_mac(tab, "2") == ""
  expect_two_retests_left(tab)

  expect add_to_mac(tab, ["B,1,1,2"]) == ""
  expect mac_summary(tab) == "40 devices, 3 testers, 1 failed. Failure rate: ≤ 85%"
  expect wave_list(tab) == ["+10", "Win · Edge · Slot · Desk"]
  expect outcome(tab) == "1 tester failed." and awaiting_in_mac(tab) == ["C"]

  expect fix_mac(tab, "2") == "It failed on build 2, so the fix has to be in a later one."
  expect fix_mac(tab, "3") == ""
  expect mac_summary(tab) == "40 devices, 1 tester. Failure rate: ≤ 95%" and figures(tab)[0] == "1"
  expect awaiting_in_mac(tab) == ["B", "C"]
}

test "a small group's devices test again after a fix, and no others can join them" {
  tab = open_counts(counts.replace(",40,", ",3,"))
  expect fix_mac(tab, "2") == "" and wave_list(tab)[0] == "+3"
  expect add_to_mac(tab, ["D,1,0,2"])
    == "Line 2: this combination would have more named devices than it contains."
  expect add_results(tab, ["{on_win},A,1,0,2"])
    == "Line 2: this tester belongs to another combination."
  expect add_to_mac(tab, ["A,1,0,2", "B,1,0,2", "C,1,0,2"]) == ""
  expect mac_summary(tab) == "3 devices, 3 testers. Failure rate: ≤ 0.0%"
}

test "the settings and the chosen rows stay through results, a fix and Undo" {
  tab = open_counts(counts)
  tab.type("Confidence", "strict")
  tab.type("Size limit", "7")
  tab.type("Arrange by", "reader")
  tab.type(css("input[type=search]"), "usb")
  tab.click(css(".chart-row .name", text: "Mac"))
  expect add_to_mac(tab, mixed_builds) == "" and fix_mac(tab, "2") == ""
  tab.click("Undo")

  expect ["Confidence", "Size limit", "Arrange by"].map(field => tab.value(field))
    == ["strict", "7", "reader"]
  expect tab.value(css("input[type=search]")) == "usb"
  expect tab.texts(css(".chart-row[aria-pressed=true] .name")) == ["Mac"]
}

test "the page says whenever a file's fleet isn't what was last opened or downloaded" {
  tab = open_counts(counts)
  expect not is_unsaved(tab)
  expect fix_mac(tab, "2") == "" and is_unsaved(tab)
  tab.click("Undo")
  expect not is_unsaved(tab)

  expect fix_mac(tab, "2") == ""
  tab.click("Download list")
  expect is_unsaved(tab)
  expect download(tab, "Download the counts").has("Mac,Safari,USB,Desk,40,,,,,2")
  expect not is_unsaved(tab)

  // The download has a fix that the fleet no longer has, and then has another in its place.
  tab.click("Undo")
  expect is_unsaved(tab)
  expect fix_mac(tab, "3") == "" and is_unsaved(tab)

  tab.click("Open a file")
  tab.click("Download this fleet's counts")
  tab.click("Close")
  expect not is_unsaved(tab)
  expect add_to_mac(tab, ["B,1,0,3"]) == "" and is_unsaved(tab)
  tab.click("Open a file")
  choose_file(tab, "another.csv", counts)
  expect not is_unsaved(tab) and not tab.is_visible("Undo")
}

// The two groups, and then these rows of the Mac group, each with its build.
fn counts_with(rows: [Text]) -> Text {
  """
    {counts_header},build
    {on_mac},40,,,,
    {on_win},100,,,,
    {rows.map(row => "{on_mac},,{row}").join("\n")}
    """
}

fn needs_build(line: Int, latest: Int) -> Text {
  "Line {line}: give the build, as other sign-ins ran on build {latest}, and these could be from before or after them."
}

test "failures with no build are refused, so that earlier passes can't clear them" {
  tab = open_counts(counts_with(List.filled_by(30, at => "D{at},5,0,7")))
  failures = List.filled_by(3, at => "{on_mac},D{at},5,5")
  expect add_results(tab, failures, more: "") == needs_build(2, 7)
  expect add_results(tab, ["{on_win},P,1,0,"]) == needs_build(2, 7)
  expect figures(tab)[..2] == ["150", "30"] and not tab.is_visible("Undo")

  expect add_results(tab, failures.map(row => "{row},7")) == ""
  expect outcome(tab) == "3 testers failed."
  inspect(tab, "Mac")
  expect tab.value("Fixed in build") == "8"
  tab.click("Mark as fixed")
  expect outcome(tab) == "3 devices await a retest."
}

test "counts can only leave out a build if all of their sign-ins are on build 1" {
  text = """
    {counts_header},build
    {on_mac},40,,,,
    {on_mac},,A,5,5,
    {on_mac},,A,5,0,7
    """
  expect complaint(open_counts(text)) == "counts.csv wasn't opened. {needs_build(3, 7)}"

  on_first = open_counts(text.replace("A,5,0,7", "A,5,0,1"))
  expect figures(on_first)[..2] == ["10", "1"] and outcome(on_first) == "1 tester failed."

  idle = open_counts(text.replace("A,5,5,", "A,0,0,"))
  expect figures(idle)[..2] == ["5", "1"] and outcome(idle) == "The pilot is clean."
}

test "results need a build once there's a sign-in above build 1, and not just a fix" {
  tab = open_counts(counts.replace("\n{on_mac},,A,5,0", "").replace("\n{on_mac},,C,5,0", ""))
  expect fix_mac(tab, "2") == "" and add_results(tab, ["{on_win},P,1,0"], more: "") == ""
  expect add_to_mac(tab, ["B,1,0,2"]) == ""
  expect add_results(tab, ["{on_win},Q,1,0"], more: "") == needs_build(2, 2)
  tab.click("Undo")
  expect add_results(tab, ["{on_win},Q,1,0"], more: "") == ""

  tab.click("Download the counts")
  tab.click("Open a file")
  choose_file(tab, "again.csv", tab.downloads()[0].body)
  expect tab.texts(css("#source")) == ["again.csv"]
  expect figures(tab)[1] == "2" and awaiting_in_mac(tab) == ["B"]
}

test "one device that's spelled in two ways leaves the other of its group untested" {
  (first, second) = each(("'+%", "'+\u{200b}%"), ("LT-7", "LT-7\u{0}"))
  tab = open_counts(counts_with(["{first},1,0,", "{second},1,0,"]).replace(",40,", ",2,"))
  expect mac_summary(tab) == "2 devices, 1 tester. Failure rate: ≤ 50%" and figures(tab)[0] == "2"
}

// A has passed. Then one file has B's failure, and a second has C's pass.
fn open_with_two_files() -> BrowserTab {
  tab = open_counts(counts_with(["A,5,0,"]))
  expect add_to_mac(tab, ["B,5,1,1"]) == "" and add_to_mac(tab, ["C,5,0,1"]) == ""
  tab
}

test "a double click on Undo takes back one file of results" {
  tab = open_with_two_files()
  tab.double_click("Undo")
  expect outcome(tab) == "1 tester failed."
  expect mac_summary(tab) == "40 devices, 2 testers, 1 failed. Failure rate: ≤ 98%"

  tab.click("Undo")
  expect figures(tab)[1] == "1" and not tab.is_visible("Undo")
}

type Gesture = click | double_click | enter | space

fn use_button(tab: BrowserTab, label: Str, gesture: Gesture) {
  match gesture {
    :click => tab.click(label)
    :double_click => tab.double_click(label)
    :enter | :space => tab.press_in(label, gesture.name)
  }
}

fn fleet_shown(tab: BrowserTab) -> List<Text> {
  tab.texts(css("h1, .figures .amount, .last-outcome p"))
}

test "however a button is used, it makes or takes back one change, of any kind" {
  set_time_limit(120s)
  (gesture, is_made_up) = (each(Gesture.all), each(true, false))
  tab = if is_made_up { open_tab("/") } else { open_counts(counts) }
  var earlier = List<List<Text>>()
  for step in 0..4 {
    earlier.push(fleet_shown(tab))
    if step == 1 {
      tab.click(
        css(
          "tbody tr:has([data-standing=failing]) .link",
          text: if is_made_up { "Windows 10" } else { "Mac" },
        )
      )
      use_button(tab, "Mark as fixed", gesture)
      tab.click("Close")
    } else if is_made_up {
      use_button(tab, "Run this wave", gesture)
    } else {
      expect add_to_mac(tab, ["P{step},1,0,2"]) == ""
    }
  }

  for expected in reverse earlier {
    use_button(tab, "Undo", gesture)
    expect fleet_shown(tab) == expected
  }

  expect not tab.is_visible("Undo")
}
