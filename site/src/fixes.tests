// What the page shows once a group is fixed, whether in its sheet or in the counts.
import test_tabs { BrowserTab, css, open_tab }
import ./testing/files { failing_counts, fixed_counts }
import ./testing/page {
  awaiting_in_mac, complaint, download, figures, fix_mac, inspect, is_unsaved, last_change,
  mac_summary, open_counts, outcome, rate, tile, wave_list,
}

with test_tabs

fn expect_mac_just_fixed(tab: BrowserTab) {
  expect rate(tab, "Mac") == "Unknown" and outcome(tab) == "1 device awaits a retest."
  expect figures(tab) == ["0", "0", "0", "140"]
  expect wave_list(tab)
    == ["+11", "Mac · Safari · USB · Desk", "Fixed in build 2", "+10", "Win · Edge · Slot · Desk"]

  expect download(tab, "Download list")[1..] == [
    "Mac,Safari,USB,Desk,40,0,0,2,B", "Mac,Safari,USB,Desk,40,0,10,2,",
    "Win,Edge,Slot,Desk,100,0,10,,",
  ]

  inspect(tab, "Mac")
  expect tab.is_visible("Fixed in build 2. Its trials on earlier builds are set aside.")
  expect tab.texts(css(".retests :is(h3, .line > *)"))
    == ["1 device awaits a retest", "B", "2 of 5 sign-ins failed"]
  tab.click("Close")
}

test "counts open with their own fix, and the device that failed before it awaits a retest" {
  expect_mac_just_fixed(open_counts(fixed_counts("1")))
}

test "a failure on the build of the fix counts, and a row with no build is refused" {
  tab = open_counts(fixed_counts("2"))
  expect mac_summary(tab) == "40 devices, 1 tester, 1 failed. Failure rate: ≤ 100%"
  expect outcome(tab) == "1 tester failed." and awaiting_in_mac(tab).is_empty()

  expect complaint(open_counts(fixed_counts("")))
    == "counts.csv wasn't opened. Line 5: give the build, as this combination was fixed in build 2."
}

test "a failing group's sheet offers the next build, and Undo takes the fix back" {
  tab = open_counts(failing_counts)
  inspect(tab, "Win")
  expect not tab.is_visible("Mark as fixed")
  tab.click("Close")

  inspect(tab, "Mac")
  expect tab.value("Fixed in build") == "2"
  tab.click("Mark as fixed")
  expect not tab.is_visible("Mark as fixed") and tab.is_focused(css("dialog"))
  tab.click("Close")
  expect_mac_just_fixed(tab)
  expect last_change(tab) == "Mac · Safari · USB · Desk is marked as fixed in build 2."

  tab.click("Undo")
  expect outcome(tab) == "1 tester failed." and rate(tab, "Mac") == "≤ 85%"
  expect not tab.is_visible("Undo")
}

test "a fix in a build that failed, or in no build, is refused" {
  tab = open_counts(failing_counts)
  expect fix_mac(tab, "1") == "It failed on build 1, so the fix has to be in a later one."
  for typed in ["", "0", "2.1", "next", "10000001"] {
    expect fix_mac(tab, typed) == "Give a whole number from 2 to 10000000."
  }

  expect rate(tab, "Mac") == "≤ 85%" and not tab.is_visible("Undo")
  expect fix_mac(tab, "10000000") == "" and rate(tab, "Mac") == "Unknown"
}

test "a group that failed on the highest build says that it can't be fixed" {
  tab = open_counts(fixed_counts("10000000"))
  inspect(tab, "Mac")
  expect tab.has_text(css("dialog"), "can't be marked as fixed")
  expect not tab.is_visible("Mark as fixed")
}

test "a made-up fleet can be fixed, and its next wave retests that group first" {
  group = "Windows 10 · Chrome · USB reader · Shared counter"
  its_tile = css(tile(group))
  tab = open_tab("/")
  expect not tab.is_visible("Add results")
  tab.click("Run this wave")
  expect (tab.attribute(its_tile, "data-tip") else "").contains("10 testers, 4 failed.")

  tab.click(its_tile)
  tab.click("Mark as fixed")
  tab.click("Close")
  expect tab.attribute(its_tile, "data-standing") == "unknown" and not is_unsaved(tab)
  expect wave_list(tab)[..3] == ["+14", group, "Fixed in build 2"]

  tab.click("Run this wave")
  expect last_change(tab).starts_with("Wave 2 ran on 100 devices")
  tab.click(its_tile)
  expect tab.has_text(css(".finding"), "14 of its 1,240 devices tried the update, and none failed.")
  expect tab.count(css(".retests")) == 0
  tab.click("Close")

  tab.click("Undo")
  expect tab.attribute(its_tile, "data-standing") == "unknown"
  tab.click("Undo")
  expect tab.attribute(its_tile, "data-standing") == "failing"
  expect last_change(tab).starts_with("Wave 1 ran")
}
