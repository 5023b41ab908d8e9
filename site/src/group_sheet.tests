import test_tabs { BrowserTab, css, wait }
import ./testing/clinic { open_clinic }
import ./testing/files { counts_csv, fixed_counts, on_mac }
import ./testing/page { awaiting_in_mac, inspect, open_counts, rate }

with test_tabs

fn lines(tab: BrowserTab, section: Str) -> List<Text> {
  parts = tab.texts(css(".{section} :is(.line > :first-child, .rate > :last-child)"))
  parts.chunks(2).map(line => line.join(": "))
}

test "an untested group is unknown, and shows what testers would add" {
  tab = open_clinic()
  inspect(tab, "Mac · Edge")
  expect tab.is_visible("It has 30 devices and no testers, so the pilot says nothing about it.")
  expect tab.is_visible("The next wave adds 10 testers here.")
  expect lines(tab, "prospects") == [
    "Now: Unknown",
    "If 3 more pass: ≤ 60%",
    "If 10 more pass: ≤ 20%",
    "If 30 more pass: ≤ 0.0%",
  ]
  expect lines(tab, "testers").is_empty()
  expect tab.attribute(css(".prospects [data-standing=unknown]"), "style") == "width: 100%;"

  tab.press("escape")
  expect tab.count(css("dialog")) == 0
}

test "one busy device is one tester, and says little" {
  tab = open_clinic()
  inspect(tab, "Win · Edge · USB")
  expect tab.texts(css(".finding")) == [
    "1 of its 40 devices tried the update, and none failed. With 95% confidence, no more than 38 would fail in all.",
  ]
  expect tab.is_visible("902 sign-ins from 1 tester") and lines(tab, "testers") == ["kiosk: 902"]
  expect tab.attribute(css(".prospects [data-standing=thin][style*='95%']"), "style")
    == "width: 95%;"
  expect lines(tab, "prospects").last() == "If 39 more pass: ≤ 0.0%"
}

test "a failing group shows its failures, and promises nothing" {
  tab = open_clinic()
  inspect(tab, "Mac · Safari")
  expect tab.texts(css("dialog .standing")) == ["Failures seen"]
  expect lines(tab, "prospects") == ["Now: ≤ 70%"]
  expect lines(tab, "testers") == ["mac-1: 5", "mac-2: 1", "mac-3: 1", "mac-4: 1"]
  expect tab.texts(css(".testers small")) == ["3 failed"]
  expect tab.attribute(css(".testers .line:last-of-type .sign-ins"), "style") == "width: 20%;"

  tab.click("Close")
  inspect(tab, "Win · Edge · Slot")
  expect tab.is_visible("250 sign-ins from 25 testers") and lines(tab, "testers").size == 6
}

test "a group whose devices have all tested has its own rate as its ceiling" {
  tab = open_counts(counts_csv(["3,,,", ",A,1,0", ",B,1,0", ",C,1,1"].map(it => "{on_mac},{it}")))
  expect rate(tab, "Mac") == "≤ 34%"
  inspect(tab, "Mac")
  expect tab.is_visible(
    "3 of its 3 devices tried the update, and 1 failed. There's nobody left to test."
  )
}

test "the finding and the prospects follow the confidence" {
  tab = open_clinic()
  tab.type("Confidence", "strict")
  inspect(tab, "Win · Edge · USB")
  expect tab.has_text(css(".finding"), "With 99% confidence, no more than 39 would fail")
  expect lines(tab, "prospects")[..2] == ["Now: ≤ 98%", "If 3 more pass: ≤ 65%"]
}

// Opens the sheet of a group of 100 devices. Each report is a tester, its sign-ins and its
// failures.
fn open_sheet(reports: [Text]) -> BrowserTab {
  rows = reports.map(report => "{on_mac},,{report}")
  tab = open_counts(counts_csv(["{on_mac},100,,,"] + rows))
  inspect(tab, "Mac")
  tab
}

fn bar_widths(tab: BrowserTab) -> List<Text> {
  List.filled_by(tab.count(css(".sign-ins")), at => {
    tab.attribute(css(".testers .line:nth-of-type({at + 1}) .sign-ins"), "style") else "none"
  })
}

test "testers that failed come first, however seldom they signed in" {
  tab = open_sheet(["A,60,0", "B,50,0", "C,40,0", "D,30,0", "E,20,0", "F,10,0", "G,4,1", "H,3,2"])
  expect lines(tab, "testers") == ["H: 3", "G: 4", "A: 60", "B: 50", "C: 40", "D: 30"]
  expect tab.texts(css(".testers small")) == ["2 failed", "1 failed"]
  expect bar_widths(tab) == ["5", "6.67", "100", "83.33", "66.67", "50"].map(it => "width: {it}%;")
  expect tab.has_text(
    css(".testers p"),
    "These are the 2 testers that failed, and the 4 busiest of the others.",
  )
}

test "a sheet lists 50 testers that failed, and says how many more did" {
  tab = open_sheet(List.filled_by(53, at => "T{at + 1},1,1") + ["kiosk,900,0"])
  expect lines(tab, "testers") == List.filled_by(50, at => "T{at + 1}: 1")
  expect tab.has_text(
    css(".testers p"),
    "These are the 50 testers with the most failures. 3 more failed, and the downloaded counts name them.",
  )
}

test "on a phone, the end of the longest list is in reach, and its bars keep to their tracks" {
  tab = open_sheet(List.filled_by(53, at => "T{at + 1},{100 + at * at},{60 - at}"))
  tab.resize(390, 800)
  tab.scroll_by(css("dialog"), 0.0, 5000.0)
  wait(1s)
  sentence = tab.bounding_box(css(".testers p"))
  expect 0.0 <= sentence.y and sentence.y + sentence.height <= 800.0

  tracks = tab.bounding_boxes(css(".testers .bar"))
  expect tracks.size == 50 and tracks.all(track => track.width == tracks[0].width)
  expect bar_widths(tab).first() == "width: 4%;" and bar_widths(tab).last() == "width: 100%;"
}

test "a sheet names 50 devices that await a retest, worst first, and says how many more do" {
  rows = List.filled_by(50, at => "T{at},1,1,1") + ["busy,9,1,1", "worst,1,1,1", "worst,1,1,2"]
  var text = fixed_counts("3").replace("40,,,,,2", "100,,,,,3")
  for row in rows { text.add("{on_mac},,{row},\n") }
  tab = open_counts(text)
  expect awaiting_in_mac(tab) == ["worst", "busy"] + List.filled_by(48, at => "T{at}")

  inspect(tab, "Mac")
  expect tab.is_visible("52 devices await a retest")
  expect tab.has_text(
    css(".retests p"),
    "These are the 50 with the most failures. 2 more await a retest, and the downloaded counts name them.",
  )
}
