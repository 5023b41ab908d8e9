// Follows one small fleet through its results and fixes, as the release manager would.
import test_tabs { BrowserTab, css }
import ./clinic { open_counts }

with test_tabs

fn outcome(tab: BrowserTab) -> Text { tab.texts(css("h1 > span")).join("") }

// The sign-ins, testers, combinations tried and unknown devices.
fn figures(tab: BrowserTab) -> List<Text> { tab.texts(css(".figures .amount")) }

fn rate(tab: BrowserTab, system: Str) -> Text {
  tab.texts(css(".tile[aria-label^={system}] strong")).join("")
}

fn inspect(tab: BrowserTab, system: Str) { tab.click(css(".tile[aria-label^={system}]")) }

// The Mac group's counts, as its tile gives them.
fn mac(tab: BrowserTab) -> Text {
  summary = tab.attribute(css(".tile[aria-label^=Mac]"), "data-tip") else ""
  summary.replace("Mac · Safari · USB · Desk: ", "")
}

fn retests(tab: BrowserTab) -> List<Text> {
  inspect(tab, "Mac")
  names = tab.texts(css(".retests .line > :first-child"))
  tab.click("Close")
  names
}

fn asked(tab: BrowserTab) -> List<Text> { tab.texts(css(".asks :is(.pin, .combination, .fixed)")) }

fn expect_mac_just_fixed(tab: BrowserTab) {
  expect rate(tab, "Mac") == "Unknown" and outcome(tab) == "1 device awaits a retest."
  expect figures(tab) == ["0", "0", "0", "140"]
  expect asked(tab)
    == ["+10", "Win · Edge · Slot · Desk", "+10", "Mac · Safari · USB · Desk", "Fixed in build 2"]

  tab.click("Download list")
  expect tab.downloads()[0].body.utf8_lossy().lines()[1..]
    == ["Win,Edge,Slot,Desk,100,0,10,", "Mac,Safari,USB,Desk,40,0,10,2"]

  inspect(tab, "Mac")
  expect tab.is_visible("Fixed in build 2. Its trials on earlier builds are set aside.")
  expect tab.texts(css(".retests :is(h3, .line > *)"))
    == ["1 device awaits a retest", "B", "2 of 5 sign-ins failed"]
  tab.click("Close")
}

fn fixed_counts(build_of_b: Str) -> Text {
  """
    system,browser,reader,task,devices,tester,sign_ins,failures,build,fixed_in
    Mac,Safari,USB,Desk,40,,,,,2
    Win,Edge,Slot,Desk,100,,,,,
    Mac,Safari,USB,Desk,,A,5,0,1,
    Mac,Safari,USB,Desk,,B,5,2,{build_of_b},
    Mac,Safari,USB,Desk,,C,5,0,1,
    """
}

test "counts open with their own fix, and the device that failed before it awaits a retest" {
  expect_mac_just_fixed(open_counts(fixed_counts("1")))
}

test "a failure on the build of the fix counts, and a row with no build is refused" {
  tab = open_counts(fixed_counts("2"))
  expect mac(tab) == "40 devices, 1 tester, 1 failed. Failure rate: ≤ 100%"
  expect outcome(tab) == "1 tester failed." and retests(tab).is_empty()

  expect open_counts(fixed_counts("")).texts(css("dialog .alert")) == [
    "clinic.csv wasn't opened. Line 5: give the build, as this combination was fixed in build 2.",
  ]
}

test "a sheet names 50 devices that await a retest, worst first, and says how many more do" {
  rows = List.filled_by(50, at => "T{at},1,1,1") + ["busy,9,1,1", "worst,1,1,1", "worst,1,1,2"]
  var text = fixed_counts("3").replace("40,,,,,2", "100,,,,,3")
  for row in rows { text.add("\nMac,Safari,USB,Desk,,{row},") }
  tab = open_counts(text)
  expect retests(tab) == ["worst", "busy"] + List.filled_by(48, at => "T{at}")

  inspect(tab, "Mac")
  expect tab.is_visible("52 devices await a retest")
  expect tab.has_text(
    css(".retests p"),
    "These are the 50 with the most failures. 2 more await a retest, and the downloaded counts name them.",
  )
}
