import test_tabs { BrowserTab, css, open_tab }
import ./testing/clinic { open_clinic }
import ./testing/files { wave_header }
import ./testing/page { choose_fleet, download, figures }

with test_tabs

// The number on each line of the list.
fn pins(tab: BrowserTab) -> List<Text> { tab.texts(css(".asks .pin")) }

test "the wave lists the untested combinations by size, and then tops up the others" {
  tab = open_clinic()
  expect tab.texts(css(".asks .who > span")) == [
    "Mac · Edge · USB · Counter",
    "Win · Safari · Slot · Desk",
    "Pad · Safari · Sled · Counter",
    "Win · Edge · USB · Desk",
  ]
  expect pins(tab) == ["+10", "+8", "+2", "+9"]
  expect tab.texts(css(".asks small")) == [
    "30 devices, no testers",
    "8 devices, no testers",
    "2 devices, no testers",
    "40 devices, 1 tester",
  ]
  expect tab.texts(css(".tile .pin")) == ["+9", "+8", "+10", "+2"]
  expect tab.is_visible("29 devices would give 3 combinations a first trial, and top up 1 more.")
}

test "the wave and its forecast follow the limits" {
  tab = open_clinic()
  tab.type("Size limit", "13")
  expect pins(tab) == ["+10", "+3"]
  expect tab.is_visible("13 devices would give 2 combinations a first trial.")
  expect tab.texts(css(".outlook strong")) == ["40 unknown", "2 unknown"]

  // Ten passes in 30 devices would leave 6 that could fail, so those 30 would be partly tested.
  expect tab.attribute(css(".outlook:last-child [data-standing=fair]"), "style") == "width: 15%;"
  expect tab.count(css(".tile[data-standing=unknown]")) == 3

  tab.type("Testers per combination slider", "1")
  expect pins(tab) == ["+1", "+1", "+1"] and tab.value("Testers per combination") == "1"
  tab.type("Size limit slider", "0")
  expect pins(tab).is_empty() and tab.is_visible("Raise the size limit to plan a wave.")
}

test "the forecast follows the confidence" {
  tab = open_clinic()
  tab.type("Size limit", "8")

  // Eight passes in 30 devices leave 8 that could fail at 95%, and 11 at 99%.
  barely_tested = css(".outlook:last-child [data-standing=thin]")
  expect tab.attribute(barely_tested, "style") == "width: 20%;"
  tab.type("Confidence", "strict")
  expect tab.attribute(barely_tested, "style") == "width: 35%;"
}

test "there's no wave while a limit makes no sense" {
  tab = open_clinic()
  for typed in ["", "-4", "2.5", "many", "10001"] {
    tab.type("Size limit", typed)
    expect pins(tab).is_empty() and tab.is_visible("Give a size limit from 0 to 10,000.")
  }

  tab.type("Size limit slider", "12")
  expect pins(tab) == ["+10", "+2"] and tab.value("Size limit") == "12"
  tab.type("Testers per combination", "0")
  expect pins(tab).is_empty() and tab.is_visible("Give from 1 to 100 testers per combination.")
}

test "the list that's downloaded is the wave on screen" {
  tab = open_clinic()
  tab.type("Size limit", "21")
  expect download(tab, "Download list") == [
    wave_header,
    "Mac,Edge,USB,Counter,30,0,10,,",
    "Win,Safari,Slot,Desk,8,0,8,,",
    "Pad,Safari,Sled,Counter,2,0,2,,",
    "Win,Edge,USB,Desk,40,1,1,,",
  ]
}

test "running a wave does what its forecast said, and finds the hidden faults" {
  tab = open_tab("/")
  expect tab.texts(css(".outlook strong")) == ["7,650 unknown", "1,850 unknown"]
  tab.click("Run this wave")
  expect figures(tab)[1..] == ["425", "25", "1,850"]
  expect tab.count(css(".tile[data-standing=failing]")) == 3

  // Which devices fail is up to chance, so they're counted from the downloaded rows.
  tab.click("Open a file")
  failed = download(tab, "Download this fleet's counts").count(row => row.ends_with(",1"))
  tab.click("Close")
  expect tab.is_visible("Wave 1 ran on 100 devices, and {failed} failed, in 3 combinations.")
  expect tab.is_visible("{failed} testers failed.")
}

test "waves can be run until nobody is left to add, and undone one at a time" {
  tab = open_tab("/")
  tab.type("Size limit", "200")
  tab.double_click("Run this wave")
  expect figures(tab)[1..] == ["525", "35", "240"]
  tab.click("Run this wave")
  expect figures(tab)[1..] == ["632", "41", "0"]
  expect not tab.is_visible("Run this wave") and tab.has_text(css(".promise"), "nobody to add")

  tab.click("Undo")
  expect figures(tab)[1] == "525" and tab.has_text(css(".last-outcome"), "Wave 1 ran on 200")
  tab.click("Undo")
  expect figures(tab)[1..] == ["325", "15", "7,650"] and not tab.is_visible("Undo")
}

test "another fleet starts with no waves, and a real one can't be given made-up results" {
  tab = open_tab("/")
  tab.click("Run this wave")
  choose_fleet(tab, "St. Brigid's Hospital")
  expect not tab.is_visible("Undo") and figures(tab)[1] == "170"
  expect not open_clinic().is_visible("Run this wave")
}
