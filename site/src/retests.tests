// What the page shows of a wave that has retests.
import test_tabs { BrowserTab, css, open_tab }
import ./testing/files {
  builds_and_fixes, counts_csv, counts_header, on_mac, on_win, quoted, wave_header,
}
import ./testing/page {
  add_results, awaiting_in_mac, download, inspect, open_counts, outcome, promise, tile,
}

with test_tabs

// C and B await a retest, in that order.
const two_retests = """
  {counts_header}{builds_and_fixes}
  Mac,Safari,USB,Desk,40,,,,,2
  Win,Edge,Slot,Desk,100,,,,,
  Mac,Safari,USB,Desk,,A,5,0,1,
  Mac,Safari,USB,Desk,,B,5,1,1,
  Mac,Safari,USB,Desk,,C,5,2,1,
  """

// The Mac group also has D1, D2 and so on, each of which failed its one sign-in.
fn counts_with_failures(devices: Int) -> Text {
  two_retests + List.filled_by(devices, at => "\n{on_mac},,D{at + 1},1,1,1,").join("")
}

// Each line of the list, as its number, its system and its retests.
fn listed(tab: BrowserTab) -> List<Text> {
  List.filled_by(tab.count(css(".asks li")), at => {
    parts = tab.texts(css(".asks li:nth-child({at + 1}) :is(.pin, .combination, .named)"))
    parts.map(part => Text(part.cut_text(" · ").0)).join(" ")
  })
}

test "retests head the list by name, and count in every number for their group" {
  tab = open_counts(two_retests)
  expect listed(tab) == ["+12 Mac Retest C B", "+10 Win"]
  expect promise(tab)
    == "22 devices, of which 2 are retests, would give 2 combinations a first trial."
  expect tab.is_visible("Retests go first, and then the largest untested combinations.")
  expect tab.texts(css("{tile("Mac")} .pin")) == ["+12"]
  expect tab.is_visible("New testers and retests")
  expect tab.texts(css("tbody :is(.link, .pin)")) == ["Win", "+10", "Mac", "+12"]
  expect download(tab, "Download list") == [
    wave_header,
    "Mac,Safari,USB,Desk,40,0,0,2,C",
    "Mac,Safari,USB,Desk,40,0,0,2,B",
    "Mac,Safari,USB,Desk,40,0,10,2,",
    "Win,Edge,Slot,Desk,100,0,10,,",
  ]

  inspect(tab, "Mac")
  expect tab.is_visible("The next wave adds 12 testers here.")
}

test "a device leaves the wave once it's retested, and Undo brings it back" {
  tab = open_counts(two_retests)
  expect add_results(tab, ["{on_mac},C,1,0,2"]) == ""
  expect listed(tab) == ["+10 Mac Retest B", "+10 Win"]
  expect promise(tab).starts_with("20 devices, of which 1 is a retest, would")

  expect add_results(tab, ["{on_mac},B,1,0,2"]) == ""
  expect listed(tab) == ["+10 Win", "+8 Mac"]
  expect promise(tab) == "18 devices would give 1 combination a first trial, and top up 1 more."
  expect tab.is_visible("The largest untested combinations go first.")
  expect tab.is_visible("New testers")

  tab.click("Undo")
  expect listed(tab) == ["+10 Mac Retest B", "+10 Win"]
}

test "a group that has enough testers still gets its retests" {
  tab = open_counts(two_retests)
  expect add_results(tab, List.filled_by(10, at => "{on_mac},P{at + 1},1,0,2")) == ""
  expect listed(tab) == ["+2 Mac Retest C B", "+10 Win"]
  expect download(tab, "Download list")[1..] == [
    "Mac,Safari,USB,Desk,40,10,0,2,C",
    "Mac,Safari,USB,Desk,40,10,0,2,B",
    "Win,Edge,Slot,Desk,100,0,10,,",
  ]
}

test "the larger group's retests come first" {
  tab = open_counts(
    "{two_retests}\nPad,Safari,Sled,Field,60,,,,,3\nPad,Safari,Sled,Field,,Q,1,1,2,"
  )
  expect listed(tab) == ["+11 Pad Retest Q", "+12 Mac Retest C B", "+10 Win"]
  expect promise(tab).starts_with("33 devices, of which 3 are retests, would")
}

test "a line names five retests and counts the rest, and the download names them all" {
  tab = open_counts(counts_with_failures(7))
  expect listed(tab) == ["+19 Mac Retest C B D1 D2 D3 and 4 more", "+10 Win"]
  expect download(tab, "Download list")[1..10]
    == ["C", "B", "D1", "D2", "D3", "D4", "D5", "D6", "D7"].map(name => "{on_mac},40,0,0,2,{name}")

  // Those that don't fit in the wave aren't counted.
  tab.type("Size limit", "6")
  expect listed(tab) == ["+6 Mac Retest C B D1 D2 D3 and 1 more"]
  tab.type("Size limit", "5")
  expect listed(tab) == ["+5 Mac Retest C B D1 D2 D3"]
  tab.type("Size limit", "1")
  expect promise(tab) == "1 device, which is a retest, would give 1 combination a first trial."
  expect tab.texts(css(".outlook strong")) == ["140 unknown", "100 unknown"]
}

test "the wave names more retests than a sheet does" {
  tab = open_counts(counts_with_failures(1200).replace(",40,", ",2000,"))
  tab.type("Size limit", "10000")
  expect listed(tab) == ["+1,212 Mac Retest C B D1 D2 D3 and 1,197 more", "+10 Win"]
  expect tab.texts(css(":is(.tile, tbody) .pin")) == ["+1,212", "+10", "+1,212", "+10"]
  expect download(tab, "Download list")[1202..1204]
    == ["{on_mac},2000,0,0,2,D1200", "{on_mac},2000,0,10,2,"]
}

test "groups of one size keep the order of the counts, and the first gets all of its retests" {
  groups: List<Text> = ["{on_mac},100,,,,,2", "{on_win},100,,,,,2"]
  failures = ["W1", "W2"].map(name => "{on_win},,{name},9,9,1,")
    + List.filled_by(51, at => "{on_mac},,D{at + 1},1,1,1,")
  tab = open_counts(counts_csv(groups + failures, more: builds_and_fixes))
  expect outcome(tab) == "53 devices await a retest."

  tab.type("Size limit", "52")
  expect listed(tab) == ["+51 Mac Retest D1 D2 D3 D4 D5 and 46 more", "+1 Win Retest W1"]
  expect download(tab, "Download list")[50..]
    == ["{on_mac},100,0,0,2,D50", "{on_mac},100,0,0,2,D51", "{on_win},100,0,0,2,W1"]

  expect awaiting_in_mac(tab) == List.filled_by(50, at => "D{at + 1}")
  inspect(tab, "Mac")
  expect tab.has_text(
    css(".retests p"),
    "1 more awaits a retest, and the downloaded counts name it.",
  )
}

test "the largest wave can be all retests, in a fleet whose 1,000 groups are all fixed" {
  set_time_limit(120s)
  groups = List.filled_by(1000, id => "a,b,c,{id.zero_pad(3)},5000,,,,,2")
  failures = List.filled_by(100_000, at => "a,b,c,{(at / 100).zero_pad(3)},,D{at},2,1,1,")
  tab = open_counts(counts_csv(groups + failures, more: builds_and_fixes))
  expect outcome(tab) == "100,000 devices await a retest."

  tab.type("Size limit", "10000")
  expect promise(tab)
    == "10,000 devices, of which 10,000 are retests, would give 100 combinations a first trial."
  inspect(tab, "a · b · c · 000")
  expect tab.is_visible("100 devices await a retest")
  expect tab.is_visible("The next wave adds 100 testers here.")
}

test "a narrow tile doesn't cut off the number of its many retests" {
  tab = open_counts(
    counts_with_failures(1200)
      .replace(",40,", ",2200,")
      .replace("Win,Edge,Slot,Desk,100,", "Mac,Edge,Slot,Desk,38000,")
  )
  tab.resize(1440, 900)
  tab.type("Size limit", "10000")
  narrow = tile("Mac · Safari")
  expect tab.bounding_box(css("{narrow} .pin")).x >= tab.bounding_box(css(narrow)).x
}

test "running a made-up fleet's wave retests the devices that it names" {
  group = "Windows 10 · Chrome · USB reader · Shared counter"
  tab = open_tab("/")
  tab.click("Run this wave")
  inspect(tab, group)
  failed = tab.texts(css(".testers .line:has(.danger) > :first-child"))
  tab.click("Mark as fixed")
  tab.click("Close")
  tab.type("Size limit", "1000")
  expect failed.size == 4 and listed(tab)[0] == "+14 Windows 10 Retest {failed.join(" ")}"

  tab.click("Run this wave")
  inspect(tab, group)
  expect tab.has_text(css(".finding"), "14 of its 1,240 devices tried the update, and none failed.")
  expect tab.count(css(".retests")) == 0
}

test "two retests whose names have commas are shown as two names" {
  tab = open_counts(
    two_retests.replace(",B,5,1", `,"Lee, Ann",5,5`).replace(",C,5,2", `,"Kay, Bo",5,5`)
  )
  expect tab.texts(css(".asks .named > .retest")) == ["Lee, Ann", "Kay, Bo"]
  expect download(tab, "Download list")[1..3]
    == [`Mac,Safari,USB,Desk,40,0,0,2,"Lee, Ann"`, `Mac,Safari,USB,Desk,40,0,0,2,"Kay, Bo"`]
}

test "whatever is in the names of retests, each is drawn whole, in a box of its own" {
  names: List<Text> = ["a, b", "c and 4 more", `d", "e`, "f” “g", "Retest ".repeat(20) + "h", "i"]
  rows = names.map(name => "\n{on_mac},,{quoted(name)},9,9,1,").join("")
  tab = open_counts(two_retests + rows)
  tab.resize(each(320, 1440), 900)
  expect tab.texts(css(".named > *")) == ["Retest"] + names[..5] + ["and 3 more"]
  expect not tab.overflows_horizontally(css(".asks"))

  boxes = tab.bounding_boxes(css(".named > *"))
  for at in 1..boxes.size {
    (before, box) = (boxes[at - 1], boxes[at])
    expect box.x > before.x + before.width or box.y > before.y + before.height
  }
}
