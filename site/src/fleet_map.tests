import test_tabs { BoundingBox, css, open_tab }
import ./testing/clinic { open_clinic }
import ./testing/files { counts_header }
import ./testing/long_names { counts_for_systems }
import ./testing/page { open_counts }

with test_tabs

test "the map has a tile for each combination, and can be arranged by any facet" {
  tab = open_tab("/")
  expect tab.count(css(".tile")) == 41
  expect tab.count(css(".tile[data-standing=unknown]")) == 26
  expect tab.texts(css(".band h3"))[0] == "Windows 11 8,490 devices"

  tab.type("Arrange by", "reader")
  expect tab.count(css(".tile")) == 41
  expect tab.texts(css(".band h3")) == [
    "USB reader 7,524 devices",
    "Built-in slot 6,940 devices",
    "Tap pad 2,065 devices",
    "Bluetooth sled 1,601 devices",
  ]
}

test "each tile gives its group's ceiling, or says that it's unknown at any confidence" {
  tab = open_clinic()
  expect tab.texts(css(".tile strong")) == ["≤ 9.0%", "≤ 95%", "Unknown", "Unknown", "≤ 70%"]
  expect tab.texts(css(".tile[data-standing=strong] .details span")) == ["Edge", "Slot", "Desk"]
  expect tab.attribute(css(".tile[data-standing=failing]"), "data-tip")
    == "Mac · Safari · USB · Desk: 20 devices, 4 testers, 1 failed. Failure rate: ≤ 70%"

  tab.type("Confidence", "strict")
  expect tab.texts(css(".tile strong")) == ["≤ 14%", "≤ 98%", "Unknown", "Unknown", "≤ 80%"]
  expect tab.count(css(".tile[data-standing=strong]")) == 0

  // The last tile is too small for a caption, so it says so by its hatching and its tooltip.
  expect tab.attribute(css(".band:last-child .tile[data-standing=unknown]"), "data-tip")
    == "Pad · Safari · Sled · Counter: 2 devices, no testers. Failure rate: Unknown"
}

test "the legend says what each class means" {
  expect open_tab("/").texts(css(".legend li"))[..5] == [
    "Well tested Up to 10% may fail",
    "Partly tested Up to 30%",
    "Barely tested Over 30%",
    "Failures seen A tester failed",
    "Unknown No trials",
  ]
}

test "tiles in different bands are drawn to one scale" {
  tab = open_clinic()
  large = tab.bounding_box(css(".tile[data-standing=strong]"))
  small = tab.bounding_box(css(".tile[data-standing=failing]"))
  expect (large.width * large.height / (small.width * small.height)).is_near(5.0, 0.02)
}

test "the map says so when it has more bands than it shows" {
  tab = open_counts(counts_for_systems(List.filled_by(each(9, 10, 20), at => "System {at}")))
  for width in [390, 1440] {
    tab.resize(width, 900)
    (frame, last) = (tab.bounding_box(css(".bands")), tab.bounding_box(css(".band:last-child")))
    is_cut_off = last.y + last.height > frame.y + frame.height
    expect tab.has_text(css(".fleet-map"), "Scroll the map") == is_cut_off
  }
}

// A combination of each system and browser, with 5 readers and 4 tasks among them. The first name
// of each kind has 25 characters, and each system has 60% of the devices of the one before.
fn long_named_counts(systems: Int) -> Text {
  var text = "{counts_header}\n", devices = 1000
  for system in 0..systems {
    for browser in 0..6 {
      numbers = [system, browser, (system + browser) % 5, browser % 4]
      names = numbers.map(it => if it == 0 { "A name with 25 characters" } else { "Name {it}" })
      text.add("{names.join(",")},{devices},,,\n")
    }

    devices = max(devices * 3 / 5, 30)
  }

  text
}

fn bottom(box: BoundingBox) -> F64 { box.y + box.height }

test "beside tall charts the tiles fill the map's panel, to one scale, and small bands get labels" {
  tab = open_counts(long_named_counts(8))
  tab.resize(1440, 900)
  (panel, legend) = (tab.bounding_box(css(".fleet-map")), tab.bounding_box(css(".legend")))
  bands = tab.bounding_boxes(css(".tiles"))
  expect panel.height > 1200.0 and bottom(panel) - bottom(legend) <= 100.0
  expect legend.y - bottom(bands[7]) < 20.0
  for at in 1..8 { expect bands[at].y - bottom(bands[at - 1]) < 30.0 }
  expect (bands[0].height / bands[5].height).is_near(1000.0 / 77.0, 0.02)
  expect tab.texts(css(".band:nth-child(6) .tile strong")).size == 6

  // With no charts beside it, the map gives the room back. A browser rounds each band to 1/64 px.
  tab.resize(800, 900)
  expect tab.bounding_boxes(css(".tiles")).sum(band => band.height).is_near(540.0, 8.0 / 64.0)
}

test "a map of many bands uses the room too, and only says to scroll if that's not enough" {
  (systems, is_cut_off) = each((12, false), (40, true))
  tab = open_counts(long_named_counts(systems))
  tab.resize(1440, 900)
  (panel, frame) = (tab.bounding_box(css(".fleet-map")), tab.bounding_box(css(".bands")))
  expect bottom(panel) - bottom(frame) < 120.0
  expect (bottom(tab.bounding_box(css(".band:last-child"))) > bottom(frame)) == is_cut_off
  expect tab.has_text(css(".fleet-map"), "Scroll the map") == is_cut_off

  tab.resize(800, 900)
  expect tab.is_visible("Scroll the map to see all {systems} systems.")
}
