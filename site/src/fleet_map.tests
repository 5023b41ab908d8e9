import test_tabs { css, open_tab }
import ./clinic { counts_of, open_clinic, open_counts }

with test_tabs

test "the map has a tile for each combination, and can be arranged by any facet" {
  tab = open_tab("/")
  expect tab.count(css(".tile")) == 41
  expect tab.count(css(".tile[data-standing=unknown]")) == 26
  expect tab.texts(css(".band h3"))[0] == "Windows 11 8,490 devices"

  tab.type("Arrange by", "reader")
  expect tab.count(css(".tile")) == 41
  expect tab.texts(css(".band h3")) == [
    "USB reader 7,524 devices",
    "Built-in slot 6,940 devices",
    "Tap pad 2,065 devices",
    "Bluetooth sled 1,601 devices",
  ]
}

test "each tile gives its group's ceiling, or says that it's unknown at any confidence" {
  tab = open_clinic()
  expect tab.texts(css(".tile strong")) == ["≤ 9.0%", "≤ 95%", "Unknown", "Unknown", "≤ 70%"]
  expect tab.texts(css(".tile[data-standing=strong] .details span")) == ["Edge", "Slot", "Desk"]
  expect tab.attribute(css(".tile[data-standing=failing]"), "data-tip")
    == "Mac · Safari · USB · Desk: 20 devices, 4 testers, 1 failed. Failure rate: ≤ 70%"

  tab.type("Confidence", "strict")
  expect tab.texts(css(".tile strong")) == ["≤ 14%", "≤ 98%", "Unknown", "Unknown", "≤ 80%"]
  expect tab.count(css(".tile[data-standing=strong]")) == 0

  // The last tile is too small for a caption, so it says so by its hatching and its tooltip.
  expect tab.attribute(css(".band:last-child .tile[data-standing=unknown]"), "data-tip")
    == "Pad · Safari · Sled · Counter: 2 devices, no testers. Failure rate: Unknown"
}

test "tiles in different bands are drawn to one scale" {
  tab = open_clinic()
  large = tab.bounding_box(css(".tile[data-standing=strong]"))
  small = tab.bounding_box(css(".tile[data-standing=failing]"))
  expect (large.width * large.height / (small.width * small.height)).is_near(5.0, 0.02)
}

test "the map says so when it has more bands than it shows" {
  tab = open_counts(counts_of(List.filled_by(each(9, 10, 20), at => "System {at}")))
  for width in [390, 1440] {
    tab.resize(width, 900)
    (frame, last) = (tab.bounding_box(css(".bands")), tab.bounding_box(css(".band:last-child")))
    is_cut_off = last.y + last.height > frame.y + frame.height
    expect tab.has_text(css(".fleet-map"), "Scroll the map") == is_cut_off
  }
}
