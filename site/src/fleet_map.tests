import test_tabs { css, open_tab }

with test_tabs

test "the map has a tile for each combination, and can be arranged by any facet" {
  tab = open_tab("/")
  expect tab.count(css(".tile")) == 41
  expect tab.count(css(".tile[data-standing=unknown]")) == 26
  expect tab.texts(css(".band h3"))[0] == "Windows 11 8,490 devices"

  tab.type("Arrange by", "reader")
  expect tab.count(css(".tile")) == 41
  expect tab.texts(css(".band h3")) == [
    "USB reader 7,524 devices",
    "Built-in slot 6,940 devices",
    "Tap pad 2,065 devices",
    "Bluetooth sled 1,601 devices",
  ]
}
