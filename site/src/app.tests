import test_tabs { css, open_tab }

with test_tabs

test "the page opens on a clean pilot, and says who it missed" {
  tab = open_tab("/")
  expect tab.texts(css("h1"))
    == ["The pilot is clean. Nothing is known about 43% of the devices still to come."]
  expect tab.texts(css(".figures .amount"))[1..] == ["325", "15", "7,650"]
  expect tab.is_visible("of 41 in use") and tab.is_visible("of 17,805 still to come")
}
