import test_tabs { BrowserTab, css, open_tab }

with test_tabs

fn choose_fleet(tab: BrowserTab, title: Str) {
  tab.click(css("#source"))
  tab.click(css("[role=menuitemradio]", text: title))
}

test "choosing the fleet that's already open keeps its waves" {
  tab = open_tab("/")
  tab.click("Run this wave")
  choose_fleet(tab, "Harbor City staff")
  expect tab.texts(css(".figures .amount"))[1] == "425"
  tab.click("Undo")
  expect tab.texts(css(".figures .amount"))[1] == "325"
}
