import test_tabs { open_tab }
import ./testing/page { choose_fleet, figures }

with test_tabs

test "choosing the fleet that's already open keeps its waves" {
  tab = open_tab("/")
  tab.click("Run this wave")
  choose_fleet(tab, "Harbor City staff")
  expect figures(tab)[1] == "425"
  tab.click("Undo")
  expect figures(tab)[1] == "325"
}
