import test_tabs { css, open_tab }
import ./testing/clinic { open_clinic }
import ./testing/page { figures }

with test_tabs

test "the page opens on a clean pilot, and says who it missed" {
  tab = open_tab("/")
  expect tab.texts(css("h1"))
    == ["The pilot is clean. Nothing is known about 43% of the devices still to come."]
  expect figures(tab)[1..] == ["325", "15", "7,650"]
  expect tab.is_visible("of 41 in use") and tab.is_visible("of 17,805 still to come")
}

test "the headline counts devices and not sign-ins, and is about the whole fleet" {
  tab = open_clinic()
  tab.click(css(".chart-row .name", text: "Win"))
  expect tab.texts(css("h1"))
    == ["1 tester failed. Nothing is known about 24% of the devices still to come."]
  expect figures(tab) == ["1,160", "30", "3", "40"]
  expect tab.is_visible("of 6 in use") and tab.is_visible("of 170 still to come")
}
