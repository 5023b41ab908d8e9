import test_tabs { css, open_tab }
import ./testing/clinic { open_clinic }
import ./testing/files { counts_csv }
import ./testing/page { open_counts }

with test_tabs

test "a pair is only a blind spot if each half has testers and the two together have none" {
  tab = open_clinic()
  expect tab.texts(css(".spot strong")) == ["Mac + Edge", "Win + Safari", "Safari + Slot"]
  expect tab.texts(css(".spot:first-child :is(.missed, small)"))
    == ["30 devices, no testers", "Mac: 4 testers", "Edge: 26 testers"]
}

test "a blind spot adds up all of its combinations, and selects them" {
  tab = open_tab("/")
  expect tab.texts(css(".spot:first-child :is(strong, .missed)"))
    == ["Chrome + Shared counter", "2,110 devices, no testers"]

  tab.click(css(".spot:first-child"))
  expect tab.texts(css("tbody td:nth-child(5)")) == ["1,240", "720", "150"]
  expect tab.count(css(".tile:not(.faded)")) == 3
  tab.click(css(".spot:first-child"))
  expect tab.count(css(".tile:not(.faded)")) == 41
}

// These were counted separately, from samples/city.csv.
test "only the four largest are shown, whatever is selected, and the rest are counted" {
  tab = open_tab("/")
  tab.click(css(".chart-row .name", text: "Safari"))
  expect tab.texts(css(".spot .missed")).map(line => line.cut(' ').0)
    == ["2,110", "1,950", "1,775", "1,240"]
  expect tab.has_text(css("[aria-labelledby=spots-title]"), "These are the largest 4 of 25.")
}

test "a fleet with no pilot has no such pairs" {
  tab = open_counts(counts_csv(["a,b,c,d,5,,,"]))
  expect tab.is_visible("There are no pairs in use that testers have only tried apart.")
  expect tab.texts(css("h1")) == ["Nobody has tried the update. Every device is unknown."]
}
