import test_tabs { css }
import ./testing/files { counts_csv, mac_counts, on_mac }
import ./testing/page { figures, mac_summary, open_counts }

test "one device that's spelled in two ways leaves the other of its group untested" with test_tabs {
  (first, second) = each(("'+%", "'+\u{200b}%"), ("LT-7", "LT-7\u{0}"))
  tab = open_counts(mac_counts(["{first},1,0,", "{second},1,0,"]).replace(",40,", ",2,"))
  expect mac_summary(tab) == "2 devices, 1 tester. Failure rate: ≤ 50%" and figures(tab)[0] == "2"
}

// A combination of 40 devices, in which each of these names reports five clean sign-ins.
fn reported_by(names: [Str]) -> Text {
  counts_csv(["{on_mac},40,,,"] + names.map(name => "{on_mac},,{name},5,0"))
}

test "one device that's typed four ways doesn't lower a ceiling, and three devices do"
    with test_tabs {
  one = open_counts(reported_by(["LT 7", "LT  7", "LT\u{a0}7", "LT 7\u{200b}"]))
  expect one.texts(css(".tile strong")) == ["≤ 95%"]
  expect figures(one)[..2] == ["20", "1"]

  three = open_counts(reported_by(["LT 7", "LT7", "LT-7"]))
  expect three.texts(css(".tile strong")) == ["≤ 60%"]
  expect figures(three)[..2] == ["15", "3"]
}
