import test_tabs { BrowserTab, css }
import ./clinic { open_clinic }

with test_tabs

fn inspect(tab: BrowserTab, label: Str) { tab.click(css(".tile[aria-label^='{label}']")) }

fn lines(tab: BrowserTab, section: Str) -> List<Text> {
  parts = tab.texts(css(".{section} :is(.line > :first-child, .rate > :last-child)"))
  parts.chunks(2).map(line => line.join(": "))
}

test "an untested group is unknown, and shows what testers would add" {
  tab = open_clinic()
  inspect(tab, "Mac · Edge")
  expect tab.is_visible("It has 30 devices and no testers, so the pilot says nothing about it.")
  expect tab.is_visible("The next wave adds 10 testers here.")
  expect lines(tab, "prospects") == [
    "Now: Unknown",
    "If 3 more pass: ≤ 60%",
    "If 10 more pass: ≤ 20%",
    "If 30 more pass: ≤ 0.0%",
  ]
  expect lines(tab, "testers").is_empty()
  expect tab.attribute(css(".prospects [data-standing=unknown]"), "style") == "width: 100%;"

  tab.press("escape")
  expect tab.count(css("dialog")) == 0
}

test "one busy device is one tester, and says little" {
  tab = open_clinic()
  inspect(tab, "Win · Edge · USB")
  expect tab.texts(css(".finding")) == [
    "1 of its 40 devices tried the update, and none failed. With 95% confidence, no more than 38 would fail in all.",
  ]
  expect tab.is_visible("902 sign-ins from 1 tester") and lines(tab, "testers") == ["kiosk: 902"]
  expect tab.attribute(css(".prospects [data-standing=thin][style*='95%']"), "style")
    == "width: 95%;"
  expect lines(tab, "prospects").last() == "If 39 more pass: ≤ 0.0%"
}

test "a failing group shows its failures, and promises nothing" {
  tab = open_clinic()
  inspect(tab, "Mac · Safari")
  expect tab.texts(css("dialog .standing")) == ["Failures seen"]
  expect lines(tab, "prospects") == ["Now: ≤ 70%"]
  expect lines(tab, "testers") == ["mac-1: 5", "mac-2: 1", "mac-3: 1", "mac-4: 1"]
  expect tab.texts(css(".testers small")) == ["3 failed"]
  expect tab.attribute(css(".testers .line:last-of-type .sign-ins"), "style") == "width: 20%;"

  tab.click("Close")
  inspect(tab, "Win · Edge · Slot")
  expect tab.is_visible("250 sign-ins from 25 testers") and lines(tab, "testers").size == 6
}

test "the finding and the prospects follow the confidence" {
  tab = open_clinic()
  tab.type("Confidence", "strict")
  inspect(tab, "Win · Edge · USB")
  expect tab.has_text(css(".finding"), "With 99% confidence, no more than 39 would fail")
  expect lines(tab, "prospects")[..2] == ["Now: ≤ 98%", "If 3 more pass: ≤ 65%"]
}
