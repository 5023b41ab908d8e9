import test_tabs { css, open_tab }
import ./clinic { open_counts }

with test_tabs

test "the page opens on a clean pilot, and says who it missed" {
  tab = open_tab("/")
  expect tab.texts(css("h1"))
    == ["The pilot is clean. Nothing is known about 43% of the devices still to come."]
  expect tab.texts(css(".figures .amount"))[1..] == ["325", "15", "7,650"]
  expect tab.is_visible("of 41 in use") and tab.is_visible("of 17,805 still to come")
}

test "the page fits a phone, a tablet and a laptop, even with long names" {
  long = "Windows_11_Enterprise_".repeat(8)
  header = "system,browser,reader,task,devices,tester,sign_ins,failures"
  for tab in [open_tab("/"), open_counts("{header}\n{long},{long},c,d,10000000,,,")] {
    for width in [360, 800, 1200] {
      tab.resize(width, 800)
      expect not tab.overflows_horizontally(css("html"))
    }
  }
}

test "nothing that someone clicks or types makes the page panic" {
  set_time_limit(120s)
  open_tab("/").run_random_steps(80)
}
