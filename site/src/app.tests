import test_tabs { css, open_tab }
import ./testing/clinic { open_clinic }
import ./testing/files { counts_csv, counts_header }
import ./testing/page { choose_file, figures, open_counts }

with test_tabs

test "the page fits a phone, a tablet and a laptop, even with long names" {
  long = "Windows_11_Enterprise_".repeat(8)
  for tab in [open_tab("/"), open_counts("{counts_header}\n{long},{long},c,d,10000000,,,")] {
    for width in [360, 800, 1200] {
      tab.resize(width, 800)
      expect not tab.overflows_horizontally(css("html"))
    }
  }
}

test "nothing that someone clicks or types makes the page panic" {
  set_time_limit(120s)
  open_tab("/").run_random_steps(80)
}

test "nor does anything on a file's fleet that has failures to fix" {
  set_time_limit(120s)
  tab = open_clinic()
  tab.click(css(".tile[data-standing=failing]"))
  tab.run_random_steps(40)
}

// The most combinations that a file may have, and nearly the most bytes. The first combination is
// as large as can be, and has 50,000 testers, half of whom failed.
fn largest_file() -> Text {
  var text = "{counts_header}\n"
  for id in 0..1000 {
    combination = "System {id % 10},Browser {id / 10 % 5},Reader {id / 50 % 4},Task {id / 200}"
    text.add("{combination},{10_000_000 / (id + 1)},,,\n")
    testers = if id == 0 { 50_000 } else if id <= 500 { 100 } else { 0 }
    for number in 0..testers {
      text.add("{combination},,{id}-{number},2,{Int(id == 0 and number % 2 == 0)}\n")
    }
  }

  text
}

test "the largest file opens, and the page still answers" {
  set_time_limit(120s)
  tab = open_counts(largest_file())
  expect figures(tab)[..3] == ["200,000", "100,000", "501"]
  tab.type("Size limit", "10000")
  expect tab.is_visible("4,990 devices would give 499 combinations a first trial.")
}

test "on a phone, Show everyone is in reach when a long name is chosen" {
  reader = "HID_OMNIKEY_5427_CK_Gen2_contactless_reader"
  tab = open_counts(counts_csv(["a,b,{reader},d,9,,,"]))
  tab.resize(360, 800)
  tab.click(css(".chart-row .name", text: reader))
  button = tab.bounding_box("Show everyone")
  expect button.x + button.width <= 360.0
}

test "on a phone, a group's sheet has room for its figures" {
  tab = open_clinic()
  tab.resize(320, 800)
  tab.click(css(".tile[data-standing=strong]"))
  figure = tab.bounding_box(css(".prospects .line:first-of-type .rate > :last-child"))
  expect figure.x + figure.width <= 320.0
}

test "whatever is chosen or opened fits the screen too, even with long names" {
  width = each(320, 800)
  long = "Windows_11_Enterprise_".repeat(4)
  tested = "{long},b,c,d,10000000,,,\n{long},b,c,d,,{long},10000000,1\na,{long},c,d,9,,,"
  tab = open_counts("{counts_header}\n{tested}\na,{long},c,d,,k,1,0\n{long},{long},c,d,5000000,,,")
  tab.resize(width, 800)

  tab.click(css(".spot:first-child"))
  expect not tab.overflows_horizontally(css("html"))
  bar = tab.bounding_box(css(".selection-bar"))
  expect bar.x >= 0.0 and bar.x + bar.width <= F64(width)
  expect not tab.overflows_horizontally(css(".selection-bar"))

  tab.click(css(".tile[data-standing=failing]"))
  expect not tab.overflows_horizontally(css("dialog"))
  expect not tab.overflows_horizontally(css(".prospects"))
  expect not tab.overflows_horizontally(css(".testers"))
  tab.click("Mark as fixed")
  expect not tab.overflows_horizontally(css(".retests"))
  tab.click("Close")
  expect not tab.overflows_horizontally(css("html"))
  expect tab.texts(css(".named")) == ["Retest {long}"]
  expect not tab.overflows_horizontally(css(".asks"))

  tab.click("Add results")
  choose_file(tab, "{long}.csv", "{counts_header}\n{long},{long},c,e,,k,1,0")
  expect tab.count(css("dialog .alert")) == 1
  expect not tab.overflows_horizontally(css("dialog"))
  choose_file(tab, "{long}.csv", "{counts_header}\na,{long},c,d,,k,1,0")
  expect tab.count(css("dialog")) == 0 and not tab.overflows_horizontally(css("html"))

  tab.click("Open a file")
  choose_file(tab, "{long}.csv", "{counts_header}\na,b,c,d,9,,,\n{long},b,c,d,,k,1,0")
  expect tab.count(css("dialog .alert")) == 1
  expect not tab.overflows_horizontally(css("dialog"))
}
