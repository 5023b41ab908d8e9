import test_tabs { BrowserTab, css, open_tab }
import ./testing/clinic { open_clinic }
import ./testing/files { counts_csv, counts_header, on_win }
import ./testing/long_names { counts_for_systems, real_systems }
import ./testing/page { choose_file, choose_fleet, open_counts }

with test_tabs

fn rows(tab: BrowserTab) -> List<Text> {
  tab.texts(css("tbody td")).chunks(11).map(cells => cells.join("|"))
}

fn devices(tab: BrowserTab) -> List<Text> { tab.texts(css("tbody td:nth-child(5)")) }

test "the table gives each combination's figures, largest first" {
  expect rows(open_clinic()) == [
    "Win|Edge|Slot|Desk|100|250|25|0|Well tested|≤ 9.0%|–",
    "Win|Edge|USB|Desk|40|902|1|0|Barely tested|≤ 95%|+9",
    "Mac|Edge|USB|Counter|30|0|0|–|Unknown|Unknown|+10",
    "Mac|Safari|USB|Desk|20|8|4|1|Failures seen|≤ 70%|–",
    "Win|Safari|Slot|Desk|8|0|0|–|Unknown|Unknown|+8",
    "Pad|Safari|Sled|Counter|2|0|0|–|Unknown|Unknown|+2",
  ]
}

test "a row's ceiling and its class follow the confidence" {
  (testers, confidence, standing, rate) = each(
    (8, "loose", "Partly tested", "≤ 24%"),
    (8, "usual", "Partly tested", "≤ 30%"),
    (8, "strict", "Barely tested", "≤ 42%"),
    (22, "loose", "Well tested", "≤ 8.0%"),
    (22, "usual", "Partly tested", "≤ 11%"),
  )
  passes = List.filled_by(testers, at => "{on_win},,P{at},1,0")
  tab = open_counts(counts_csv(["{on_win},100,,,"] + passes))
  tab.type("Confidence", confidence)
  expect tab.texts(css("tbody td"))[8..10] == [standing, rate]
}

test "an unknown rate never sorts among the safe ones" {
  tab = open_clinic()
  tab.click("Failure rate could be")
  expect devices(tab)[..3] == ["100", "20", "40"]
}

test "the table follows the charts, and a row opens its combination" {
  tab = open_clinic()
  tab.click(css(".chart-row .name", text: "Mac"))
  expect devices(tab) == ["30", "20"]
  tab.click("Inspect Mac · Safari · USB · Desk")
  expect tab.is_visible("8 sign-ins from 4 testers")
  tab.click("Close")

  tab.click(css(".chart-row .name", text: "Sled"))
  expect tab.is_visible("No combination matches the selection.")
}

test "a search doesn't outlive its fleet" {
  tab = open_clinic()
  tab.type(css("input[type=search]"), "sled")
  expect devices(tab) == ["2"]
  choose_fleet(tab, "St. Brigid's Hospital")
  expect devices(tab)[..2] == ["1,150", "880"]
}

const newer_counts = """
  {counts_header}
  Mac,Safari,USB,Desk,20,,,
  Win,Edge,Slot,Desk,100,,,
  Win,Edge,Slot,Desk,,laptop-1,10,0
  """

test "a search doesn't hide the rows of a newer file with the same name" {
  tab = open_clinic()
  tab.type(css("input[type=search]"), "sled")
  tab.click("Open a file")
  choose_file(tab, "counts.csv", newer_counts)
  expect devices(tab) == ["100", "20"]
}

test "a file looks the same however the fleet before it was narrowed or sorted" {
  name = each("counts.csv", "other.csv")
  tab = open_clinic()
  tab.click("Failure rate could be")
  tab.click("Filter by Evidence")
  tab.click("Barely tested")
  tab.press("escape")
  tab.type(css("input[type=search]"), "edge")
  tab.click(css(".chart-row .name", text: "Win"))
  expect devices(tab) == ["40"]

  tab.click("Open a file")
  choose_file(tab, name, newer_counts)
  shown = css("main, .selection-bar")
  expect tab.texts(shown) == open_counts(newer_counts).texts(shown)
}

// How many lines each system's name takes. The shortest is taken to have just one.
fn system_lines(tab: BrowserTab) -> List<F64> {
  heights = tab.bounding_boxes(css("tbody .link")).map(box => box.height)
  heights.map(height => (height / (heights.min() else panic("there are rows"))).round())
}

test "on a laptop, no system's name takes more than two lines, and every column is in view" {
  tab = open_counts(counts_for_systems(real_systems))
  tab.resize(1440, 900)
  expect system_lines(tab).all(lines => lines <= 2.0)
  last = tab.bounding_box(css("thead th:last-child"))
  panel = tab.bounding_box(css("[aria-labelledby=table-title]"))
  expect last.x + last.width <= panel.x + panel.width
}

test "at any width, a system's name takes at most two lines, and a short one takes one" {
  long = open_counts(counts_for_systems(real_systems))
  made_up = open_tab("/")
  for width in [800, 1024, 1200] {
    long.resize(width, 900)
    expect system_lines(long).all(lines => lines <= 2.0)
    made_up.resize(width, 900)
    expect system_lines(made_up).all(lines => lines == 1.0)
  }
}
