import test_tabs { BrowserTab, css, open_tab }
import ./testing/page { choose_file, choose_fleet, figures }

with test_tabs

test "choosing the fleet that's already open keeps its waves" {
  tab = open_tab("/")
  tab.click("Run this wave")
  choose_fleet(tab, "Harbor City staff")
  expect figures(tab)[1] == "425"
  tab.click("Undo")
  expect figures(tab)[1] == "325"
}

// Everything on the page but running a wave, undoing one and changing to another fleet.
type Errand = same_fleet | leave_menu | bad_file | confidence | limits | arrange | narrow | inspect

fn run_errand(tab: BrowserTab, errand: Errand, title: Str) {
  match errand {
    :same_fleet => choose_fleet(tab, title)
    :leave_menu => {
      tab.click(css("#source"))
      tab.press("escape")
    }
    :bad_file => {
      tab.click("Open a file")
      choose_file(tab, "empty.csv", "")
      tab.click("Download this fleet's counts")
      tab.click("Close")
    }
    :confidence => tab.type("Confidence", "strict")
    :limits => {
      tab.click("Download list")
      tab.type("Size limit", "")
      tab.type("Testers per combination", "3")
    }
    :arrange => tab.type("Arrange by", "task")
    :narrow => {
      tab.click(css(".spot:first-child"))
      tab.click(css(".chart-row .name", text: "Edge"))
      tab.type(css("input[type=search]"), "slot")
      tab.click("Show everyone")
    }
    :inspect => {
      tab.click(css(".band:first-child .tile:first-child"))
      tab.click("Close")
    }
  }
}

test "only Undo or another fleet takes back a wave" {
  set_time_limit(120s)
  sample = each(Sample.city, Sample.hospital)
  tab = open_tab("/")
  choose_fleet(tab, sample.title)
  progress = css(".figures .amount, .last-outcome p")
  before = tab.texts(progress)
  tab.click("Run this wave")
  after = tab.texts(progress)
  expect after != before

  for errand in Errand.all {
    run_errand(tab, errand, sample.title)
    expect tab.texts(progress) == after
  }

  tab.click("Undo")
  expect tab.texts(progress) == before
}
