// What Undo takes back, and that nothing else does. test/undo.mjs uses up its 1,000 steps.
import test_tabs { BrowserTab, css, open_tab }
import ./samples { Sample }
import ./testing/files { failing_counts, mac_counts }
import ./testing/page {
  add_to_mac, choose_file, choose_fleet, figures, mac_summary, open_counts, outcome,
}

with test_tabs

// A has passed. Then one file has B's failure, and a second has C's pass.
fn open_with_two_files() -> BrowserTab {
  tab = open_counts(mac_counts(["A,5,0,"]))
  expect add_to_mac(tab, ["B,5,1,1"]) == "" and add_to_mac(tab, ["C,5,0,1"]) == ""
  tab
}

test "a double click on Undo takes back one file of results" {
  tab = open_with_two_files()
  tab.double_click("Undo")
  expect outcome(tab) == "1 tester failed."
  expect mac_summary(tab) == "40 devices, 2 testers, 1 failed. Failure rate: ≤ 98%"

  tab.click("Undo")
  expect figures(tab)[1] == "1" and not tab.is_visible("Undo")
}

type Gesture = click | double_click | enter | space

fn use_button(tab: BrowserTab, label: Str, gesture: Gesture) {
  match gesture {
    :click => tab.click(label)
    :double_click => tab.double_click(label)
    :enter | :space => tab.press_in(label, gesture.name)
  }
}

fn fleet_shown(tab: BrowserTab) -> List<Text> {
  tab.texts(css("h1, .figures .amount, .last-outcome p"))
}

test "however a button is used, it makes or takes back one change, of any kind" {
  set_time_limit(120s)
  (gesture, is_made_up) = (each(Gesture.all), each(true, false))
  tab = if is_made_up { open_tab("/") } else { open_counts(failing_counts) }
  var earlier = List<List<Text>>()
  for step in 0..4 {
    earlier.push(fleet_shown(tab))
    if step == 1 {
      tab.click(
        css(
          "tbody tr:has([data-standing=failing]) .link",
          text: if is_made_up { "Windows 10" } else { "Mac" },
        )
      )
      use_button(tab, "Mark as fixed", gesture)
      tab.click("Close")
    } else if is_made_up {
      use_button(tab, "Run this wave", gesture)
    } else {
      expect add_to_mac(tab, ["P{step},1,0,2"]) == ""
    }
  }

  for expected in reverse earlier {
    use_button(tab, "Undo", gesture)
    expect fleet_shown(tab) == expected
  }

  expect not tab.is_visible("Undo")
}

// Everything on the page but running a wave, undoing one and changing to another fleet.
type Errand = same_fleet | leave_menu | bad_file | confidence | limits | arrange | narrow | inspect

fn run_errand(tab: BrowserTab, errand: Errand, title: Str) {
  match errand {
    :same_fleet => choose_fleet(tab, title)
    :leave_menu => {
      tab.click(css("#source"))
      tab.press("escape")
    }
    :bad_file => {
      tab.click("Open a file")
      choose_file(tab, "empty.csv", "")
      tab.click("Download this fleet's counts")
      tab.click("Close")
    }
    :confidence => tab.type("Confidence", "strict")
    :limits => {
      tab.click("Download list")
      tab.type("Size limit", "")
      tab.type("Testers per combination", "3")
    }
    :arrange => tab.type("Arrange by", "task")
    :narrow => {
      tab.click(css(".spot:first-child"))
      tab.click(css(".chart-row .name", text: "Edge"))
      tab.type(css("input[type=search]"), "slot")
      tab.click("Show everyone")
    }
    :inspect => {
      tab.click(css(".band:first-child .tile:first-child"))
      tab.click("Close")
    }
  }
}

test "only Undo or another fleet takes back a wave" {
  set_time_limit(120s)
  sample = each(Sample.city, Sample.hospital)
  tab = open_tab("/")
  choose_fleet(tab, sample.title)
  progress = css(".figures .amount, .last-outcome p")
  before = tab.texts(progress)
  tab.click("Run this wave")
  after = tab.texts(progress)
  expect after != before

  for errand in Errand.all {
    run_errand(tab, errand, sample.title)
    expect tab.texts(progress) == after
  }

  tab.click("Undo")
  expect tab.texts(progress) == before
}
