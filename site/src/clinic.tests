// A fleet that's small enough for the page tests to work out every figure by hand.
//
//   combination                 devices  testers  failed  sign-ins  could fail, at 95%
//   Win · Edge · Slot · Desk        100       25       0       250    9
//   Win · Edge · USB · Desk          40        1       0       902   38
//   Mac · Safari · USB · Desk        20        4       1         8   14
//   Mac · Edge · USB · Counter       30        0
//   Win · Safari · Slot · Desk        8        0
//   Pad · Safari · Sled · Counter     2        0
import test_tabs { BrowserTab, css, open_tab }

const rows = """
  system,browser,reader,task,devices,tester,sign_ins,failures
  Pad,Safari,Sled,Counter,2,,,
  Win,Edge,USB,Desk,40,,,
  Win,Edge,Slot,Desk,100,,,
  Win,Safari,Slot,Desk,8,,,
  Mac,Safari,USB,Desk,20,,,
  Mac,Edge,USB,Counter,30,,,
  Win,Edge,USB,Desk,,kiosk,900,0
  Win,Edge,USB,Desk,,kiosk,1,0
  Win,Edge,USB,Desk,,KIOSK,1,0
  Mac,Safari,USB,Desk,,mac-1,3,2
  Mac,Safari,USB,Desk,,mac-1,2,1
  Mac,Safari,USB,Desk,,mac-2,1,0
  Mac,Safari,USB,Desk,,mac-3,1,0
  Mac,Safari,USB,Desk,,mac-4,1,0
  """

pub fn choose_file(tab: BrowserTab, name: Str, contents: [u8]) {
  tab.add_file(name, "text/csv", contents)
  tab.type(css("input[type=file]"), name)
}

pub fn open_counts(text: Str) -> BrowserTab {
  tab = open_tab("/")
  tab.click("Open a file")
  choose_file(tab, "clinic.csv", text)
  tab
}

// `more` is the rest of the header. Returns why the file was refused, if it was.
pub fn add_results(tab: BrowserTab, reports: [Text], more: Str = ",build") -> Text {
  tab.click("Add results")
  header = "system,browser,reader,task,tester,sign_ins,failures{more}"
  choose_file(tab, "week.csv", "{header}\n{reports.join("\n")}")
  complaint = tab.texts(css("dialog .alert")).first() else return ""
  tab.click("Close")
  complaint.replace("week.csv wasn't added. ", "")
}

pub fn open_clinic() -> BrowserTab {
  var text = "{rows}\n"
  for number in 1..=25 { text.add("Win,Edge,Slot,Desk,,laptop-{number},10,0\n") }
  open_counts(text)
}

// Systems as a real inventory names them. The last has 40 characters.
pub const real_systems: List<Text> = [
  "Windows 11 Enterprise 23H2",
  "Windows 11 Enterprise 24H2",
  "Windows 10 Enterprise LTSC 2021",
  "macOS 15 Sequoia",
  "macOS 14 Sonoma",
  "iPadOS 18",
  "ChromeOS 131",
  "Ubuntu 24.04 LTS",
  "Windows 11 Enterprise multi-session 24H2",
]

// A fleet with one combination for each system, from the largest to the smallest.
pub fn counts_of(systems: [Text]) -> Text {
  var text = "system,browser,reader,task,devices,tester,sign_ins,failures\n"
  for at, system in systems {
    devices = 100 * (systems.size - at)
    text.add(
      "{system},Microsoft Edge 131,Broadcom built-in contact,Remote access VPN,{devices},,,\n"
    )
  }

  text
}
