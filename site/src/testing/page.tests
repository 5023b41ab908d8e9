// The steps that page tests take, and the parts of the page that they read back.
import test_tabs { BrowserTab, css, open_tab }
import ./files { on_mac, results_csv }

// Gives a file to the dialog that's open.
pub fn choose_file(tab: BrowserTab, name: Str, contents: [u8]) {
  tab.add_file(name, "text/csv", contents)
  tab.type(css("input[type=file]"), name)
}

// Opens the page, and then these counts as counts.csv.
pub fn open_counts(text: Str) -> BrowserTab {
  tab = open_tab("/")
  tab.click("Open a file")
  choose_file(tab, "counts.csv", text)
  tab
}

pub fn choose_fleet(tab: BrowserTab, title: Str) {
  tab.click(css("#source"))
  tab.click(css("[role=menuitemradio]", text: title))
}

// Adds week.csv, and returns why it was refused, if it was. `more` is the rest of its header.
pub fn add_results(tab: BrowserTab, rows: [Text], more: Str = ",build") -> Text {
  tab.click("Add results")
  choose_file(tab, "week.csv", results_csv(rows, more: more))
  refusal = complaint(tab)
  if not refusal.is_empty() { tab.click("Close") }
  refusal.replace("week.csv wasn't added. ", "")
}

// Each row is a tester, its sign-ins, its failures and its build.
pub fn add_to_mac(tab: BrowserTab, rows: [Text]) -> Text {
  add_results(tab, rows.map(row => "{on_mac},{row}"))
}

// Opens the sheet of the group whose label starts like this.
pub fn inspect(tab: BrowserTab, label: Str) { tab.click(css(tile(label))) }

// Returns why the fix was refused, if it was.
pub fn fix_mac(tab: BrowserTab, build: Str) -> Text {
  inspect(tab, "Mac")
  tab.type("Fixed in build", build)
  tab.click("Mark as fixed")
  refusal = complaint(tab)
  tab.click("Close")
  refusal
}

// Presses a button, and returns the lines of the file that it downloads.
pub fn download(tab: BrowserTab, button: Str) -> List<Text> {
  before = tab.downloads().size
  tab.click(button)
  tab.downloads()[before].body.utf8_lossy().lines().map(line => Text(line))
}

// Downloads the counts, and opens them as again.csv.
pub fn download_and_reopen(tab: BrowserTab) {
  before = tab.downloads().size
  tab.click("Open a file")
  tab.click("Download this fleet's counts")
  choose_file(tab, "again.csv", tab.downloads()[before].body)
  expect tab.texts(css("dialog .alert, #source")) == ["again.csv"]
}

// What the open dialog says is wrong, if anything.
pub fn complaint(tab: BrowserTab) -> Text { tab.texts(css("dialog .alert")).join("") }

// The headline's first sentence.
pub fn outcome(tab: BrowserTab) -> Text { tab.texts(css("h1 > span")).join("") }

// The headline's sign-ins, testers, combinations tried and unknown devices.
pub fn figures(tab: BrowserTab) -> List<Text> { tab.texts(css(".figures .amount")) }

// The selector for the tile of the group whose label starts like this.
pub fn tile(label: Str) -> Text { ".tile[aria-label^='{label}']" }

pub fn rate(tab: BrowserTab, label: Str) -> Text { tab.texts(css("{tile(label)} strong")).join("") }

// The Mac group's counts and rate, as its tile's tooltip gives them.
pub fn mac_summary(tab: BrowserTab) -> Text {
  summary = tab.attribute(css(tile("Mac")), "data-tip") else ""
  summary.replace("Mac · Safari · USB · Desk: ", "")
}

// The devices that the Mac group's sheet says await a retest.
pub fn awaiting_in_mac(tab: BrowserTab) -> List<Text> {
  inspect(tab, "Mac")
  names = tab.texts(css(".retests .line > :first-child"))
  tab.click("Close")
  names
}

// The sentence that says what the wave would do.
pub fn promise(tab: BrowserTab) -> Text { tab.texts(css(".promise")).join("") }

// The wave's list, as each line's number, its combination and any fix.
pub fn wave_list(tab: BrowserTab) -> List<Text> {
  tab.texts(css(".asks :is(.pin, .combination, .fixed)"))
}

pub fn last_change(tab: BrowserTab) -> Text { tab.texts(css(".last-outcome p")).join("") }

pub fn is_unsaved(tab: BrowserTab) -> Bool {
  tab.is_visible("This fleet has changes that haven't been downloaded.")
}
