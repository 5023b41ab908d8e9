import test_tabs
import ./testing/files { failing_counts }
import ./testing/page { add_to_mac, choose_file, download, fix_mac, is_unsaved, open_counts }

with test_tabs

test "the page says whenever a file's fleet isn't what was last opened or downloaded" {
  tab = open_counts(failing_counts)
  expect not is_unsaved(tab)
  expect fix_mac(tab, "2") == "" and is_unsaved(tab)
  tab.click("Undo")
  expect not is_unsaved(tab)

  expect fix_mac(tab, "2") == ""
  tab.click("Download list")
  expect is_unsaved(tab)
  expect download(tab, "Download the counts").has("Mac,Safari,USB,Desk,40,,,,,2")
  expect not is_unsaved(tab)

  // The download has a fix that the fleet no longer has, and then has another in its place.
  tab.click("Undo")
  expect is_unsaved(tab)
  expect fix_mac(tab, "3") == "" and is_unsaved(tab)

  tab.click("Open a file")
  tab.click("Download this fleet's counts")
  tab.click("Close")
  expect not is_unsaved(tab)
  expect add_to_mac(tab, ["B,1,0,3"]) == "" and is_unsaved(tab)
  tab.click("Open a file")
  choose_file(tab, "another.csv", failing_counts)
  expect not is_unsaved(tab) and not tab.is_visible("Undo")
}
