import test_tabs { css }
import ./testing/files {
  counts_csv, counts_header, failing_counts, on_mac, on_win, results_csv, wave_header,
}
import ./testing/page {
  add_results, choose_file, complaint, download, figures, is_unsaved, last_change, open_counts,
  rate, wave_list,
}

with test_tabs

test "results add to the fleet each time that they're added, and are undone one file at a time" {
  tab = open_counts(failing_counts)
  rows = List.filled_by(10, at => "win,EDGE,Slot,Desk,P{at + 1},2,0") + ["{on_mac},a,3,0"]
  expect add_results(tab, rows, more: "") == ""
  expect last_change(tab)
    == "week.csv: 10 testers were added, none newly failed, and 0 rows were set aside."
  expect figures(tab)[..2] == ["38", "13"] and wave_list(tab).is_empty() and is_unsaved(tab)
  expect rate(tab, "Win") == "≤ 24%" and rate(tab, "Mac") == "≤ 85%"

  expect add_results(tab, rows, more: "") == "" and figures(tab)[..2] == ["61", "13"]
  tab.click("Undo")
  expect figures(tab)[..2] == ["38", "13"]
  tab.click("Undo")
  expect figures(tab)[..2] == ["15", "3"] and rate(tab, "Win") == "Unknown"
}

test "results with one bad row change nothing" {
  tab = open_counts(failing_counts)
  good = "{on_win},P1,2,0"
  expect add_results(tab, [good, "{on_win},A,1,0"], more: "")
    == "Line 3: this tester belongs to another combination."
  expect add_results(tab, [good, "Pad,Safari,USB,Desk,P2,1,0"], more: "")
    == "Line 3: the fleet has no Pad · Safari · USB · Desk."
  expect add_results(tab, ["{good},", "{on_mac},P2,1,0,2.1"])
    == "Line 3: build has to be a whole number from 1 to 10,000,000."
  expect add_results(tab, ["{good},", "{on_mac},,,,7"], more: ",devices")
    == "Line 3: results can't have a count of devices."
  expect rate(tab, "Win") == "Unknown" and figures(tab)[..2] == ["15", "3"]
  expect not tab.is_visible("Undo") and not is_unsaved(tab)
}

test "files that can't be read are explained, and a good one after them is in both downloads" {
  tab = open_counts(counts_csv(["{on_mac},40,,,", "{on_mac},,A,5,0"]))
  tab.click("Add results")
  choose_file(tab, "photo.csv", [0xff, 0xd8, 0xff])
  expect complaint(tab) == "photo.csv wasn't added. It isn't UTF-8 text."
  choose_file(tab, "huge.csv", "a".repeat(5_000_001))
  expect complaint(tab) == "huge.csv wasn't added. It's larger than 5 MB."
  tab.drop_files(css(".drop-zone"), ["photo.csv", "huge.csv"])
  expect complaint(tab) == "Choose just one file."
  expect tab.count(css(".last-outcome button")) == 0

  choose_file(tab, "week.csv", results_csv(["{on_mac},B,2,0"]))
  expect tab.count(css("dialog")) == 0
  expect figures(tab)[..2] == ["7", "2"] and rate(tab, "Mac") == "≤ 75%"

  expect download(tab, "Download list") == [wave_header, "{on_mac},40,2,8,,"]
  expect download(tab, "Download the counts")
    == [counts_header, "{on_mac},40,,,", "{on_mac},,A,5,0", "{on_mac},,B,2,0"]
  expect tab.downloads().map(file => file.name) == ["next-wave.csv", "usage-counts.csv"]
}
