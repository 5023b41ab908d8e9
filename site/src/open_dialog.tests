import test_tabs { css, open_tab }
import ./testing/clinic { open_clinic }
import ./testing/files { counts_header }
import ./testing/page {
  choose_file, choose_fleet, complaint, download, download_and_reopen, figures, open_counts,
}

with test_tabs

test "a file replaces the sample, and each of its devices counts once" {
  tab = open_clinic()
  expect tab.count(css("dialog")) == 0
  expect tab.texts(css("#source")) == ["counts.csv"]
  expect figures(tab) == ["1,160", "30", "3", "40"]
  expect tab.texts(css("h1"))
    == ["1 tester failed. Nothing is known about 24% of the devices still to come."]
}

test "a bad file is explained, changes nothing, and can be followed by a good one" {
  tab = open_counts("{example}\nmacOS,Safari,USB reader,Desk sign-in,,MAC-018,1,2")
  expect complaint(tab)
    == "counts.csv wasn't opened. Line 5: there are more failures than sign-ins."
  expect tab.count(css(".tile")) == 41

  choose_file(tab, "photo.csv", [0xff, 0xd8, 0xff])
  expect tab.is_visible("photo.csv wasn't opened. It isn't UTF-8 text.")
  choose_file(tab, "huge.csv", "a".repeat(5_000_001))
  expect tab.is_visible("huge.csv wasn't opened. It's larger than 5 MB.")
  tab.drop_files(css(".drop-zone"), ["photo.csv", "counts.csv"])
  expect tab.is_visible("Choose just one file.")

  choose_file(tab, "example.csv", example)
  expect figures(tab) == ["26", "1", "1", "280"]
}

test "the counts that are downloaded open again as the same fleet" {
  tab = open_tab("/")
  choose_fleet(tab, "St. Brigid's Hospital")
  before = figures(tab)
  expect before[1..] == ["170", "10", "4,108"]

  download_and_reopen(tab)
  expect figures(tab) == before
}

// Its lines end in LF, and a download's end in CR LF.
fn nearly_too_large() -> Text {
  var text = "\u{feff}{example}\nmacOS,Edge,USB reader,Desk sign-in,9000,,,\n"
  for number in 0..4999 {
    text.add("macOS,Edge,USB reader,Desk sign-in,,{number.zero_pad(959)},1,0\n")
  }

  text
}

test "the counts of a file of nearly 5 MB open again once they're downloaded" {
  set_time_limit(120s)
  tab = open_counts(nearly_too_large())
  expect figures(tab) == ["5,025", "5,000", "2", "280"]

  download_and_reopen(tab)
  expect tab.downloads()[0].body == nearly_too_large().bytes
  expect figures(tab) == ["5,025", "5,000", "2", "280"]
}

test "counts of nearly 5 MB take no more results, so their download is never out of date" {
  set_time_limit(120s)
  tab = open_counts(nearly_too_large())
  tab.click("Add results")
  choose_file(tab, "week.csv", example.lines()[0] + "\n" + example.lines()[3])
  expect complaint(tab) == "week.csv wasn't added. That would take the downloaded counts over 5 MB."
  expect figures(tab) == ["5,025", "5,000", "2", "280"]
}

test "the counts of a smaller file are written afresh, with a tester's rows added up" {
  tab = open_clinic()
  tab.click("Open a file")
  expect download(tab, "Download this fleet's counts").has("Win,Edge,USB,Desk,,kiosk,902,0")
}

const ditto_marks = """
  {counts_header},notes
  Mac,Safari,USB,Desk,40,,,,
  Mac,Safari,USB,Desk,,LT-1,5,0,new reader
  Mac,Safari,USB,Desk,,LT-2,5,0,"
  Mac,Safari,USB,Desk,,LT-3,5,2,"
  """

test "a file with ditto marks is refused, and opens with its failure once they're written out" {
  tab = open_counts(ditto_marks)
  expect complaint(tab)
    == "counts.csv wasn't opened. Line 4: a cell runs over more than one line. Look for a stray quote."
  expect tab.count(css(".tile")) == 41

  choose_file(tab, "mended.csv", ditto_marks.replace(`"`, `"said ""same"", twice"`))
  expect tab.has_text(css("h1"), "1 tester failed.")
  expect figures(tab)[..2] == ["15", "3"]
  expect tab.texts(css(".tile strong")) == ["≤ 85%"]
}
