// The example in README.md runs as it's shown there.
import test_tabs { css }
import ./testing/page { download, figures, open_counts, promise }

with test_tabs

const readme: Str = embed "../../README.md"

// The rows of the README's first block of CSV are the counts, and those of its second the list.
fn csv_block(at: Int) -> Text {
  readme.split_text("```csv\n").list()[at + 1].cut_text("\n```").0
}

test "the README's counts give the headline, the ceilings and the wave that it says" {
  tab = open_counts(csv_block(0))
  headline = "The pilot is clean. Nothing is known about 32% of the devices still to come."
  expect tab.texts(css("h1")) == [headline] and readme.contains(headline)
  expect figures(tab) == ["500", "3", "1", "184"]
  expect tab.texts(css("tbody td:nth-child(10)")) == ["≤ 63%", "Unknown", "Unknown", "Unknown"]

  summary = "31 devices would give 3 combinations a first trial, and top up 1 more."
  expect promise(tab) == summary and readme.contains(summary)
  expect download(tab, "Download list").join("\n") == csv_block(1)

  tab.type("Size limit", "15")
  expect tab.texts(css(".asks .pin")) == ["+10", "+5"]
}
