// Says when a ' is part of a name. A download puts one before whatever a spreadsheet might change
// or run, so it isn't part of the name in these two places, however many there are:
//
// - At the start of a name that has a digit, is "true" or "false", or starts a formula. So '7, ''7
//   and 7 are one name, and so are 'LT-7 and LT-7, or '=x and =x. Spaces after the ' go with it,
//   except before a signed number that has no digits, so ' +% isn't +%.
// - Just before a formula that follows a comma or a semicolon. So A;''=1 and A;=1 are one name.
//
// A formula starts with =, +, -, @ or sep=. Any other ' is part of its name, so 't Zand isn't
// t Zand, O'Brien isn't OBrien, and A;'1 isn't A;1.
//
// It's csv that adds them to a download, so the code here asks csv where they go. That way, a
// download always opens with the names that it was written with.
import csv

const apostrophes_and_spaces = ascii_set("' ")
const zero_width_space: Char = '\u{200b}'

// A cell as it was before a download added to it, which is the spelling that's shown. This can
// leave a ' that isn't part of the name, so names are compared by `for_matching`.
pub fn unescaped(cell: Str) -> Text {
  // csv takes a ' off beside a tab where it wouldn't beside a space, which would split a name.
  csv.unescape_formula(cell.replace("\t", " "))
}

// A name without each ' that isn't part of it.
pub fn for_matching(name: Str) -> Text {
  if not name.has('\'') { return name }
  rest = name[name.bytes.skip(0, apostrophes_and_spaces)..]
  without_those_before_formulas(if is_escaped_at_start(rest) { rest } else { name })
}

// Whether csv would take a ' off the start of this name, with some spacing. It leaves one on "'7",
// but not on "'7 ", and spacing mustn't split a name.
fn is_escaped_at_start(name: Str) -> Bool {
  not csv.unescape_formula("'{without_those_before_formulas(name)} ").starts_with("'")
}

// Drops the whole of each run of ' that csv would shorten, since csv itself takes off just one.
fn without_those_before_formulas(name: Str) -> Text {
  // csv takes "+%" for a number, and not a formula, until it has an invisible character in it.
  probe = name.replace("+", "+{zero_width_space}").replace("-", "-{zero_width_space}")
  (before, after) = (run_lengths(probe), run_lengths(csv.unescape_formula(probe)))
  var kept = "", run = 0
  for character in probe.chars {
    if character != zero_width_space and (character != '\'' or after[run] == before[run]) {
      kept.push_char(character)
    }

    if character != '\'' { run += 1 }
  }

  kept
}

// How many ' come before each other character, and then how many end the text.
fn run_lengths(text: Str) -> List<Int> {
  var runs: List<Int> = [0]
  for character in text.chars {
    if character == '\'' { runs[runs.size - 1] += 1 } else { runs.push(0) }
  }

  runs
}
