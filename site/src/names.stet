// Decides when two names in a file are the same name.
import csv
import unicode

const marks_and_spaces = ascii_set("' ")
const zero_width_space: Char = '\u{200b}'
const ordinary = ascii_set_where(c => c is '!'..='~' and c != '\'')

// Two names are the same if their keys are. A key ignores case, invisible and control characters,
// the spaces around a name, and how wide a space inside it is.
pub fn key(name: Str) -> Text {
  // Most names have nothing to drop, and a file can hold a million of them.
  if name.bytes.all(c => ordinary.has(c) or c == ' ') and not name.contains("  ") {
    return unicode.name_key(name)
  }

  var visible = ""
  for character in name.chars {
    if not is_invisible(character) { visible.push_char(character) }
  }

  unicode.name_key(without_marks(unicode.words(visible).join(" ")))
}

pub fn is_blank(name: Str) -> Bool {
  for character in name.chars {
    if not character.is_space() and not is_invisible(character) { return false }
  }

  true
}

fn is_invisible(character: Char) -> Bool {
  unicode.is_default_ignorable(character)
    or (unicode.category(character) == :control and not character.is_space())
}

// A spreadsheet needs a ' before what looks like a number or a formula. Whether csv takes that off
// depends on the spacing: it's left on "'7" and " '007", but not on "'7 " or "'007". So a key drops
// it wherever csv would with some spacing.
fn without_marks(name: Str) -> Text {
  if not name.has('\'') { return name }
  bare = name[name.bytes.skip(0, marks_and_spaces)..]
  is_marked = not csv.unescape_formula("'{without_formula_marks(bare)} ").starts_with("'")
  without_formula_marks(if is_marked { bare } else { name })
}

// A formula can also start inside a name, as in "a;=1". csv takes just one ' off each, and none if
// the rest looks like a number, as "+%" does until it has an invisible character. So this puts one
// after each sign, and drops the whole of every run of ' that csv then shortens.
fn without_formula_marks(name: Str) -> Text {
  probe = name.replace("+", "+{zero_width_space}").replace("-", "-{zero_width_space}")
  (before, after) = (runs_of_marks(probe), runs_of_marks(csv.unescape_formula(probe)))
  var kept = "", at = 0
  for character in probe.chars {
    if character != zero_width_space and (character != '\'' or after[at] == before[at]) {
      kept.push_char(character)
    }

    if character != '\'' { at += 1 }
  }

  kept
}

// How many ' come before each other character, and then how many end the text.
fn runs_of_marks(text: Str) -> List<Int> {
  var runs: List<Int> = [0]
  for character in text.chars {
    if character == '\'' { runs[runs.size - 1] += 1 } else { runs.push(0) }
  }

  runs
}
