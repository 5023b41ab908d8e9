// Decides when two names in a file are the same name.
import csv
import unicode

const marks_and_spaces = ascii_set("' ")
const ordinary = ascii_set_where(c => c is '!'..='~' and c != '\'')

// Two names are the same if their keys are. A key ignores case, invisible characters, the spaces
// around a name, and how wide a space inside it is.
pub fn key(name: Str) -> Text {
  // Most names have nothing to drop, and a file can hold a million of them.
  if name.bytes.all(c => ordinary.has(c) or c == ' ') and not name.contains("  ") {
    return unicode.name_key(name)
  }

  var visible = ""
  for character in name.chars {
    if not unicode.is_default_ignorable(character) { visible.push_char(character) }
  }

  unicode.name_key(without_marks(unicode.words(visible).join(" ")))
}

pub fn is_blank(name: Str) -> Bool {
  for character in name.chars {
    if not character.is_space() and not unicode.is_default_ignorable(character) { return false }
  }

  true
}

// A spreadsheet needs a ' before what looks like a number or a formula. Whether csv takes that off
// depends on the spacing: it's left on "'7" and " '007", but not on "'7 " or "'007". So a key drops
// it wherever csv would with some spacing.
fn without_marks(name: Str) -> Text {
  bare = name[name.bytes.skip(0, marks_and_spaces)..]
  is_marked = not csv.unescape_formula("'{bare} ").starts_with("'")
  csv.unescape_formula(if is_marked { bare } else { name })
}
