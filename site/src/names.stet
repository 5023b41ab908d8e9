// Decides when two names in a file are the same name.
import unicode
import ./apostrophes

const ordinary = ascii_set_where(c => c is '!'..='~' and c != '\'')

// Two names are the same if their keys are. A key ignores case, invisible and control characters,
// the spaces around a name, how wide a space inside it is, and a ' that's only for a spreadsheet.
pub fn key(name: Str) -> Text {
  // Most names have nothing to drop, and a file can hold a million of them.
  if name.bytes.all(c => ordinary.has(c) or c == ' ') and not name.contains("  ") {
    return unicode.name_key(name)
  }

  var visible = ""
  for character in name.chars {
    if not is_invisible(character) { visible.push_char(character) }
  }

  unicode.name_key(apostrophes.for_matching(unicode.words(visible).join(" ")))
}

pub fn is_blank(name: Str) -> Bool {
  for character in name.chars {
    if not character.is_space() and not is_invisible(character) { return false }
  }

  true
}

fn is_invisible(character: Char) -> Bool {
  unicode.is_default_ignorable(character)
    or (unicode.category(character) == :control and not character.is_space())
}
