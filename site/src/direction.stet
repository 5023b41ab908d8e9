// Keeps a name from turning the words that are drawn beside it. test/direction.mjs checks this.

// A name to show in a line with other words, which it then can't move or reverse. This is text and
// not a <bdi>, so that it also works in a tooltip or a message. It's never for a download.
pub fn isolated(name: Str) -> Text {
  if not name.chars.any(can_turn_text) { return name }
  var inside = ""
  for character in name.chars {
    // The name's own isolates and ends of paragraphs would get it out of this one.
    match character {
      '\u{2066}'..='\u{2069}' | '\u{1c}'..='\u{1e}' => {}
      '\n' | '\r' | '\u{85}' | '\u{2029}' => inside.add(" ")
      else => inside.push_char(character)
    }
  }

  "\u{2068}{inside}\u{2069}"
}

// The blocks that Unicode keeps for right-to-left scripts, and its controls of direction.
fn can_turn_text(character: Char) -> Bool {
  character is '\u{590}'..='\u{8ff}' | '\u{fb1d}'..='\u{fdff}' | '\u{fe70}'..='\u{fefc}'
    | '\u{10800}'..='\u{10fff}' | '\u{1e800}'..='\u{1efff}' | '\u{200f}' | '\u{202a}'..='\u{202e}'
    | '\u{2066}'..='\u{2069}'
}
