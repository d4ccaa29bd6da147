// Keeps a name that's written from right to left from reordering the sentence that it's in. This
// uses Unicode's invisible marks rather than <bdi>, since a message or a tooltip is plain text.

const open = '\u{2068}'
const close = '\u{2069}'

// A name that can reorder nothing is left as it is.
pub fn isolated(name: Str) -> Text {
  if not name.chars.any(can_reorder) { return name }

  // A pasted name can have such marks of its own, or a paragraph break, which would end ours early.
  var text = "{open}", depth = 1
  for letter in name.chars {
    if letter == close and depth == 1 { continue }
    if letter == close { depth -= 1 } else if letter is '\u{2066}'..='\u{2068}' { depth += 1 }
    text.push_char(if ends_paragraph(letter) { ' ' } else { letter })
  }

  text + "{close}".repeat(depth)
}

// These are the blocks that Unicode keeps for right-to-left scripts, and its marks of direction.
fn can_reorder(letter: Char) -> Bool {
  letter is '\u{590}'..='\u{8ff}' | '\u{fb1d}'..='\u{fdff}' | '\u{fe70}'..='\u{fefe}'
    or letter is '\u{10800}'..='\u{10fff}' | '\u{1e800}'..='\u{1efff}'
    or letter is '\u{200f}' | '\u{202a}'..='\u{202e}' | '\u{2066}'..='\u{2069}'
}

fn ends_paragraph(letter: Char) -> Bool {
  letter is '\n' | '\r' | '\u{1c}'..='\u{1e}' | '\u{85}' | '\u{2029}'
}

expect isolated("Café 東京 🏠") == "Café 東京 🏠"
expect isolated("בית 12") == "\u{2068}בית 12\u{2069}"
expect isolated("\u{2069}a\u{2067}b\u{2029}c") == "\u{2068}a\u{2067}b c\u{2069}\u{2069}"
