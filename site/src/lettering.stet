// Fits a building's name into the picture. SVG doesn't wrap text, and the font depends on the
// device, so this goes by widths that are on the generous side.
import unicode

const longest_name = 30
const font_size = 15.0
pub const line_height = 16.0

// A longer name is cut, and ends in "…".
pub fn shortened(name: Str) -> Text {
  letters = unicode.graphemes(name).list()
  if letters.size <= longest_name { return name }
  "{letters[..longest_name - 1].join("").trim()}…"
}

pub fn width_of(text: Str) -> F64 {
  var ems = 0.0
  for letter in unicode.graphemes(text) { ems += ems_of(letter) }
  ems * font_size
}

fn ems_of(letter: Str) -> F64 {
  if letter == "’" { return 0.28 }

  // Ideographs and emoji take three bytes or more, and most alphabets two.
  if letter.size > 1 {
    return if letter.size > 2 { 1.3 } else { 1.15 }
  }

  match letter[0] {
    ' ' | '.' | ',' | '\'' => 0.28
    'f' | 'i' | 'j' | 'l' | 'r' | 't' | '-' => 0.38
    'm' | 'w' | 'M' | 'W' | '@' | '%' => 1.0
    'a' | 'c' | 'e' | 's' | 'v' | 'x' | 'y' | 'z' => 0.5
    'a'..='z' | '0'..='9' => 0.57
    else => 0.78
  }
}

pub fn widest_word(name: Str) -> F64 {
  var widest = 0.0
  for word in name.words() { widest = max(widest, width_of(word)) }
  widest
}

// Breaks a name into lines that fit the room. It only breaks a word that wouldn't fit by itself.
pub fn wrapped(name: Str, room: F64) -> List<Text> {
  var lines = List<Text>()
  for word in name.words() {
    if lines.last() is some(line) and width_of("{line} {word}") <= room {
      lines[lines.size - 1].add(" {word}")
    } else {
      lines.append(broken(word, room))
    }
  }

  lines
}

fn broken(word: Str, room: F64) -> List<Text> {
  if width_of(word) <= room { return [word] }
  var pieces = List<Text>()
  for letter in unicode.graphemes(word) {
    if pieces.last() is some(piece) and width_of("{piece}{letter}") <= room {
      pieces[pieces.size - 1].add(letter)
    } else {
      pieces.push(letter)
    }
  }

  pieces
}

expect wrapped("Heron Inn", 80.0) == ["Heron Inn"]
expect wrapped("The Old Corn Exchange Rooms", 80.0) == ["The Old", "Corn", "Exchange", "Rooms"]
expect wrapped("Llanfairpwll Inn", 70.0) == ["Llanfairp", "wll Inn"]
expect shortened("e\u{301}".repeat(30)) == "e\u{301}".repeat(30)
expect shortened("a".repeat(31)) == "{"a".repeat(29)}…"
