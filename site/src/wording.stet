// Puts dates and clues into words.
import ./ranges { Range }

pub fn span(range: Range) -> Text {
  if range.earliest == range.latest { "{range.latest}" } else { "{range.earliest}–{range.latest}" }
}

pub fn shortened(text: Str, most_chars: Int) -> Text {
  if text.char_count() <= most_chars { return text }
  var start = ""
  for char in text.chars {
    if start.char_count() < most_chars - 1 { start.push_char(char) }
  }

  "{start.trim()}…"
}

// SVG doesn't wrap text, so this breaks a name into at most two lines.
pub fn wrapped(name: Str, most_chars: Int) -> List<Text> {
  var lines = List<Text>()
  for word in name.words() {
    if lines.last() is some(line)
        and (lines.size == 2 or line.char_count() + word.char_count() < most_chars) {
      lines[lines.size - 1].add(" {word}")
    } else {
      lines.push(word)
    }
  }

  lines.map(line => shortened(line, most_chars))
}

expect wrapped("Heron Inn", 9) == ["Heron Inn"]
expect wrapped("The Old Corn Exchange Rooms", 10) == ["The Old", "Corn Exch…"]
