// Names as they're written into a line of text.
import unicode

// Use this for any name that's drawn in a line with other text. A browser would take the figures
// and names that follow a right-to-left name for part of it, and turn them round. So such a name is
// put between the invisible characters that open and close an isolate (Unicode's UAX #9).
pub fn set_apart(name: Str) -> Text {
  if not name.chars.any(affects_direction) { return name }

  // A pasted name may open or close isolates of its own, or end the paragraph, which closes them
  // all.
  chars = name.chars.list()
  opened = chars.count(c => c is '\u{2066}'..='\u{2068}')
  closed = chars.count(c => c == '\u{2069}')
  one_line = unicode.split_where(name, ends_paragraph).join(" ")
  "{"\u{2066}".repeat(closed + 1)}{one_line}{"\u{2069}".repeat(opened + 1)}"
}

table affects_direction(c: Char) -> Bool {
  // Unicode keeps these blocks for scripts that run from right to left.
  '\u{590}'..='\u{8ff}' or '\u{fb1d}'..='\u{fdff}' or '\u{fe70}'..='\u{feff}' => true
  '\u{10800}'..='\u{10fff}' or '\u{1e800}'..='\u{1efff}' => true
  // These don't show, and only set a direction.
  '\u{200f}' or '\u{202a}'..='\u{202e}' or '\u{2066}'..='\u{2069}' => true
  else => false
}

fn ends_paragraph(c: Char) -> Bool {
  c is '\n' | '\r' | '\u{1c}'..='\u{1e}' | '\u{85}' | '\u{2029}'
}

// Writes names as in "A, B and C".
pub fn in_a_list(names: [Text]) -> Text {
  shown = names.map(name => set_apart(name))
  if shown.size < 2 { return shown.join("") }
  "{shown[..shown.size - 1].join(", ")} and {shown[shown.size - 1]}"
}

expect in_a_list(["A"]) == "A" and in_a_list(["A", "B"]) == "A and B"
expect set_apart("Tâx – 税") == "Tâx – 税" and set_apart("מס") == "\u{2066}מס\u{2069}"
