// Plain text has no layout, so right-to-left words can turn their neighbors around. These functions
// fix the order with Unicode's isolates, which are invisible.
import unicode

const begin_left_to_right = '\u{2066}'
const begin_own_direction = '\u{2068}'
const end_isolate = '\u{2069}'

pub fn has_right_to_left(text: Str) -> Bool { text.char_list().any(is_right_to_left) }

table is_right_to_left(char: Char) -> Bool {
  // Unicode keeps these blocks for Hebrew, Arabic and the other such scripts.
  '\u{590}'..='\u{8ff}' or '\u{fb1d}'..='\u{fdff}' or '\u{fe70}'..='\u{fefc}' => true
  '\u{10800}'..='\u{10fff}' or '\u{1e800}'..='\u{1efff}' => true
  // These are the marks that set that direction.
  '\u{200f}' or '\u{202b}' or '\u{202e}' or '\u{2067}' => true
  else => false
}

// The line is drawn from left to right, whichever way the field that it's in runs.
pub fn left_to_right(line: Str) -> Text { "{begin_left_to_right}{line}{end_isolate}" }

// The name is drawn in its own direction, and moves nothing beside it. Its own isolates and line
// ends are taken out, since they could end this isolate early or keep it open.
pub fn isolated(name: Str) -> Text {
  bare = unicode.split_where(name, char => char is '\u{2066}'..='\u{2069}').join("")
  lines = unicode.split_where(bare, char => {
    unicode.category(char) is :control | :line_separator | :paragraph_separator
  })

  "{begin_own_direction}{lines.join(" ")}{end_isolate}"
}
