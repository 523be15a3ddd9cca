// The letters on the diners' badges.
import unicode
import ./bill { Name }

// A monogram for each of the names at a table.
pub fn monograms_of(names: [Name]) -> List<Text> {
  claim result.size == names.size

  // No two diners' badges read the same.
  claim every seat, monogram in result {
    every earlier in 0..seat { result[earlier] != monogram }
  }

  names.map(name => initials_of(name))
}

// The first letters of a name's first and last words.
fn initials_of(name: Str) -> Text {
  letters = name.words().list().map(word => unicode.upper(unicode.first_graphemes(word, 1)))
  if letters is [first, .., last] { first + last } else { letters.join("") }
}
