// The letters on the diners' badges.
import unicode
import ./bill { Name }

// A monogram for each of the names at a table. It's the name's initials, unless those are shared.
pub fn monograms_of(names: [Name]) -> List<Text> {
  claim result.size == names.size

  // No two diners' badges read the same.
  claim every seat, monogram in result {
    every earlier in 0..seat { result[earlier] != monogram }
  }

  by_initials = names.group_by(name => initials_of(name))
  var monograms = List<Text>()
  for name in names {
    initials = initials_of(name)
    alike = by_initials.get(initials) else panic("every name is in a group")
    choices: List<Text> = if alike.size == 1 {
      [initials]
    } else {
      // "Sm" would pass for the badge of the table's one SM.
      variants_of(name, alike, names.size)
        .filter(variant => by_initials.get(unicode.upper(variant))?.size != 1)
    }

    free = choices.first_where(choice => not monograms.has(choice))
    monograms.push(free else panic("each other diner rules out at most one number"))
  }

  monograms
}

// A name's first letter and then something to tell it from the names that are alike, with the best
// first: the number in "Guest 12", a letter that only it has, any of its letters, or any number.
fn variants_of(name: Str, alike: [Name], max_number: Size) -> List<Text> {
  (_, digits) = unicode.split_suffix_where(name, char => char.is_digit())
  letters = later_letters_of(name)
  all_letters = alike.map(other => later_letters_of(other))

  var endings: List<Text> = if 1 <= digits.size <= 2 { [digits] } else { [] }
  endings += letters.filter(letter => all_letters.count(theirs => theirs.has(letter)) == 1)
  endings += letters
  for number in 1..=max_number { endings.push("{number}") }

  first = capital_of(name.trim())
  endings.map(ending => first + ending)
}

// The first letters of a name's first and last words.
fn initials_of(name: Str) -> Text {
  letters = name.words().list().map(word => capital_of(word))
  if letters is [first, .., last] { first + last } else { letters.join("") }
}

fn capital_of(word: Str) -> Text { unicode.nfc(unicode.upper(unicode.first_graphemes(word, 1))) }

fn later_letters_of(name: Str) -> List<Text> {
  key = unicode.name_key(name)
  rest = key.trim_prefix(unicode.first_graphemes(key, 1))
  letters = unicode.graphemes(rest).list().filter(part => part.char_list().any(unicode.is_letter))
  letters.map(letter => unicode.nfc(letter))
}
