test monograms_of {
  []                               => []
  ["ana", "Ben Lee", "Mary Jane Watson", "李明", "🎉"] => ["A", "BL", "MW", "李", "🎉"]
  ["Mary", "Mark", "Maria", "Ben"] => ["My", "Mk", "Mi", "B"]
  ["Sam", "Samantha"]              => ["Sa", "Sn"]
  ["Sam Stone", "Sam Smith"]       => ["So", "Si"]
  ["Sam", "Sara", "Sue Moss"]      => ["Sa", "Sr", "SM"]
  ["Guest 1", "Guest 2", "Guest 10", "Guest 11"] => ["G1", "G2", "G10", "G11"]
  ["Émile", "E\u{301}va"]          => ["Ém", "Év"]
  ["李明", "李华"]                 => ["李明", "李华"]
  ["S", "S.", "S!"]                => ["S1", "S2", "S3"]
}

table Piece | text: Str {
  s         | "s"
  a         | "a"
  capital   | "A"
  word      | " A"
  one       | "1"
  number    | " 1"
  dot       | "."
}

type Pieces = List<Piece> where it.size <= 3
type Table = List<Pieces> where it.size <= 30

test "names that are much alike get short monograms, which differ in more than case" (
  drawn: Table,
) {
  names = drawn.filter_map(pieces => Name.of("S{pieces.map(piece => Text(piece.text)).join("")}"))
  monograms = monograms_of(names)
  expect monograms.all(monogram => monogram.starts_with("S") and monogram.size <= 3)
  expect Set.of(monograms.map(monogram => monogram.upper_ascii())).size == drawn.size
}

test "thirty names that no letter tells apart are numbered" {
  names: List<Name> = List.filled(30, Name("S"))
  expect monograms_of(names) == List.filled_by(30, seat => "S{seat + 1}")
}

test "any names at all get monograms" (typed: List<Text>, start: Char) {
  // A common first letter makes the names' initials clash.
  names = typed.flat_map(text => [text, "{start}{text}"]).filter_map(text => Name.of(text))
  expect monograms_of(names).all(monogram => not monogram.is_empty())
}
