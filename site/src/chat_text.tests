import ./bill { Name }
import ./examples { plain_dinner }
import ./repayments { work_out }

// None of these runs from right to left, though some are marks that set a direction.
table Piece  | text: Str {
  latin      | "Zoë"
  armenian   | "Աֆ֏"
  devanagari | "\u{0900}आ"
  han        | "李"
  ligature   | "\u{fb17}"
  emoji      | "❤\u{fe0f}🎂"
  figures    | " (12)"
  embedding  | "\u{202a}\u{200e}\u{202c}"
  isolate    | "\u{2066}\u{2069}"
  byte_order | "\u{feff}"
}

type Pieces = List<Piece> where it.size <= 8

test "a list with no right-to-left text has nothing added or taken out" (pieces: Pieces) {
  ending = pieces.map(piece => Text(piece.text)).join("")
  var bill = plain_dinner()
  bill.title = Name("Dinner{ending}")
  bill.rename_diner(bill.diners[1].id, Name("Ben{ending}"))
  bill.tick(bill.diners[1].id, bill.diners[0].id, 4000)

  // She has nothing to pay, so she isn't on the list.
  bill.add_diner("רות")
  expect for_everyone(bill, work_out(bill))
    == "Dinner{ending}: $120.00\nBen{ending} → Ana: $40.00 (paid)\nCy → Ana: $20.00"
}
