import ./helpers { Sale, book_of, monthly }

test "a book reads back, unless any byte of it is changed or cut off" {
  saved = encode(book_of(monthly(Sale { day: 0, sku: "BOX" })))
  expect decode(saved)?.orders.lines.size == 4
  for at in 0..saved.size {
    var damaged = copy saved
    damaged[at] ^= 1
    expect decode(damaged) is none
    expect decode(saved[..at]) is none
  }
}

// An earlier release saved this. It stored the second order both with its zeros and without.
const padded_book: [u8] = embed "golden/padded.book"

test "an older book is read, and its long order numbers lose their zeros" {
  older = decode(padded_book) else panic("an older book can be read")
  expect older.orders.lines.keys().map(id => id.order)
    == ["20260105000000000001", "20260204000000000002", "007A"]
  expect older.answers.of_salon("S1").map(answer => answer.outcome) == [:no_answer, :stocked]
  expect older.call_lists.listings("S1").size == 1
  expect decode(encode(older))?.orders.lines == older.orders.lines
}
