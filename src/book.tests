import ./helpers { Sale, book_of, monthly }

test "a book reads back, unless any byte of it is changed or cut off" {
  saved = encode(book_of(monthly(Sale { day: 0, sku: "BOX" })))
  expect decode(saved)?.orders.lines.size == 4
  for at in 0..saved.size {
    var damaged = copy saved
    damaged[at] ^= 1
    expect decode(damaged) is none
    expect decode(saved[..at]) is none
  }
}
