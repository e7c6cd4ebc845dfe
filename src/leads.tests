import ./helpers { Sale, book_of, day, monthly }

// Returns each lead's salon and likely loss.
fn ranking(number: Int, sales: [Sale]) -> List<Text> {
  book_of(sales).leads(day(number)).map(each => "{each.salon} {each.likely_loss().to_fixed(0)}")
}

fn boxes(salon: Str, price: Int, first_day: Int = 0) -> List<Sale> {
  monthly(Sale { day: first_day, sku: "BOX", price, salon })
}

test "the larger loss comes first, and a tie goes by the salon's code" {
  expect ranking(150, boxes("C", 100) + boxes("B", 100) + boxes("D", 400))
    == ["D 200", "B 50", "C 50"]
}

test "a longer silence makes the loss likelier" {
  expect ranking(210, boxes("A", 100, first_day: 60) + boxes("B", 100)) == ["B 75", "A 50"]
}

test "a salon's lapses add up, and it's listed once" {
  bleach = monthly(Sale { day: 0, sku: "NOVA", price: 60, salon: "B" })
  expect ranking(150, boxes("A", 100) + boxes("B", 60) + bleach) == ["B 60", "A 50"]
}

test "a lapse from over a year ago comes last, however large it was" {
  expect ranking(550, boxes("A", 500) + boxes("B", 9000) + boxes("C", 10, first_day: 400))
    == ["C 5", "B 0", "A 0"]
}

test "a lapse counts until it's over 365 days late" {
  expect ranking(120 + 365, boxes("A", 100)) == ["A 92"]
  expect ranking(120 + 366, boxes("A", 100)) == ["A 0"]
}

test "a salon that stocked up isn't a lead, and one that stopped is" {
  stock = [Sale { day: 120, sku: "BOX", quantity: 6, salon: "A" }]
  expect ranking(300, boxes("A", 60) + stock + boxes("B", 70)) == ["B 60"]
}

test "buying another family doesn't hide a lapse" {
  expect ranking(150, boxes("A", 100) + [Sale { day: 149, sku: "NOVA", salon: "A" }]) == ["A 50"]
}
