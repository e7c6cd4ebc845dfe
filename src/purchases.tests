import ./helpers { moved, number_of }

// Returns each purchase's day and amount.
fn kept_days(movements: [Movement]) -> List<(Int, Int)> {
  found = kept(movements) else return []
  found.purchases.map(each => (number_of(each.date), Int(each.amount)))
}

test "lines within three days are one purchase, in whatever order they come" {
  expect kept_days([moved(3, "b", 2), moved(7, "a", 1), moved(0, "a", 10)]) == [(3, 12), (7, 1)]
}

test "a purchase ends three days after its first line" {
  expect kept_days([moved(0, "a", 10), moved(3, "a", 2), moved(5, "a", 1)]) == [(3, 12), (5, 1)]
}

test "a salon that orders daily still makes separate purchases" {
  expect kept_days(List.filled_by(8, at => moved(at, "a", 1))) == [(3, 4), (7, 4)]
}

test "a return comes off the latest purchases of that product" {
  bought = [moved(0, "a", 10), moved(30, "a", 10), moved(60, "b", 10)]
  expect kept_days(bought + [moved(70, "a", -4)]) == [(0, 10), (30, 6), (60, 10)]
  expect kept_days(bought + [moved(70, "a", -14)]) == [(0, 6), (60, 10)]
}

test "a return comes first off the last 90 days' lines at its own price, newest first" {
  bought = [moved(0, "a", 10, 2.0), moved(30, "a", 10, 2.0), moved(60, "a", 10)]
  expect kept_days(bought + [moved(90, "a", -14, 2.0)]) == [(0, 6), (60, 10)]
  expect kept_days(bought + [moved(91, "a", -14, 2.0)]) == [(0, 10), (60, 6)]
}

test "a return of singles comes off the box" {
  expect kept_days([moved(0, "box", 12), moved(9, "single", -5)]) == [(0, 7)]
}

test "a return never comes off a later purchase" {
  expect kept_days([moved(0, "a", -5), moved(9, "a", 12)]) == [(9, 12)]
}

test "returning old stock leaves its replacement alone" {
  expect kept_days([moved(0, "old", 4), moved(30, "new", 10), moved(35, "old", -20)]) == [(30, 10)]
}

test "a canceled line, or one that's returned that day, is no purchase" {
  expect kept([moved(0, "a", 0)]) is none
  expect kept([moved(0, "a", -5), moved(0, "a", 5)]) is none
}

test "the price is the average for what was kept" {
  found = kept([moved(0, "a", 30, 2.0), moved(9, "b", 20, 6.0), moved(12, "b", -10, 0.0)])
  expect found?.unit_price == 3.0
}

test "the price forgets old purchases" {
  movements = List.filled_by(14, at => moved(at * 7, "a", 1, if at == 0 { 100.0 } else { 2.0 }))
  expect kept(movements)?.unit_price == 2.0
}

type Product = old | old_box | next | new | other
type Day = Int where 0 <= it <= 20
type Quantity = Int where -5 <= it <= 5
type Price = Int where 1 <= it <= 3

// The days come in two spells, so that some lines are about 90 days apart.
test "what's kept matches a model that follows each single item" (
  drawn: List<(Day, Product, Quantity, Price, Bool)>,
) {
  lines = drawn.map(line => (line.0 + if line.4 { 90 } else { 0 }, line.1, line.2, line.3))
  in_order = lines.sorted_by(line => (line.1.name, line.3))
  var shelf = List<(Int, Product, Price)>()
  for today in 0..=110 {
    for (number, product, quantity, price) in in_order {
      if number == today { shelf.grow_by(max(quantity, 0), (today, product, price)) }
    }

    for (_, product, quantity, price) in in_order.filter(line => line.0 == today and line.2 < 0) {
      for _ in 0..-quantity {
        at = shelf.find_last_where(
          item => item.1 == product and item.2 == price and item.0 >= today - 90
        )
          else shelf.find_last_where(item => item.1 == product)
          else shelf.find_last_where(item => product is :new | :other or item.1 is :old | :old_box)
          else break
        _ = shelf.remove(at)
      }
    }
  }

  var expected = List<(Int, Int)>()
  while shelf.first()?.0 is some(first) {
    together = shelf.filter(item => item.0 <= first + 3)
    expected.push((together[together.size - 1].0, together.size))
    shelf.retain(item => item.0 > first + 3)
  }

  expect kept_days(lines.map(line => moved(line.0, line.1.name, line.2, F64(line.3)))) == expected
}

type Wait = Int where 0 <= it <= 6

test "a later delivery adds to the last purchase or is a new one, and regroups nothing" (
  deliveries: List<(Wait, u8)>,
) {
  var movements: List<Movement> = [moved(0, "a", 1)], today = 0
  for (wait, amount) in deliveries {
    before = kept_days(movements)
    today += wait
    added = Int(amount) + 1
    movements.push(moved(today, "a", added))
    after = kept_days(movements)
    last = before.size - 1
    expect after == before + [(today, added)]
      or after == (copy before[..last]) + [(today, before[last].1 + added)]
  }
}

type AnyDay = Int where 0 <= it <= 120
type CreditDelay = Int where 0 <= it <= 90

test "a line that's credited at its own price leaves no trace, whatever else is bought" (
  others: List<(AnyDay, Product, u8, u8)>,
  billed_on: Day,
  product: Product,
  amount: u8,
  delay: CreditDelay,
) {
  bought = others.map(line => moved(line.0, line.1.name, line.2, F64(line.3) + 1.0))
    + [moved(billed_on + delay, product.name, amount, 6.5)]
  wrong_price = each(0.0, 0.5, 650.0)
  mistake = [
    moved(billed_on, product.name, amount, wrong_price),
    moved(billed_on + delay, product.name, -Int(amount), wrong_price),
  ]

  expect kept(bought + mistake) == kept(bought)
}
