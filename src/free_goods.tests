import ./helpers { day }

// "old" was replaced by "next", and that by "new".
fn paid(number: Int, sku: Str, amount: Int) -> Movement {
  Movement {
    date: day(number),
    sku,
    is_replaced: sku is "old" | "next",
    is_replacement: sku is "next" | "new",
    amount,
    unit_price: 1.0,
    is_free: false,
  }
}

fn free(number: Int, sku: Str, amount: Int) -> Movement {
  Movement { ..paid(number, sku, amount), unit_price: 0.0, is_free: true }
}

fn tidied(movements: [Movement]) -> List<Movement> {
  purchases.oldest_first(movements.filter(each => each.amount != 0))
}

// Returns the day and the amount of each line at 0 that counts.
fn counted_at_0(movements: [Movement]) -> List<(Int, Int)> {
  tidied(counted(movements))
    .filter(each => each.is_free)
    .map(each => (time.days_between(day(0), each.date), Int(each.amount)))
}

test "a return at 0 cancels free goods up to 90 days either side of it" {
  expect counted_at_0([free(0, "a", -5), free(each(-90, 0, 90), "b", 3)]) == [(0, -2)]
  expect counted_at_0([free(0, "a", -5), free(each(-91, 91), "b", 3)]) == [(0, -5)]
}

test "neither a bonus nor a return with a price is swapped" {
  expect counted_at_0([paid(0, "a", 1), free(0, "b", 3), free(5, "b", -3)]) == [(0, 3), (5, -3)]
  expect counted([free(0, "a", 3), paid(5, "a", -3)]) == [paid(5, "a", -3)]
}

test "both sides of a swap are taken oldest first" {
  expect counted_at_0([free(20, "a", -3), free(10, "a", -3), free(19, "a", 4)]) == [(20, -2)]
  gifts = [free(50, "a", 3), free(0, "a", 3)]
  expect counted_at_0(gifts + [free(51, "a", -3), free(140, "a", -3)]) == []
}

type Product = old | next | new | other
type Ninth = Int where 0 <= it <= 20
type Quantity = Int where -8 <= it <= 14

// The days are nine apart, so that lines often meet, or are just 90 days apart.
data Row { ninth: Ninth, product: Product, quantity: Quantity, is_free: Bool }

fn Row.movement(self) -> Movement {
  (number, sku) = (9 * @ninth, @product.name)
  if @is_free { free(number, sku, @quantity) } else { paid(number, sku, @quantity) }
}

fn is_plain_gift(line: Movement, lines: [Movement]) -> Bool {
  line.is_free
    and line.amount > 0
    and not lines.any(other => other.date == line.date and other.amount > 0 and not other.is_free)
}

// A plain version of the rules in README.md, which swaps one item at a time.
fn plainly_counted(movements: [Movement]) -> List<Movement> {
  var lines = movements.sorted_by(each => (each.date, each.sku[..], each.amount))
  for at in 0..lines.size {
    while lines[at].is_free and lines[at].amount < 0 {
      gift = lines.find_where(line => {
        is_plain_gift(line, movements) and time.days_between(line.date, lines[at].date).abs() <= 90
      }) else break

      lines[gift].amount -= 1
      lines[at].amount += 1
    }
  }

  lines.filter(line => not is_plain_gift(line, movements))
}

test "what counts matches a plain model" (rows: List<Row>) {
  movements = rows.map(row => row.movement())
  expect tidied(counted(movements)) == tidied(plainly_counted(movements))
}
