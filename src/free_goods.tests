import ./helpers { moved, number_of }

fn free(number: Int, sku: Str, amount: Int) -> Movement { moved(number, sku, amount, 0.0) }

fn tidied(movements: [Movement]) -> List<Movement> {
  purchases.oldest_first(movements.filter(each => each.amount != 0))
}

// Returns the day and the amount of each line at 0 that counts.
fn counted_at_0(movements: [Movement]) -> List<(Int, Int)> {
  tidied(counted(movements))
    .filter(each => each.is_free)
    .map(each => (number_of(each.date), Int(each.amount)))
}

test "a return at 0 cancels free goods up to 90 days either side of it" {
  expect counted_at_0([free(0, "a", -5), free(each(-90, 0, 90), "b", 3)]) == [(0, -2)]
  expect counted_at_0([free(0, "a", -5), free(each(-91, 91), "b", 3)]) == [(0, -5)]
}

test "neither a bonus nor a return with a price is swapped" {
  expect counted_at_0([moved(0, "a", 1), free(0, "b", 3), free(5, "b", -3)]) == [(0, 3), (5, -3)]
  expect counted([free(0, "a", 3), moved(5, "a", -3)]) == [moved(5, "a", -3)]
}

test "both sides of a swap are taken oldest first" {
  expect counted_at_0([free(20, "a", -3), free(10, "a", -3), free(19, "a", 4)]) == [(20, -2)]
  gifts = [free(50, "a", 3), free(0, "a", 3)]
  expect counted_at_0(gifts + [free(51, "a", -3), free(140, "a", -3)]) == []
}

// It's expected on day 112, and has lapsed from day 127.
const regular = List.filled_by(4, at => moved(at * 28, "old", 12))

test "a starter kit is a day's free replacements that come to over half of the usual order" {
  expect counted_at_0(regular + [free(112, "next", 3), free(112, "new", 4), free(112, "a", 5)])
    == [(112, 4), (112, 3)]
  beside = each(free(112, "a", 12), free(112, "old", 12), free(113, "new", 6))
  expect counted_at_0(regular + [free(112, "new", 6), beside]) == []
}

test "only what a swap leaves can be a kit" {
  given = regular + [free(112, "new", 12)]
  expect counted_at_0(given + [free(120, "old", -5)]) == [(112, 7)]
  expect counted_at_0(given + [free(120, "old", -6)]) == []
}

test "a kit needs a replaced product in the latest purchase" {
  given = regular + [free(112, "new", 12)]
  expect counted_at_0(given + [moved(87, "a", 1)]) == [(112, 12)]
  expect counted_at_0(given + [moved(88, "a", 1)]) == []
  expect counted_at_0(given + [moved(88, "a", 1), moved(111, "a", -1)]) == [(112, 12)]
  expect counted_at_0(given + [moved(84, "a", 12), moved(111, "old", -12)]) == []
}

test "a kit needs a forecast that hasn't lapsed, whatever kits came before it" {
  expect counted_at_0(regular[2..] + [free(112, "new", 12)]) == []
  expect counted_at_0(regular + [112, 126, 127].map(number => free(number, "next", 12)))
    == [(112, 12), (126, 12)]
}

type Product = old | next | new | other
type Ninth = Int where 0 <= it <= 20
type Quantity = Int where -8 <= it <= 14

// The days are nine apart, so that lines often meet, or are just 90 days apart.
data Row { ninth: Ninth, product: Product, quantity: Quantity, is_free: Bool }

fn Row.movement(self) -> Movement {
  (number, sku) = (9 * @ninth, @product.name)
  if @is_free { free(number, sku, @quantity) } else { moved(number, sku, @quantity) }
}

fn is_plain_gift(line: Movement, lines: [Movement]) -> Bool {
  line.is_free
    and line.amount > 0
    and not lines.any(other => other.date == line.date and other.amount > 0 and not other.is_free)
}

// A plain version of the rules in README.md, which swaps one item at a time.
fn plainly_counted(movements: [Movement]) -> List<Movement> {
  var lines = movements.sorted_by(each => (each.date, each.sku[..], each.amount))
  for at in 0..lines.size {
    while lines[at].is_free and lines[at].amount < 0 {
      gift = lines.find_where(line => {
        is_plain_gift(line, movements) and time.days_between(line.date, lines[at].date).abs() <= 90
      }) else break

      lines[gift].amount -= 1
      lines[at].amount += 1
    }
  }

  bought = lines.filter(line => not is_plain_gift(line, movements))
  offered = lines.filter(line => is_plain_gift(line, movements) and line.is_replacement)
  bought + offered.filter(line => {
    earlier = purchases.kept(bought.filter(each => each.date < line.date)) else return false
    learned = forecast.from_purchases(earlier.purchases) else return false
    usual = forecast.usual_order(earlier.purchases) else return false
    previous = earlier.purchases[earlier.purchases.size - 2]
    2 * offered.filter(each => each.date == line.date).sum(each => each.amount) > usual
      and earlier.lots.any(lot => lot.is_replaced and lot.date > previous.date)
      and learned.stage(line.date) != :lapsed
  })
}

test "what counts matches a plain model" (rows: List<Row>) {
  movements = regular.first_items(each(0, 4)) + rows.map(row => row.movement())
  expect tidied(counted(movements)) == tidied(plainly_counted(movements))
}
