import ./helpers { day, repeated }
import ./purchases { Movement }

// Each delivery is a day and an amount.
fn kept_of(deliveries: [(Int, Int)], price_on: fn(Int) -> F64) -> Kept {
  movements = deliveries.map(((number, amount)) => {
    Movement {
      date: day(number),
      sku: "tube",
      is_replaced: false,
      is_replacement: false,
      amount,
      unit_price: price_on(number),
    }
  })

  purchases.kept(movements) else panic("something was kept")
}

fn found_on(today: Int, deliveries: [(Int, Int)]) -> Cutback? {
  find(kept_of(deliveries.filter(each => each.0 <= today), _ => 1.0), day(today))
}

fn short_on(today: Int, deliveries: [(Int, Int)]) -> Int? {
  found_on(today, deliveries)?.days_short
}

// It buys 12 every 28 days, and runs out on day 280. One more lasts it 3 days, rounded up.
const steady = repeated(0, 10, 12)
const tokens = repeated(280, 12, 1)

test "a salon is cutting back once it's over 45 days short" {
  expect short_on(331, steady + tokens) is none
  expect short_on(332, steady + tokens) == 46
}

test "only the 90 days before today count" {
  expect [372, 373, 374].map(today => short_on(today, steady + tokens)) == [80, 81, 81]
}

test "a purchase that comes while there's stock adds to its end" {
  expect short_on(340, steady + [(260, 1), (270, 1), (320, 1)]) == 51
}

test "a full order is more than half of the usual one, and starts the count again" {
  expect short_on(364, steady + tokens[..3] + [(364, 6)]) == 75
  expect short_on(364, steady + tokens[..3] + [(364, 7)]) is none

  // Seven last for 17 days.
  resumed = steady + [(280, 1), (308, 1), (336, 7), (364, 1), (392, 1)]
  expect short_on(404, resumed) is none
  expect found_on(405, resumed).map(found => (found.days_short, found.last_full_order))
    == (46, day(336))
}

test "the former purchases are at least 180 days old, and span 90 days" {
  later = repeated(120, 9, 1, gap: 30)
  expect short_on(269, repeated(0, 4, 12, gap: 30) + later) is none
  expect short_on(270, repeated(0, 4, 12, gap: 30) + later) == 81
  expect short_on(270, [(1, 12)] + repeated(30, 3, 12, gap: 30) + later) is none
  expect short_on(270, [(0, 12), (90, 12)] + later) is none
}

test "a salon that had lapsed 180 days ago isn't cutting back" {
  came_back = steady + repeated(400, 9, 1, gap: 14)
  expect short_on(294 + 180, came_back) == 72
  expect short_on(295 + 180, came_back) is none
}

test "a salon whose latest purchase is a former one isn't cutting back" {
  seldom = repeated(0, 5, 12, gap: 200) + [(1000, 1)]
  expect short_on(1260, seldom) is none
  expect short_on(1260, seldom + [(1260, 1)]) == 60
}

test "a lapse takes the place of cutting back" {
  expect short_on(336 + 42, steady + tokens[..3]) == 84
  expect short_on(336 + 43, steady + tokens[..3]) is none
}

test "a salon that's living off a stock-up isn't cutting back, whatever its former rate" {
  slowed = steady + repeated(280, 9, 2, gap: 14)

  // These 13 last for 31 days at the former rate, and 91 at the rate that it has now.
  stocked = slowed + [(406, 12), (454, 1)]
  expect short_on(496, stocked) is none
  expect short_on(497, stocked) == 60
}

// NOTES.md asks the owner about this.
test "a stock-up counts even if it's smaller than a full order" {
  weekly = steady + repeated(280, 16, 1, gap: 7)
  expect short_on(392, weekly + [(392, 1)]) == 52
  expect short_on(392, weekly + [(392, 2)]) is none
}

test "a salon that stocked up is only short once that has run out" {
  topped_up = steady + [(280, 36)] + repeated(308, 9, 1)
  expect every today in 280..=424 { short_on(today, topped_up) is none }
  expect short_on(425, topped_up) == 46
}

test "after twelve stock-ups in a row, the usual order is still the last ordinary one" {
  in_bulk = steady + repeated(280, 12, 24, gap: 56)
  later = repeated(952, 5, 1)
  expect short_on(1080, in_bulk + later) == 81
  expect short_on(1080, in_bulk + later + [(1080, 7)]) is none
}

test "the former worth goes by the prices of the last 13 former purchases" {
  kept = kept_of(repeated(-196, 17, 28) + tokens[..4], number => {
    if number == -168 { 15.0 } else if -168 < number <= 168 { 2.0 } else { 50.0 }
  })

  expect find(kept, day(370))?.former_monthly_sales == 30.0 * 3.0
}

test "in time the lower use is the salon's normal" {
  lower = steady + repeated(280, 30, 4)
  expect short_on(500, lower) is not none
  expect short_on(700, lower) is none
}
