import ./helpers { day, kept_of, moved, number_of, repeated }

fn found_on(today: Int, deliveries: [(Int, Int)]) -> Cutback? {
  find(kept_of(deliveries.filter(each => each.0 <= today)), day(today))
}

fn short_on(today: Int, deliveries: [(Int, Int)]) -> Int? {
  found_on(today, deliveries)?.days_short
}

// It buys 12 every 28 days, and runs out on day 280. One more lasts it 3 days, rounded up.
const steady = repeated(0, 10, 12)
const tokens = repeated(280, 12, 1)

test "a salon is cutting back once it's over 45 days short" {
  expect short_on(331, steady + tokens) is none
  expect short_on(332, steady + tokens) == 46
}

test "days short are counted only among the 90 before today" {
  expect [372, 373, 374].map(today => short_on(today, steady + tokens)) == [80, 81, 81]
}

test "a purchase that comes while there's stock adds to its end" {
  expect short_on(340, steady + [(260, 1), (270, 1), (320, 1)]) == 51
}

test "a full order is more than half of the usual one, and starts the count again" {
  expect short_on(364, steady + tokens[..3] + [(364, 6)]) == 75
  expect short_on(364, steady + tokens[..3] + [(364, 7)]) is none

  // Seven last for 17 days.
  resumed = steady + [(280, 1), (308, 1), (336, 7), (364, 1), (392, 1)]
  expect short_on(404, resumed) is none
  expect found_on(405, resumed).map(found => (found.days_short, found.last_full_order))
    == (46, day(336))
}

test "the former purchases are at least 180 days old, and span 90 days" {
  later = repeated(120, 9, 1, gap: 30)
  expect short_on(269, repeated(0, 4, 12, gap: 30) + later) is none
  expect short_on(270, repeated(0, 4, 12, gap: 30) + later) == 81
  expect short_on(270, [(1, 12)] + repeated(30, 3, 12, gap: 30) + later) is none
  expect short_on(270, [(0, 12), (90, 12)] + later) is none
}

test "a salon that had lapsed 180 days ago isn't cutting back" {
  came_back = steady + repeated(400, 9, 1, gap: 14)
  expect short_on(294 + 180, came_back) == 72
  expect short_on(295 + 180, came_back) is none
}

test "a salon whose latest purchase is a former one isn't cutting back" {
  seldom = repeated(0, 5, 12, gap: 200) + [(1000, 1)]
  expect short_on(1260, seldom) is none
  expect short_on(1260, seldom + [(1260, 1)]) == 60
}

test "a lapse takes the place of cutting back" {
  expect short_on(336 + 42, steady + tokens[..3]) == 84
  expect short_on(336 + 43, steady + tokens[..3]) is none
}

test "a salon that's living off a stock-up isn't cutting back, whatever its former rate" {
  slowed = steady + repeated(280, 9, 2, gap: 14)

  // These 13 last for 31 days at the former rate, and 91 at the rate that it has now.
  stocked = slowed + [(406, 12), (454, 1)]
  expect short_on(496, stocked) is none
  expect short_on(497, stocked) == 60
}

test "a stock-up that's smaller than a full order doesn't hide cutting back" {
  weekly = steady + repeated(280, 16, 1, gap: 7)
  expect short_on(392, weekly + [(392, each(1, 2, 6))]) == 52
}

test "a stock-up rules out cutting back only with a full order on or after the day that it began" {
  sparse = steady + repeated(280, 10, 1, gap: 14)
  later = [(480, 1), (500, 1)]
  expect short_on(500, sparse + [(420, 7)] + later) is none
  expect short_on(500, sparse + [(420, 2), (427, 7)] + later) is none
  expect short_on(500, sparse + [(420, 6)] + later) == 73
  expect short_on(500, sparse + [(420, 2), (427, 6)] + later) == 68

  // The full order began a stock-up that ran out on day 518.
  expect short_on(520, sparse + [(420, 7), (519, each(1, 2))]) == 81
}

// The owner accepts this, as the one exception to rule 10 in NOTES.md.
test "a double token prolongs a stock-up that has a full order" {
  stocked = steady + repeated(280, 10, 1, gap: 14) + [(420, 7)] + repeated(434, 5, 1, gap: 14)
  expect short_on(525, stocked + [(504, 1), (518, 1)]) is not none
  expect short_on(525, stocked + [(504, 2), (518, 1)]) is none
}

test "a salon that stocked up is only short once that has run out" {
  topped_up = steady + [(280, 36)] + repeated(308, 9, 1)
  expect every today in 280..=424 { short_on(today, topped_up) is none }
  expect short_on(425, topped_up) == 46
}

test "after twelve stock-ups in a row, the usual order is still the last ordinary one" {
  in_bulk = steady + repeated(280, 12, 24, gap: 56)
  later = repeated(952, 5, 1)
  expect short_on(1080, in_bulk + later) == 81
  expect short_on(1080, in_bulk + later + [(1080, 7)]) is none
}

test "the former worth goes by the prices of the last 13 former purchases" {
  movements = (repeated(-196, 17, 28) + tokens[..4]).map(((number, amount)) => {
    price = if number == -168 { 15.0 } else if -168 < number <= 168 { 2.0 } else { 50.0 }
    moved(number, "tube", amount, price)
  })

  kept = purchases.kept(movements) else panic("something was delivered")
  expect find(kept, day(370))?.former_monthly_sales == 30.0 * 3.0
}

test "a salon is no longer cutting back once the lower use has become its normal" {
  lower = steady + repeated(280, 30, 4)
  expect short_on(500, lower) is not none
  expect short_on(700, lower) is none
}

// The rule in README.md's words, a day at a time. Returns the days short and the last full order.
fn plain_cutback(bought: [Purchase], today: Int) -> (Int, Date)? {
  former = bought.filter(purchase => purchase.date <= day(today - 180))
  before = try forecast.from_purchases(former)
  usual_order = try forecast.usual_order(former)
  full_orders = bought.filter(purchase => F64(purchase.amount) > F64(usual_order) / 2.0)
  last_full_order = full_orders[full_orders.size - 1].date

  var days_of_stock = before.days_covered, days_short = 0
  for number in number_of(before.last_bought)..today {
    for purchase in bought[former.size..].filter(each => each.date == day(number)) {
      var left = purchase.amount * before.rate.days
      while left > 0 {
        left -= before.rate.amount
        days_of_stock += 1
      }
    }

    if days_of_stock > 0 {
      days_of_stock -= 1
    } else if number >= today - 90 and day(number) >= last_full_order {
      days_short += 1
    }
  }

  latest = bought[bought.size - 1]
  is_stocked = forecast.stocked_up_since(bought, day(today)) is some(began)
    and full_orders.any(order => order.date >= began)
  is_cutting_back = time.days_between(former[0].date, before.last_bought) >= 90
    and before.stage(day(today - 180)) != :lapsed
    and days_short > 45
    and not former.has(latest)
    and not full_orders.has(latest)
    and not is_stocked
    and forecast.from_purchases(bought)?.stage(day(today)) != :lapsed
  if is_cutting_back { (days_short, last_full_order) } else { none }
}

type Gap = Int where 14 <= it <= 45
type Count = Int where 3 <= it <= 14
type Wait = Int where 1 <= it <= 40
type Few = Int where 1 <= it <= 3
type Many = Int where 4 <= it <= 40
type Order = token(Few) | larger(Many)

test "whatever a salon goes on to buy, it's cutting back when a plain model says so" (
  gap: Gap,
  count: Count,
  later: [(Wait, Order); 12],
) {
  var deliveries = repeated(0, count, 12, gap), today = (count - 1) * gap
  for (wait, order) in later {
    kept = kept_of(deliveries)
    for number in today..today + wait by 9 {
      expect find(kept, day(number)).map(found => (found.days_short, found.last_full_order))
        == plain_cutback(kept.purchases, number)
    }

    today += wait
    deliveries.push(match order {
      :token(amount) => (today, amount)
      :larger(amount) => (today, amount)
    })
  }
}

type Lateness = Int where -20 <= it <= 20
type Supplied = Int where 4 <= it <= 200
type Soon = Int where 7 <= it <= 20

// It uses 10 a day. Each later order comes around the day that the earlier ones run out.
fn expect_no_cutback(gap: Gap, count: Count, later: [(Lateness, Supplied)], for_days: Int) {
  var deliveries = repeated(0, count + 4, 10 * gap, gap), runs_out = (count + 4) * gap
  end = runs_out + for_days
  for (lateness, days) in later {
    today = max(runs_out + lateness, deliveries[deliveries.size - 1].0 + 4)
    deliveries.push((today, 10 * days))
    runs_out += days
    for number in [today, runs_out] { expect number >= end or short_on(number, deliveries) is none }
  }
}

test "a salon that buys as it runs out is never cutting back, in bulk or in small orders" (
  gap: Gap,
  count: Count,
  later: [Supplied; 16],
) {
  expect_no_cutback(gap, count, later.map(days => (Lateness(0), days)), for_days: 9999)
}

// After 160 days an uneven order may be a former one, and the former rate is no longer 10 a day.
test "a salon that keeps up with its former rate isn't cutting back, though it's early or late" (
  gap: Gap,
  count: Count,
  later: [(Lateness, Supplied); 10],
) {
  expect_no_cutback(gap, count, later, for_days: 160)
}

// It uses 10 a day, but three early reorders are learned as 11.7. README.md gives this limit.
test "a salon is judged by the former rate that was learned, even if that was too high" {
  early: List<(Int, Int)> = [(197, 540), (243, 50), (247, 180), (260, 1060)]
  late: List<(Int, Int)> = [(379, 50), (403, 60), (407, 380)] + repeated(428, 3, 40, gap: 4)
  expect short_on(440, repeated(0, 7, 280) + early + late) == 46
}

// It has nine months of orders by the time it could be found, and its tokens forestall a lapse.
test "however token purchases are timed, they don't hide a salon that's cutting back" (
  gap: Gap,
  count: Count,
  waits: [Soon; 20],
  amount: Few,
) {
  var deliveries = repeated(0, count + 13, 10 * gap, gap)
  runs_out = (count + 13) * gap
  var today = runs_out
  for wait in waits {
    today += wait
    deliveries.push((today, amount))
  }

  for number in runs_out + 60..runs_out + 120 by 7 {
    expect short_on(number, deliveries) is not none
  }
}

type Token = Int where 1 <= it <= 6

// It used 10 a day. Its tokens become its usual order, so a larger one can be a stock-up.
test "tokens of mixed sizes don't hide cutting back while the former purchases are the old orders" (
  gap: Gap,
  count: Count,
  later: [(Soon, Token); 25],
) {
  var deliveries = repeated(0, count + 13, 10 * gap, gap)
  runs_out = (count + 13) * gap
  var today = runs_out
  for (wait, amount) in later {
    today += wait
    deliveries.push((today, amount))
  }

  for number in runs_out + 60..runs_out + 180 by 7 {
    expect short_on(number, deliveries) is not none
  }
}
