import ./helpers { day }

// Each purchase is a day and an amount.
fn history(purchases: [(Int, Int)]) -> List<Purchase> {
  purchases.map(((number, amount)) => Purchase { date: day(number), amount })
}

fn learned(purchases: [(Int, Int)]) -> Forecast {
  from_purchases(history(purchases)) else panic("there's enough history")
}

test "it takes three purchases over four weeks to learn a habit" {
  expect from_purchases([]) is none
  expect from_purchases(history([(0, 10), (60, 10)])) is none
  expect from_purchases(history([(0, 10), (14, 10), (27, 10)])) is none
  expect from_purchases(history([(0, 10), (14, 10), (28, 10)])) is not none
}

test "a steady salon is on track, then due, then lapsed" {
  steady = learned([(0, 10), (40, 10), (80, 10)])
  expect steady.expected_reorder() == day(120)
  expect steady.stage(day(119)) == :on_track
  expect steady.stage(day(120)) == :due
  expect steady.stage(day(140)) == :due
  expect steady.stage(day(141)) == :lapsed
}

test "a weekly buyer gets two weeks of grace" {
  weekly = learned([(0, 5), (7, 5), (14, 5), (21, 5), (28, 5)])
  expect weekly.stage(day(49)) == :due
  expect weekly.stage(day(50)) == :lapsed
}

test "four times the usual purchase lasts four times as long" {
  stocked = learned([(0, 10), (30, 10), (60, 10), (90, 40)])
  expect stocked.expected_reorder() == day(210)
  expect stocked.stage(day(200)) == :stocked_up
  expect stocked.stage(day(271)) == :lapsed
}

test "a top-up doesn't hide the large purchase before it" {
  stocked = learned([(0, 10), (30, 10), (60, 10), (90, 60), (100, 1)])
  expect stocked.expected_reorder() == day(273)
}

test "a large purchase that was used up leaves the rate as it was" {
  expect learned([(0, 10), (30, 40), (150, 10), (180, 10)]).expected_reorder() == day(210)
}

test "a small purchase doesn't bring the reorder forward" {
  expect learned([(0, 10), (30, 10), (60, 10), (90, 1)]).expected_reorder() == day(120)
}

test "top-ups between the main orders don't slow the rate" {
  var purchases = List<(Int, Int)>()
  for at in 0..=12 {
    purchases.push((at * 10, if at % 3 == 0 { 100 } else { 10 }))
  }

  expect learned(purchases).expected_reorder() == day(145)
}

test "an absence long ago doesn't slow the rate" {
  returned = learned([(0, 10), (300, 10), (330, 10), (360, 10), (390, 10)])
  expect returned.expected_reorder() == day(420)
}

test "a salon that grew isn't taken to be stocking up" {
  var purchases = List<(Int, Int)>()
  for month in 0..=12 {
    purchases.push((month * 30, if month < 9 { 10 } else { 20 }))
  }

  expect learned(purchases).expected_reorder() == day(390)
}

test "stocking up over four weeks of a promotion isn't taken for growth" {
  var purchases = List<(Int, Int)>()
  for month in 0..9 { purchases.push((month * 30, 10)) }
  for week in 0..4 { purchases.push((270 + week * 7, 40)) }
  expect learned(purchases).expected_reorder() == day(270 + 16 * 30)
}

test "only the last 13 purchases are learned from" {
  var purchases: List<(Int, Int)> = [(0, 1_000_000)]
  for month in 1..=13 { purchases.push((month * 30, 10)) }
  expect learned(purchases).expected_reorder() == day(420)
}

test "stock that outlasts the calendar has no date, and no lapse" {
  hoard = learned([(0, 1), (300, 1), (600, Int.max_value())])
  expect hoard.expected_reorder() is none
  expect hoard.stage(day(1_000_000)) == :stocked_up
}

type Weeks = Int where 2 <= it <= 30

test "a salon that buys as it runs out is expected on the very day" (
  first: Weeks,
  second: Weeks,
  later: List<Weeks>,
  last: Weeks,
) {
  var purchases = List<(Int, Int)>(), runs_out = 0
  for weeks in [first, second] + later + [last] {
    purchases.push((runs_out, weeks * 250))
    runs_out += weeks * 7
  }

  exact = learned(purchases)
  expect exact.days_covered == max(last * 7, exact.usual_gap)
  expect exact.stage(day(runs_out + 14)) != :lapsed
  expect exact.stage(day(runs_out + 365)) == :lapsed
}

type Gap = Int where 14 <= it <= 60
type Percent = Int where 80 <= it <= 120
type Multiple = Int where 3 <= it <= 12
type Wait = Int where 4 <= it <= 30
type Share = Int where 1 <= it <= 50

// A salon that buys about 1,200 about every `gap` days, and then `multiple` times that.
data Story {
  gap: Gap,
  first_orders: [(Percent, Percent); 3],  // how much each is of 1,200, and lasts of the gap
  more_orders: List<(Percent, Percent)>,
  multiple: Multiple,
  top_ups: List<(Wait, Share)>,
}

fn Story.until_stock_up(self) -> List<(Int, Int)> {
  var purchases = List<(Int, Int)>(), today = 0
  for (size, length) in (copy @first_orders[..]) + @more_orders {
    purchases.push((today, size * 12))
    today += @gap * length / 100
  }

  purchases + [(today, @multiple * 1200)]
}

// The top-ups repeat for as long as there's stock. Each is a share, of up to half, of what has been
// used since the purchase before it, or of an ordinary order if that's less.
fn Story.while_stocked(self) -> List<(Int, Int)> {
  stocked = learned(@until_stock_up())
  start = time.days_between(day(0), stocked.last_bought)
  var purchases = List<(Int, Int)>(), waited = 0, added = 0
  while not @top_ups.is_empty() {
    (wait, share) = @top_ups[purchases.size % @top_ups.size]
    waited += wait
    if waited >= stocked.days_covered + stocked.days_in(added) { break }
    amount = min(Int(wait * stocked.rate.amount / stocked.rate.days), 1200) * share / 100 + 1
    purchases.push((start + waited, amount))
    added += amount
  }

  purchases
}

fn Forecast.days_in(self, amount: Int) -> i128 { amount * @rate.days / @rate.amount }

test "top-ups only add their own supply to a stock-up, and then a lapse is noticed" (story: Story) {
  var purchases = story.until_stock_up(), added = 0
  stocked = learned(purchases)
  var before = stocked
  for (number, amount) in story.while_stocked() {
    purchases.push((number, amount))
    added += amount
    after = learned(purchases)
    expect after.days_late(day(number)) <= before.days_late(day(number))
    expect after.rate.amount * stocked.rate.days == stocked.rate.amount * after.rate.days
    expect after.usual_gap == stocked.usual_gap
    expect after.last_bought == day(number)

    // Two parts of a day may add up to one more.
    days_left = stocked.days_in(added) - stocked.days_late(day(number))
    expect [days_left, days_left + 1].any(days => after.days_covered == max(days, after.usual_gap))
    expect after.stage(day(number + 2 * Int(after.days_covered) + 15)) == :lapsed
    before = after
  }
}

test "a salon can go back to ordinary orders at any time after a stock-up" (
  story: Story,
  days_early: u8,
) {
  stocked = learned(story.until_stock_up())
  start = time.days_between(day(0), stocked.last_bought)
  top_ups = story.while_stocked()
  runs_out = start + stocked.days_covered + stocked.days_in(top_ups.sum(each => each.1))
  var today = max(Int(runs_out) - days_early, start + 1)
  var purchases = story.until_stock_up() + top_ups.filter(each => each.0 < today)
  for _ in 0..2 * purchases_remembered {
    expect learned(purchases).stage(day(today)) != :lapsed
    purchases.push((today, 1200))
    today += story.gap
  }

  expect learned(purchases).stage(day(today + 365)) == :lapsed
}
