import ./helpers { day, kept_of, number_of, repeated }

// Each purchase is a day and an amount.
fn history(purchases: [(Int, Int)]) -> List<Purchase> {
  purchases.map(((number, amount)) => Purchase { date: day(number), amount })
}

fn learned(purchases: [(Int, Int)]) -> Forecast {
  from_purchases(history(purchases)) else panic("there's enough history")
}

test "it takes three purchases over four weeks to learn a habit" {
  expect from_purchases([]) is none
  expect from_purchases(history([(0, 10), (60, 10)])) is none
  expect from_purchases(history([(0, 10), (14, 10), (27, 10)])) is none
  expect from_purchases(history([(0, 10), (14, 10), (28, 10)])) is not none
}

test "a steady salon is on track, then due, then lapsed" {
  steady = learned([(0, 10), (40, 10), (80, 10)])
  expect steady.expected_reorder() == day(120)
  expect steady.stage(day(119)) == :on_track
  expect steady.stage(day(120)) == :due
  expect steady.stage(day(140)) == :due
  expect steady.stage(day(141)) == :lapsed
}

test "a weekly buyer gets two weeks of grace" {
  weekly = learned([(0, 5), (7, 5), (14, 5), (21, 5), (28, 5)])
  expect weekly.stage(day(49)) == :due
  expect weekly.stage(day(50)) == :lapsed
}

test "four times the usual purchase lasts four times as long" {
  stocked = learned([(0, 10), (30, 10), (60, 10), (90, 40)])
  expect stocked.expected_reorder() == day(210)
  expect stocked.stage(day(200)) == :stocked_up
  expect stocked.stage(day(271)) == :lapsed
}

test "a top-up doesn't hide the large purchase before it" {
  stocked = learned([(0, 10), (30, 10), (60, 10), (90, 60), (100, 1)])
  expect stocked.expected_reorder() == day(273)
}

test "a large purchase that was used up leaves the rate as it was" {
  expect learned([(0, 10), (30, 40), (150, 10), (180, 10)]).expected_reorder() == day(210)
}

test "a small purchase doesn't bring the reorder forward" {
  expect learned([(0, 10), (30, 10), (60, 10), (90, 1)]).expected_reorder() == day(120)
}

test "top-ups between the main orders don't slow the rate" {
  var purchases = List<(Int, Int)>()
  for at in 0..=12 {
    purchases.push((at * 10, if at % 3 == 0 { 100 } else { 10 }))
  }

  expect learned(purchases).expected_reorder() == day(145)
}

test "an absence long ago doesn't slow the rate" {
  returned = learned([(0, 10), (300, 10), (330, 10), (360, 10), (390, 10)])
  expect returned.expected_reorder() == day(420)
}

test "a salon that grew isn't taken to be stocking up" {
  var purchases = List<(Int, Int)>()
  for month in 0..=12 {
    purchases.push((month * 30, if month < 9 { 10 } else { 20 }))
  }

  expect learned(purchases).expected_reorder() == day(390)
}

test "stocking up over four weeks of a promotion isn't taken for growth" {
  var purchases = List<(Int, Int)>()
  for month in 0..9 { purchases.push((month * 30, 10)) }
  for week in 0..4 { purchases.push((270 + week * 7, 40)) }
  expect learned(purchases).expected_reorder() == day(270 + 16 * 30)
}

test "only the last 13 purchases are learned from" {
  var purchases: List<(Int, Int)> = [(0, 1_000_000)]
  for month in 1..=13 { purchases.push((month * 30, 10)) }
  expect learned(purchases).expected_reorder() == day(420)
}

test "stock that outlasts the calendar has no date, and no lapse" {
  hoard = learned([(0, 1), (300, 1), (600, Int.max_value())])
  expect hoard.expected_reorder() is none
  expect hoard.stage(day(1_000_000)) == :stocked_up
}

type Weeks = Int where 2 <= it <= 30

test "a salon that buys as it runs out is expected on the very day" (
  first: Weeks,
  second: Weeks,
  later: List<Weeks>,
  last: Weeks,
) {
  var purchases = List<(Int, Int)>(), runs_out = 0
  for weeks in [first, second] + later + [last] {
    purchases.push((runs_out, weeks * 250))
    runs_out += weeks * 7
  }

  exact = learned(purchases)
  expect exact.days_covered == max(last * 7, exact.usual_gap)
  expect exact.stage(day(runs_out + 14)) != :lapsed
  expect exact.stage(day(runs_out + 365)) == :lapsed
}

test "what's left over from several purchases adds up" {
  ahead = learned(repeated(0, 10, 10, gap: 30) + [(300, 15), (330, 15), (360, 10)])
  expect ahead.expected_reorder() == day(420)
}

test "a faster pace counts once it has held for two usual gaps" {
  steady = repeated(0, 10, 12, gap: 30)
  expect outlook(steady + [(290, 12), (310, 12), (330, 12)]).0 == 16
  expect outlook(steady + [(290, 12), (310, 12), (329, 12)]).0 == 11
}

test "a salon is shown as stocked up from one and a half usual gaps" {
  expect learned([(0, 30), (30, 30), (60, 45)]).stage(day(60)) == :stocked_up
  expect learned([(0, 30), (30, 30), (60, 44)]).stage(day(60)) == :on_track
}

// No order is twice another, so none is a stock-up.
type Ordinary = Int where 10 <= it <= 19
type Lasts = Int where 14 <= it <= 45

// Each break is the place of an order, and the days that are added to the gap after it.
test "ordinary orders give the forecast that a plain model does" (
  first: [(Ordinary, Lasts); 2],
  more: List<(Ordinary, Lasts)>,
  last: Ordinary,
  breaks: [(u8, u8)?; 3],
) {
  var drawn = ((copy first[..]) + more).map(order => (Int(order.0), Int(order.1)))
  for (place, days) in breaks.filter_map(each => each) { drawn[place % drawn.size].1 += days }

  var orders = List<(Int, Int, Int)>(), purchases = List<(Int, Int)>(), today = 0
  for (amount, days) in drawn {
    wait = if orders.size >= 2 { plain_wait(orders, amount) } else { days }
    is_absence = days > wait + 14 and days > 3 * wait
    orders.push((amount, days, if is_absence { wait } else { days }))
    purchases.push((today, amount))
    today += days
  }

  found = learned(purchases + [(today, last)])
  (used, parts) = plain_pace(orders.last_items(12))
  expect found.rate.amount * parts == used * found.rate.days
  expect found.usual_gap == plain_gap(orders.last_items(12))
  expect found.expected_reorder() == day(today + plain_wait(orders, last))
}

// A plain version of the rules in README.md and NOTES.md. An order is an amount, its days, and
// those days apart from any absence. A pace is an amount and its days.
fn plain_wait(orders: [(Int, Int, Int)], last: Int) -> Int {
  recent = orders.last_items(12)

  // The shelf is followed a day at a time, in parts of a unit that a day uses a whole number of.
  (used, parts) = plain_pace(recent)
  var shelf = 0, days_of_stock = 0
  for at in orders.size - recent.size..orders.size {
    (amount, days, _) = orders[at]
    (used_then, parts_then) = if at < 2 {
      orders[..2].map(order => (order.0, order.1)).sorted_by(per_day)[0]
    } else {
      plain_pace(orders[..at].last_items(12))
    }

    has_slowed = 4 * used_then * parts > 5 * used * parts_then
    shelf += if has_slowed { amount * parts_then / used_then * used } else { amount * parts }
    for _ in 0..days { shelf = max(shelf - used, 0) }
  }

  shelf += last * parts
  while shelf >= used {
    shelf -= used
    days_of_stock += 1
  }

  max(days_of_stock, plain_gap(recent))
}

fn plain_gap(recent: [(Int, Int, Int)]) -> Int {
  recent.map(order => order.1).sorted()[recent.size / 2]
}

fn plain_pace(orders: [(Int, Int, Int)]) -> (Int, Int) {
  is_a_habit = orders.count(order => order.2 < order.1) >= 2
  recent = orders.map(order => (order.0, if is_a_habit { order.1 } else { order.2 }))
  var paces = List<(Int, Int)>()
  for from in 0..recent.size {
    for end in from + 1..=recent.size {
      paces.push((recent[from..end].sum(each => each.0), recent[from..end].sum(each => each.1)))
    }
  }

  median = paces.sorted_by(per_day)[(paces.size - 1) / 2]
  count = List.filled_by(recent.size + 1, at => at).first_where(size => {
    size >= 3 and recent.last_items(size).sum(order => order.1) >= 2 * plain_gap(orders)
  }) else return median

  newest = recent.last_items(count)
  is_faster = newest.all(order => per_day(order) > per_day(median))
  if is_faster { newest.sorted_by(per_day)[0] } else { median }
}

fn per_day(pace: (Int, Int)) -> F64 { F64(pace.0) / F64(pace.1) }

// The next order is due on day 168.
const half_a_year = repeated(0, 6, 12)

// Returns what's used in 28 days, the usual gap and the day of the expected reorder.
fn outlook(purchases: [(Int, Int)]) -> (i128, Int, i128) {
  found = learned(purchases)
  (28 * found.rate.amount / found.rate.days, found.usual_gap, -found.days_late(day(0)))
}

test "a stock-up is at least twice the usual order" {
  top_ups = repeated(175, 6, 1, gap: 7)
  expect outlook(half_a_year + [(168, 24)] + top_ups) == (12, 28, 238)
  expect outlook(half_a_year + [(168, 23)] + top_ups).0 > 12
}

test "a stock-up is found after a change of pace, or after only small orders" {
  quicker: List<(Int, Int)> = [(0, 80), (31, 80), (62, 80), (93, 107), (115, 107), (137, 107)]
  expect outlook(quicker + [(159, 300), (163, 1)]).1 == 31
  small = repeated(0, 8, 12) + repeated(224, 4, 1)
  expect outlook(small + [(336, 72)] + repeated(343, 8, 2, gap: 7)).1 == 28
}

test "top-ups extend a stock-up, and don't push it out of what's remembered" {
  stocked = repeated(112, 2, 12) + [(168, 72)] + repeated(175, 35, 1, gap: 7)
  expect outlook(stocked) == (12, 28, 441)
}

test "top-ups may add up to more than the stock-up" {
  expect outlook(half_a_year + [(168, 36)] + repeated(175, 22, 2, gap: 7)) == (12, 28, 354)
}

test "back on ordinary orders, the stock-up and its top-ups count as one order" {
  stocked = repeated(112, 2, 12) + [(168, 72)] + repeated(175, 15, 1, gap: 7)
  count = each(1..=15)
  expect outlook(stocked + repeated(371, count, 12)) == (12, 28, 371 + count * 28)
}

test "ordinary orders during a stock-up don't end it" {
  stocked = repeated(112, 2, 12) + [(168, 72), (196, 12), (224, 12)]
  expect outlook(stocked + repeated(231, 6, 1, gap: 7)) == (12, 28, 406)
}

test "a promotion's deliveries are one stock-up" {
  stocked = half_a_year + repeated(168, 6, 24, gap: 7)
  expect outlook(stocked + repeated(240, 6, 1, gap: 7)) == (12, 28, 518)
}

test "a large opening order or an earlier stock-up doesn't hide a stock-up" {
  top_ups = repeated(175, 6, 1, gap: 7)
  opening: List<(Int, Int)> = [(0, 48), (112, 12), (140, 12)]
  expect outlook(opening + [(168, 72)] + top_ups) == (12, 28, 350)
  expect outlook(repeated(0, 3, 12) + [(84, 36), (168, 36)] + top_ups) == (12, 28, 266)
}

test "top-ups don't make an ordinary order look large enough to hide the next stock-up" {
  first = half_a_year + [(168, 72), (196, 12)] + repeated(203, 30, 1, gap: 7)
  expect outlook(first + [(434, 72)] + repeated(441, 9, 1, gap: 7)) == (12, 28, 623)
}

test "stocking up again whenever the shelf is low isn't growth" {
  var purchases = half_a_year
  for number in [168, 340, 510] {
    purchases += [(number, 72)] + repeated(number + 7, 6, 1, gap: 7)
  }

  expect outlook(purchases) == (12, 28, 168 + 3 * 182)
}

test "growth is learned after three reorders, whatever its size" {
  amount = each(18, 24, 36, 120)
  earlier = each(half_a_year, repeated(112, 2, 12), repeated(0, 2, 12))
  expect outlook(earlier + repeated(168, 4, amount)).0 == amount
}

test "growth is learned even if it follows a stock-up, or comes in small orders" {
  stocked = half_a_year + [(168, 72)]
  expect outlook(stocked + repeated(196, 4, 24)).0 == 24
  expect outlook(stocked + repeated(196, 17, 18)) == (18, 28, 672)
  expect outlook(stocked + repeated(175, 32, 4, gap: 7)) == (16, 7, 399)
}

test "regular top-ups count as use, before a stock-up and after it" {
  regular = (half_a_year + repeated(14, 6, 2)).sorted()
  expect outlook(regular + [(168, 12)]) == (14, 14, 192)
  expect outlook(regular + [(168, 70)] + repeated(182, 7, 2, gap: 14)) == (14, 14, 336)
}

test "a huge purchase is forgotten after 13 ordinary ones" {
  expect outlook(half_a_year + [(168, 1_000_000)] + repeated(196, 13, 12)) == (12, 28, 560)
}

type Gap = Int where 14 <= it <= 60
type Percent = Int where 80 <= it <= 120
type Multiple = Int where 3 <= it <= 12
type Wait = Int where 4 <= it <= 30
type Share = Int where 1 <= it <= 80

// A salon that buys about 1,200 about every `gap` days, and then `multiple` times that.
data Story {
  gap: Gap,
  first_orders: [(Percent, Percent); 3],  // how much each is of 1,200, and lasts of the gap
  more_orders: List<(Percent, Percent)>,
  multiple: Multiple,
  top_ups: List<(Wait, Share)>,
}

fn Story.until_stock_up(self) -> List<(Int, Int)> {
  var purchases = List<(Int, Int)>(), today = 0
  for (size, length) in (copy @first_orders[..]) + @more_orders {
    purchases.push((today, size * 12))
    today += @gap * length / 100
  }

  purchases + [(today, @multiple * 1200)]
}

// The top-ups repeat for as long as there's stock. Each is a percentage of what has been used since
// the purchase before it, up to half of an ordinary order.
fn Story.while_stocked(self) -> List<(Int, Int)> {
  stocked = learned(@until_stock_up())
  start = number_of(stocked.last_bought)
  var purchases = List<(Int, Int)>(), waited = 0, added = 0
  while not @top_ups.is_empty() {
    (wait, share) = @top_ups[purchases.size % @top_ups.size]
    waited += wait
    if waited >= stocked.days_covered + stocked.days_in(added) { break }
    amount = min(Int(wait * stocked.rate.amount / stocked.rate.days) * share / 100 + 1, 600)
    purchases.push((start + waited, amount))
    added += amount
  }

  purchases
}

fn Forecast.days_in(self, amount: Int) -> i128 { amount * @rate.days / @rate.amount }

test "top-ups only add their own supply to a stock-up, and then a lapse is noticed" (story: Story) {
  var purchases = story.until_stock_up(), added = 0
  stocked = learned(purchases)
  var before = stocked
  for (number, amount) in story.while_stocked() {
    purchases.push((number, amount))
    added += amount
    after = learned(purchases)
    expect after.days_late(day(number)) <= before.days_late(day(number))
    expect after.rate.amount * stocked.rate.days == stocked.rate.amount * after.rate.days
    expect after.usual_gap == stocked.usual_gap
    expect after.last_bought == day(number)

    // Two parts of a day may add up to one more.
    days_left = stocked.days_in(added) - stocked.days_late(day(number))
    expect [days_left, days_left + 1].any(days => after.days_covered == max(days, after.usual_gap))
    expect after.stage(day(number + 2 * Int(after.days_covered) + 15)) == :lapsed
    before = after
  }
}

test "a salon can go back to ordinary orders at any time after a stock-up" (
  story: Story,
  days_early: u8,
) {
  stocked = learned(story.until_stock_up())
  start = number_of(stocked.last_bought)
  top_ups = story.while_stocked()
  runs_out = start + stocked.days_covered + stocked.days_in(top_ups.sum(each => each.1))
  var today = max(Int(runs_out) - days_early, start + 1)
  var purchases = story.until_stock_up() + top_ups.filter(each => each.0 < today)
  for _ in 0..2 * purchases_remembered {
    expect learned(purchases).stage(day(today)) != :lapsed
    purchases.push((today, 1200))
    today += story.gap
  }

  expect learned(purchases).stage(day(today + 365)) == :lapsed
}

test "a salon that cuts its orders and then stops isn't taken to be stocked up" {
  cut_back = learned(repeated(0, 12, 12) + repeated(336, 10, each(4, 1)))
  expect cut_back.expected_reorder() == day(616)
  expect cut_back.stage(day(631)) == :lapsed
}

test "many small orders after a bulk buyer's usual order don't make it last for years" {
  topped_up = learned(repeated(0, 4, 72, gap: 168) + repeated(511, 10, 1, gap: 7))
  expect -topped_up.days_late(day(0)) == 691
}

type Count = Int where 1 <= it <= 16
type Cut = Int where 1 <= it <= 100
type Stretch = Int where 1 <= it <= 4

// It orders less, or less often, or both. It never buys ahead, so it can't have much on its shelf.
test "a salon that only slows down is expected within two of its gaps" (
  gap: Gap,
  before: Count,
  amount: Cut,
  stretch: Stretch,
  after: Count,
) {
  slower_gap = gap * stretch
  purchases =
    repeated(0, before + 2, 100, gap) + repeated((before + 2) * gap, after, amount, slower_gap)
  expect learned(purchases).days_covered <= 2 * slower_gap
}

// It buys more, or more often, or both, and uses each order up by the next.
test "any faster pace is the rate once it has held for three reorders and two usual gaps" (
  gap: Gap,
  before: Count,
  amount: Ordinary,
  shorter_by: u8,
) {
  faster_gap = gap - shorter_by % (gap - 3)
  for reorders in 3..=12 {
    found = learned(
      repeated(0, before + 2, 10, gap)
        + repeated((before + 2) * gap, reorders + 1, amount, faster_gap)
    )
    if reorders * faster_gap < 2 * found.usual_gap { continue }
    expect found.rate.amount * faster_gap == amount * found.rate.days
    expect found.days_covered == found.usual_gap
  }
}

type Rhythm = Int where 4 <= it <= 60
type DaysAway = Int where 1 <= it <= 1000

test "wherever one absence falls, a steady salon keeps its rate and isn't stocked up" (
  gap: Rhythm,
  before: Count,
  days_away: DaysAway,
) {
  count = before + max(2, 28.ceil_div(gap))
  comes_back = (count - 1) * gap + max(3 * gap, gap + 14) + days_away
  for after in 1..=26 {
    found = learned(repeated(0, count, 12, gap) + repeated(comes_back, after, 12, gap))
    expect found.rate.amount * gap == 12 * found.rate.days
    expect (found.usual_gap, found.days_covered) == (gap, gap)
  }
}

test "an absence is a lapse that's over three times the wait" {
  expect [84, 85].map(gap => outlook(repeated(0, 3, 12) + [(56 + gap, 12)]).0) == [7, 12]

  // Over three times four days isn't yet a lapse.
  often = repeated(0, 1, 72) + repeated(24, 3, 12, gap: 4)
  expect [18, 19].map(gap => outlook(often + repeated(32 + gap, 2, 12, gap: 4)).0) == [62, 84]
}

test "a gap isn't an absence unless there was a forecast at its start" {
  expect outlook(repeated(0, 2, 12) + repeated(364, 3, 12)).0 == 2
}

test "two absences count in full, until the first is forgotten" {
  seasons = repeated(0, 3, 12) + repeated(364, 3, 12)
  expect outlook(seasons + repeated(728, 3, 12)).0 == 2
  expect outlook(seasons + repeated(448, 9, 12) + repeated(1000, 3, 12)) == (12, 28, 1084)
}

test "an absence after a stock-up goes by the forecast from its last top-up" {
  stocked = repeated(112, 2, 12) + [(168, 72), (175, 6)]
  expect outlook(stocked) == (12, 28, 350)
  expect [525, 526].map(gap => outlook(stocked + [(175 + gap, 12)]).0) == [4, 12]
}

// The history skips that forecast for a short gap, which must never lose an absence.
test "whatever was bought, an absence goes by the forecast that the salon had" (
  bought: List<(Wait, u8)>,
) {
  var purchases = repeated(0, 3, 30), today = 56
  for (wait, amount) in bought {
    today += wait
    purchases.push((today, Int(amount) + 1))
    covered = Int(learned(purchases).days_covered)
    longest = max(3 * covered, covered + 14)
    so_far = history_of(history(purchases))
    expect so_far.cycle_until(day(today + longest))?.days_away == 0
    expect so_far.cycle_until(day(today + longest + 1))?.days_away == longest + 1 - covered
  }
}

type Small = Int where 1 <= it <= 30

// The usual order is at least 560, and lasts four gaps.
test "small orders never make the usual order before them last twice as long" (
  gap: Gap,
  before: Count,
  small_orders: [(Wait, Small); 14],
) {
  var purchases = repeated(0, before + 2, 40 * gap, 4 * gap)
  var waited = 0, added = 0
  for (wait, amount) in small_orders {
    waited += wait
    added += amount
    purchases.push(((before + 1) * 4 * gap + waited, amount))
    found = learned(purchases)
    expect found.days_covered <= max(8 * gap - waited, found.usual_gap) + found.days_in(added)
  }
}

// Each delivery is a day and an amount.
fn learned_from(deliveries: [(Int, Int)]) -> Forecast {
  from_purchases(kept_of(deliveries).purchases) else panic("there's enough history")
}

// Adds the delivery, and checks the reorder if a stock-up lasts until then.
fn deliver(edit deliveries: List<(Int, Int)>, number: Int, amount: Int) {
  is_stocked = history_of(kept_of(deliveries).purchases).stock_up?.habit_on(day(number)) is not none
  days_late = learned_from(deliveries).days_late(day(number))
  deliveries.push((number, amount))
  if is_stocked {
    expect learned_from(deliveries).days_late(day(number)) <= days_late
  }
}

type Pause = Int where 0 <= it <= 5

// Few days are such that moving a purchase changes the habit, so every day is tried.
test "whatever the history, no delivery brings the reorder forward while a stock-up lasts" (
  gap: Gap,
  steady_orders: Count,
  uneven_orders: [(Ordinary, Lasts); 3],
  later: [(Pause, Small); 3],
) {
  set_time_limit(120s)
  for lead_time in 4..=45 {
    var deliveries = repeated(0, steady_orders, 12, gap), today = (steady_orders - 1) * gap
    for (amount, days) in uneven_orders {
      today += days
      deliveries.push((today, amount))
    }

    today += lead_time
    deliveries.push((today, 60))
    for (pause, amount) in later {
      today += pause
      deliver(edit deliveries, today, amount)
    }

    // Two more come on either side of the day that the stock would have run out.
    runs_out = Int(-learned_from(deliveries).days_late(day(0)))
    deliver(edit deliveries, runs_out - 1, 5)
    deliver(edit deliveries, runs_out + 1, 1)
  }
}
