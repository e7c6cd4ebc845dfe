// Learns how fast one salon uses one product family, and says when it should reorder.
part history, absences, stock_up_rules, stock_up_proofs

import sorted
import time { Date }

// Only this many purchases are learned from, so that old habits fade. Top-ups don't count.
pub const purchases_remembered = 13
const cycles_remembered = purchases_remembered - 1

// The older half of these is only for the pace at which the newer half was bought.
const cycles_read = 2 * cycles_remembered

const min_purchases = 3
const min_history_days = 28
const min_grace_days = 14

// A faster pace is the new normal, and not stocking up, once it has lasted for this many reorders
// and this many usual gaps.
const reorders_to_change_pace = 3
const gaps_to_change_pace = 2

// An amount of a family, in thousandths of its unit.
pub type Amount = i128 where it > 0

pub data Purchase { date: Date, amount: Amount }

// The salon uses `amount` in `days` days. It's a fraction, so that no rounding moves a date.
pub data Rate { amount: Amount, days: Days }
pub type Days = Int where it > 0

pub data Forecast {
  rate: Rate,
  usual_gap: Days,
  last_bought: Date,
  days_covered: i128,  // The reorder is expected this long after `last_bought`.
}

pub type Stage = on_track | stocked_up | due | lapsed

// Returns none if there's too little history to learn from.
pub fn from_purchases(purchases: [Purchase]) -> Forecast? {
  require every at in 1..purchases.size { purchases[at - 1].date < purchases[at].date }

  // Three purchases over four weeks are enough, whatever their sizes, and fewer aren't.
  claim (result is not none) == has_enough_history(purchases)

  // The reorder is never expected while the latest purchase alone would still last.
  claim if result is some(found) {
    purchases.last() is some(bought)
      and found.last_bought == bought.date
      and found.days_covered >= bought.amount * found.rate.days / found.rate.amount
  }

  history = history_of(purchases)
  proof if purchases.size > 0 { history_grows(purchases) }
  history.forecast()
}

pub spec fn are_in_order(purchases: [Purchase]) -> Bool {
  every at in 1..purchases.size { purchases[at - 1].date < purchases[at].date }
}

pub spec fn has_enough_history(purchases: [Purchase]) -> Bool {
  purchases.size >= 3
    and purchases[purchases.size - 1].date.day_number() - purchases[0].date.day_number() >= 28
}

// Buying more never gains or loses a forecast, and never brings the reorder forward. Once a
// purchase outlasts the usual gap, each further day's supply puts the reorder off by a day.
pub proof fn buying_more_postpones_the_reorder(less: [Purchase], more: [Purchase]) {
  spec last = less.size - 1

  require last >= 0 and more.size == less.size and less[..last] == more[..last]
  require less[last].date == more[last].date and less[last].amount <= more[last].amount
  require every at in 1..less.size { less[at - 1].date < less[at].date }

  claim if from_purchases(less) returns before and from_purchases(more) returns after {
    match before {
      some(sooner) =>
        after is some(later) and is_postponed(sooner, later, more[last].amount - less[last].amount)
      none => after is none
    }
  }

  if history_of(less) returns history and history_of(more) returns _ {
    history_grows(less)
    history_grows(more)
    if history.habit() returns some(habit) { buying_more_of(habit, less[last], more[last]) }
  }
}

proof fn buying_more_of(habit: Habit, less: Purchase, more: Purchase) {
  require less.date == more.date and less.amount <= more.amount

  claim is_postponed(habit.after_buying(less), habit.after_buying(more), more.amount - less.amount)
}

spec fn is_postponed(sooner: Forecast, later: Forecast, extra: Int) -> Bool {
  extra_days = extra * sooner.rate.days / sooner.rate.amount
  delay = later.days_covered - sooner.days_covered
  later.last_bought == sooner.last_bought
    and extra_days >= 0
    and delay >= 0
    and (sooner.days_covered <= sooner.usual_gap or delay >= extra_days)
}

// What was known just before the latest purchase. That purchase's size is left out on purpose: it
// hasn't been used up yet, so it says nothing about the rate.
data Habit { rate: Rate, usual_gap: Days, leftover: Stock }

// What's on the shelf, as an Amount times `rate.days`, so that a day uses `rate.amount` of it.
type Stock = i128 where it >= 0

// The time from one order to the next, and what was bought at its start. If it ends in an absence,
// `days_away` of its days came after the expected reorder.
data Cycle { amount: Amount, days: Days, days_away: Int = 0 }

// Returns none if there's too little history to learn from. `days_known` is the time from the
// salon's very first order to the end of these cycles.
fn learn(cycles: [Cycle], days_known: Int) -> Habit? {
  claim (result is not none) == (cycles.size >= 2 and days_known >= 28)

  if cycles.size + 1 < min_purchases or days_known < min_history_days { return none }

  first = max(cycles.size - cycles_remembered, 0)
  rate = usage_rate(cycles[first..])
  var leftover: Stock = 0
  for at in first..cycles.size {
    used = rate.amount * cycles[at].days

    // An old pace is slow to work out, and can only make an order run out sooner.
    if leftover + cycles[at].amount * rate.days <= used {
      leftover = 0
      continue
    }

    bought = supply_of(cycles[at].amount, pace_before(cycles, at), rate)
    leftover = max(leftover + bought - used, 0)
  }

  Habit { rate, usual_gap: median_gap(cycles[first..]), leftover }
}

// The rate that the salon had when a cycle began. The first two have no history, so it's the slower
// of theirs.
fn pace_before(cycles: [Cycle], at: Int) -> Rate {
  if at >= 2 {
    return usage_rate(cycles[..at].last_items(cycles_remembered))
  }

  (first, second) = (rate_over(cycles[..1]), rate_over(cycles[1..2]))
  if is_slower(first, second) { first } else { second }
}

// What an order adds to the shelf. If the salon's pace was over a quarter faster then, the order
// lasts as long as it would have at that pace. At the new rate, orders that were used up long ago
// would look like a stock-up.
fn supply_of(amount: Amount, old_pace: Rate, rate: Rate) -> Stock {
  has_slowed = 4 * old_pace.amount * rate.days > 5 * rate.amount * old_pace.days
  if has_slowed {
    amount * old_pace.days / old_pace.amount * rate.amount
  } else {
    amount * rate.days
  }
}

fn median_gap(cycles: [Cycle]) -> Days { cycles.map(cycle => cycle.days).sorted()[cycles.size / 2] }

spec fn can_learn(earlier: [Order], last_bought: Date) -> Bool {
  earlier.size >= 2 and last_bought.day_number() - earlier[0].date.day_number() >= 28
}

fn usage_rate(cycles: [Cycle]) -> Rate {
  counted = without_lone_absence(cycles)
  median = median_rate(counted)
  recent = sustained_rate(counted, median_gap(cycles)) else return median
  if is_slower(median, recent) { recent } else { median }
}

// Takes the median over every stretch of cycles. A mean would be thrown by one large purchase or
// one long absence, and the median of single cycles by small top-ups between the main orders.
fn median_rate(cycles: [Cycle]) -> Rate {
  var rates = List<Rate>()
  for first in 0..cycles.size {
    for end in first + 1..=cycles.size { rates.push(rate_over(cycles[first..end])) }
  }

  middle = (rates.size - 1) / 2
  sorted.select_nth(edit rates, middle, is_slower)
  rates[middle]
}

// Takes the fewest latest cycles that are enough to change the pace, and returns the rate that they
// all reached. Returns none if even all of the cycles are too few or too short.
fn sustained_rate(cycles: [Cycle], usual_gap: Days) -> Rate? {
  for count in reorders_to_change_pace..=cycles.size {
    latest = cycles.last_items(count)
    if rate_over(latest).days < gaps_to_change_pace * usual_gap { continue }

    var rates = latest.map(cycle => rate_over([cycle]))
    rates.sort_with(is_slower)
    return rates[0]
  }

  none
}

fn rate_over(cycles: [Cycle]) -> Rate {
  Rate { amount: cycles.sum(cycle => cycle.amount), days: cycles.sum(cycle => cycle.days) }
}

fn is_slower(a: Rate, b: Rate) -> Bool { a.amount * b.days < b.amount * a.days }

fn Habit.stock_of(self, amount: Amount) -> Stock { amount * @rate.days }

fn Habit.shelf_after(self, purchase: Purchase) -> Stock { @leftover + @stock_of(purchase.amount) }

// A small purchase may be a trial of something new, so it never brings the reorder forward from
// the usual gap.
fn Habit.after_buying(self, last: Purchase) -> Forecast {
  days_of_stock = @shelf_after(last) / @rate.amount
  Forecast {
    rate: @rate,
    usual_gap: @usual_gap,
    last_bought: last.date,
    days_covered: max(days_of_stock, @usual_gap),
  }
}

// The Amount that's used in 30 days.
pub fn Rate.per_month(self) -> F64 { F64(@amount) * 30.0 / F64(@days) }

// How long the amount lasts, rounded up to whole days.
pub fn Rate.days_to_use(self, amount: Amount) -> i128 { (amount * @days + @amount - 1) / @amount }

// It's negative until the day that the reorder is expected.
pub fn Forecast.days_late(self, today: Date) -> i128 {
  time.days_between(@last_bought, today) - @days_covered
}

// Returns none if the stock lasts beyond the calendar's last year.
pub fn Forecast.expected_reorder(self) -> Date? {
  @last_bought.plus_days(try Int.of(@days_covered))
}

pub fn Forecast.stage(self, today: Date) -> Stage {
  claim (result == :lapsed) == has_lapsed(self, today)

  days_late = @days_late(today)
  if days_late > max(@days_covered / 2, min_grace_days) { return :lapsed }
  if days_late >= 0 { return :due }
  if 2 * @days_covered >= 3 * @usual_gap { :stocked_up } else { :on_track }
}

// A lapse is being late by over two weeks, and by over half of the time that the stock covered.
pub spec fn has_lapsed(learned: Forecast, today: Date) -> Bool {
  waited = today.day_number() - learned.last_bought.day_number()
  waited > learned.days_covered + 14 and 2 * waited > 3 * learned.days_covered
}
