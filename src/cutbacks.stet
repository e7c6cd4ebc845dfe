// Tells when a salon still buys a family, but too little to keep it supplied at its former rate.
part cutback_rules, cutback_proofs

import time { Date }
import ./forecast { Amount, Forecast, Purchase }
import ./purchases { Kept }

// A former purchase is at least this old.
const former_age_days = 180
const min_former_span_days = 90

// Days short are counted among this many before today.
const window_days = 90
const max_days_short = 45

pub data Cutback { days_short: Int, last_full_order: Date, former_monthly_sales: F64 }

// The share of the former sales that the salon has gone without.
pub fn Cutback.likely_loss(self) -> F64 {
  @former_monthly_sales * F64(@days_short) / F64(window_days)
}

// Returns none if the salon isn't cutting back. Nothing that it kept may be dated after today.
pub fn find(kept: Kept, today: Date) -> Cutback? {
  spec bought = kept.purchases
  spec is_in_order = are_in_order_until(bought, today.day_number())

  // It's found exactly when the rule says, with the days short that the rule gives.
  claim if is_in_order
      and count_former(bought, today) returns count
      and forecast.from_purchases(bought[..count]) returns some(before)
      and forecast.usual_order(bought[..count]) returns some(usual)
      and last_full_order(bought, usual) returns some(full)
      and forecast.from_purchases(bought) returns some(now)
      and forecast.stocked_up_since(bought, today) returns stocked_up {
    short = days_short_since(full, before, bought[count..], today)
    is_stocked = stocked_up is some(began)
      and any purchase in bought { purchase.date >= began and 2 * purchase.amount > usual }
    is_cutting_back = was_steady(bought[..count], before, today)
      and short > 45
      and count < bought.size
      and 2 * bought[bought.size - 1].amount <= usual
      and not is_stocked
      and not forecast.has_lapsed(now, today)
    match result {
      some(found) => is_cutting_back and found.days_short == short and found.last_full_order == full
      none => not is_cutting_back
    }
  }

  // It's never found without a former forecast, or for a salon that has kept up with that.
  claim if result is not none and count_former(bought, today) returns count {
    forecast.from_purchases(bought[..count]) is some(before)
      and not keeps_up(before, bought[count..], today.day_number())
  }

  // It never takes the place of a lapse.
  claim if result is not none {
    forecast.from_purchases(bought) is some(now) and not forecast.has_lapsed(now, today)
  }

  count = count_former(kept.purchases, today)
  (former, later) = (kept.purchases[..count], kept.purchases[count..])

  // This rules out most salons before the slow work of learning a former rate.
  latest = try later.last()
  usual_order = try forecast.usual_order(former)
  if is_full_order(latest, usual_order) { return none }

  before = try former_forecast(former, today)
  full_order = last_full_order(kept.purchases, usual_order)
    else panic("the usual order is one of the former purchases")

  from = max(today.day_number() - window_days, full_order.day_number())
  days_short = days_without_stock(before, later, from, today.day_number())
  if days_short <= max_days_short { return none }

  now = forecast.from_purchases(kept.purchases) else panic("the former purchases are enough alone")
  if now.stage(today) == :lapsed { return none }

  // Once single tubes are the usual order, two are a stock-up. So it takes a full order as well.
  if forecast.stocked_up_since(kept.purchases, today) is some(began) and began <= full_order {
    return none
  }

  former_monthly_sales = before.rate.per_month() * kept.unit_price_of_first(count)
  Cutback { days_short, last_full_order: full_order, former_monthly_sales }
}

// Returns true if a purchase on or after the day of an answer was more than a token. That goes by
// the former usual order as of that day, so a token stays one however little the salon comes to
// buy.
pub fn has_bought_more_than_tokens(bought: [Purchase], answered: Date) -> Bool {
  claim result == any purchase in bought {
    purchase.date >= answered and not is_token(purchase, bought, answered)
  }

  since = bought.filter(purchase => purchase.date >= answered)
  if since.is_empty() { return false }
  former = bought.filter(purchase => is_former(purchase, answered))
  usual_order = forecast.usual_order(former) else return true
  since.any(purchase => is_full_order(purchase, usual_order))
}

fn is_former(purchase: Purchase, as_of: Date) -> Bool {
  time.days_between(purchase.date, as_of) >= former_age_days
}

fn count_former(bought: [Purchase], today: Date) -> Int {
  claim 0 <= result <= bought.size
  claim if forecast.are_in_order(bought) {
    every at in 0..bought.size {
      (at < result) == (today.day_number() - bought[at].date.day_number() >= 180)
    }
  }

  bought.partition_point(purchase => is_former(purchase, today))
}

fn is_full_order(purchase: Purchase, usual_order: Amount) -> Bool {
  2 * purchase.amount > usual_order
}

fn last_full_order(bought: [Purchase], usual_order: Amount) -> Date? {
  claim if forecast.are_in_order(bought) and result is some(date) {
    every purchase in bought { 2 * purchase.amount <= usual_order or purchase.date <= date }
  }

  claim match result {
    some(date) => any at in 0..bought.size {
      bought[at].date == date and is_last_full_order(at, bought, usual_order)
    }
    none => every purchase in bought { 2 * purchase.amount <= usual_order }
  }

  bought.last_where(purchase => is_full_order(purchase, usual_order))?.date
}

// Returns none if the salon had no steady habit to cut back from.
fn former_forecast(former: [Purchase], today: Date) -> Forecast? {
  claim match forecast.from_purchases(former) {
    some(before) => result == if was_steady(former, before, today) { some(before) } else { none }
    none => result is none
  }

  before = try forecast.from_purchases(former)
  if time.days_between(former[0].date, before.last_bought) < min_former_span_days { return none }
  then = today.plus_days(-former_age_days) else panic("it's no earlier than a former purchase")
  if before.stage(then) == :lapsed { none } else { before }
}

// Counts among the day numbers `from..end`. No purchase may be dated after `end`.
fn days_without_stock(before: Forecast, later: [Purchase], from: Int, end: Int) -> Int {
  claim if are_in_order_until(later, end) {
    result == count_without_stock(before, later, from, end)
  } by {
    waits_add_up_to_the_count(before, later, from, end)
  }

  claim if keeps_up(before, later, end) { result <= 45 } by {
    keeping_up_limits_the_waits(before, later, from, end)
  }

  // However purchases are timed, each takes no more than its own supply off the count.
  spec due = before.last_bought.day_number() + before.days_covered
  claim result >= end - max(due, from) - later.sum(each => days_of_supply(each, before))

  var runs_out = before.last_bought.day_number() + before.days_covered
  var days: i128 = 0
  for at, purchase in later {
    invariant runs_out == first_day_without(before, later[..at])
    invariant max(runs_out, from) - days
      <= max(due, from) + later[..at].sum(each => days_of_supply(each, before))
    invariant every day: Int {
      days + max(day - max(runs_out, from), 0) == sum_of_waits(before, later[..at], from, day)
    }

    bought = purchase.date.day_number()
    days += max(bought - max(runs_out, from), 0)
    runs_out = max(runs_out, bought) + before.rate.days_to_use(purchase.amount)
  }

  Int(days + max(end - max(runs_out, from), 0))
}
