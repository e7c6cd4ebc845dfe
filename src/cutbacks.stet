// Tells when a salon still buys a family, but too little to keep it supplied at its former rate.
import time { Date }
import ./forecast { Amount, Forecast, Purchase }
import ./purchases { Kept }

// A former purchase is at least this old.
const former_age_days = 180
const min_former_span_days = 90

// Days short are counted among this many before today.
const window_days = 90
const max_days_short = 45

pub data Cutback { days_short: Int, last_full_order: Date, former_monthly_sales: F64 }

// The share of the former sales that the salon has gone without.
pub fn Cutback.likely_loss(self) -> F64 {
  @former_monthly_sales * F64(@days_short) / F64(window_days)
}

// Returns none if the salon isn't cutting back. Nothing that it kept may be dated after today.
pub fn find(kept: Kept, today: Date) -> Cutback? {
  count = kept.purchases.partition_point(purchase => is_former(purchase, today))
  (former, later) = (kept.purchases[..count], kept.purchases[count..])

  // This rules out most salons before the slow work of learning a former rate.
  latest = try later.last()
  usual_order = try forecast.usual_order(former)
  if is_full_order(latest, usual_order) { return none }

  before = try former_forecast(former, today)
  last_full = kept.purchases.last_where(purchase => is_full_order(purchase, usual_order))
    else panic("the usual order is one of the former purchases")
  from = max(today.day_number() - window_days, last_full.date.day_number())
  days_short = days_without_stock(before, later, from, today.day_number())
  if days_short <= max_days_short { return none }

  if forecast.is_stock_up_lasting(kept.purchases, today) { return none }
  if forecast.from_purchases(kept.purchases)?.stage(today) == :lapsed { return none }

  former_monthly_sales = before.rate.per_month() * kept.unit_price_of_first(count)
  Cutback { days_short, last_full_order: last_full.date, former_monthly_sales }
}

fn is_former(purchase: Purchase, today: Date) -> Bool {
  time.days_between(purchase.date, today) >= former_age_days
}

fn is_full_order(purchase: Purchase, usual_order: Amount) -> Bool {
  2 * purchase.amount > usual_order
}

// Returns none if the salon had no steady habit to cut back from.
fn former_forecast(former: [Purchase], today: Date) -> Forecast? {
  before = try forecast.from_purchases(former)
  if time.days_between(former[0].date, before.last_bought) < min_former_span_days { return none }
  then = today.plus_days(-former_age_days) else panic("it's no earlier than a former purchase")
  if before.stage(then) == :lapsed { none } else { before }
}

// Counts among the day numbers `from..end`. No purchase may be dated after `end`.
fn days_without_stock(before: Forecast, later: [Purchase], from: Int, end: Int) -> Int {
  var runs_out = before.last_bought.day_number() + before.days_covered
  var days: i128 = 0
  for purchase in later {
    bought = purchase.date.day_number()
    days += max(bought - max(runs_out, from), 0)
    runs_out = max(runs_out, bought) + before.rate.days_to_use(purchase.amount)
  }

  Int(days + max(end - max(runs_out, from), 0))
}
