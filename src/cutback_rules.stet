// The rule for cutting back, as README.md gives it. The claims in cutbacks.stet are stated in these
// terms, so they repeat its numbers, and call none of its code. Days are day numbers.
part of cutbacks

spec fn was_steady(former: [Purchase], before: Forecast, today: Date) -> Bool {
  former.last() is some(last)
    and last.date.day_number() - former[0].date.day_number() >= 90
    and today.plus_days(-180) is some(then)
    and not forecast.has_lapsed(before, then)
}

spec fn is_last_full_order(at: Int, bought: [Purchase], usual_order: Int) -> Bool {
  0 <= at < bought.size
    and 2 * bought[at].amount > usual_order
    and every after in at + 1..bought.size { 2 * bought[after].amount <= usual_order }
}

// Nothing is a token for an answer unless something was bought 180 or more days before it.
pub spec fn is_token(purchase: Purchase, bought: [Purchase], answered: Date) -> Bool {
  opaque  // The proofs about the ranking and the lists get lost inside the usual order.

  former = bought.filter(each => answered.day_number() - each.date.day_number() >= 180)
  forecast.usual_order(former) is some(usual) and 2 * purchase.amount <= usual
}

spec fn days_short_since(
  full_order: Date,
  before: Forecast,
  later: [Purchase],
  today: Date,
) -> Int {
  from = max(today.day_number() - 90, full_order.day_number())
  count_without_stock(before, later, from, today.day_number())
}

// The first day without stock, once all of these later purchases have been made.
spec fn first_day_without(before: Forecast, later: [Purchase]) -> Int {
  last = later.last() else return before.last_bought.day_number() + before.days_covered
  max(first_day_without(before, later[..later.size - 1]), last.date.day_number())
    + days_of_supply(last, before)
}

spec fn days_of_supply(purchase: Purchase, before: Forecast) -> Int {
  whole_days = purchase.amount * before.rate.days / before.rate.amount
  whole_days + Int(whole_days * before.rate.amount < purchase.amount * before.rate.days)
}

// It goes by the purchases up to that day.
spec fn is_without_stock(before: Forecast, later: [Purchase], day: Int) -> Bool {
  if later.last() is some(last) and last.date.day_number() > day {
    return is_without_stock(before, later[..later.size - 1], day)
  }

  day >= first_day_without(before, later)
}

spec fn count_without_stock(before: Forecast, later: [Purchase], from: Int, end: Int) -> Int {
  decreases end - from

  if end <= from { return 0 }
  count_without_stock(before, later, from, end - 1) + Int(is_without_stock(before, later, end - 1))
}

spec fn are_in_order_until(bought: [Purchase], end: Int) -> Bool {
  forecast.are_in_order(bought) and every purchase in bought { purchase.date.day_number() <= end }
}

// On each day that it buys, and on `end`, the salon is at most 45 days behind its former rate. This
// goes only by how much it has bought in all.
spec fn keeps_up(before: Forecast, later: [Purchase], end: Int) -> Bool {
  due = before.last_bought.day_number() + before.days_covered
  (end - due - 45) * before.rate.amount <= later.sum(each => each.amount) * before.rate.days
    and match later.last() {
      some(last) => keeps_up(before, later[..later.size - 1], last.date.day_number())
      none => true
    }
}
