// What begins and ends a stock-up, as README.md gives it. The claims in history.stet are stated in
// these terms, so they repeat its numbers, and call none of its code.
part of forecast

// With no stock left, a purchase begins a stock-up exactly when it's twice the usual order, and
// there's enough history. Otherwise the stock-up goes on, unless it ends in one of three ways.
spec fn follows_the_rules(before: History, purchase: Purchase, after: History) -> Bool {
  if before.stock_up is some(lasting) and has_stock_on(lasting, purchase.date) {
    is_marked = after.stock_up is not none and purchase.amount >= 2 * lasting.usual_order
    has_orders = if 3 * purchase.amount <= 2 * lasting.usual_order {
      is_topped_up_by(before.orders, purchase, after.orders)
    } else {
      is_followed_by(before.orders, purchase, is_marked, after.orders)
    }

    return has_orders and match after.stock_up {
      some(next) =>
        carries_on(lasting, purchase, next) and not ends_early(lasting, purchase, after.orders)
      none => ends_early(lasting, purchase, after.orders)
    }
  }

  begins_rightly(before, purchase, after.stock_up)
    and is_followed_by(before.orders, purchase, after.stock_up is not none, after.orders)
}

spec fn usual_order_of(orders: [Order]) -> Int? {
  ordinary = orders.last_items(12).filter(order => not order.is_stock_up)
  latest = try ordinary.last()
  median = ordinary.map(order => order.amount).sorted()[ordinary.size / 2]
  largest_recent(ordinary, latest.date, median)
}

// The largest order in the 13 weeks up to `latest`, or `least` if that's more.
spec fn largest_recent(orders: [Order], latest: Date, least: Int) -> Int {
  claim result >= least
  claim every order in orders {
    latest.day_number() - order.date.day_number() > 91 or result >= order.amount
  }

  claim result == least or any order in orders { order.amount == result }

  last = orders.last() else return least
  before = largest_recent(orders[..orders.size - 1], latest, least)
  if latest.day_number() - last.date.day_number() <= 91 { max(before, last.amount) } else { before }
}

spec fn begins_rightly(history: History, purchase: Purchase, begun: StockUp?) -> Bool {
  usual = usual_order_of(history.orders) else return begun is none
  is_stock_up = purchase.amount >= 2 * usual and can_learn(history.orders, purchase.date)
  first = begun else return not is_stock_up
  is_stock_up
    and first.latest == purchase
    and first.began == purchase.date
    and first.usual_order == usual
    and first.large_orders == 1
    and first.full_shelf == left_on(first, purchase.date)
    and first.bought_since == 0
}

// What's on the shelf, as a Stock. It's negative once that has run out.
spec fn left_on(lasting: StockUp, date: Date) -> Int {
  rate = lasting.habit.rate
  waited = date.day_number() - lasting.latest.date.day_number()
  lasting.habit.leftover + lasting.latest.amount * rate.days - waited * rate.amount
}

spec fn has_stock_on(lasting: StockUp, date: Date) -> Bool { left_on(lasting, date) > 0 }

spec fn carries_on(lasting: StockUp, purchase: Purchase, next: StockUp) -> Bool {
  bought = purchase.amount * lasting.habit.rate.days
  next.latest == purchase
    and next.habit.rate == lasting.habit.rate
    and next.habit.usual_gap == lasting.habit.usual_gap
    and next.habit.leftover == left_on(lasting, purchase.date)
    and next.began == lasting.began
    and next.usual_order == lasting.usual_order
    and if purchase.amount >= 2 * lasting.usual_order {
      next.large_orders == lasting.large_orders + 1
        and next.full_shelf == next.habit.leftover + bought
        and next.bought_since == 0
    } else {
      next.large_orders == lasting.large_orders
        and next.full_shelf == lasting.full_shelf
        and next.bought_since == lasting.bought_since + bought
    }
}

// The orders include this purchase.
spec fn ends_early(lasting: StockUp, purchase: Purchase, orders: [Order]) -> Bool {
  left = left_on(lasting, purchase.date)
  bought = purchase.amount * lasting.habit.rate.days
  age = purchase.date.day_number() - lasting.began.day_number()
  if purchase.amount >= 2 * lasting.usual_order {
    return lasting.large_orders >= 2
      and (age >= 42 or age >= 3 * lasting.habit.usual_gap / 2)
      and 2 * left >= bought
  }

  has_kept_up =
    lasting.bought_since + bought >= lasting.full_shelf and left + bought >= lasting.full_shelf
  is_forgotten = 3 * purchase.amount > 2 * lasting.usual_order
    and every order in orders.last_items(12) { not order.is_stock_up }
  has_kept_up or is_forgotten
}

spec fn is_topped_up_by(before: [Order], purchase: Purchase, after: [Order]) -> Bool {
  topped = before.last() else return false
  last = after.last() else return false
  after[..after.size - 1] == before[..before.size - 1]
    and last == Order { ..topped, top_ups: last.top_ups }
    and last.top_ups == topped.top_ups + purchase.amount
}

spec fn is_followed_by(
  before: [Order],
  purchase: Purchase,
  is_stock_up: Bool,
  after: [Order],
) -> Bool {
  after == before + [Order { date: purchase.date, amount: purchase.amount, is_stock_up }]
}
