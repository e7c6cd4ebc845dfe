// What the rules of a stock-up come to for a salon, in terms of its purchases and its forecasts.
part of forecast

// While a stock-up lasts, a purchase leaves the rate and the usual gap as they were, and never
// brings the reorder forward. Unless the stock is nearly gone, it puts it off by its own supply.
pub proof fn top_ups_only_postpone_the_reorder(purchases: [Purchase]) {
  spec last = purchases.size - 1

  require last >= 1
    and every at in 1..purchases.size { purchases[at - 1].date < purchases[at].date }

  claim if from_purchases(purchases) returns after
      and from_purchases(purchases[..last]) returns before
      and history_of(purchases[..last]).stock_up is some(lasting)
      and lasts_until(lasting, purchases[last].date) {
    before is some(sooner)
      and after is some(later)
      and is_topped_up(sooner, later, purchases[last].amount)
  }

  if history_of(purchases) returns _ { history_grows(purchases) }
  if history_of(purchases[..last]) returns history {
    history_grows(purchases[..last])
    if history.stock_up is some(lasting) and lasts_until(lasting, purchases[last].date) {
      topping_up(lasting, purchases[last])
    }
  }
}

proof fn topping_up(lasting: StockUp, top_up: Purchase) {
  require lasts_until(lasting, top_up.date)

  claim lasting.habit_on(top_up.date) is some(habit)
    and is_topped_up(
      lasting.habit.after_buying(lasting.latest),
      habit.after_buying(top_up),
      top_up.amount,
    )

  spec waited = top_up.date.day_number() - lasting.latest.date.day_number()
  spec rate = lasting.habit.rate
  days_add_up(lasting.shelf(), top_up.amount * rate.days, waited, rate.amount)
}

proof fn days_add_up(shelf: Int, bought: Int, waited: Int, daily: Int) {
  require daily > 0 and bought >= 0 and shelf >= 0 and waited * daily < shelf + bought

  claim waited + (shelf - daily * waited + bought) / daily >= shelf / daily + bought / daily
  claim waited + (shelf - daily * waited + bought) / daily <= shelf / daily + bought / daily + 1
  claim bought / daily >= 0
}

spec fn lasts_until(lasting: StockUp, date: Date) -> Bool {
  date.day_number() > lasting.latest.date.day_number() and has_stock_on(lasting, date)
}

spec fn is_topped_up(sooner: Forecast, later: Forecast, amount: Int) -> Bool {
  supply = amount * sooner.rate.days / sooner.rate.amount
  waited = later.last_bought.day_number() - sooner.last_bought.day_number()
  delay = waited + later.days_covered - sooner.days_covered
  later.rate == sooner.rate
    and later.usual_gap == sooner.usual_gap
    and delay >= 0
    and (sooner.days_covered == sooner.usual_gap or delay >= supply)
    and (later.days_covered == later.usual_gap or delay <= supply + 1)
}

// A longer history is the shorter one, and then one step by the rules.
proof fn history_grows(purchases: [Purchase]) {
  spec last = purchases.size - 1

  require last >= 0 and history_of(purchases) returns _

  claim history_of(purchases[..last]) returns _
  claim follows_the_rules(history_of(purchases[..last]), purchases[last], history_of(purchases))
  claim history_of(purchases).latest == purchases[last]
  claim if history_of(purchases).habit() returns found {
    history_of(purchases[..last]).habit_on(purchases[last].date) returns _
      and history_of(purchases[..last]).habit_on(purchases[last].date) == found
  }

  claim if history_of(purchases).stock_up is some(lasting) {
    lasting.latest == purchases[last]
      and history_of(purchases[..last]).habit_on(purchases[last].date) == lasting.habit
  }

  prove history_of.given(purchases).reaches(last + 1)
  starts_alike(purchases[..last], purchases, last)
  prove history_of(purchases[..last]) == history_of.given(purchases).after(last).history
}

proof fn starts_alike(fewer: [Purchase], more: [Purchase], count: Int) {
  require 0 <= count <= fewer.size and fewer.is_prefix_of(more)
  require history_of.given(more).reaches(count)

  claim history_of.given(fewer).reaches(count)
  claim history_of.given(fewer).after(count).history == history_of.given(more).after(count).history

  if count > 0 { starts_alike(fewer, more, count - 1) }
}

// A salon that had never stocked up buys a lot at `at`, and then only tops up. However often it
// does, it isn't expected before the stock-up alone would have been. If it then stops, it lapses
// once its stock and its grace have run out. This is all in terms of its purchases, so it also
// shows that the stock-up is found, and isn't ended early.
pub proof fn a_stock_up_outlasts_its_top_ups_and_then_lapses(purchases: [Purchase], at: Int) {
  require are_in_order(purchases), is_first_stock_up(purchases, at)

  claim if from_purchases(purchases[..at + 1]) returns before
      and from_purchases(purchases) returns after {
    before is some(stocked)
      and if only_tops_up(purchases, at, stocked.rate) {
        after is some(later) and runs_out_in_time(stocked, later, total(purchases[at + 1..]))
      } else {
        true
      }
  }

  spec last = purchases.size - 1
  if history_of(purchases) returns _ { history_grows(purchases) }
  if last > at and history_of(purchases[..last]) returns history {
    prefix_returns(purchases[..last], at + 1)
    first_stock_up_is_found(purchases, at)
    history_grows(purchases[..at + 1])
    if history_of(purchases[..at + 1]).stock_up is some(first)
        and only_tops_up(purchases, at, first.habit.rate) {
      top_ups_keep_it_going(purchases, at, first, last)
      prove total(purchases[at + 1..]) == total(purchases[at + 1..last]) + purchases[last].amount
      if history.stock_up is some(lasting) {
        last_top_up(first, lasting, total(purchases[at + 1..last]), purchases[last])
      }
    }
  }
}

// The lemma above covers a real salon, which buys 12 every 28 days, then 72, and tops up twice.
pub proof fn the_conditions_can_be_met(purchases: [Purchase], rate: Rate) {
  require purchases.map(each => each.date.day_number()) == [0, 28, 56, 63, 70]
  require purchases.map(each => each.amount) == [12, 12, 72, 1, 2]
  require rate.amount == 12 and rate.days == 28

  claim are_in_order(purchases)
    and is_first_stock_up(purchases, 2)
    and only_tops_up(purchases, 2, rate)
}

// Until `at`, no purchase was twice the one before it. That one is twice any of them.
spec fn is_first_stock_up(purchases: [Purchase], at: Int) -> Bool {
  0 <= at < purchases.size
    and has_enough_history(purchases[..at + 1])
    and (every each in 1..at { purchases[each].amount < 2 * purchases[each - 1].amount })
    and every each in 0..at { purchases[at].amount >= 2 * purchases[each].amount }
}

// Each later purchase is at most two thirds of the last ordinary order, and comes while there's
// stock. So far they add up to less than the stock-up, or to less than has been used since.
spec fn only_tops_up(purchases: [Purchase], at: Int, rate: Rate) -> Bool {
  1 <= at < purchases.size and every each in at + 1..purchases.size {
    is_top_up_of(
      purchases[at - 1],
      purchases[at],
      total(purchases[at + 1..each]),
      purchases[each],
      rate,
    )
  }
}

spec fn is_top_up_of(
  ordinary: Purchase,
  stock_up: Purchase,
  earlier: Int,
  top_up: Purchase,
  rate: Rate,
) -> Bool {
  used = (top_up.date.day_number() - stock_up.date.day_number()) * rate.amount
  3 * top_up.amount <= 2 * ordinary.amount
    and used < (stock_up.amount + earlier) * rate.days
    and (earlier + top_up.amount < stock_up.amount or (earlier + top_up.amount) * rate.days < used)
}

spec fn total(purchases: [Purchase]) -> Int { purchases.sum(purchase => purchase.amount) }

spec fn runs_out_in_time(stocked: Forecast, later: Forecast, topped_up: Int) -> Bool {
  waited = later.last_bought.day_number() - stocked.last_bought.day_number()
  supply = topped_up * stocked.rate.days / stocked.rate.amount
  most_covered = max(stocked.days_covered + supply + 1 - waited, stocked.usual_gap)
  later.rate == stocked.rate
    and later.usual_gap == stocked.usual_gap
    and waited + later.days_covered >= stocked.days_covered
    and every today: Date {
      silence = today.day_number() - later.last_bought.day_number()
      silence <= most_covered + max(most_covered / 2, 14) or has_lapsed(later, today)
    }
}

proof fn prefix_returns(purchases: [Purchase], count: Int) {
  require 0 <= count <= purchases.size and history_of(purchases) returns _
  decreases purchases.size

  claim history_of(purchases[..count]) returns _

  if count < purchases.size {
    history_grows(purchases)
    prefix_returns(purchases[..purchases.size - 1], count)
  }
}

proof fn steady_orders_are_ordinary(purchases: [Purchase]) {
  require history_of(purchases) returns _
  require every at in 1..purchases.size { purchases[at].amount < 2 * purchases[at - 1].amount }
  decreases purchases.size

  claim history_of(purchases).stock_up is none
  claim are_ordinary(history_of(purchases).orders, purchases)

  if purchases.size > 0 {
    history_grows(purchases)
    steady_orders_are_ordinary(purchases[..purchases.size - 1])
    usual_is_an_ordinary_order(history_of(purchases[..purchases.size - 1]).orders)
  }
}

spec fn are_ordinary(orders: [Order], purchases: [Purchase]) -> Bool {
  orders.size == purchases.size and every at in 0..orders.size {
    not orders[at].is_stock_up
      and orders[at].amount == purchases[at].amount
      and orders[at].date == purchases[at].date
  }
}

proof fn usual_is_an_ordinary_order(orders: [Order]) {
  require every order in orders { not order.is_stock_up }

  claim if orders.last() is some(last) {
    usual_order_of(orders) is some(usual)
      and usual >= last.amount
      and any order in orders { order.amount == usual }
  } else {
    usual_order_of(orders) is none
  }
}

proof fn first_stock_up_is_found(purchases: [Purchase], at: Int) {
  require are_in_order(purchases), is_first_stock_up(purchases, at)
  require history_of(purchases[..at + 1]) returns _

  claim history_of(purchases[..at + 1]).stock_up is some(first)
    and is_fresh(first, purchases[at])
    and first.usual_order >= purchases[at - 1].amount

  history_grows(purchases[..at + 1])
  steady_orders_are_ordinary(purchases[..at])
  spec orders = history_of(purchases[..at]).orders
  usual_is_an_ordinary_order(orders)
  prove history_of(purchases[..at]).covers(purchases[..at])
  prove can_learn(orders, purchases[at].date)
}

spec fn is_fresh(first: StockUp, purchase: Purchase) -> Bool {
  first.latest == purchase
    and first.bought_since == 0
    and first.full_shelf == first.habit.leftover + purchase.amount * first.habit.rate.days
}

proof fn top_ups_keep_it_going(purchases: [Purchase], at: Int, first: StockUp, count: Int) {
  require 1 <= at < count <= purchases.size and only_tops_up(purchases, at, first.habit.rate)
  require history_of(purchases[..count]) returns _, history_of(purchases[..at + 1]) returns _
  require history_of(purchases[..at + 1]).stock_up == first
  require is_fresh(first, purchases[at]) and first.usual_order >= purchases[at - 1].amount
  decreases count

  claim history_of(purchases[..count]).stock_up is some(lasting)
    and lasting.latest == purchases[count - 1]
    and is_after_top_ups(first, lasting, total(purchases[at + 1..count]))

  if count > at + 1 {
    history_grows(purchases[..count])
    top_ups_keep_it_going(purchases, at, first, count - 1)
    spec earlier = total(purchases[at + 1..count - 1])
    one_more_top_up(
      purchases[at - 1],
      first,
      earlier,
      history_of(purchases[..count - 1]),
      purchases[count - 1],
      history_of(purchases[..count]),
    )
  }
}

proof fn one_more_top_up(
  ordinary: Purchase,
  first: StockUp,
  earlier: Int,
  before: History,
  top_up: Purchase,
  after: History,
) {
  require is_fresh(first, first.latest) and first.usual_order >= ordinary.amount
  require before.stock_up is some(lasting) and is_after_top_ups(first, lasting, earlier)
  require is_top_up_of(ordinary, first.latest, earlier, top_up, first.habit.rate)
  require follows_the_rules(before, top_up, after)

  claim after.stock_up is some(next)
    and next.latest == top_up
    and is_after_top_ups(first, next, earlier + top_up.amount)
}

spec fn is_after_top_ups(first: StockUp, lasting: StockUp, topped_up: Int) -> Bool {
  rate = first.habit.rate
  lasting.habit.rate == rate
    and lasting.habit.usual_gap == first.habit.usual_gap
    and lasting.usual_order == first.usual_order
    and lasting.full_shelf == first.full_shelf
    and lasting.bought_since == topped_up * rate.days
    and left_on(lasting, lasting.latest.date)
      == left_on(first, lasting.latest.date) + topped_up * rate.days
}

proof fn last_top_up(first: StockUp, lasting: StockUp, earlier: Int, top_up: Purchase) {
  spec waited = top_up.date.day_number() - first.latest.date.day_number()
  spec rate = first.habit.rate

  require is_after_top_ups(first, lasting, earlier) and earlier >= 0 and waited > 0
  require waited * rate.amount < (first.latest.amount + earlier) * rate.days

  claim lasting.habit_on(top_up.date) is some(habit)
    and runs_out_in_time(
      first.habit.after_buying(first.latest),
      habit.after_buying(top_up),
      earlier + top_up.amount,
    )

  days_add_up(first.shelf(), (earlier + top_up.amount) * rate.days, waited, rate.amount)
}
