// What the rules of a stock-up come to for a salon, in terms of its purchases and its forecasts.
part of forecast

// While a stock-up lasts, a purchase leaves the rate and the usual gap as they were, and never
// brings the reorder forward. Unless the stock is nearly gone, it puts it off by its own supply.
pub proof fn top_ups_only_postpone_the_reorder(purchases: [Purchase]) {
  spec last = purchases.size - 1

  require last >= 1
    and every at in 1..purchases.size { purchases[at - 1].date < purchases[at].date }

  claim if from_purchases(purchases) returns after
      and from_purchases(purchases[..last]) returns before
      and history_of(purchases[..last]).stock_up is some(lasting)
      and lasts_until(lasting, purchases[last].date) {
    before is some(sooner)
      and after is some(later)
      and is_topped_up(sooner, later, purchases[last].amount)
  }

  if history_of(purchases[..last]) returns history {
    history_grows(purchases[..last])
    if history.stock_up is some(lasting) and lasts_until(lasting, purchases[last].date) {
      topping_up(lasting, purchases[last])
    }
  }
}

proof fn topping_up(lasting: StockUp, top_up: Purchase) {
  require lasts_until(lasting, top_up.date)

  claim lasting.habit_on(top_up.date) is some(habit)
    and is_topped_up(
      lasting.habit.after_buying(lasting.latest),
      habit.after_buying(top_up),
      top_up.amount,
    )

  spec waited = top_up.date.day_number() - lasting.latest.date.day_number()
  spec rate = lasting.habit.rate
  days_add_up(lasting.shelf(), top_up.amount * rate.days, waited, rate.amount)
}

proof fn days_add_up(shelf: Int, bought: Int, waited: Int, daily: Int) {
  require daily > 0 and bought >= 0 and waited > 0 and waited * daily < shelf

  claim waited + (shelf - daily * waited + bought) / daily >= shelf / daily + bought / daily
  claim waited + (shelf - daily * waited + bought) / daily <= shelf / daily + bought / daily + 1
  claim bought / daily >= 0
}

spec fn lasts_until(lasting: StockUp, date: Date) -> Bool {
  waited = date.day_number() - lasting.latest.date.day_number()
  habit = lasting.habit
  waited > 0
    and waited * habit.rate.amount < habit.leftover + lasting.latest.amount * habit.rate.days
}

spec fn is_topped_up(sooner: Forecast, later: Forecast, amount: Int) -> Bool {
  supply = amount * sooner.rate.days / sooner.rate.amount
  waited = later.last_bought.day_number() - sooner.last_bought.day_number()
  delay = waited + later.days_covered - sooner.days_covered
  later.rate == sooner.rate
    and later.usual_gap == sooner.usual_gap
    and delay >= 0
    and (sooner.days_covered == sooner.usual_gap or delay >= supply)
    and (later.days_covered == later.usual_gap or delay <= supply + 1)
}

// A longer history is the shorter one, and then one step by the rules.
proof fn history_grows(purchases: [Purchase]) {
  spec last = purchases.size - 1

  require last >= 0 and history_of(purchases) returns _

  claim history_of(purchases[..last]) returns _
  claim follows_the_rules(history_of(purchases[..last]), purchases[last], history_of(purchases))
  claim if history_of(purchases).stock_up is some(lasting) {
    lasting.latest == purchases[last]
      and history_of(purchases[..last]).habit_on(purchases[last].date) == lasting.habit
  }

  prove history_of.given(purchases).reaches(last + 1)
  prove history_of.given(purchases).reaches(last)
  starts_alike(purchases[..last], purchases, last)
  prove history_of(purchases[..last]) == history_of.given(purchases).after(last).history
  prove history_of(purchases) == history_of.given(purchases).after(last + 1).history
}

proof fn starts_alike(fewer: [Purchase], more: [Purchase], count: Int) {
  require 0 <= count <= fewer.size and fewer.is_prefix_of(more)
  require history_of.given(more).reaches(count)

  claim history_of.given(fewer).reaches(count)
  claim history_of.given(fewer).after(count).history == history_of.given(more).after(count).history

  if count > 0 { starts_alike(fewer, more, count - 1) }
}
