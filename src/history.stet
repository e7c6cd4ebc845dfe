// Goes through a salon's purchases in order, and tells its stock-ups and their top-ups from its
// ordinary orders. README.md gives the rule and its limits.
part of forecast

// The usual order is looked for over this long, which spans a main order and its top-ups.
const usual_order_days = 91

// A promotion's deliveries come within this long, and within one and a half usual gaps.
const promotion_days = 42

// It takes this many large orders, counting the stock-up itself, to show that a salon has grown.
const large_orders_in_growth = 3

// A purchase, with any top-ups that followed it while a stock-up lasted.
data Order { date: Date, amount: Amount, is_stock_up: Bool, top_ups: i128 = 0 }

pub type History {
  orders: List<Order> = [],
  cycles: List<Cycle> = [],  // from each order to the next
  stock_up: StockUp? = none,
  latest: Purchase? = none,
  stocked_habit: Habit? = none,  // just before `latest`, if that began a stock-up or came in one
}
  claim @cycles.size == max(@orders.size - 1, 0)

pub fn History.new() -> History { History {} }

// A stock-up that the salon was living off at its latest purchase.
data StockUp {
  latest: Purchase,
  habit: Habit,  // just before `latest`, with the rate and the usual gap of the day that it began
  began: Date,
  usual_order: Amount,
  large_orders: Int,    // the stock-up itself, and any more while it lasted
  full_shelf: Stock,    // just after the latest of those
  bought_since: Stock,  // in smaller purchases
}

fn StockUp.shelf(self) -> Stock { @habit.shelf_after(@latest) }

fn history_of(purchases: [Purchase]) -> History {
  claim if are_in_order(purchases) { result.covers(purchases) }

  var history = History {}
  for at, purchase in purchases {
    invariant if are_in_order(purchases) { history.covers(purchases[..at]) }

    history.add(purchase)
  }

  history
}

// Returns the usual order once these purchases have been made, or none if there are none. If only
// stock-ups are remembered, it's the last ordinary order, as it was until that was forgotten.
pub fn usual_order(purchases: [Purchase]) -> Amount? {
  claim if usual_order_of(history_of(purchases).orders) is some(usual) { result == usual }

  history = history_of(purchases)
  history.usual_order() else history.orders.last_where(order => not order.is_stock_up)?.amount
}

// Returns the day that a stock-up began, or none unless one lasts today.
pub fn stocked_up_since(purchases: [Purchase], today: Date) -> Date? {
  claim match history_of(purchases).stock_up {
    some(lasting) if has_stock_on(lasting, today) => result == lasting.began
    else => result is none
  }

  lasting = try history_of(purchases).stock_up
  if lasting.habit_on(today) is none { none } else { lasting.began }
}

// The orders start with the first purchase, and only a stock-up's top-ups are missing from them.
spec fn History.covers(self, purchases: [Purchase]) -> Bool {
  last = purchases.last() else return @orders.is_empty() and @stock_up is none
  1 <= @orders.size <= purchases.size
    and @orders[0].date == purchases[0].date
    and @orders[@orders.size - 1].date.day_number() <= last.date.day_number()
    and if @orders.size < purchases.size or @stock_up is not none {
      @orders.size >= 3 and has_enough_history(purchases)
    } else {
      true
    }
}

// The forecast from the latest purchase. Returns none if there's too little history to learn from.
fn History.forecast(self) -> Forecast? { @habit()?.after_buying(try @latest) }

// What was known just before the latest purchase. Learning is slow, so `add` leaves it until here.
fn History.habit(self) -> Habit? {
  latest = try @latest
  @stocked_habit else learn(@cycles.last_items(cycles_read), @days_known(latest.date))
}

// What `habit` will be if the next purchase has this date. It doesn't go by that purchase's size,
// so a larger one is never expected sooner.
fn History.habit_on(self, date: Date) -> Habit? { @stock_up?.habit_on(date) else @learned_on(date) }

fn History.learned_on(self, date: Date) -> Habit? {
  claim (result is not none) == can_learn(@orders, date)

  last = try @cycle_until(date)
  learn(@cycles.last_items(cycles_read - 1) + [last], @days_known(date))
}

fn History.days_known(self, date: Date) -> Int { time.days_between(@orders[0].date, date) }

// The cycle that an order on this date would end. Returns none if that would be the first order.
fn History.cycle_until(self, date: Date) -> Cycle? {
  order = try @orders.last()
  days = time.days_between(order.date, date)
  before = if @may_be_absence(days) { @forecast() } else { none }
  Cycle { amount: order.amount + order.top_ups, days, days_away: before?.days_away(date) else 0 }
}

// The orders that the next purchase is compared with.
fn History.remembered(self) -> [Order] { @orders.last_items(cycles_remembered) }

// Returns none once the stock has run out. Until then, the time between purchases says nothing
// about how fast the salon uses the family.
fn StockUp.habit_on(self, date: Date) -> Habit? {
  leftover = @shelf() - @habit.rate.amount * time.days_between(@latest.date, date)
  if leftover <= 0 { return none }
  Habit { ..@habit, leftover }
}

pub fn History.add(edit self, purchase: Purchase) {
  // The purchase gets the habit that `habit_on` foresaw for its date.
  claim @latest == purchase
  claim if @habit() returns found {
    (old self).habit_on(purchase.date) returns _ and (old self).habit_on(purchase.date) == found
  }

  // A stock-up carries on from the very forecast that the purchase was given.
  claim if @stock_up is some(lasting) {
    lasting.latest == purchase and (old self).habit_on(purchase.date) == lasting.habit
  }

  // Only a purchase during a stock-up isn't an order of its own.
  spec dates = (old @orders).map(order => order.date)
  claim @orders.map(order => order.date) == dates + [purchase.date]
    or (old @stock_up is not none and @orders.map(order => order.date) == dates)

  claim follows_the_rules(old self, purchase, self)

  next = @stock_up_after(purchase)
  if @stock_up is some(lasting)
      and lasting.habit_on(purchase.date) is not none
      and is_top_up(purchase, lasting.usual_order) {
    @orders[@orders.size - 1].top_ups += purchase.amount
  } else {
    is_stock_up = next is some(stocked) and is_large(purchase, stocked.usual_order)
    if @cycle_until(purchase.date) is some(cycle) { @cycles.push(cycle) }
    @orders.push(Order { date: purchase.date, amount: purchase.amount, is_stock_up })
  }

  // A purchase that ends a stock-up early still has that stock-up's habit.
  @stocked_habit = next?.habit else @stock_up?.habit_on(purchase.date)
  @stock_up = next
  @latest = purchase
}

// The stock-up that the salon is living off once it has made its next purchase.
fn History.stock_up_after(self, purchase: Purchase) -> StockUp? {
  lasting = @stock_up else return @stock_up_begun_by(purchase)
  habit = lasting.habit_on(purchase.date) else return @stock_up_begun_by(purchase)

  // An ordinary order can push the stock-up out of what's remembered.
  is_forgotten = not is_top_up(purchase, lasting.usual_order)
    and not is_large(purchase, lasting.usual_order)
    and not @orders.last_items(cycles_remembered - 1).any(order => order.is_stock_up)
  if is_forgotten { none } else { lasting.after(purchase, habit) }
}

// Returns true if a stock-up lasts from the next purchase until `date`, and its reorder would come
// forward if that purchase were dated then. The habit depends on the day that it's learned on.
pub fn History.is_hastened_by_moving(self, purchase: Purchase, date: Date) -> Bool {
  lasting = @stock_up_after(purchase) else return false
  if lasting.habit_on(date) is none { return false }
  habit = @habit_on(date) else panic("a stock-up has enough history, and a later day has more")
  moved = habit.after_buying(Purchase { ..purchase, date })
  moved.days_late(date) > lasting.habit.after_buying(purchase).days_late(date)
}

fn is_large(purchase: Purchase, usual_order: Amount) -> Bool { purchase.amount >= 2 * usual_order }

fn is_top_up(purchase: Purchase, usual_order: Amount) -> Bool {
  3 * purchase.amount <= 2 * usual_order
}

fn History.stock_up_begun_by(self, purchase: Purchase) -> StockUp? {
  claim begins_rightly(self, purchase, result)

  // This rules out most purchases quickly, since the usual order is at least the last ordinary one.
  previous = try @orders.last()
  if not previous.is_stock_up and not is_large(purchase, previous.amount) { return none }

  usual_order = try @usual_order()
  if not is_large(purchase, usual_order) { return none }

  habit = try @learned_on(purchase.date)
  StockUp {
    latest: purchase,
    habit,
    began: purchase.date,
    usual_order,
    large_orders: 1,
    full_shelf: habit.shelf_after(purchase),
    bought_since: 0,
  }
}

// It's the largest recent order, or the median one if the recent ones were all small. Stock-ups are
// left out, so that one doesn't hide the next.
fn History.usual_order(self) -> Amount? {
  claim result == usual_order_of(@orders)

  ordinary = @remembered().filter(order => not order.is_stock_up)
  latest = try ordinary.last()
  var usual = ordinary.map(order => order.amount).sorted()[ordinary.size / 2]
  spec median = usual
  for at, order in ordinary {
    invariant usual == largest_recent(ordinary[..at], latest.date, median)

    if time.days_between(order.date, latest.date) <= usual_order_days {
      usual = max(usual, order.amount)
    }
  }

  usual
}

// Returns none if the purchase shows that the salon isn't living off its stock.
fn StockUp.after(self, purchase: Purchase, habit: Habit) -> StockUp? {
  bought = habit.stock_of(purchase.amount)
  next = StockUp { ..self, latest: purchase, habit }
  if not is_large(purchase, @usual_order) {
    bought_since = @bought_since + bought
    if bought_since >= @full_shelf and next.shelf() >= @full_shelf { return none }
    return StockUp { ..next, bought_since }
  }

  // Large orders that keep coming are growth. But several in quick succession are one promotion,
  // and one that comes when little is left is just the next stock-up.
  is_growth = @large_orders + 1 >= large_orders_in_growth
    and time.days_between(@began, purchase.date) >= min(3 * habit.usual_gap / 2, promotion_days)
    and 2 * habit.leftover >= bought
  if is_growth { return none }
  StockUp { ..next, large_orders: @large_orders + 1, full_shelf: next.shelf(), bought_since: 0 }
}
