// Turns one salon's order lines for one family into the purchases that it kept.
import time { Date }
import ./forecast { History, Purchase }

// Lines this soon after a purchase's first are part of it, such as the shade that an order forgot.
const same_purchase_days = 3

// A return can be the credit for a line at its own price that's up to this much older.
const credit_days = 90

// An order line in its family's unit, so that packs of any size can be added up.
pub data Movement {
  date: Date,
  sku: Text,
  is_replaced: Bool,
  is_replacement: Bool,
  amount: i128,     // It's negative for a return.
  unit_price: F64,  // The price of an `amount` of 1.
  is_free: Bool,
}

pub data Kept {
  purchases: List<Purchase>,  // These are oldest first.
  unit_price: F64,            // The average over the latest purchases.
  lots: List<Movement>,       // What's left of each delivery, oldest first.
}

// The price as it was after this many purchases, which has to be at least one.
pub fn Kept.unit_price_of_first(self, count: Int) -> F64 {
  last = @purchases[count - 1]
  average_price(@lots[..@lots.partition_point(lot => lot.date <= last.date)], @purchases[..count])
}

// Returns none if the salon kept nothing. The movements may be in any order.
pub fn kept(movements: [Movement]) -> Kept? {
  claim if result is some(found) { forecast.are_in_order(found.purchases) }

  // Sending old stock back never cancels a delivery of its replacement.
  claim every delivery in movements {
    if is_kept_whole(delivery, movements) {
      result is some(found) and any purchase in found.purchases { includes(purchase, delivery) }
    }
  }

  // A return or a canceled line never passes for a purchase, which could hide a lapse.
  claim if result is some(found) {
    every purchase in found.purchases { is_delivery_day(purchase.date, movements) }
  }

  Ledger.of(oldest_first(movements)).kept()
}

// What's left of each delivery so far, as if what was returned had never been bought.
pub type Ledger { lots: List<Movement> = [] }
  claim is_oldest_first(@lots) and every lot in @lots { lot.amount >= 0 }

pub fn Ledger.new() -> Ledger { Ledger {} }

// Returns none if nothing is left.
pub fn Ledger.kept(self) -> Kept? {
  claim if result is some(found) { forecast.are_in_order(found.purchases) }

  lots = @lots.filter(lot => lot.amount > 0)
  if lots.is_empty() { return none }
  purchases = grouped(lots)
  Kept { purchases, unit_price: average_price(lots, purchases), lots }
}

// A purchase is its first lot and those soon after that one, and is dated by its latest. Going
// forward in time means that a later lot never regroups earlier ones.
fn grouped(lots: [Movement]) -> List<Purchase> {
  proved require not lots.is_empty()
    and is_oldest_first(lots)
    and every lot in lots { lot.amount > 0 }
  claim forecast.are_in_order(result)
  claim every lot in lots {
    any purchase in result { includes(purchase, lot) }
  }

  claim every purchase in result {
    any lot in lots { lot.date == purchase.date }
  }

  var purchases = List<Purchase>(), began = lots[0].date, before_latest = History.new()
  for at, lot in lots {
    invariant forecast.are_in_order(purchases) and purchases.is_empty() == (at == 0)

    invariant every done in 0..at {
      any purchase in purchases { includes(purchase, lots[done]) }
    }

    invariant if at == 0 {
      began == lots[0].date
    } else {
      purchases[purchases.size - 1].date == lots[at - 1].date
        and 0 <= lots[at - 1].date.day_number() - began.day_number() <= 3
    }

    // A lot from before `began` is in a purchase whose day can't move.
    invariant every done in 0..at {
      lots[done].date.day_number() >= began.day_number()
        or any each in 0..purchases.size - 1 { includes(purchases[each], lots[done]) }
    }

    is_soon = time.days_between(began, lot.date) <= same_purchase_days
    if edit purchases.last() is some(latest) {
      // Joining moves the purchase's day, which mustn't bring a stock-up's reorder forward.
      if lot.date == latest.date
          or (is_soon and not before_latest.is_hastened_by_moving(latest, lot.date)) {
        latest = Purchase { date: lot.date, amount: latest.amount + lot.amount }
        continue
      }

      before_latest.add(latest)
    }

    if not is_soon { began = lot.date }
    purchases.push(Purchase { date: lot.date, amount: lot.amount })
  }

  purchases
}

fn average_price(lots: [Movement], purchases: [Purchase]) -> F64 {
  forgotten = purchases.get(purchases.size - forecast.purchases_remembered - 1)
  var spent = 0.0, amount_priced = 0.0
  for lot in reverse lots {
    if forgotten is some(purchase) and lot.date <= purchase.date { break }
    spent += F64(lot.amount) * lot.unit_price
    amount_priced += F64(lot.amount)
  }

  spent / amount_priced
}

// Every tie is settled, so that it doesn't matter which line was imported first. No price is
// negative, so prices sort as their bits do, and the proof needn't rule out a NaN.
pub fn oldest_first(movements: [Movement]) -> List<Movement> {
  claim is_oldest_first(result) and is_permutation(result, movements)

  movements.sorted_by(each => {
    flags = (each.is_free, each.is_replaced, each.is_replacement)
    (each.date, each.amount < 0, each.sku[..], each.unit_price.bits(), each.amount, flags)
  })
}

// The movements have to be oldest first.
pub fn Ledger.of(movements: [Movement]) -> Ledger {
  claim every lot in result.lots { lot.amount == 0 or is_delivery_day(lot.date, movements) }
  claim every delivery in movements {
    if is_oldest_first(movements) and is_kept_whole(delivery, movements) {
      any lot in result.lots { is_all_of(lot, delivery) }
    }
  }

  var ledger = Ledger.new()
  for at, movement in movements {
    invariant every lot in ledger.lots { lot.amount == 0 or is_delivery_day(lot.date, movements) }
    invariant every done in 0..at {
      if is_oldest_first(movements) and is_kept_whole(movements[done], movements) {
        any lot in ledger.lots { is_all_of(lot, movements[done]) }
      }
    }

    ledger.record(movement)
  }

  ledger
}

pub fn Ledger.record(edit self, movement: Movement) {
  require @lots.is_empty() or @lots[@lots.size - 1].date <= movement.date

  if movement.amount >= 0 {
    @lots.push(movement)
    return
  }

  recent = @lots.partition_point(lot => time.days_between(lot.date, movement.date) > credit_days)
  uncredited = take_back(edit @lots[recent..], -movement.amount, lot => {
    lot.unit_price == movement.unit_price and lot.sku == movement.sku
  })

  unmatched = take_back(edit @lots, uncredited, lot => lot.sku == movement.sku)

  // The rest may be singles out of a box. But old stock that's sent back only comes off other old
  // stock, and never off a replacement, or the switch would look like a lapse.
  _ = take_back(edit @lots, unmatched, lot => {
    not movement.is_replaced or (lot.is_replaced and not lot.is_replacement)
  })
}

// Takes the amount off the matching lots, newest first, and returns what they couldn't cover.
fn take_back(edit lots: [Movement], amount: i128, matches: fn(Movement) -> Bool) -> i128 {
  proved require amount >= 0 and every lot in lots { lot.amount >= 0 }
  claim result >= 0 and lots.size == (old lots).size
  claim every at in 0..lots.size {
    lots[at].date == (old lots)[at].date
      and lots[at].sku == (old lots)[at].sku
      and lots[at].is_replaced == (old lots)[at].is_replaced
      and lots[at].is_replacement == (old lots)[at].is_replacement
      and 0 <= lots[at].amount <= (old lots)[at].amount
      and (lots[at].amount == (old lots)[at].amount or matches((old lots)[at]))
  }

  var left = amount
  for at in reverse 0..lots.size {
    if left == 0 { break }
    if not matches(lots[at]) { continue }
    taken = min(left, lots[at].amount)
    lots[at].amount -= taken
    left -= taken
  }

  left
}

// Nothing is returned from the day of this delivery on, or else it's of a current product or a
// replacement, and all that's returned is other products, which have been replaced.
pub spec fn is_kept_whole(delivery: Movement, movements: [Movement]) -> Bool {
  delivery.amount > 0 and every other in movements {
    other.amount >= 0
      or other.date.day_number() < delivery.date.day_number()
      or (other.is_replaced
        and other.sku != delivery.sku
        and (delivery.is_replacement or not delivery.is_replaced))
  }
}

spec fn includes(purchase: Purchase, delivery: Movement) -> Bool {
  0 <= purchase.date.day_number() - delivery.date.day_number() <= 3
    and purchase.amount >= delivery.amount
}

spec fn is_all_of(lot: Movement, delivery: Movement) -> Bool {
  lot.date == delivery.date
    and lot.sku == delivery.sku
    and lot.amount == delivery.amount
    and lot.is_replaced == delivery.is_replaced
    and lot.is_replacement == delivery.is_replacement
}

spec fn is_delivery_day(date: Date, movements: [Movement]) -> Bool {
  any movement in movements { movement.date == date and movement.amount > 0 }
}

pub spec fn is_oldest_first(movements: [Movement]) -> Bool {
  every later in 0..movements.size {
    every earlier in 0..later {
      movements[earlier].date.day_number() <= movements[later].date.day_number()
    }
  }
}

pub proof fn there_is_one_order(movements: [Movement], reordered: [Movement]) {
  require is_permutation(movements, reordered)

  claim identical(oldest_first(movements), oldest_first(reordered))
}
