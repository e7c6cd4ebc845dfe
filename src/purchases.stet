// Turns one salon's order lines for one family into the purchases that it kept.
import time { Date }
import ./forecast { Purchase }

// Lines that are this close are one purchase, such as an order and the shade that it forgot.
const same_purchase_days = 3

// An order line in its family's unit, so that packs of any size can be added up.
pub data Movement {
  date: Date,
  sku: Text,
  is_replaced: Bool,
  amount: i128,     // It's negative for a return.
  unit_price: F64,  // The price of an `amount` of 1.
}

pub data Kept {
  purchases: List<Purchase>,  // These are oldest first.
  unit_price: F64,            // The average over the latest purchases.
}

// Returns none if the salon kept nothing. The movements may be in any order.
pub fn kept(movements: [Movement]) -> Kept? {
  claim if result is some(found) { forecast.are_apart(found.purchases) }

  var purchases = List<Purchase>(), spent = 0.0, amount_priced = 0.0
  for lot in reverse net_of_returns(movements) {
    if edit purchases.last() is some(later)
        and time.days_between(lot.date, later.date) <= same_purchase_days {
      later.amount += lot.amount
    } else {
      purchases.push(Purchase { date: lot.date, amount: lot.amount })
    }

    if purchases.size <= forecast.purchases_remembered {
      spent += F64(lot.amount) * lot.unit_price
      amount_priced += F64(lot.amount)
    }
  }

  if purchases.is_empty() { return none }
  Kept { purchases: purchases.reversed(), unit_price: spent / amount_priced }
}

// Returns what's left of each delivery, oldest first, as if what was returned had never been
// bought.
fn net_of_returns(movements: [Movement]) -> List<Movement> {
  var lots = List<Movement>()
  for movement in movements.sorted_by(each => (each.date, each.amount < 0, each.sku[..])) {
    if movement.amount >= 0 {
      lots.push(movement)
      continue
    }

    unmatched = take_back(edit lots, -movement.amount, lot => lot.sku == movement.sku)

    // The rest may be singles out of a box. But old stock that's sent back must not cancel the
    // purchase of its replacement, or the switch would look like a lapse.
    if not movement.is_replaced { _ = take_back(edit lots, unmatched, _ => true) }
  }

  lots.filter(lot => lot.amount > 0)
}

// Takes the amount off the matching lots, newest first, and returns what they couldn't cover.
fn take_back(edit lots: List<Movement>, amount: i128, matches: fn(Movement) -> Bool) -> i128 {
  var left = amount
  for at in reverse 0..lots.size {
    if left == 0 { break }
    if not matches(lots[at]) { continue }
    taken = min(left, lots[at].amount)
    lots[at].amount -= taken
    left -= taken
  }

  left
}
