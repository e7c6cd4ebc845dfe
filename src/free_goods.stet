// Says what a salon's free goods count for. README.md gives the rules.
import time { Date }
import ./forecast
import ./purchases { Kept, Ledger, Movement }

// A return at 0 cancels free goods that are dated up to this long before or after it.
const swap_days = 90

// A gift is free goods other than a bonus.
pub data Parted { gifts: List<Movement>, others: List<Movement> }

// Takes one salon's movements for one family, and leaves out the samples and what was swapped.
pub fn counted(take movements: List<Movement>) -> List<Movement> {
  if not movements.any(each => each.is_free) { return movements }
  parted = after_swaps(movements)
  parted.others + starter_kits(parted)
}

// Both lists are oldest first. What was swapped in full has an amount of 0.
pub fn after_swaps(movements: [Movement]) -> Parted {
  paid_days = Set.of(movements.filter_map(each => {
    if each.amount > 0 and not each.is_free { each.date } else { none }
  }))

  in_order = purchases.oldest_first(movements)
  var gifts = in_order.filter(each => is_gift(each, paid_days))
  var others = in_order.filter(each => not is_gift(each, paid_days))
  cancel_swaps(edit gifts, edit others)
  Parted { gifts, others }
}

fn is_gift(movement: Movement, paid_days: Set<Date>) -> Bool {
  movement.is_free and movement.amount > 0 and not paid_days.has(movement.date)
}

fn cancel_swaps(edit gifts: [Movement], edit others: [Movement]) {
  var oldest = 0
  for edit returned in others {
    while returned.is_free and returned.amount < 0 and oldest < gifts.size {
      edit gift = gifts[oldest]
      days_later = time.days_between(returned.date, gift.date)
      if days_later > swap_days { break }
      if days_later < -swap_days or gift.amount == 0 {
        oldest += 1
        continue
      }

      swapped = min(gift.amount, -returned.amount)
      gift.amount -= swapped
      returned.amount += swapped
    }
  }
}

// A day's gifts are judged by the lines before that day, so sending old stock back never undoes a
// kit. Those lines have no kits among them, or one kit after another could hide a lapse.
pub fn starter_kits(parted: Parted) -> List<Movement> {
  replacements = parted.gifts.filter(gift => gift.is_replacement and gift.amount > 0)
  var kits = List<Movement>(), ledger = Ledger.new(), recorded = 0
  for given in replacements.chunks_by(gift => gift.date) {
    date = given[0].date
    while recorded < parted.others.size and parted.others[recorded].date < date {
      ledger.record(parted.others[recorded])
      recorded += 1
    }

    earlier = ledger.kept() else continue
    if is_starter_kit(given.sum(gift => gift.amount), date, earlier) { kits.extend(given) }
  }

  kits
}

fn is_starter_kit(total: i128, date: Date, earlier: Kept) -> Bool {
  if not earlier.latest_lots().any(lot => lot.is_replaced) { return false }
  usual_order = forecast.usual_order(earlier.purchases) else panic("something was kept")
  2 * total > usual_order
    and forecast.from_purchases(earlier.purchases) is some(learned)
    and learned.stage(date) != :lapsed
}
