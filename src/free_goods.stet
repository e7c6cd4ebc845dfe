// Says what a salon's free goods count for. README.md gives the rules.
part free_goods_rules, free_goods_proofs

import time { Date }
import ./forecast
import ./purchases { Kept, Ledger, Movement }

// A return at 0 cancels free goods that are dated up to this long before or after it.
const swap_days = 90

// A gift is free goods other than a bonus. Each ends up swapped, a starter kit or a sample. All the
// other lines are trades: paid lines, bonuses, returns and canceled lines.
data Parted { gifts: List<Movement>, trades: List<Movement> }

// Takes one salon's movements for one family, and leaves out the samples and what was swapped.
pub fn counted(movements: [Movement]) -> List<Movement> {
  claim has_all_that_was_bought(result, movements)
  claim are_left_of(result, movements)

  // A gift counts exactly when it's a starter kit.
  claim identical(result.filter(each => is_gift_among(each, movements)), kits_among(movements))

  // Most families have no line at 0, and this saves sorting theirs.
  if not movements.any(each => each.is_free) {
    proof kits_are_free(movements)
    return movements
  }

  parted = after_swaps(movements)
  kits = starter_kits(parted)
  proof adding_kits(parted.trades, kits, movements)
  parted.trades + kits
}

// Both lists are oldest first. What was swapped in full is left with an amount of 0.
fn after_swaps(movements: [Movement]) -> Parted {
  claim purchases.is_oldest_first(result.trades)
  claim has_all_that_was_bought(result.trades, movements)
  claim are_left_of(result.trades, movements)
  claim are_left_of(result.gifts, movements)
  claim every each in result.trades { not is_gift_among(each, movements) }
  claim every gift in result.gifts { gift.is_free and not has_paid_on(gift.date, movements) }

  // Only a return at 0 within 90 days takes anything off a gift.
  claim every line in movements {
    if is_gift_among(line, movements) and not can_be_swapped(line.date, movements) {
      any gift in result.gifts { identical(gift, line) }
    }
  }

  in_order = purchases.oldest_first(movements)
  prove every line in movements {
    any each in in_order { identical(each, line) }
  }

  prove every each in in_order {
    any line in movements { identical(each, line) }
  }

  var parted = separated(in_order)
  prove every date: Date { has_paid_on(date, in_order) == has_paid_on(date, movements) }
  prove has_all_that_was_bought(parted.trades, movements)
  prove every gift in parted.gifts {
    can_be_swapped(gift.date, movements) or not can_be_swapped(gift.date, parted.trades)
  }

  spec unswapped = parted.trades
  cancel_swaps(edit parted.gifts, edit parted.trades)
  prove identical(
    parted.trades.filter(each => not each.is_free),
    unswapped.filter(each => not each.is_free),
  )
  prove every at in 0..parted.trades.size {
    any line in movements { identical(unswapped[at], line) }
      and is_left_of(parted.trades[at], unswapped[at])
  }

  parted
}

fn separated(movements: [Movement]) -> Parted {
  claim identical(result.gifts, movements.filter(each => is_gift_among(each, movements)))
  claim identical(result.trades, movements.filter(each => not is_gift_among(each, movements)))

  paid_days = Set.of(movements.filter_map(each => {
    if each.amount > 0 and not each.is_free { each.date } else { none }
  }))

  prove every each in movements { is_gift(each, paid_days) == is_gift_among(each, movements) }
  Parted {
    gifts: movements.filter(each => is_gift(each, paid_days)),
    trades: movements.filter(each => not is_gift(each, paid_days)),
  }
}

fn is_gift(movement: Movement, paid_days: Set<Date>) -> Bool {
  movement.is_free and movement.amount > 0 and not paid_days.has(movement.date)
}

// Each return at 0 cancels what it can of the gifts near it, taking both oldest first.
fn cancel_swaps(edit gifts: [Movement], edit trades: [Movement]) {
  proved require every gift in gifts { gift.amount >= 0 }

  // A swap takes as much off one side as off the other.
  claim gifts.sum(each => each.amount) + trades.sum(each => each.amount)
    == (old gifts).sum(each => each.amount) + (old trades).sum(each => each.amount)
  claim are_swapped_from(gifts, trades, old gifts, old trades)

  var oldest = 0
  for at in 0..trades.size {
    invariant are_swapped_from(gifts, trades, old gifts, old trades)

    while trades[at].is_free and trades[at].amount < 0 and oldest < gifts.size {
      edit returned = trades[at]
      edit gift = gifts[oldest]
      days_later = time.days_between(returned.date, gift.date)
      if days_later > swap_days { break }
      if days_later < -swap_days or gift.amount == 0 {
        oldest += 1
        continue
      }

      swapped = min(gift.amount, -returned.amount)
      gift.amount -= swapped
      returned.amount += swapped
    }
  }
}

// A day's gifts are judged by the lines before that day, so sending old stock back never undoes a
// kit. Those lines have no kits among them, or one kit after another could hide a lapse.
fn starter_kits(parted: Parted) -> List<Movement> {
  proved require purchases.is_oldest_first(parted.trades)
  claim identical(result, parted.gifts.filter(gift => is_kit(gift, parted)))

  replacements = parted.gifts.filter(gift => gift.is_replacement and gift.amount > 0)
  by_day = replacements.group_by(gift => gift.date)
  days = by_day.keys().sorted()

  // Each day needs what the salon had kept by then, before any later return. So the trades are
  // replayed into one Ledger, as `purchases.kept` would take every return off again for each day.
  var kit_days = Set<Date>(), ledger = Ledger.new(), recorded = 0
  for at, date in days {
    invariant 0 <= recorded <= parted.trades.size
      and identical(ledger, Ledger.of.given(parted.trades).after(recorded).ledger)
    invariant every each in 0..recorded { at > 0 and parted.trades[each].date < days[at - 1] }
    invariant every day: Date {
      kit_days.has(day) == (days[..at].has(day) and is_kit_day(day, parted))
    }

    while recorded < parted.trades.size and parted.trades[recorded].date < date {
      invariant 0 <= recorded <= parted.trades.size
        and identical(ledger, Ledger.of.given(parted.trades).after(recorded).ledger)
      invariant every each in 0..recorded { parted.trades[each].date < date }

      ledger.record(parted.trades[recorded])
      recorded += 1
    }

    proof earlier_ones_come_first(parted.trades, recorded, date)
    proof ledger_stops_early(parted.trades, recorded)
    earlier = ledger.kept() else continue
    if is_starter_kit(by_day[date].sum(gift => gift.amount), date, earlier) { kit_days.add(date) }
  }

  prove every gift in replacements { days.has(gift.date) }
  prove every gift in parted.gifts {
    is_kit(gift, parted) == (gift.is_replacement and gift.amount > 0 and kit_days.has(gift.date))
  }

  proof filtering_twice(
    parted.gifts,
    gift => gift.is_replacement and gift.amount > 0,
    gift => kit_days.has(gift.date),
    gift => is_kit(gift, parted),
  )
  replacements.filter(gift => kit_days.has(gift.date))
}

// The latest purchase has to include a replaced product, the day's total has to be over half the
// usual order, and the family mustn't have lapsed.
fn is_starter_kit(total: i128, date: Date, earlier: Kept) -> Bool {
  proved require forecast.are_in_order(earlier.purchases)
  claim result == makes_a_kit(total, date, earlier)

  previous = earlier.purchases.get(earlier.purchases.size - 2) else return false
  earlier.lots.any(lot => lot.is_replaced and lot.date > previous.date)
    and forecast.usual_order(earlier.purchases) is some(usual_order)
    and 2 * total > usual_order
    and forecast.from_purchases(earlier.purchases) is some(learned)
    and learned.stage(date) != :lapsed
}
