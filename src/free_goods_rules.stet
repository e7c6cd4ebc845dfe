// The rules for free goods, as README.md gives them. The claims in free_goods.stet are stated in
// these terms, so they repeat its numbers.
part of free_goods

pub spec fn has_paid_on(date: Date, movements: [Movement]) -> Bool {
  any each in movements { each.date == date and each.amount > 0 and not each.is_free }
}

// These are free goods, and not a bonus.
spec fn is_gift_among(movement: Movement, movements: [Movement]) -> Bool {
  movement.amount > 0 and not has_paid_on(movement.date, movements)
}

// Each line with a price is there once, and each bonus is there in full.
spec fn has_all_that_was_bought(found: [Movement], movements: [Movement]) -> Bool {
  is_permutation(found.filter(each => not each.is_free), movements.filter(each => not each.is_free))
    and every line in movements {
      if line.amount > 0 and has_paid_on(line.date, movements) {
        any each in found { identical(each, line) }
      }
    }
}

spec fn are_left_of(found: [Movement], movements: [Movement]) -> Bool {
  every each in found {
    any line in movements { is_left_of(each, line) }
  }
}

// It's the same line, less any part that was swapped.
spec fn is_left_of(rest: Movement, whole: Movement) -> Bool {
  identical(rest, Movement { ..whole, amount: rest.amount })
    and (0 <= rest.amount <= whole.amount or whole.amount <= rest.amount <= 0)
}

spec fn can_be_swapped(given_on: Date, movements: [Movement]) -> Bool {
  any each in movements {
    each.is_free and each.amount < 0 and -90 <= each.date.day_number() - given_on.day_number() <= 90
  }
}

spec fn are_swapped_from(
  gifts: [Movement],
  trades: [Movement],
  given: [Movement],
  unswapped: [Movement],
) -> Bool {
  gifts.size == given.size
    and trades.size == unswapped.size
    and (every at in 0..gifts.size {
      is_left_of(gifts[at], given[at])
        and (gifts[at].amount == given[at].amount or can_be_swapped(given[at].date, unswapped))
    })
    and every at in 0..trades.size {
      is_left_of(trades[at], unswapped[at])
        and (trades[at].amount == unswapped[at].amount
          or (unswapped[at].is_free and unswapped[at].amount < 0))
    }
}

pub spec fn kits_among(movements: [Movement]) -> [Movement] {
  opaque
  if not (after_swaps(movements) returns _) { return [] }
  parted = after_swaps(movements)
  parted.gifts.filter(gift => is_kit(gift, parted))
}

spec fn is_kit(gift: Movement, parted: Parted) -> Bool {
  gift.is_replacement and gift.amount > 0 and is_kit_day(gift.date, parted)
}

spec fn is_kit_day(date: Date, parted: Parted) -> Bool {
  opaque
  replacements = parted.gifts.filter(gift => gift.is_replacement and gift.amount > 0)
  total = replacements.filter(gift => gift.date == date).sum(gift => gift.amount)
  before = parted.trades.filter(each => each.date < date)
  Ledger.of(before) returns _
    and Ledger.of(before).kept() is some(earlier)
    and makes_a_kit(total, date, earlier)
}

spec fn makes_a_kit(total: Int, date: Date, earlier: Kept) -> Bool {
  forecast.from_purchases(earlier.purchases) is some(learned)
    and not forecast.has_lapsed(learned, date)
    and forecast.usual_order(earlier.purchases) is some(usual)
    and 2 * total > usual
    and earlier.purchases.get(earlier.purchases.size - 2) is some(previous)
    and any lot in earlier.lots { lot.is_replaced and lot.date > previous.date }
}
