// What follows from the rules for free goods, and the lemmas that free_goods.stet needs.
part of free_goods

// The samples are the gifts that are left after swaps, and aren't kits.
pub proof fn samples_are_the_same_in_any_order(movements: [Movement], reordered: [Movement]) {
  require is_permutation(movements, reordered)
  require after_swaps(movements) returns _, after_swaps(reordered) returns _

  claim identical(after_swaps(movements).gifts, after_swaps(reordered).gifts)
  claim identical(kits_among(movements), kits_among(reordered))

  purchases.there_is_one_order(movements, reordered)
  prove identical(after_swaps(movements), after_swaps(reordered))
}

proof fn kits_are_free(movements: [Movement]) {
  claim kits_among(movements).is_empty() or any each in movements { each.is_free }
}

proof fn filtering_twice(
  movements: [Movement],
  first: fn(Movement) -> Bool,
  second: fn(Movement) -> Bool,
  both: fn(Movement) -> Bool,
) {
  require every each in movements { both(each) == (first(each) and second(each)) }

  claim identical(movements.filter(first).filter(second), movements.filter(both))
}

proof fn adding_kits(trades: [Movement], kits: [Movement], movements: [Movement]) {
  require has_all_that_was_bought(trades, movements)
  require are_left_of(trades, movements), are_left_of(kits, movements)
  require every each in trades { not is_gift_among(each, movements) }
  require every kit in kits { kit.is_free and is_gift_among(kit, movements) }

  claim has_all_that_was_bought(trades + kits, movements)
  claim are_left_of(trades + kits, movements)
  claim identical((trades + kits).filter(each => is_gift_among(each, movements)), kits)
}

proof fn earlier_ones_come_first(movements: [Movement], count: Int, date: Date) {
  require 0 <= count <= movements.size
  require every at in 0..movements.size { (movements[at].date < date) == (at < count) }

  claim identical(movements.filter(each => each.date < date), movements[..count])
}

// The ledger of the first movements is the ledger of them all, as it was after that many.
proof fn ledger_stops_early(movements: [Movement], count: Int) {
  require 0 <= count <= movements.size and Ledger.of.given(movements).reaches(count)

  claim Ledger.of(movements[..count]) returns _
    and identical(Ledger.of(movements[..count]), Ledger.of.given(movements).after(count).ledger)

  ledgers_start_alike(movements[..count], movements, count)
}

proof fn ledgers_start_alike(fewer: [Movement], more: [Movement], count: Int) {
  require 0 <= count <= fewer.size <= more.size and identical(fewer, more[..fewer.size])
  require Ledger.of.given(more).reaches(count)

  claim Ledger.of.given(fewer).reaches(count)
  claim identical(
    Ledger.of.given(fewer).after(count).ledger,
    Ledger.of.given(more).after(count).ledger,
  )

  if count > 0 { ledgers_start_alike(fewer, more, count - 1) }
}
