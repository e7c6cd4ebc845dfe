// Carries what's proved of free goods and of purchases back to the order lines that they came from.
part of supplies

// The last purchase is no earlier than any paid line, bonus or kit that no return can come off.
proof fn whole_deliveries_restart_the_wait(
  catalog: Catalog,
  replacements: Set<Text>,
  lines: [Line],
) {
  spec movements = movements_of(catalog, replacements, lines)
  spec counted = free_goods.counted(movements)

  require movements_of(catalog, replacements, lines) returns _
  require free_goods.counted(movements) returns _

  claim if purchases.kept(counted) returns kept {
    every line in lines {
      if outlasts_returns(line, lines, catalog, replacements) { has_bought_since(line.date, kept) }
    }
  }

  claim if purchases.kept(counted) returns kept {
    every kit in free_goods.kits_among(movements) {
      if purchases.is_kept_whole(kit, movements) { has_bought_since(kit.date, kept) }
    }
  }

  // The rules for order lines agree with those for movements, so such a line is counted.
  prove every at in 0..lines.size {
    if outlasts_returns(lines[at], lines, catalog, replacements) {
      purchases.is_kept_whole(movements[at], movements)
        and free_goods.has_paid_on(movements[at].date, movements)
    }
  }

  // Every kit is counted too.
  prove every kit in free_goods.kits_among(movements) {
    any each in counted { identical(each, kit) }
  }

  // Leaving out samples and swaps adds no return.
  prove every each in counted {
    if purchases.is_kept_whole(each, movements) { purchases.is_kept_whole(each, counted) }
  }

  if purchases.kept(counted) returns _ { last_purchase_follows_whole_deliveries(counted) }
}

proof fn last_purchase_follows_whole_deliveries(counted: [Movement]) {
  require purchases.kept(counted) returns _

  claim every each in counted {
    if purchases.is_kept_whole(each, counted) {
      has_bought_since(each.date, purchases.kept(counted))
    }
  }

  // The delivery is in some purchase, and none is later than the last.
  if purchases.kept(counted) is some(kept) {
    prove every at in 0..kept.purchases.size {
      kept.purchases[at].date.day_number()
        <= kept.purchases[kept.purchases.size - 1].date.day_number()
    }
  }
}

spec fn has_bought_since(date: Date, kept: Kept?) -> Bool {
  kept is some(found)
    and found.purchases.last() is some(last)
    and date.day_number() <= last.date.day_number()
}

proof fn purchases_are_paid_for_or_kits(catalog: Catalog, replacements: Set<Text>, lines: [Line]) {
  spec movements = movements_of(catalog, replacements, lines)
  spec counted = free_goods.counted(movements)
  spec kits = free_goods.kits_among(movements)

  require movements_of(catalog, replacements, lines) returns _
  require free_goods.counted(movements) returns _

  claim if purchases.kept(counted) returns some(kept) {
    every purchase in kept.purchases {
      has_paid_on(purchase.date, lines) or any kit in kits { kit.date == purchase.date }
    }
  }

  // A purchase has the date of one of its deliveries, and each is paid for, a bonus or a kit.
  prove every each in counted {
    each.amount <= 0 or has_paid_on(each.date, lines) or any kit in kits { kit.date == each.date }
  }
}
