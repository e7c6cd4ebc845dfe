// The terms of the claims in supplies.stet. They speak of order lines as they were imported, and
// not of movements, so that a slip in turning one into the other would break a claim.
part of supplies

spec fn lines_of(lines: [Line], salon: Str, today: Date) -> [Line] {
  lines.filter(line => line.salon == salon and line.date <= today)
}

spec fn lines_in(catalog: Catalog, family: Str, lines: [Line]) -> [Line] {
  lines.filter(line => catalog.family_of(line.sku) == family)
}

// The salon paid or got a starter kit on the day of each purchase, and the day that its wait began.
spec fn was_bought(
  supply: Supply,
  catalog: Catalog,
  replacements: Set<Text>,
  lines: [Line],
) -> Bool {
  opaque
  movements_of(catalog, replacements, lines) returns _
    and supply.purchases.last()?.date == supply.last_bought
    and every purchase in supply.purchases {
      has_paid_on(purchase.date, lines)
        or any kit in free_goods.kits_among(movements_of(catalog, replacements, lines)) {
          kit.date == purchase.date
        }
    }
}

// This says of order lines what `free_goods.has_paid_on` says of their movements.
spec fn has_paid_on(date: Date, lines: [Line]) -> Bool {
  any line in lines { line.date == date and line.quantity > 0 and line.price > 0 }
}

// It's a paid line or a bonus, and no return can come off it. The part about returns says of order
// lines what `purchases.is_kept_whole` says of their movements.
spec fn outlasts_returns(
  bought: Line,
  lines: [Line],
  catalog: Catalog,
  replacements: Set<Text>,
) -> Bool {
  bought.quantity > 0 and has_paid_on(bought.date, lines) and every other in lines {
    other.quantity >= 0
      or other.date.day_number() < bought.date.day_number()
      or (other.sku != bought.sku
        and catalog.get(other.sku)?.replaced_by is not none
        and (replacements.has(bought.sku) or catalog.get(bought.sku)?.replaced_by is none))
  }
}
