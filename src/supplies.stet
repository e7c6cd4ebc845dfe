// Brings the orders and the catalog together, to say where each salon stands with each family.
part supply_rules, supply_proofs

import time { Date }
import ./catalog { Catalog, Product }
import ./cutbacks { Cutback }
import ./forecast { Forecast, Purchase }
import ./free_goods
import ./orders { Line, Orders }
import ./purchases { Kept, Movement }

// One family that a salon buys.
pub data Supply {
  family: Text,
  // Each product that the salon has bought or returned, even if it kept none, and when it first did
  // either. Samples, swaps and canceled lines are left out.
  skus: Map<Text, Date>,
  unit: Text,
  purchases: List<Purchase>,
  last_bought: Date,
  unit_price: F64,
  forecast: Forecast?,  // It's none until there's enough history.
  cutback: Cutback?,    // It's none unless the salon is cutting back today.
}

// Returns the supplies of each salon that `is_wanted`, in order of family. Lines that are dated
// after today are left out.
pub fn by_salon(
  catalog: Catalog,
  orders: Orders,
  today: Date,
  is_wanted: fn(Str) -> Bool,
) -> Map<Text, List<Supply>> {
  // A salon's supplies come from all of its own lines up to today, each taken once.
  claim every salon: Text {
    result.has(salon)
      == (is_wanted(salon) and not lines_of(orders.lines.values(), salon, today).is_empty())
  }

  claim every salon, bought in result {
    if of_salon(
      catalog,
      catalog.replacements(),
      lines_of(orders.lines.values(), salon, today),
      today,
    ) returns found {
      identical(bought, found)
    }
  }

  var lines_by_salon = Map<Text, List<Line>>()
  for _, line in orders.lines {
    invariant every salon, lines in lines_by_salon { is_wanted(salon) and not lines.is_empty() }
    invariant every salon: Text {
      if is_wanted(salon) {
        (lines_by_salon.get(salon) else [])
            + lines_of(_rest.entry_list().map(entry => entry.value), salon, today)
          == lines_of(orders.lines.values(), salon, today)
      }
    }

    if line.date <= today and is_wanted(line.salon) {
      lines_by_salon.get_or_insert(line.salon, []).push(line)
    }
  }

  replacements = catalog.replacements()
  Map.of_pairs(
    lines_by_salon.map((salon, lines) => (salon, of_salon(catalog, replacements, lines, today)))
  )
}

fn of_salon(catalog: Catalog, replacements: Set<Text>, lines: [Line], today: Date) -> List<Supply> {
  // Each supply comes from all of its family's lines, and no family is left out.
  claim every supply in result {
    if of_family(
      catalog,
      replacements,
      supply.family,
      lines_in(catalog, supply.family, lines),
      today,
    ) returns made {
      identical(made, some(supply))
    }
  }

  claim every line in lines {
    if catalog.family_of(line.sku) is some(family)
        and of_family(
          catalog,
          replacements,
          family,
          lines_in(catalog, family, lines),
          today,
        ) returns some(_) {
      any supply in result { supply.family == family }
    }
  }

  // Samples never pass for a purchase, which could hide a lapse or end an answer.
  claim every supply in result {
    was_bought(supply, catalog, replacements, lines_in(catalog, supply.family, lines))
  }

  var found = List<Supply>()
  groups = lines.group_by(line => catalog.family_of(line.sku))
  for tracked, family_lines in groups {
    // This makes the proof quicker and steadier.
    invariant every supply in found {
      if of_family(
        catalog,
        replacements,
        supply.family,
        lines_in(catalog, supply.family, lines),
        today,
      ) returns made {
        identical(made, some(supply))
      }
    }

    invariant every key, _ in groups {
      if not _rest.has(key)
          and key is some(done)
          and of_family(
            catalog,
            replacements,
            done,
            lines_in(catalog, done, lines),
            today,
          ) returns some(_) {
        any supply in found { supply.family == done }
      }
    }

    family = tracked else continue
    prove identical(family_lines, lines_in(catalog, family, lines))
    found.push(of_family(catalog, replacements, family, family_lines, today) else continue)
  }

  found.sorted_by(supply => supply.family[..])
}

// Returns none if the salon kept nothing.
fn of_family(
  catalog: Catalog,
  replacements: Set<Text>,
  family: Str,
  lines: [Line],
  today: Date,
) -> Supply? {
  spec movements = movements_of(catalog, replacements, lines)

  claim if result is some(supply) {
    supply.family == family
      and (supply.forecast is none or supply.forecast?.last_bought == supply.last_bought)
      and was_bought(supply, catalog, replacements, lines)
  }

  // The purchases, the forecast and any cutback are the ones for all that was kept.
  claim if free_goods.counted(movements) returns counted and purchases.kept(counted) is some(kept) {
    result is some(supply)
      and (every each in counted { each.amount == 0 or supply.skus.has(each.sku) })
      and supply.purchases == kept.purchases
      and supply.forecast == forecast.from_purchases(kept.purchases)
      and identical(supply.cutback, cutbacks.find(kept, today))
  }

  // A family that's cutting back has a forecast, and hasn't lapsed.
  claim if result is some(supply) and supply.cutback is not none {
    supply.forecast is some(learned) and not forecast.has_lapsed(learned, today)
  }

  // The wait for a reorder starts again with any current product or replacement, whatever old
  // stock is returned. So a switch to a replacement isn't a lapse.
  claim every line in lines {
    if outlasts_returns(line, lines, catalog, replacements) {
      result is some(supply) and line.date.day_number() <= supply.last_bought.day_number()
    }
  }

  // That goes for a starter kit too.
  claim every kit in free_goods.kits_among(movements) {
    if purchases.is_kept_whole(kit, movements) {
      result is some(supply) and kit.date.day_number() <= supply.last_bought.day_number()
    }
  }

  counted = free_goods.counted(movements_of(catalog, replacements, lines))
  proof whole_deliveries_restart_the_wait(catalog, replacements, lines)
  kept = try purchases.kept(counted)
  proof purchases_are_paid_for_or_kits(catalog, replacements, lines)
  Supply {
    family,
    skus: first_dates(counted),
    unit: product(catalog, lines[0]).unit,
    purchases: kept.purchases,
    last_bought: kept.purchases[kept.purchases.size - 1].date,
    unit_price: kept.unit_price,
    forecast: forecast.from_purchases(kept.purchases),
    cutback: cutbacks.find(kept, today),
  }
}

// Leaves out the movements that were canceled, or swapped in full.
fn first_dates(movements: [Movement]) -> Map<Text, Date> {
  claim every each in movements {
    each.amount == 0 or (result.get(each.sku) is some(first) and first <= each.date)
  }

  var firsts = Map<Text, Date>()
  for at, each in movements {
    invariant every seen in 0..at {
      movements[seen].amount == 0
        or (firsts.get(movements[seen].sku) is some(first) and first <= movements[seen].date)
    }

    if each.amount == 0 { continue }
    edit first = firsts.get_or_insert(each.sku, each.date)
    if each.date < first { first = each.date }
  }

  firsts
}

fn product(catalog: Catalog, line: Line) -> read Product {
  catalog.get(line.sku) else panic("an import refuses products that aren't in the catalog")
}

fn movements_of(catalog: Catalog, replacements: Set<Text>, lines: [Line]) -> List<Movement> {
  claim result.size == lines.size and every at in 0..lines.size {
    result[at].date == lines[at].date
      and result[at].sku == lines[at].sku
      and (result[at].amount > 0) == (lines[at].quantity > 0)
      and (result[at].amount < 0) == (lines[at].quantity < 0)
      and result[at].is_free == (lines[at].price == 0)
      and result[at].is_replaced == (catalog.get(lines[at].sku)?.replaced_by is not none)
      and result[at].is_replacement == replacements.has(lines[at].sku)
  }

  lines.map(line => movement(catalog, replacements, line))
}

fn movement(catalog: Catalog, replacements: Set<Text>, line: Line) -> Movement {
  bought = product(catalog, line)
  Movement {
    date: line.date,
    sku: line.sku,
    is_replaced: bought.replaced_by is not none,
    is_replacement: replacements.has(line.sku),
    amount: line.quantity * bought.pack_size.units,
    unit_price: F64(line.price) / F64(bought.pack_size.units),
    is_free: line.price == 0,
  }
}

// What the salon usually spends on the family in 30 days.
pub fn Supply.monthly_sales(self) -> F64 {
  rate = @forecast?.rate else return 0.0
  rate.per_month() * @unit_price
}

pub fn Supply.is_lapsed(self, today: Date) -> Bool { @forecast?.stage(today) == :lapsed }
