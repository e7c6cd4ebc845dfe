// Brings the orders and the catalog together, to say where each salon stands with each family.
import time { Date }
import ./catalog { Catalog, Product }
import ./forecast { Forecast }
import ./orders { Line, Orders }
import ./purchases { Movement }

// One family that a salon buys.
pub data Supply {
  family: Text,
  skus: List<Text>,  // the products of it that the salon has bought
  unit: Text,
  last_bought: Date,
  unit_price: F64,
  forecast: Forecast?,  // It's none until there's enough history.
}

// Returns the supplies of each salon that `is_wanted`, in order of family. Lines that are dated
// after today are left out.
pub fn by_salon(
  catalog: Catalog,
  orders: Orders,
  today: Date,
  is_wanted: fn(Str) -> Bool,
) -> Map<Text, List<Supply>> {
  var lines_by_salon = Map<Text, List<Line>>()
  for _, line in orders.lines {
    if line.date <= today and is_wanted(line.salon) {
      lines_by_salon.get_or_insert(line.salon, []).push(line)
    }
  }

  Map.of_pairs(lines_by_salon.map((salon, lines) => (salon, of_salon(catalog, lines))))
}

fn of_salon(catalog: Catalog, lines: [Line]) -> List<Supply> {
  var found = List<Supply>()
  for tracked, family_lines in lines.group_by(line => catalog.family_of(line.sku)) {
    family = tracked else continue
    kept = purchases.kept(family_lines.map(line => movement(catalog, line))) else continue
    found.push(Supply {
      family,
      skus: Set.of(family_lines.map(line => line.sku)).keys(),
      unit: product(catalog, family_lines[0]).unit,
      last_bought: kept.purchases[kept.purchases.size - 1].date,
      unit_price: kept.unit_price,
      forecast: forecast.from_purchases(kept.purchases),
    })
  }

  found.sorted_by(supply => supply.family[..])
}

fn product(catalog: Catalog, line: Line) -> read Product {
  catalog.get(line.sku) else panic("an import refuses products that aren't in the catalog")
}

fn movement(catalog: Catalog, line: Line) -> Movement {
  bought = product(catalog, line)
  Movement {
    date: line.date,
    sku: line.sku,
    is_replaced: bought.replaced_by is not none,
    amount: line.quantity * bought.pack_size.units,
    unit_price: F64(line.price) / F64(bought.pack_size.units),
  }
}

// What the salon usually spends on the family in 30 days.
pub fn Supply.monthly_sales(self) -> F64 {
  rate = @forecast?.rate else return 0.0
  rate.per_month() * @unit_price
}

pub fn Supply.is_lapsed(self, today: Date) -> Bool { @forecast?.stage(today) == :lapsed }
