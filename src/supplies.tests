import ./helpers { Sale, book_of, day, monthly }

fn supplies_on(number: Int, sales: [Sale]) -> List<Supply> {
  book = book_of(sales)
  by_salon(book.catalog, book.orders, day(number), _ => true).get("S1") else []
}

fn expected_reorders(sales: [Sale]) -> List<(Text, Date?)> {
  supplies_on(1000, sales).map(supply => (supply.family, supply.forecast?.expected_reorder()))
}

const tubes = monthly(Sale { day: 0, sku: "TUBE", quantity: 6, price: 5 })

test "a box of twelve lasts as long as twelve tubes" {
  expect expected_reorders(tubes + [Sale { day: 120, sku: "BOX" }]) == [("color", day(180))]
}

test "returning a large purchase brings the reorder forward again" {
  stocked = tubes + [Sale { day: 120, sku: "BOX", quantity: 3 }]
  expect expected_reorders(stocked) == [("color", day(300))]
  expect expected_reorders(stocked + [Sale { day: 130, sku: "BOX", quantity: -2 }])
    == [("color", day(180))]
}

test "a month's sales are the rate of use at the price paid" {
  expect supplies_on(100, tubes)[0].monthly_sales().to_fixed(2) == "30.00"
}

test "untracked products and later lines are left out" {
  found = supplies_on(89, tubes + monthly(Sale { day: 0, sku: "FREIGHT" }))
  expect found.map(supply => (supply.family, supply.last_bought)) == [("color", day(60))]
}

test "trying a small pack of the replacement, and returning the old stock, isn't a lapse" {
  sales = monthly(Sale { day: 0, sku: "CLASSIC", quantity: 4 })
    + [Sale { day: 120, sku: "VIVID" }, Sale { day: 121, sku: "CLASSIC", quantity: -2 }]
  found = supplies_on(160, sales)
  expect found.map(supply => (supply.family, supply.is_lapsed(day(160)))) == [("bleach", false)]
}

table Bleach | sku: Str  | packs_per_kilo: Int {
  classic    | "CLASSIC" | 2
  vivid      | "VIVID"   | 4
  nova       | "NOVA"    | 1
}

type Kilos = Int where 1 <= it <= 9

test "switching to a replacement gives the forecast that staying would have" (
  bought: List<(u8, Kilos, Bleach)>,
) {
  stayed =
    bought.map(((number, kilos, _)) => Sale { day: number, sku: "CLASSIC", quantity: 2 * kilos })
  switched = bought.map(((number, kilos, bleach)) => {
    Sale { day: number, sku: bleach.sku, quantity: kilos * bleach.packs_per_kilo }
  })

  expect supplies_on(300, switched).map(supply => (supply.family, supply.forecast))
    == supplies_on(300, stayed).map(supply => (supply.family, supply.forecast))
}

type Wait = Int where 1 <= it <= 9

// Lines that are days apart are joined into purchases, and a new line can join them differently.
test "however close top-ups come, the reorder is later than the stock-up's" (waits: [Wait; 8]) {
  var sales = tubes + [Sale { day: 120, sku: "BOX", quantity: 3 }], today = 120
  for wait in waits {
    today += wait
    sales.push(Sale { day: today, sku: "TUBE" })
    expect supplies_on(today, sales)[0].forecast?.expected_reorder() is some(expected)
      and expected > day(300)
  }
}
