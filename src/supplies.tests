import ./helpers { Sale, book_of, day, monthly, orders_file, read_export }
import ./sheets

fn supplies_on(number: Int, sales: [Sale]) -> List<Supply> {
  book = book_of(sales)
  by_salon(book.catalog, book.orders, day(number), _ => true).get("S1") else []
}

fn expected_reorders(sales: [Sale]) -> List<(Text, Date?)> {
  supplies_on(1000, sales).map(supply => (supply.family, supply.forecast?.expected_reorder()))
}

const tubes = monthly(Sale { day: 0, sku: "TUBE", quantity: 6, price: "5" })

test "a box of twelve lasts as long as twelve tubes" {
  expect expected_reorders(tubes + [Sale { day: 120, sku: "BOX" }]) == [("color", day(180))]
}

test "returning a large purchase brings the reorder forward again" {
  stocked = tubes + [Sale { day: 120, sku: "BOX", quantity: 3 }]
  expect expected_reorders(stocked) == [("color", day(300))]
  expect expected_reorders(stocked + [Sale { day: 130, sku: "BOX", quantity: -2 }])
    == [("color", day(180))]
}

test "a month's sales are the rate of use at the price paid" {
  expect supplies_on(100, tubes)[0].monthly_sales().to_fixed(2) == "30.00"
}

test "untracked products and later lines are left out" {
  found = supplies_on(89, tubes + monthly(Sale { day: 0, sku: "FREIGHT" }))
  expect found.map(supply => (supply.family, supply.last_bought)) == [("color", day(60))]
}

test "a supply says when each of its products was first bought or returned" {
  sales = [Sale { day: 50, sku: "BOX" }, Sale { day: 40, sku: "BOX" }] + tubes
  skus = supplies_on(100, sales)[0].skus
  expect (skus.size, skus["BOX"], skus["TUBE"]) == (2, day(40), day(0))

  returned = Sale { day: 35, sku: "BOX", quantity: -1 }
  expect supplies_on(100, sales + [returned])[0].skus["BOX"] == day(35)
}

test "trying a small pack of the replacement, and returning the old stock, isn't a lapse" {
  sales = monthly(Sale { day: 0, sku: "CLASSIC", quantity: 4 })
    + [Sale { day: 120, sku: "VIVID" }, Sale { day: 121, sku: "CLASSIC", quantity: -2 }]
  found = supplies_on(160, sales)
  expect found.map(supply => (supply.family, supply.is_lapsed(day(160)))) == [("bleach", false)]
}

table Bleach | sku: Str  | packs_per_kilo: Int {
  classic    | "CLASSIC" | 2
  vivid      | "VIVID"   | 4
  nova       | "NOVA"    | 1
}

type Kilos = Int where 1 <= it <= 9

test "switching to a replacement gives the forecast that staying would have" (
  bought: List<(u8, Kilos, Bleach)>,
) {
  stayed =
    bought.map(((number, kilos, _)) => Sale { day: number, sku: "CLASSIC", quantity: 2 * kilos })
  switched = bought.map(((number, kilos, bleach)) => {
    Sale { day: number, sku: bleach.sku, quantity: kilos * bleach.packs_per_kilo }
  })

  expect supplies_on(300, switched).map(supply => (supply.family, supply.forecast))
    == supplies_on(300, stayed).map(supply => (supply.family, supply.forecast))
}

type Pause = Int where 1 <= it <= 60
type Dealing = buy(Kilos, Bleach) | send_back(Kilos)

// The salon sends back its newest stock, as whichever products that was bought.
test "switching to a replacement and returning stock gives the forecast that staying would have" (
  dealings: List<(Pause, Dealing)>,
) {
  var stayed = monthly(Sale { day: -90, sku: "CLASSIC", quantity: 8 })
  var switched = copy stayed, each_kilo = List.filled(16, Bleach.classic), today = 0
  for (pause, dealing) in dealings {
    today += pause
    match dealing {
      :buy(kilos, bleach) => {
        each_kilo.grow_by(kilos, bleach)
        stayed.push(kilos_of(:classic, kilos, today))
        switched.push(kilos_of(bleach, kilos, today))
      }
      :send_back(kilos) => for _ in 0..kilos {
        bleach = each_kilo.pop() else break
        stayed.push(kilos_of(:classic, -1, today))
        switched.push(kilos_of(bleach, -1, today))
      }
    }
  }

  expect supplies_on(today, switched).map(supply => (supply.family, supply.forecast))
    == supplies_on(today, stayed).map(supply => (supply.family, supply.forecast))
}

fn kilos_of(bleach: Bleach, kilos: Int, number: Int) -> Sale {
  Sale { day: number, sku: bleach.sku, quantity: kilos * bleach.packs_per_kilo }
}

type Month = Int where 1 <= it <= 8

// The old stock may go back at any time from the switch on, and be more than was ever bought.
test "a salon that switches and returns old stock only lapses if it stops" (
  switch_month: Month,
  new_kilos: Kilos,
  returns: List<(u8, Kilos)>,
) {
  old_stock = List.filled_by(switch_month, month => kilos_of(:classic, 4, month * 30))
  new_stock = List.filled_by(12, month => {
    kilos_of(if month < 6 { :vivid } else { :nova }, new_kilos, (switch_month + month) * 30)
  })

  sent_back = returns.map(((wait, kilos)) => kilos_of(:classic, -kilos, switch_month * 30 + wait))
  book = book_of(old_stock + new_stock + sent_back)
  last_day = (switch_month + 11) * 30
  for number in 0..=last_day + 40 by 5 {
    // Going from four kilos to two or fewer can be cutting back, whichever product that is.
    losses = book.leads(day(number)).flat_map(lead => lead.losses)
    expect losses.all(loss => new_kilos <= 2 and loss.kind is :cutting_back(_))
  }

  expect book.leads(day(last_day + 365)).map(lead => lead.losses[0].family) == ["bleach"]
}

test "a return of old stock comes off the old purchases, and leaves the reorder where it was" {
  stocked = monthly(kilos_of(:classic, 2, 0)) + [kilos_of(:classic, 12, 120)]
  exchanged = stocked + [kilos_of(:nova, 8, 150), kilos_of(:classic, -8, each(150, 152, 170))]
  expect expected_reorders(stocked) == [("bleach", day(300))]
  expect expected_reorders(exchanged) == [("bleach", day(300))]
}

type Wait = Int where 1 <= it <= 9

test "however close top-ups come, the reorder is later than the stock-up's" (waits: [Wait; 8]) {
  var sales = tubes + [Sale { day: 120, sku: "BOX", quantity: 3 }], today = 120
  for wait in waits {
    today += wait
    sales.push(Sale { day: today, sku: "TUBE" })
    expect supplies_on(today, sales)[0].forecast?.expected_reorder() is some(expected)
      and expected > day(300)
  }
}

type Delivery = Int where 6 <= it <= 30
type Delay = Int where 0 <= it <= 3

// Adds a tube after each wait, until the stock of the latest purchase is due to run out.
fn expect_top_ups_to_postpone(stocked: [Sale], waits: [Wait]) {
  var sales = copy stocked, today = stocked[stocked.size - 1].day
  for wait in waits {
    before = supplies_on(today, sales)[0].forecast else panic("there's enough history")
    today += wait
    if before.days_covered <= before.usual_gap or before.days_late(day(today)) >= 0 { return }
    sales.push(Sale { day: today, sku: "TUBE" })
    after = supplies_on(today, sales)[0].forecast else panic("there's enough history")
    expect after.days_late(day(today)) <= before.days_late(day(today))
  }
}

test "however a stock-up was delivered, no top-up brings the reorder forward" (
  first: Delivery,
  second: Delivery,
  delay: Delay,
  waits: [Wait; 8],
) {
  deliveries = [
    Sale { day: 120, sku: "TUBE", quantity: first },
    Sale { day: 120 + delay, sku: "TUBE", quantity: second },
  ]

  expect_top_ups_to_postpone(tubes + deliveries, waits)
}

// Two days later, the last three reorders would span two usual gaps, and count as a faster pace.
test "a top-up that would move a stock-up's day doesn't change the pace that it's used at" {
  days = List.filled_by(11, at => at * 28) + [298, 316]
  stocked = days.map(number => Sale { day: number, sku: "BOX" })
    + [Sale { day: 334, sku: "BOX", quantity: 6 }]
  expect expected_reorders(stocked) == [("color", day(532))]
  expect expected_reorders(stocked + [Sale { day: 336, sku: "TUBE" }]) == [("color", day(534))]
}

// Returns the forecasts once the products have been updated with these rows.
fn forecasts_after(rows: Str, sales: [Sale]) -> List<Forecast?> {
  var book = book_of(sales)
  book.catalog.update(sheets.products("sku,family,pack_size,unit,replaced_by\n{rows}"))
  book.supplies_of("S1", day(1000)).map(supply => supply.forecast)
}

const color_replaced = "TUBE,Color,60,ml,NEW\nBOX,Color,720,ml,NEW\nNEW,Gloss,60,ml,"

test "tubes that are sent back come off their boxes, even once both have been replaced" {
  sales = monthly(Sale { day: 0, sku: "BOX" })
    + [Sale { day: 120, sku: "BOX", quantity: 6 }, Sale { day: 127, sku: "TUBE", quantity: -60 }]
  expect forecasts_after(each("", color_replaced), sales)[0]?.expected_reorder() == day(150)
}

type Pack = tube | box
type Packs = Int where -15 <= it <= 15

test "replacing a range changes no forecast of a salon that has bought only that range" (
  dealings: List<(u8, Pack, Packs)>,
) {
  sales = monthly(Sale { day: -90, sku: "BOX" }) + dealings.map(((number, pack, quantity)) => {
    Sale { day: number, sku: pack.name.upper_ascii(), quantity }
  })

  in_the_same_family = "TUBE,Color,60,ml,T2\nBOX,Color,720,ml,B2\nT2,Color,50,ml,\nB2,Color,600,ml,"
  expect forecasts_after(each(color_replaced, in_the_same_family), sales)
    == forecasts_after("", sales)
}

type Week = Int where 0 <= it <= 5
data Row { week: Week, pack: Pack, quantity: Packs, price: u8 }

fn Row.sale(self) -> Sale {
  Sale { day: 7 * @week, sku: @pack.name.upper_ascii(), quantity: @quantity, price: "{@price}" }
}

// Each row has its place in another import of the same lines.
test "the order in which lines are imported changes nothing" (rows: List<(Row, u8)>) {
  expect supplies_on(100, rows.map(row => row.0.sale()))
    == supplies_on(100, rows.sorted_by(row => row.1).map(row => row.0.sale()))
}

test "canceled lines change nothing" (rows: List<Row>, canceled: List<Row>) {
  sales = rows.map(row => row.sale())
  expect supplies_on(100, canceled.map(row => Sale { ..row.sale(), quantity: 0 }) + sales)
    == supplies_on(100, sales)
}

type Shade = Int where 0 <= it <= 4
type Range = classic | vivid | nova
data Listed { range: Range?, replaced_by: Shade? }

// Each month the salon goes on to the replacement of its last shade, or to any shade of its family.
test "under any catalog that's accepted, a salon that switches lapses only when it stops" (
  shades: [Listed; 5],
  switches: [Shade?; 8],
) {
  var rows = "sku,family,pack_size,unit,replaced_by\n"
  for at, shade in shades {
    // Only a later shade can replace it, so that fewer catalogs are refused for a loop.
    next = if shade.replaced_by is some(later) and later > at { "{later}" } else { "" }
    rows.add("{at},{shade.range?.name else ""},60,ml,{next}\n")
  }

  var book = book_of([])
  book.catalog.update(sheets.products(rows)) catch _ { return }
  var current = shades.find_where(shade => shade.range is not none) else return
  var sales = monthly(Sale { day: -90, sku: "{current}" })
  for month, switch in switches {
    if switch is some(other) {
      if shades[other].range is not none and shades[other].range == shades[current].range {
        current = other
      }
    } else if shades[current].replaced_by is some(later) and later > current {
      current = later
    }

    sales.push(Sale { day: 30 * (month + 1), sku: "{current}" })
  }

  _ = book.absorb(read_export(orders_file(sales)), may_amend: false)
  expect book.leads(day(270)).is_empty()
  expect book.leads(day(300)).map(lead => lead.losses.size) == [1]
}

// It used to buy nine kilos a month. Its last purchase is on day 510.
test "other packs and replacements give the cutback that staying would have" (
  later: [(Kilos, Bleach); 6],
) {
  var stayed = List.filled_by(12, month => kilos_of(:classic, 9, month * 30))
  var switched = copy stayed
  for month, (kilos, bleach) in later {
    stayed.push(kilos_of(:classic, kilos, 360 + month * 30))
    switched.push(kilos_of(bleach, kilos, 360 + month * 30))
  }

  expect supplies_on(520, switched)[0].cutback == supplies_on(520, stayed)[0].cutback
}

test "a full order that's sent back doesn't hide a cutback" {
  sales = List.filled_by(12, month => kilos_of(:classic, 9, month * 30))
    + List.filled_by(4, month => kilos_of(:classic, 1, 360 + month * 30))
  ordered = sales + [kilos_of(:nova, 9, 455)]
  expect supplies_on(460, ordered)[0].cutback is none
  expect supplies_on(460, ordered + [kilos_of(:nova, -9, 460)])[0].cutback?.days_short == 78
}

const free_tubes = Sale { day: 120, sku: "TUBE", quantity: 6, price: "0" }

test "free goods are a sample, unless the same salon pays for their family on the same date" {
  paid = Sale { ..free_tubes, price: "5" }
  beside = each(
    Sale { ..paid, day: 119 },
    Sale { ..paid, day: 121 },
    Sale { ..paid, sku: "NOVA" },
    Sale { ..paid, sku: "FREIGHT" },
    Sale { ..paid, salon: "S2" },
    Sale { ..paid, quantity: 0 },
    Sale { ..paid, quantity: -1 },
  )

  expect supplies_on(200, tubes + [free_tubes, beside]) == supplies_on(200, tubes + [beside])
}

test "a bonus may be another product of the family, or its replacement" {
  expect expected_reorders(tubes + [free_tubes, Sale { day: 120, sku: "BOX" }])
    == [("color", day(210))]
  bleach = List.filled_by(5, month => kilos_of(:classic, 1, month * 30))
  expect expected_reorders(bleach + [Sale { day: 120, sku: "NOVA", price: "0" }])
    == [("bleach", day(180))]
}

test "a bonus stays one if its paid line is sent back" {
  paid = Sale { ..free_tubes, price: "5" }
  expect expected_reorders(tubes + [free_tubes, paid, Sale { ..paid, day: 125, quantity: -6 }])
    == [("color", day(150))]
}

test "a return with a price of 0 is still a return" {
  expect expected_reorders(tubes + [Sale { ..free_tubes, quantity: -6 }]) == [("color", day(90))]
}

test "a return with a price isn't swapped, so the free goods beside it only count as a kit" {
  bought = List.filled_by(4, at => kilos_of(:classic, 6, at * 28))
  given = each(Bleach.all)
  book = book_of(bought + [kilos_of(:classic, -6, 91), free_kilos_of(given, 6, 91)])
  lapses = if given == :classic { 99 } else { 137 }
  expect (book.leads(day(lapses - 1)).size, book.leads(day(lapses)).size) == (0, 1)
}

table Item | sku: Str  | family: Str {
  tube     | "TUBE"    | "color"
  box      | "BOX"     | "color"
  classic  | "CLASSIC" | "bleach"
  nova     | "NOVA"    | "bleach"
}

type NearDay = Int where 100 <= it <= 104
type Few = Int where -1 <= it <= 3

// These are crowded into a few days, so that free and paid lines often meet.
data Deal { day: NearDay, item: Item, quantity: Few, is_free: Bool }

fn Deal.sale(self) -> Sale {
  Sale { day: @day, sku: @item.sku, quantity: @quantity, price: if @is_free { "0" } else { "5" } }
}

// Free goods that may have been swapped are left to the model in free_goods.tests.
fn Deal.is_sample(self, deals: [Deal]) -> Bool {
  @quantity > 0 and @is_free and not deals.any(other => {
    is_paid_that_day = other.quantity > 0 and not other.is_free and other.day == @day
    is_returned_at_0 = other.quantity < 0 and other.is_free
    other.item.family == @item.family and (is_paid_that_day or is_returned_at_0)
  })
}

test "a sample is like a canceled line, in whatever order the lines are imported" (
  placed: [(Deal, u8); 10],
) {
  deals = placed.map(each => each.0)
  canceled =
    deals.map(deal => if deal.is_sample(deals) { Deal { ..deal, quantity: 0 } } else { deal })
  shuffled = placed.sorted_by(each => each.1).map(each => each.0)
  expect supplies_on(200, tubes + shuffled.map(deal => deal.sale()))
    == supplies_on(200, tubes + canceled.map(deal => deal.sale()))
}

// A return's price can choose what it comes off, so here it's one that no delivery has.
fn stock_after(deals: [Deal]) -> List<List<Purchase>> {
  sales = deals.map(deal => if deal.quantity < 0 {
    Sale { ..deal.sale(), price: "4" }
  } else {
    deal.sale()
  })

  supplies_on(200, tubes + sales).map(supply => supply.purchases)
}

test "a delivery that isn't a sample gives the stock that it would at any price" (
  drawn: [Deal; 10],
) {
  deals = drawn.map(deal => Deal { ..deal, is_free: deal.is_free and deal.quantity >= 0 })
  priced =
    deals.filter(deal => not deal.is_sample(deals)).map(deal => Deal { ..deal, is_free: false })
  expect stock_after(deals) == stock_after(priced)
}

type SwapDelay = Int where -90 <= it <= 90
data Swap { day: u8, kilos: Kilos, given: Bleach, returned: Bleach, delay: SwapDelay }

fn free_kilos_of(bleach: Bleach, kilos: Int, number: Int) -> Sale {
  Sale { ..kilos_of(bleach, kilos, number), price: "0" }
}

// Priced lines are on even days and free goods on odd ones, so there's no bonus.
test "free goods and as much sent back at 0 change nothing, whichever products they are" (
  priced: List<(u8, Bleach, Packs)>,
  swaps: List<Swap>,
) {
  sales = priced.map(((number, bleach, kilos)) => kilos_of(bleach, kilos, 2 * Int(number)))
  var swapped = copy sales
  for swap in swaps {
    given_on = 2 * Int(swap.day) + 1
    swapped.push(free_kilos_of(swap.given, swap.kilos, given_on))
    swapped.push(free_kilos_of(swap.returned, -swap.kilos, given_on + swap.delay))
  }

  expect supplies_on(700, swapped) == supplies_on(700, sales)
}

// It's expected on day 120, and has lapsed from day 136.
const on_the_old_range = monthly(kilos_of(:classic, 4, 0))

type SwitchDay = Int where 91 <= it <= 135
type FullOrder = Int where 3 <= it <= 30

test "a full order of the replacement gives the same forecast, whether it's paid for or free" (
  switched_on: SwitchDay,
  kilos: FullOrder,
  returns: List<(u8, Kilos)>,
  reorders: List<(u8, Kilos)>,
) {
  bleach = each(Bleach.vivid, Bleach.nova)
  sales = on_the_old_range
    + returns.map(((wait, back)) => kilos_of(:classic, -back, switched_on + wait))
    + reorders.map(((wait, more)) => kilos_of(bleach, more, switched_on + wait))
  free = supplies_on(400, sales + [free_kilos_of(bleach, kilos, switched_on)])
  paid = supplies_on(400, sales + [kilos_of(bleach, kilos, switched_on)])
  expect free.map(supply => (supply.purchases, supply.forecast, supply.skus))
    == paid.map(supply => (supply.purchases, supply.forecast, supply.skus))
}

test "once a salon has stopped paying and would have lapsed, no free goods keep it unlisted" (
  gifts: List<(u8, Bleach, Kilos)>,
) {
  given = gifts.map(((wait, bleach, kilos)) => free_kilos_of(bleach, kilos, 91 + Int(wait)))
  in_time = given.filter(sale => sale.day < 136)
  expect supplies_on(400, on_the_old_range + given) == supplies_on(400, on_the_old_range + in_time)

  // A kilo is taken to last under ten days, and the grace is half as long again.
  kilos_in_time = gifts.filter(gift => gift.0 < 45).sum(gift => Int(gift.2))
  expect book_of(on_the_old_range + given).leads(day(200 + 15 * kilos_in_time)).size == 1
}
