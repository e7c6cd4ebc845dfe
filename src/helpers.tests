import time { Date }
import ./book { Book }
import ./orders { Line, LineId }
import ./purchases { Kept, Movement }
import ./salon_codes { SalonCodes }
import ./sheets

// Day 0 is Monday, 2026-01-05.
pub fn day(number: Int) -> Date {
  Date.of(2026, 1, 5)?.plus_days(number) else panic("the day is in the calendar")
}

pub fn number_of(date: Date) -> Int { time.days_between(day(0), date) }

// TUBE and BOX are color. CLASSIC was replaced by VIVID, and that by NOVA, each in a new family.
pub const usual_products: List<Text> = [
  "TUBE,Color,60,ml,",
  "BOX,Color,720,ml,",
  "CLASSIC,Classic bleach,500,g,VIVID",
  "VIVID,Vivid bleach,250,g,NOVA",
  "NOVA,Bleach,1000,g,",
  "FREIGHT,,1,each,",
]

pub fn products_file(rows: [Text]) -> Text {
  "sku,family,pack_size,unit,replaced_by\n{rows.join("\n")}\n"
}

// A row of an export. Every test writes its orders as these, unless it's about reading the text.
pub data Sale {
  day: Int,
  sku: Text,
  quantity: Int = 1,
  price: Text = "60",  // as the export spells it
  salon: Text = "S1",
  order: Text? = none,  // If it's none, the order is numbered by its place in the file.
  line: Int = 1,
}

// One sale for each day and quantity.
pub fn sales_to(
  salon: Str,
  bought: [(Int, Int)],
  sku: Str = "TUBE",
  price: Str = "6.50",
) -> List<Sale> {
  bought.map(((number, quantity)) => Sale { day: number, sku, quantity, price, salon })
}

// One sale every 30 days, from day 0 to day 90.
pub fn monthly(sale: Sale) -> List<Sale> {
  List.filled_by(4, month => Sale { ..sale, day: sale.day + month * 30 })
}

// Returns `count` purchases of the amount, which are `gap` days apart.
pub fn repeated(first_day: Int, count: Int, amount: Int, gap: Int = 28) -> List<(Int, Int)> {
  List.filled_by(count, at => (first_day + at * gap, amount))
}

pub fn orders_file(sales: [Sale]) -> Text {
  var text = "order,line,date,salon,sku,quantity,price\n"
  for at, sale in sales {
    id = "{sale.order else "{at}"},{sale.line}"
    text.add("{id},{day(sale.day)},{sale.salon},{sale.sku},{sale.quantity},{sale.price}\n")
  }

  text
}

// Reads an export as a new book would.
pub fn read_export(text: Str) -> Map<LineId, Line> {
  var codes = SalonCodes.new()
  sheets.order_lines(text, edit codes)
}

pub fn book_of(sales: [Sale]) -> Book {
  var made = Book {}
  made.catalog.update(sheets.products(products_file(usual_products)))
  _ = made.absorb(read_export(orders_file(sales)), may_amend: false)
  made
}

// "old" and "old_box" were replaced by "next", and that by "new".
pub fn moved(number: Int, sku: Str, amount: Int, unit_price: F64 = 1.0) -> Movement {
  Movement {
    date: day(number),
    sku,
    is_replaced: sku is "old" | "old_box" | "next",
    is_replacement: sku is "next" | "new",
    amount,
    unit_price,
    is_free: unit_price == 0.0,
  }
}

// Each delivery is a day and an amount.
pub fn kept_of(deliveries: [(Int, Int)]) -> Kept {
  purchases.kept(deliveries.map(((number, amount)) => moved(number, "tube", amount)))
    else panic("something was delivered")
}
