import ./helpers { read_export }

const product_header = "sku,family,pack_size,unit,replaced_by\n"

test "a spreadsheet's headings, spaces and blank rows are accepted" {
  text =
    "\u{feff}Unit;SKU;Name;Family;Pack size;Replaced by\r\nML; A1 ;Red;Color;7.5; \r\n;;;;;\r\n"
  expect products(text) == Map.of_pairs([
    ("A1", Product { family: "color", pack_size: 7.5, unit: "ml", replaced_by: none }),
  ])
}

test "a missing column is refused, even with no rows" {
  expect products("sku,family,pack_size,unit\n") fails Problem.missing_column("replaced_by")
  expect products("") fails Problem.missing_column("sku")
}

test "a pack size has to be in range" {
  expect products(
    "{product_header}A,color,{each("0", "-1", "1000001", "", "big")},ml,\n"
  ) fails csv.RecordError { column: "pack_size", line: 2, .. }
}

test "a product may only be repeated exactly" {
  expect products("{product_header}A,color,60,ml,\nA,color,60,ml,\n").size == 1
  expect products("{product_header}A,color,60,ml,\nA,color,90,ml,\n") fails Problem.repeated(3, "A")
}

const order_header = "order,line,date,salon,sku,quantity,price\n"

test "zeros before an order's number don't make it another order" {
  lines = read_export("{order_header}0012,01,2026-01-05,S,A,2,5\n12,1,2026-01-05,S,A,2,5.00\n")
  expect lines.keys() == [LineId { order: "12", line: "1" }]
}

test "zeros are dropped before an order number of any length, and kept before other codes" {
  (written, stored) = each(
    ("0020270107000000000001", "20270107000000000001"),
    ("000", "0"),
    ("100", "100"),
    ("007A", "007A"),
    ("-007", "-007"),
  )

  expect read_export("{order_header}{written},{written},2026-01-05,S,A,2,5\n").keys()
    == [LineId { order: stored, line: stored }]
}

test "one file can't give a line two meanings" {
  expect read_export(
    "{order_header}A7,1,2026-01-05,S,A,2,5\nA7,1,2026-01-05,S,A,-2,5\n"
  ) fails Problem.repeated_order_line(3, LineId { order: "A7", line: "1" })
}

test "each cell of an order line is checked" {
  (column, row) = each(
    ("order", ",1,2026-01-05,S,A,2,5"),
    ("date", "1,1,2026-02-30,S,A,2,5"),
    ("date", "1,1,05/01/2026,S,A,2,5"),
    ("salon", "1,1,2026-01-05, ,A,2,5"),
    ("quantity", "1,1,2026-01-05,S,A,1.5,5"),
    ("quantity", "1,1,2026-01-05,S,A,1000001,5"),
    ("price", "1,1,2026-01-05,S,A,2,-5"),
  )

  _ = read_export(order_header + row) catch csv.RecordError(e) {
    expect (e.column, e.line) == (column, 2)
    return
  }

  panic("the row was accepted")
}

test "two ignored columns may have the same heading, but two that are read may not" {
  row = "\n1,1,2026-01-05,S,A,2,5,Bella Hair,Red"
  expect read_export("{order_header.trim()},Name,Name{row}").size == 1
  expect read_export("{order_header.trim()},Name,Date{row}") fails csv.ParseError {
    kind: :duplicate_column,
    ..,
  }
}

table Extra | heading: Str {
  plain     | "name"
  capital   | "Name"
  spaced    | "unit price"
  joined    | "unit_price"
  quoted    | "\"a, b\""
  blank     | " "
  empty     | ""
}

test "other columns are ignored, whatever they're called and wherever they are" (
  before: List<Extra>,
  after: List<Extra>,
) {
  row = "1,1,2026-01-05,S,A,2,5"
  header = before.map(extra => "{extra.heading},").join("")
    + order_header.trim()
    + after.map(extra => ",{extra.heading}").join("")
  cells = "x,".repeat(before.size) + row + ",y".repeat(after.size)
  expect read_export("{each("", "\u{feff}", "\n")}{header}\n{cells}\n")
    == read_export(order_header + row)
}

// Returns the price that's read from the cell, or else why it's refused.
fn price_in(cell: Str, separator: Str) -> Text {
  text = "{order_header}1,1,2026-01-05,S,A,2,{cell}\n".replace(",", separator)
  lines = read_export(text) catch e { return "{e}" }
  "{lines.values()[0].price}"
}

test "a price of 0 is 0, however it's written" {
  cell = each("0.0", "0.00", "0.000", "0.00000", "00", ".00", "0.", "-0.00", "+0", " 0 ", "0E-8")
  expect price_in(cell, each(",", ";")) == price_in("0", ",")
}

type Whole = Int where -20 <= it <= 1200
type Digit = Int where 0 <= it <= 9

test "a price is read the same between semicolons, or else the refusal's advice works" (
  whole: Whole,
  digits: [Digit; 5],
) {
  for places in 1..=5 {
    cell = "{whole}.{digits[..places].map(digit => "{digit}").join("")}"
    if 1 <= whole <= 999 and places == 3 {
      expect price_in(cell, ";").contains("four decimal places")
      expect price_in("{cell}0", ";") == price_in(cell, ",")
    } else {
      expect price_in(cell, ";") == price_in(cell, ",")
    }
  }
}
