// Reads the wholesaler's CSV files.
import csv
import system
import time { Date }
import unicode
import ./catalog { PackSize, Product }
import ./orders { Line, LineId, Price, Quantity }
import ./salon_codes { SalonCodes }
import ./salons { Salon }

pub type Code = Text where not it.is_empty(), "can't be blank"

pub type Problem =
  | missing_column(Text)
  | repeated(line: Int, code: Text)
  | repeated_order_line(line: Int, id: LineId)
  | may_be_thousands(line: Int, column: Text)

Problem is Shown {
  fn text(self) -> LogLine {
    match self {
      :missing_column(name) => "the header has no column called {name}"
      :repeated(line, code) => "code {code} is repeated with other details, on line {line}"
      :repeated_order_line(line, id) =>
        "order {id.order} line {id.line} is repeated with other details, on line {line}"
      :may_be_thousands(line, column) => "{system.unquoted_line(column)}: could be read as thousands. If it's a fraction, write four decimal places, as in 1.1250, on line {line}"
    }
  }
}

data ProductRow { sku: Code, family: Text?, pack_size: PackSize, unit: Code, replaced_by: Text? }
ProductRow is csv.Csv

// Returns the products by their codes.
pub fn products(text: Str) -> Map<Text, Product> {
  var found = Map<Text, Product>()
  each_row<ProductRow>(text, (row, line) => {
    product = Product {
      family: row.family.map(name => unicode.name_key(name)),
      pack_size: row.pack_size,
      unit: unicode.name_key(row.unit),
      replaced_by: row.replaced_by,
    }

    if found.get_or_insert(row.sku, product) != product { fail Problem.repeated(line, row.sku) }
  })

  found
}

data SalonRow { salon: Code, name: Text, rep: Text?, phone: Text }
SalonRow is csv.Csv

// Returns the salons by their codes.
pub fn salon_details(text: Str, edit codes: SalonCodes) -> Map<Text, Salon> {
  var found = Map<Text, Salon>()
  each_row<SalonRow>(text, (row, line) => {
    salon = Salon { name: row.name, rep: row.rep else salons.unassigned, phone: row.phone }
    code = codes.resolve(row.salon)
    if found.get_or_insert(code, salon) != salon { fail Problem.repeated(line, code) }
  })

  found
}

data OrderRow {
  order: Code,
  line: Code,
  date: Date,
  salon: Code,
  sku: Code,
  quantity: Quantity,
  price: Price,
}

OrderRow is csv.Csv

pub fn order_lines(text: Str, edit codes: SalonCodes) -> Map<LineId, Line> {
  var found = Map<LineId, Line>()
  each_row<OrderRow>(text, (row, line_number) => {
    id = LineId.of(row.order, row.line)
    OrderRow { date, salon, sku, quantity, price, .. } = row
    line = Line { date, salon: codes.resolve(salon), sku, quantity, price }
    if found.get_or_insert(id, line) != line { fail Problem.repeated_order_line(line_number, id) }
  })

  found
}

// Passes on each row with its line number. Every column is required, even if its cells may be
// blank, so that a misspelled heading can't erase what an earlier file said.
fn each_row<Row: csv.Csv + Owned>(
  text: Str,
  handle: fn(Row, Int) fails Problem | salon_codes.Ambiguous,
) {
  separator = csv.guess_separator(text)
  tidied = without_repeated_headings(text, separator, csv.column_names<Row>())
  var reader = csv.named_reader(tidied, separator)
  reader.rename_columns(column_name)
  for name in csv.column_names<Row>() {
    if not reader.names.has(name) { fail Problem.missing_column(name) }
  }

  while reader.next() {
    if reader.row.all(cell => cell.is_blank()) { continue }
    handle(decode<Row>(reader), reader.line)
  }
}

// Between semicolons the reader refuses a number such as 1.125, in words for a programmer. That's
// the fault if the row can be read once it's told that the point is a decimal one.
fn decode<Row: csv.Csv + Owned>(reader: csv.Reader) -> Row {
  options = csv.RecordOptions { trim_cells: true }
  reader.decode<Row>(options) catch e {
    _ = reader.decode<Row>(csv.RecordOptions { ..options, decimal_mark: :point })
    fail Problem.may_be_thousands(e.line, e.column)
  }
}

fn column_name(heading: Str) -> Text { heading.trim().lower_ascii().replace(" ", "_") }

// The reader refuses any repeated heading, so this blanks the repeats of those that aren't wanted.
fn without_repeated_headings(text: Str, separator: csv.Separator, wanted: [Text]) -> Text {
  var header = csv.reader(text, separator)
  if not header.next() { return text }

  var seen = Set<Text>(), changes = List<csv.Change>()
  for column, heading in header.row {
    name = column_name(heading)
    if not seen.add(name) and not wanted.has(name) {
      changes.push(:set(header.row_number, column, ""))
    }
  }

  if changes.is_empty() { return text }
  csv.with_changes(text, csv.Writer.for_programs(separator), changes) catch csv.MissingRow(_) {
    panic("the header was just read")
  }
}
