// Reads the wholesaler's CSV files.
import csv
import unicode
import ./catalog { PackSize, Product }

pub type Code = Text where not it.is_empty(), "can't be blank"

pub type Problem = missing_column(Text) | repeated(line: Int, what: Text)

Problem is Shown {
  fn text(self) -> LogLine {
    match self {
      :missing_column(name) => "the header has no column called {name}"
      :repeated(line, what) => "line {line}: {what} is also on an earlier line, with other details"
    }
  }
}

data ProductRow { sku: Code, family: Text?, pack_size: PackSize, unit: Code, replaced_by: Text? }
ProductRow is csv.Csv

// Returns the products by their codes.
pub fn products(text: Str) -> Map<Text, Product> {
  var found = Map<Text, Product>()
  each_row<ProductRow>(text, (row, line) => {
    product = Product {
      family: row.family.map(name => unicode.name_key(name)),
      pack_size: row.pack_size,
      unit: unicode.name_key(row.unit),
      replaced_by: row.replaced_by,
    }

    if found.get_or_insert(row.sku, product) != product { fail Problem.repeated(line, row.sku) }
  })

  found
}

// Passes on each row with its line number. Every column is required, even if its cells may be
// blank, so that a misspelled heading can't erase what an earlier file said.
fn each_row<Row: csv.Csv + Owned>(text: Str, handle: fn(Row, Int) fails Problem) {
  var reader = csv.named_reader(text, csv.guess_separator(text))
  reader.rename_columns(name => name.trim().lower_ascii().replace(" ", "_"))
  for name in csv.column_names<Row>() {
    if not reader.names.has(name) { fail Problem.missing_column(name) }
  }

  while reader.next() {
    if reader.row.all(cell => cell.is_blank()) { continue }
    handle(reader.decode<Row>(csv.RecordOptions { trim_cells: true }), reader.line)
  }
}
