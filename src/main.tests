// Runs the real main on a simulated machine. The tests in commands/ use these helpers, with a file
// for each subject, and those here are about the command line itself.
import server/scenarios { CommandResult, run_command, start_command, write_file }
import ./helpers { Sale, orders_file, products_file, usual_products }

pub fn with_tool(scene: fn()) {
  products = products_file(usual_products)
  scenarios.run(main, autostart: false, files: [("products.csv", products)], scene)
}

// Runs a command that has to succeed, and returns what it prints.
pub fn output_of(arguments: Str) -> Text {
  ran = run_command(arguments)
  expect (ran.exit_code, ran.stderr) == (0, "")
  ran.stdout
}

pub fn refused(message: Str) -> CommandResult {
  CommandResult { exit_code: 1, stderr: "overdue: {message}\n" }
}

// Returns the codes of the salons that `calls` prints.
pub fn listed(options: Str) -> Text {
  lines = output_of("calls {options}").lines().map(line => "{line}")
  entries = lines.filter(line => not line.starts_with(" "))
  entries.filter_map(line => line.cut('(').1?.cut(')').0).join(" ")
}

// The last column of what `show` gives for each family.
pub fn statuses(salon: Str, today: Str) -> List<Text> {
  shown = output_of("show {salon} --today {today}")
  rows = shown.lines()[2..].filter(row => not row.starts_with("Call: "))
  rows.map(row => "{row.split_text("  ").last() else panic("a row has columns")}")
}

pub fn write_products(name: Str, rows: [Text]) { write_file(name, products_file(rows)) }

pub fn write_salons(name: Str, rows: [Text]) {
  write_file(name, "salon,name,rep,phone\n{rows.join("\n")}\n")
}

pub fn write_orders(name: Str, sales: [Sale]) { write_file(name, orders_file(sales)) }

// What's in the book when a test begins.
pub data Setup {
  products: List<Text> = usual_products,
  salons: List<Text> = [],
  sales: List<Sale> = [],
  answers: List<(Text, Text)> = [],  // each one's arguments, and what it has to print
}

// Runs the scene once the commands have put all of that in the book.
pub fn with_book(setup: Setup, scene: fn()) {
  Setup { products, salons, sales, .. } = setup
  with_tool(() => {
    write_products("products.csv", products)
    expect output_of("products products.csv")
      == "Read {products.size} products. The catalog has {products.size}.\n"
    if not salons.is_empty() {
      write_salons("salons.csv", salons)
      expect output_of("salons salons.csv")
        == "Read {salons.size} salons. The directory has {salons.size}.\n"
    }

    write_orders("orders.csv", sales)
    expect output_of("orders orders.csv")
      == "orders.csv: {sales.size} new lines, 0 already known, 0 amended.\n"
    for (arguments, printed) in setup.answers { expect output_of("answer {arguments}") == printed }
    scene()
  })
}

test "a wrong command line exits with 2" with scenarios {
  with_tool(() => {
    expect run_command("").exit_code == 2
    expect output_of("--help").contains("usage")
  })
}

test "a reader that goes away ends the tool with 141" with scenarios {
  with_tool(() => {
    process = start_command("products products.csv")
    process.close_output()
    expect process.wait_for_exit(1m) == 141
  })
}
