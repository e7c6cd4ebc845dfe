// These tests run the real main on a simulated machine.
import server/scenarios {
  CommandResult, check_all_or_nothing, check_concurrent, read_file, read_file_bytes, run_command,
  start_command, write_file,
}
import ./helpers {
  Sale, day, monthly, number_of, orders_file, products_file, repeated, sales_to, usual_products,
}

fn with_tool(scene: fn()) {
  products = products_file(usual_products)
  scenarios.run(main, autostart: false, files: [("products.csv", products)], scene)
}

// Runs a command that has to succeed, and returns what it prints.
fn output_of(arguments: Str) -> Text {
  ran = run_command(arguments)
  expect (ran.exit_code, ran.stderr) == (0, "")
  ran.stdout
}

fn refused(message: Str) -> CommandResult {
  CommandResult { exit_code: 1, stderr: "overdue: {message}\n" }
}

fn write_products(name: Str, rows: [Text]) { write_file(name, products_file(rows)) }

fn write_salons(name: Str, rows: [Text]) {
  write_file(name, "salon,name,rep,phone\n{rows.join("\n")}\n")
}

fn write_orders(name: Str, sales: [Sale]) { write_file(name, orders_file(sales)) }

// What's in the book when a test begins.
data Setup {
  products: List<Text> = usual_products,
  salons: List<Text> = [],
  sales: List<Sale> = [],
  answers: List<(Text, Text)> = [],  // each one's arguments, and what it has to print
}

// Runs the scene once the commands have put all of that in the book.
fn with_book(setup: Setup, scene: fn()) {
  Setup { products, salons, sales, .. } = setup
  with_tool(() => {
    write_products("products.csv", products)
    expect output_of("products products.csv")
      == "Read {products.size} products. The catalog has {products.size}.\n"
    if not salons.is_empty() {
      write_salons("salons.csv", salons)
      expect output_of("salons salons.csv")
        == "Read {salons.size} salons. The directory has {salons.size}.\n"
    }

    write_orders("orders.csv", sales)
    expect output_of("orders orders.csv")
      == "orders.csv: {sales.size} new lines, 0 already known, 0 amended.\n"
    for (arguments, printed) in setup.answers { expect output_of("answer {arguments}") == printed }
    scene()
  })
}

test "products are remembered, in the folder that was asked for" with scenarios {
  with_tool(() => {
    write_products("more.csv", ["FOIL,Foil,100,m,"])
    expect output_of("products products.csv") == "Read 6 products. The catalog has 6.\n"
    expect output_of("products more.csv") == "Read 1 product. The catalog has 7.\n"
    expect output_of("products more.csv --data other") == "Read 1 product. The catalog has 1.\n"
  })
}

test "a bad products file is refused with the reason" with scenarios {
  with_tool(() => {
    expect run_command("products x.csv") == refused(`"x.csv": no such file or folder`)
    write_products("x.csv", ["A,Color,0,ml,"])
    expect run_command("products x.csv")
      == refused("x.csv: pack_size: must be above 0, and at most 1,000,000, on line 2")
    write_products("x.csv", ["A,Color,1,ml,B"])
    expect run_command("products x.csv")
      == refused("product A is replaced by B, which isn't in the catalog")
  })
}

const shades: List<Text> = [
  "A,Classic,60,ml,", "B,Classic,60,ml,", "C,Classic,60,ml,", "N,Nova,60,ml,",
]

test "a family can't be replaced into another in part, but it can as a whole" with scenarios {
  with_tool(() => {
    write_products("shades.csv", shades)
    _ = output_of("products shades.csv")
    before = read_file_bytes("overdue-data/book")
    write_products("part.csv", ["A,Classic,60,ml,N"])
    expect run_command("products part.csv") == refused(
      "the family classic would be split, with A (replaced by N) in nova, and B, C in classic. "
        + "Replace the rest too, or correct the families"
    )

    expect read_file_bytes("overdue-data/book") == before
    write_products("whole.csv", ["A,Classic,60,ml,N", "B,Classic,60,ml,N", "C,Classic,60,ml,A"])
    expect output_of("products whole.csv") == "Read 3 products. The catalog has 4.\n"
  })
}

test "a tracked product can't be replaced by one with no family" with scenarios {
  with_tool(() => {
    write_products("blank.csv", ["TUBE,Color,60,ml,NEW", "BOX,Color,720,ml,TUBE", "NEW,,60,ml,"])
    expect run_command("products blank.csv") == refused(
      "the family color wouldn't be tracked, with TUBE (replaced by NEW), BOX (replaced by NEW) "
        + "in no family. Give the replacement a family, or correct the families"
    )
  })
}

test "a salon that goes from shade to shade, and on to their replacement, isn't listed"
    with scenarios {
  skus = ["B", "A", "N"]
  sales = List.filled_by(9, at => Sale { day: at * 28, sku: skus[at / 3], quantity: 12 })
  with_book(Setup { products: shades, sales }, () => {
    write_products("part.csv", ["A,Classic,60,ml,N"])
    write_products("rest.csv", ["A,Classic,60,ml,N", "B,Classic,60,ml,N", "C,Nova,60,ml,"])
    expect run_command("products part.csv").exit_code == 1
    _ = output_of("products rest.csv")
    expect output_of("lapsed --today 2026-08-23") == "No salon needs a call.\n"
  })
}

// An earlier release saved this. A is replaced by N but B isn't, and FOIL by WRAP, which has no
// family. S1 has bought B, A and FOIL.
const split_family_book: [u8] = embed "golden/split_family.book"

test "an older book's split family works as before, until products are imported" with scenarios {
  with_tool(() => {
    write_file("overdue-data/book", split_family_book)
    write_orders("a.csv", [Sale { day: 56, sku: "N", quantity: 12, price: "6.50", order: "4" }])
    _ = output_of("orders a.csv")
    expect output_of("show S1 --today 2026-03-02") == """
      S1, rep: unassigned
      Family   Uses a month  Worth  Usual gap  Last bought  Expected  Status
      classic             -      -          -  2026-01-05   -         too little history
      nova                -      -          -  2026-03-02   -         too little history

      """
    expect run_command("products products.csv").stderr.contains("classic would be split")
    write_products("half.csv", ["B,Classic,60,ml,N"])
    expect run_command("products half.csv").stderr.contains("foil wouldn't be tracked")
    write_products("all.csv", ["B,Classic,60,ml,N", "WRAP,Foil,100,m,"])
    expect output_of("products all.csv") == "Read 2 products. The catalog has 5.\n"
  })
}

const first_line = Sale { day: 0, sku: "TUBE", quantity: 5, price: "6", order: "1" }

test "overlapping exports count each line once" with scenarios {
  with_tool(() => {
    _ = output_of("products products.csv")
    second_line = Sale { ..first_line, line: 2 }
    write_orders("a.csv", [first_line, second_line])
    write_orders("b.csv", [second_line, Sale { day: 7, sku: "BOX", order: "2" }])
    expect output_of("orders a.csv b.csv") == """
      a.csv: 2 new lines, 0 already known, 0 amended.
      b.csv: 1 new line, 1 already known, 0 amended.

      """
    expect output_of("orders b.csv") == "b.csv: 0 new lines, 2 already known, 0 amended.\n"
  })
}

test "a line that has changed needs --amend, and a refused import saves nothing" with scenarios {
  with_tool(() => {
    _ = output_of("products products.csv")
    write_orders("a.csv", [first_line])
    write_orders("b.csv", [
      Sale { day: 0, sku: "BOX", order: "2" },
      Sale { ..first_line, quantity: 4 },
    ])
    expect run_command("orders a.csv b.csv") == refused(
      "b.csv: order 1 line 1 differs from an earlier export. If the new one is right, use --amend"
    )
    expect output_of("orders a.csv b.csv --amend") == """
      a.csv: 1 new line, 0 already known, 0 amended.
      b.csv: 1 new line, 0 already known, 1 amended.

      """
  })
}

test "an export with products that aren't in the catalog is refused" with scenarios {
  with_tool(() => {
    write_orders("a.csv", [
      Sale { ..first_line, sku: "Z" },
      Sale { ..first_line, sku: "Y", line: 2 },
    ])
    expect run_command("orders a.csv")
      == refused(`a.csv: add these products to the catalog first: "Y, Z"`)
  })
}

fn three_salons(sales: [Sale]) -> Setup {
  Setup {
    salons: ["S1,Bella Hair,Ana,555-0101", "S2,Curl Up,ana,", "S3,The Fringe,Ben,555-0103"],
    sales,
  }
}

test "show gives a salon's habits" with scenarios {
  sales = monthly(Sale { day: 0, sku: "BOX", quantity: 2 })
    + monthly(Sale { day: 0, sku: "CLASSIC" })
    + [Sale { day: 120, sku: "NOVA", quantity: 2 }, Sale { day: 9, sku: "TUBE", salon: "S9" }]
  with_book(three_salons(sales), () => {
    expect output_of("show S1 --today 2026-06-01") == """
      Bella Hair (S1), 555-0101, rep: Ana
      Family  Uses a month   Worth  Usual gap  Last bought  Expected    Status
      bleach       500.0 g   45.00    30 days  2026-05-05   2026-09-02  stocked up
      color     1,440.0 ml  120.00    30 days  2026-04-05   2026-05-05  lapsed, 27 days late

      """
    expect output_of("show S9 --today 2026-06-01") == """
      S9, rep: unassigned
      Family  Uses a month  Worth  Usual gap  Last bought  Expected  Status
      color              -      -          -  2026-01-14   -         too little history

      """
    expect output_of("show S2")
      == "Curl Up (S2), rep: ana\nIt hasn't bought anything that's tracked.\n"
    expect run_command("show S4") == refused("no salon has the code S4")
    expect run_command("show S1 --data typo") == refused("nothing has been imported into typo yet")
  })
}

// S1, S2 and S3 stop buying color after 2026-04-05. A freight line each week keeps the orders
// fresh.
fn three_lapses(other_sales: [Sale] = []) -> Setup {
  three_salons(
    monthly(Sale { day: 0, sku: "BOX", price: "100", salon: "S1" })
      + monthly(Sale { day: 0, sku: "BOX", price: "300", salon: "S2" })
      + monthly(Sale { day: 0, sku: "BOX", price: "200", salon: "S3" })
      + List.filled_by(40, week => Sale { day: week * 7, sku: "FREIGHT" })
      + other_sales
  )
}

test "lapsed ranks the salons, and warns if the orders are out of date" with scenarios {
  with_book(three_lapses(), () => {
    expect output_of("lapsed --today 2026-05-20") == "No salon needs a call.\n"
    expect output_of("lapsed --today 2026-06-04") == """
      #  Loss a month  Salon  Name        Rep  Stopped buying
      1        150.00  S2     Curl Up     ana  color
      2        100.00  S3     The Fringe  Ben  color
      3         50.00  S1     Bella Hair  Ana  color

      """
    _ = output_of("lapsed --today 2026-10-12")
    expect run_command("lapsed --today 2026-10-13").stderr
      == "overdue: warning: the newest order is from 2026-10-05, so is an export missing?\n"
  })
}

test "each representative gets a list" with scenarios {
  with_book(three_lapses(monthly(Sale { day: 0, sku: "NOVA", salon: "S9" })), () => {
    expect output_of("calls --today 2026-06-04") == """
      Calls for Ana, week of 2026-06-01
      1. Curl Up (S2)
         Likely loss: 150.00 a month
         color: 30 days late, last bought 2026-04-05, usually every 30 days, worth 300.00 a month
      2. Bella Hair (S1), 555-0101
         Likely loss: 50.00 a month
         color: 30 days late, last bought 2026-04-05, usually every 30 days, worth 100.00 a month

      Calls for Ben, week of 2026-06-01
      1. The Fringe (S3), 555-0103
         Likely loss: 100.00 a month
         color: 30 days late, last bought 2026-04-05, usually every 30 days, worth 200.00 a month

      Calls for unassigned, week of 2026-06-01
      1. S9
         Likely loss: 30.00 a month
         bleach: 30 days late, last bought 2026-04-05, usually every 30 days, worth 60.00 a month

      """
  })
}

// All four buy 12 tubes every 28 days. S4 then stops, and the others take 72 on 2026-06-22 and
// top up. S2 is a newer customer, and S3 tops up every week.
fn three_stock_ups_and_a_lapse() -> List<Sale> {
  usual = repeated(0, 6, 12)
  sales_to("S1", usual + [(168, 72), (182, 1), (196, 2), (210, 1), (224, 2)])
    + sales_to("S2", [(112, 12), (140, 12), (168, 72), (175, 1), (182, 2)])
    + sales_to("S3", usual + [(168, 72)] + repeated(175, 15, 1, gap: 7))
    + sales_to("S4", usual)
}

test "a salon that stocked up and tops up isn't chased until its stock has run out" with scenarios {
  with_book(Setup { sales: three_stock_ups_and_a_lapse() }, () => {
    for (salon, last_bought, expected) in [
      ("S1", "2026-08-17", "2026-12-21"),
      ("S2", "2026-07-06", "2026-12-14"),
      ("S3", "2026-10-05", "2027-01-11"),
    ] {
      expect output_of("show {salon} --today 2026-11-30") == """
        {salon}, rep: unassigned
        Family  Uses a month  Worth  Usual gap  Last bought  Expected    Status
        color       771.4 ml  83.57    28 days  {last_bought}   {expected}  stocked up

        """
    }

    expect run_command("lapsed --today 2026-11-30").stdout == """
      #  Loss a month  Salon  Name  Rep         Stopped buying
      1         71.19  S4           unassigned  color

      """
    expect run_command("calls --today 2026-11-30").stdout == """
      Calls for unassigned, week of 2026-11-30
      1. S4
         Likely loss: 71.19 a month
         color: 161 days late, last bought 2026-05-25, usually every 28 days, worth 83.57 a month

      """
    expect run_command("lapsed --today 2027-03-08").stdout == """
      #  Loss a month  Salon  Name  Rep         Stopped buying
      1         75.42  S4           unassigned  color
      2         31.70  S1           unassigned  color
      3         30.39  S3           unassigned  color
      4         28.65  S2           unassigned  color

      """
  })
}

// Returns the codes of the salons that `calls` prints.
fn listed(options: Str) -> Text {
  lines = output_of("calls {options}").lines().map(line => "{line}")
  entries = lines.filter(line => not line.starts_with(" "))
  entries.filter_map(line => line.cut('(').1?.cut(')').0).join(" ")
}

test "a list stays the same all week, even if its salons move or reorder" with scenarios {
  with_book(three_lapses(), () => {
    expect listed("--today 2026-06-01 --rep ANA --size 1") == "S2"
    write_salons("moved.csv", ["S2,Curl Up,Ben,"])
    _ = output_of("salons moved.csv")
    expect listed("--today 2026-06-02 --rep ben") == "S3"
    expect listed("--today 2026-06-02 --rep ana") == "S2 S1"

    write_orders("new.csv", [Sale { day: 149, sku: "BOX", price: "100", order: "N1" }])
    _ = output_of("orders new.csv")
    expect output_of("calls --today 2026-06-04 --rep ana")
      .ends_with("2. Bella Hair (S1), 555-0101\n   No call is needed now.\n")
    expect output_of("calls --today 2026-06-09 --rep ana")
      == "Calls for Ana, week of 2026-06-08\nNobody to call.\n"
    expect listed("--today 2026-06-09 --rep ben") == "S2 S3"
  })
}

test "calls refuses a mistyped representative, folder or size" with scenarios {
  with_book(three_lapses(), () => {
    expect run_command("calls --rep Anna") == refused("no salon has the representative Anna")
    expect run_command("calls --data typo") == refused("nothing has been imported into typo yet")
    expect run_command("calls --size 0").exit_code == 2
  })
}

test "an answer keeps a salon off the lists until it ends, and is shown then" with scenarios {
  with_book(three_lapses(), () => {
    expect listed("--today 2026-06-01 --rep ana --size 1") == "S2"
    expect output_of("answer S2 will-order --note 'ask for Jo' --today 2026-06-01")
      == "Recorded for Curl Up (S2): 2026-06-01 will-order, quiet until 2026-06-15, \"ask for Jo\"\n"
    expect listed("--today 2026-06-08 --rep ana") == "S1"
    expect output_of("calls --today 2026-06-15 --rep ana --size 1") == """
      Calls for Ana, week of 2026-06-15
      1. Curl Up (S2)
         Likely loss: 173.24 a month
         color: 41 days late, last bought 2026-04-05, usually every 30 days, worth 300.00 a month
         Last call: 2026-06-01 will-order, quiet until 2026-06-15, "ask for Jo"

      """
  })
}

test "an answer about one family leaves the others to call about" with scenarios {
  with_book(three_lapses(monthly(Sale { day: 0, sku: "NOVA", salon: "S3" })), () => {
    _ = output_of("calls --today 2026-06-01")
    _ = output_of("answer S3 switched --family Color --until 2026-09-01 --today 2026-06-02")
    expect output_of("lapsed --today 2026-06-04")
      .ends_with("30.00  S3     The Fringe  Ben  bleach\n")
    expect output_of("show S3 --today 2026-06-04").ends_with("""
      lapsed, 30 days late, answered
      Listed: 2026-06-01 for Ben
      Call: 2026-06-02 switched (color), quiet until 2026-09-01

      """)
  })
}

test "a salon that says do-not-call keeps its place that week, with no reason to call"
    with scenarios {
  with_book(three_lapses(), () => {
    expect listed("--today 2026-06-01 --rep ben") == "S3"
    _ = output_of("answer S3 do-not-call --family color --until 2026-06-16 --today 2026-06-01")
    expect output_of("calls --today 2026-06-02 --rep ben") == """
      Calls for Ben, week of 2026-06-01
      1. The Fringe (S3), 555-0103
         No call is needed now.
         Last call: 2026-06-01 do-not-call (color), quiet until 2026-06-16

      """
    expect listed("--today 2026-06-15 --rep ben") == ""
    expect listed("--today 2026-06-16 --rep ben") == "S3"
  })
}

test "an answer about a family still stands once its products are replaced" with scenarios {
  with_book(three_lapses(), () => {
    _ = output_of("answer S2 do-not-call --family color --today 2026-06-01")
    write_products("new.csv", [
      "BOX,Color,720,ml,GLOSS", "TUBE,Color,60,ml,GLOSS", "GLOSS,Gloss,100,ml,",
    ])
    _ = output_of("products new.csv")
    expect output_of("lapsed --today 2026-06-04") == """
      #  Loss a month  Salon  Name        Rep  Stopped buying
      1        100.00  S3     The Fringe  Ben  gloss
      2         50.00  S1     Bella Hair  Ana  gloss

      """
  })
}

test "a product that changes family doesn't lift a do-not-call for the one that it joins"
    with scenarios {
  with_book(three_lapses(monthly(Sale { day: 0, sku: "NOVA", salon: "S3" })), () => {
    _ = output_of("answer S3 do-not-call {each("--family bleach ", "")}--today 2026-06-01")
    _ = output_of("answer S3 call-again --family color --today 2026-06-02")
    expect output_of("lapsed --today 2026-06-04").contains("The Fringe  Ben  color\n")
    write_products("new.csv", ["BOX,Bleach,720,g,"])
    _ = output_of("products new.csv")
    expect listed("--today 2026-06-04 --rep ben") == ""
  })
}

test "a canceled line doesn't carry an answer into another family" with scenarios {
  canceled = Sale { day: 0, sku: "TUBE", quantity: 0, salon: "S3" }
  with_book(three_lapses(monthly(Sale { day: 0, sku: "NOVA", salon: "S3" }) + [canceled]), () => {
    _ = output_of("answer S3 do-not-call --family color --today 2026-06-01")
    write_products("new.csv", ["TUBE,Bleach,60,g,"])
    _ = output_of("products new.csv")
    expect output_of("lapsed --today 2026-06-04").contains("The Fringe  Ben  bleach\n")
  })
}

test "each lapse is printed, the costliest first, with the last call up to today" with scenarios {
  with_book(three_lapses(monthly(Sale { day: 0, sku: "NOVA", salon: "S3" })), () => {
    for date in ["2026-05-28", "2026-06-02", "2026-06-05"] {
      _ = output_of("answer S3 no-answer --today {date}")
    }

    expect output_of("calls --rep ben --today 2026-06-04") == """
      Calls for Ben, week of 2026-06-01
      1. The Fringe (S3), 555-0103
         Likely loss: 130.00 a month
         color: 30 days late, last bought 2026-04-05, usually every 30 days, worth 200.00 a month
         bleach: 30 days late, last bought 2026-04-05, usually every 30 days, worth 60.00 a month
         Last call: 2026-06-02 no-answer

      """
    expect output_of("lapsed --today 2026-06-04").contains("The Fringe  Ben  color, bleach\n")
  })
}

test "a list is still printed after its representative's last salon has moved" with scenarios {
  with_book(three_lapses(), () => {
    expect listed("--today 2026-06-01 --rep ben") == "S3"
    write_salons("moved.csv", ["S3,The Fringe,Ana,"])
    _ = output_of("salons moved.csv")
    expect listed("--today 2026-06-02") == "S2 S1 S3"
  })
}

test "calls warns of old orders, even if a line is dated in the future" with scenarios {
  with_book(three_lapses([Sale { day: 9000, sku: "FREIGHT" }]), () => {
    expect run_command("calls --today 2026-10-13").stderr
      == "overdue: warning: the newest order is from 2026-10-05, so is an export missing?\n"
  })
}

// The simulated clock starts on this day.
test "without --today, it's the clock's day" with scenarios {
  with_book(three_salons([]), () => {
    expect output_of("answer S2 no-answer") == "Recorded for Curl Up (S2): 2027-03-01 no-answer\n"
  })
}

test "a mistyped answer is refused" with scenarios {
  with_book(three_lapses(), () => {
    expect run_command("answer S4 stopped") == refused("no salon has the code S4")
    expect run_command("answer S1 stopped --family foil --today 2026-06-01")
      == refused("salon S1 hasn't bought the family foil")
    expect run_command("answer S1 stocked --until 2026-05-01 --today 2026-06-01")
      == refused("--until has to be after the day of the call")
    expect run_command("answer S1 maybe").exit_code == 2
  })
}

test "a note can't control the terminal" with scenarios {
  with_book(three_salons([]), () => {
    expect output_of("answer S1 no-answer --note 'a\u{1b}[2J\nb'")
      .ends_with("\"a\u{fffd}[2J\u{fffd}b\"\n")
  })
}

table Run         | arguments: Str {
  import_products | "products new-products.csv"
  move_salon      | "salons moved.csv"
  import_orders   | "orders new.csv newer.csv"
  call_ana        | "calls --rep ana --today 2026-06-01"
  call_ben        | "calls --rep ben --today 2026-06-01"
  answer          | "answer S2 switched --today 2026-06-01"
  rank            | "lapsed --today 2026-06-01"
}

const state_reports: List<Text> = ["show S1 --today 2026-06-01", "show S2 --today 2026-06-01"]

fn with_files_for_runs(scene: fn()) {
  with_book(three_lapses(), () => {
    write_products("new-products.csv", ["BOX,Color,900,ml,"])
    write_salons("moved.csv", ["S2,Curl Up,Ben,"])
    write_orders("new.csv", [Sale { day: 144, sku: "BOX", price: "100", order: "N1" }])
    write_orders("newer.csv", [
      Sale { day: 145, sku: "BOX", price: "300", salon: "S2", order: "N2" },
    ])
    scene()
  })
}

test "no command forgets a salon's orders, lists or answers" with scenarios {
  with_files_for_runs(() => {
    _ = output_of("calls --rep ben --today 2026-05-25")
    _ = output_of("answer S3 do-not-call --today 2026-05-25")
    before = output_of("show S3 --today 2026-06-01")
    expect before.ends_with("Listed: 2026-05-25 for Ben\nCall: 2026-05-25 do-not-call\n")
    write_products("new-products.csv", ["FOIL,Foil,100,m,"])
    _ = output_of(each(Run.all).arguments)
    expect output_of("show S3 --today 2026-06-01") == before
  })
}

test "two commands at once act as if one ran after the other" (first: Run, second: Run)
    with scenarios {
  set_time_limit(120s)
  with_files_for_runs(
    () => check_concurrent(first.arguments, second.arguments, reads: state_reports)
  )
}

test "whatever fails, the book is the old one or the new one" with scenarios {
  set_time_limit(120s)
  command = each(Run.import_orders, :call_ana, :answer).arguments
  with_files_for_runs(() => check_all_or_nothing(command, reads: state_reports))
}

// Changes one byte of an export, or cuts it off there.
test "a damaged export is absorbed or refused, and never crashes the tool" (
  position: u16,
  new_byte: u8?,
) with scenarios {
  var export = orders_file(
    monthly(Sale { day: 0, sku: "BOX" }) + [Sale { day: 95, sku: "TUBE", quantity: -1 }]
  ).into_bytes()
  at = Int(position) % export.size
  if new_byte is some(byte) { export[at] = byte } else { export.truncate(at) }
  with_tool(() => {
    write_file("export.csv", export)
    _ = output_of("products products.csv")
    before = read_file_bytes("overdue-data/book")
    imported = run_command("orders export.csv")
    if imported.exit_code != 0 {
      expect imported.exit_code == 1
      expect read_file_bytes("overdue-data/book") == before
    }

    expect run_command("calls --today 2026-09-01").exit_code == 0
  })
}

test "the largest amounts over the whole calendar don't overflow" with scenarios {
  with_tool(() => {
    write_products("sizes.csv", ["BIG,A,1000000,g,", "TINY,A,0.001,g,"])
    _ = output_of("products sizes.csv")
    big = Sale { day: 0, sku: "BIG", quantity: 1_000_000, price: "1000000000", salon: "S" }
    tiny = Sale { ..big, sku: "TINY", quantity: 1 }
    (usual, last) = each((big, tiny), (tiny, big))
    first_day = number_of(Date.of(0, 1, 1) else panic("it's in the calendar"))
    last_day = number_of(Date.of(9999, 12, 31) else panic("it's in the calendar"))
    write_orders("a.csv", [
      Sale { ..usual, day: first_day },
      Sale { ..usual, day: first_day + 31 },
      Sale { ..last, day: each(first_day + 60, last_day) },
    ])

    _ = output_of("orders a.csv")
    for command in ["show S", "lapsed", "calls", "answer S stopped"] {
      expect run_command("{command} --today {each("0000-01-01", "9999-12-31")}").exit_code == 0
    }
  })
}

test "a damaged book is reported, and left as it is" with scenarios {
  with_tool(() => {
    write_file("overdue-data/book", "damaged")
    expect run_command("products products.csv")
      == refused("the book in overdue-data is damaged, or is from a newer version")
    expect read_file("overdue-data/book") == "damaged"
  })
}

test "a wrong command line exits with 2" with scenarios {
  with_tool(() => {
    expect run_command("").exit_code == 2
    expect output_of("--help").contains("usage")
  })
}

test "a reader that goes away ends the tool with 141" with scenarios {
  with_tool(() => {
    process = start_command("products products.csv")
    process.close_output()
    expect process.wait_for_exit(1m) == 141
  })
}

// Salon 0042 buys 12 tubes every 28 days, and its later orders have lost their zeros.
test "a salon whose code loses its zeros is still one salon" with scenarios {
  with_tool(() => {
    sales = List.filled_by(9, at => {
      Sale { day: at * 28, sku: "TUBE", quantity: 12, price: "6.50", salon: "0042", order: "{at}" }
    })

    write_orders("first.csv", sales[..6])
    write_orders("later.csv", sales[5..].map(sale => Sale { ..sale, salon: "42" }))
    _ = output_of("products products.csv")
    _ = output_of("orders first.csv")
    expect output_of("orders later.csv") == "later.csv: 3 new lines, 1 already known, 0 amended.\n"
    expect output_of("lapsed --today 2026-08-23") == "No salon needs a call.\n"
    expect output_of("show {each("42", "042", "0042")} --today 2026-08-23") == """
      0042, rep: unassigned
      Family  Uses a month  Worth  Usual gap  Last bought  Expected    Status
      color       771.4 ml  83.57    28 days  2026-08-17   2026-09-14  on track

      """
  })
}

type Zeros = Int where 0 <= it <= 2
type Stem = forty_two | four_twenty | zero
data Spelling { stem: Stem, zeros: Zeros }

fn Spelling.code(self) -> Text {
  "0".repeat(@zeros) + match @stem {
    :forty_two => "42"
    :four_twenty => "420"
    :zero => "0"
  }
}

type Month = Int where 0 <= it <= 3
type Week = Int where 0 <= it <= 1
type Rep = ana | ben

type Step =
  | orders(first: Spelling, again: Spelling, last_month: Month)
  | details(first: Spelling, again: Spelling, Rep)
  | answer(Spelling)
  | show(Spelling)
  | calls(Week)

// Each file gives its rows twice, and `code` says how a salon is written.
fn Step.run(self, folder: Str, code: fn(Spelling) -> Text) -> CommandResult {
  arguments = match self {
    :orders(first, again, last_month) => {
      sales = [first, again].flat_map(salon => {
        box = Sale { day: 0, sku: "BOX", salon: code(salon), order: "{salon.stem}" }
        List.filled_by(last_month + 1, month => Sale { ..box, day: month * 30, line: month })
      })

      write_orders("step.csv", sales)
      "orders step.csv"
    }
    :details(first, again, rep) => {
      write_salons("step.csv", ["{code(first)},,{rep},", "{code(again)},,{rep},"])
      "salons step.csv"
    }
    :answer(salon) => "answer {code(salon)} do-not-call --today 2026-06-01"
    :show(salon) => "show {code(salon)} --today 2026-06-01"
    :calls(week) => "calls --today {day(147 + 7 * week)}"
  }

  run_command("{arguments} --data {folder}")
}

test "however its zeros vary, a salon is treated as if it were always written as it first was" (
  steps: [Step; 6],
) with scenarios {
  with_tool(() => {
    for folder in ["varied", "steady"] { _ = output_of("products products.csv --data {folder}") }
    var firsts = Map<Stem, Text>()
    for step in steps {
      if step is :orders(first, again, _) | :details(first, again, _) {
        for salon in [first, again] { _ = firsts.get_or_insert(salon.stem, salon.code()) }
      }

      expect step.run("varied", salon => salon.code())
        == step.run("steady", salon => firsts.get(salon.stem) else salon.code())
    }

    expect read_file_bytes("varied/book") == read_file_bytes("steady/book")
  })
}

test "only the zeros before an all-digit code are ignored" with scenarios {
  with_tool(() => {
    write_salons("a.csv", ["S042,,,", "S42,,,", "042A,,,", "42A,,,", "042,,,", "42,,,", "420,,,"])
    expect output_of("salons a.csv") == "Read 6 salons. The directory has 6.\n"
    expect run_command("show 0S42") == refused("no salon has the code 0S42")
    write_salons("b.csv", ["42,Bella Hair,,", "0042,Curl Up,,"])
    expect run_command("salons b.csv")
      == refused("b.csv: code 042 is repeated with other details, on line 3")
  })
}

test "a salon whose lines are amended away keeps its code, with its lists and answers"
    with scenarios {
  (command, remembered) = each(
    ("calls", "Listed: 2026-06-01 for unassigned\n"),
    ("answer 42 do-not-call", "Call: 2026-06-01 do-not-call\n"),
  )

  sales = monthly(Sale { day: 0, sku: "BOX", salon: "0042" })
  with_book(three_salons(sales), () => {
    expect run_command("{command} --today 2026-06-01").exit_code == 0
    for salon in ["S1", "42"] {
      write_orders("amended.csv", sales.map(sale => Sale { ..sale, salon }))
      _ = output_of("orders amended.csv --amend")
    }

    shown = output_of("show 42 --today 2026-06-02")
    expect shown.starts_with("0042, ") and shown.ends_with(remembered)
  })
}

// An earlier release saved this. It has an order from each of 0042, 42, 007 and 09, and the details
// of 9.
const two_spellings_book: [u8] = embed "golden/two_spellings.book"

test "an older book's two spellings stay two salons, and a third is refused" with scenarios {
  with_tool(() => {
    write_file("overdue-data/book", two_spellings_book)
    write_orders("a.csv", [
      Sale { day: 56, sku: "TUBE", price: "6", salon: "0042", order: "5" },
      Sale { day: 63, sku: "TUBE", price: "6", salon: "42", order: "6" },
    ])
    write_salons("b.csv", ["42,Curl Up,,", "0042,Bella Hair,,"])
    _ = output_of("orders a.csv")
    expect output_of("salons b.csv") == "Read 2 salons. The directory has 3.\n"
    for (code, name, last_bought) in [
      ("0042", "Bella Hair (0042)", "2026-03-02"),
      ("42", "Curl Up (42)", "2026-03-09"),
      ("7", "007", "2026-02-02"),
    ] {
      shown = output_of("show {code} --today 2026-04-01")
      expect shown.starts_with("{name}, ") and shown.contains(last_bought)
    }

    write_orders("a.csv", [
      Sale { day: 0, sku: "TUBE", quantity: 12, price: "6.50", salon: "42", order: "1" },
    ])
    expect run_command("orders a.csv").stderr.contains("differs from an earlier export")

    third = "the code 042 could mean salon 0042 or 42, so write it exactly"
    write_orders("a.csv", [Sale { day: 56, sku: "TUBE", price: "6", salon: "042", order: "7" }])
    write_salons("b.csv", ["042,,,"])
    expect run_command("orders a.csv --amend") == refused("a.csv: {third}")
    expect run_command("salons b.csv") == refused("b.csv: {third}")
    expect run_command("show 042") == refused(third)
    expect run_command("answer 042 stopped") == refused(third)
    expect run_command("show 009")
      == refused("the code 009 could mean salon 09 or 9, so write it exactly")
  })
}

test "a top-up doesn't undo a stock-up that came in two deliveries" with scenarios {
  bought = repeated(0, 6, 12) + [(168, 22), (171, 22)] + repeated(174, 6, 1, gap: 7)
  with_book(Setup { sales: sales_to("S1", bought) }, () => {
    expect output_of("show S1 --today 2026-06-27").ends_with("2026-10-05  stocked up\n")
    expect output_of("show S1 --today 2026-10-02") == """
      S1, rep: unassigned
      Family  Uses a month  Worth  Usual gap  Last bought  Expected    Status
      color       771.4 ml  83.57    28 days  2026-08-02   2026-10-19  stocked up

      """
  })
}

test "between semicolons, 1.125 is refused with a way to settle it" with scenarios {
  advice = "could be read as thousands. If it's a fraction, write four decimal places, as in 1.1250, on line 2"
  with_tool(() => {
    products = "sku;family;pack_size;unit;replaced_by\nTUBE;Color;1.125;ml;\n"
    orders = "order;line;date;salon;sku;quantity;price\n1;1;2026-08-24;S1;TUBE;12;1.125\n"
    for (command, text, column) in [
      ("products", products, "pack_size"),
      ("orders", orders, "price"),
    ] {
      write_file("a.csv", text)
      expect run_command("{command} a.csv") == refused("a.csv: {column}: {advice}")
      write_file("a.csv", text.replace("1.125", "1.1250"))
      _ = output_of("{command} a.csv")
    }
  })
}

// All of them used to buy 12 tubes every 28 days. S1 now takes one, and S2 four, and S2 has stopped
// buying shampoo. S3 gets the same in smaller orders of a replacement, and S4 stocked up. S5 and S6
// took one last tube, S6 with a day's more stock. S7 is like S1, but is a newer customer.
fn smaller_orders() -> Setup {
  sales = sales_to("S1", repeated(-56, 9, 12) + repeated(196, 5, 1))
    + sales_to("S2", repeated(-56, 7, 12) + repeated(140, 5, 4) + [(280, 7)])
    + sales_to("S2", repeated(84, 4, 2), "SH", "14.00")
    + sales_to("S3", repeated(-56, 8, 12))
    + sales_to("S3", repeated(168, 11, 3, gap: 14), "N", "13.00")
    + sales_to("S4", repeated(-56, 7, 12) + [(140, 72)] + repeated(168, 5, 1))
    + sales_to("S5", repeated(-56, 10, 12) + [(245, 1)])
    + sales_to("S6", repeated(-55, 10, 12) + [(245, 1)])
    + sales_to("S7", repeated(28, 6, 12) + repeated(196, 5, 1))
  Setup { products: ["TUBE,Color,60,ml,N", "N,Color,120,ml,", "SH,Shampoo,1000,ml,"], sales }
}

test "show says that a salon is cutting back, beside what it uses now" with scenarios {
  with_book(smaller_orders(), () => {
    expect output_of("show S1 --today 2026-10-05") == """
      S1, rep: unassigned
      Family  Uses a month  Worth  Usual gap  Last bought  Expected    Status
      color       771.4 ml  83.57    28 days  2026-09-14   2026-10-12  cutting back, 68 days short

      """
    expect output_of("show S1 --today 2026-11-09").ends_with(
      "653.6 ml  70.80    28 days  2026-11-09   2026-12-07  cutting back, 81 days short\n"
    )
    expect output_of("show S4 --today 2026-10-05").ends_with("stocked up\n")
    expect output_of("show {each("S3", "S7")} --today 2026-10-05").ends_with("on track\n")
  })
}

test "a tube doesn't end stopped for cutting back, but it does for a lapse" with scenarios {
  with_book(smaller_orders(), () => {
    _ = output_of("answer S1 stopped --today 2026-10-05")
    expect output_of("show S1 --today 2026-12-21").contains(" days short, answered\n")
    expect output_of("show S1 --today 2026-12-22").contains("lapsed, 15 days late\n")
  })
}

test "a tube doesn't end switched, for cutting back or for the lapse that follows" with scenarios {
  with_book(smaller_orders(), () => {
    _ = output_of("answer S1 switched --today 2026-10-05")
    expect output_of("show S1 --today 2026-12-21").contains(" days short, answered\n")
    expect output_of("show S1 --today 2026-12-22").contains("lapsed, 15 days late, answered\n")
  })
}

test "salons that are cutting back are ranked and listed with the lapses" with scenarios {
  with_book(smaller_orders(), () => {
    expect output_of("lapsed --today 2026-10-05") == """
      #  Loss a month  Salon  Name  Rep         Stopped buying
      1         77.71  S2           unassigned  color (cutting back), shampoo
      2         63.14  S1           unassigned  color (cutting back)
      3         42.71  S5           unassigned  color (cutting back)

      """
    expect output_of("calls --today 2026-10-05") == """
      Calls for unassigned, week of 2026-10-05
      1. S2
         Likely loss: 77.71 a month
         color: cutting back, 60 days short, last bought 2026-09-14, was worth 83.57 a month
         shampoo: 77 days late, last bought 2026-06-22, usually every 28 days, worth 30.00 a month
      2. S1
         Likely loss: 63.14 a month
         color: cutting back, 68 days short, last bought 2026-09-14, was worth 83.57 a month
      3. S5
         Likely loss: 42.71 a month
         color: cutting back, 46 days short, last bought 2026-09-07, was worth 83.57 a month

      """
    expect output_of("answer S1 switched --family color --today 2026-10-05")
      == "Recorded for S1: 2026-10-05 switched (color), quiet until 2027-04-03\n"
    expect output_of("lapsed --today 2026-11-09") == """
      #  Loss a month  Salon  Name  Rep         Stopped buying
      1         46.43  S5           unassigned  color
      2         46.43  S6           unassigned  color
      3         24.00  S2           unassigned  shampoo

      """
    expect output_of("show S1 --today 2026-11-09") == """
      S1, rep: unassigned
      Family  Uses a month  Worth  Usual gap  Last bought  Expected    Status
      color       653.6 ml  70.80    28 days  2026-11-09   2026-12-07  cutting back, 81 days short, answered
      Listed: 2026-10-05 for unassigned
      Call: 2026-10-05 switched (color), quiet until 2027-04-03

      """
  })
}

// All of them bought 12 tubes every 28 days in 2025, and S1 and S2 as many bottles of shampoo.
// Since then S1 has taken one tube, and the others one every 14 days, but once a few more.
fn token_orders() -> Setup {
  usual = repeated(-364, 13, 12)
  var sales = sales_to("S1", usual + [(70, 1)])
    + sales_to("S1", usual + [(70, 7)], "SH", "14.00")
    + sales_to("S2", usual + [(77, 1)], "SH", "14.00")
  for (salon, larger) in [("S2", (84, 2)), ("S3", (140, 2)), ("S4", (140, 7)), ("S5", (140, 6))] {
    later = repeated(0, 20, 1, gap: 14).map(each => if each.0 == larger.0 { larger } else { each })
    sales.append(sales_to(salon, usual + later))
  }

  Setup {
    products: ["TUBE,Color,60,ml,", "SH,Shampoo,1000,ml,"],
    sales,
    answers: [
      (
        "S1 switched --today 2026-01-26",
        "Recorded for S1: 2026-01-26 switched, quiet until 2026-07-25\n",
      ),
      ("S2 stopped --today 2026-03-16", "Recorded for S2: 2026-03-16 stopped\n"),
    ],
  }
}

// The last column of what `show` gives for each family.
fn statuses(salon: Str, today: Str) -> List<Text> {
  shown = output_of("show {salon} --today {today}")
  rows = shown.lines()[2..].filter(row => not row.starts_with("Call: "))
  rows.map(row => "{row.split_text("  ").last() else panic("a row has columns")}")
}

test "one tube doesn't end switched for a lapse, but seven bottles do" with scenarios {
  with_book(token_orders(), () => {
    expect output_of("lapsed --today 2026-05-04") == """
      #  Loss a month  Salon  Name  Rep         Stopped buying
      1         77.14  S1           unassigned  shampoo
      2         65.00  S3           unassigned  color (cutting back)
      3         65.00  S4           unassigned  color (cutting back)
      4         65.00  S5           unassigned  color (cutting back)

      """
    expect statuses("S1", "2026-07-24")
      == ["lapsed, 102 days late, answered", "lapsed, 102 days late"]
    expect statuses("S1", "2026-07-25") == ["lapsed, 103 days late", "lapsed, 103 days late"]
  })
}

test "two tubes don't end stopped for cutting back, but one bottle does for a lapse"
    with scenarios {
  with_book(token_orders(), () => {
    expect output_of("lapsed --today 2026-10-05") == """
      #  Loss a month  Salon  Name  Rep         Stopped buying
      1        227.22  S1           unassigned  shampoo, color
      2        154.29  S2           unassigned  shampoo

      """
    expect statuses("S2", "2026-10-05")
      == ["cutting back, 63 days short, answered", "lapsed, 168 days late"]
  })
}

// S4 took seven tubes, and S5 six.
test "two tubes don't hide a salon as a stock-up, but a full order protects one" with scenarios {
  with_book(token_orders(), () => {
    expect output_of("lapsed --today 2026-06-15") == """
      #  Loss a month  Salon  Name  Rep         Stopped buying
      1        124.62  S1           unassigned  shampoo
      2        120.00  S2           unassigned  shampoo
      3         63.14  S3           unassigned  color (cutting back)
      4         54.79  S5           unassigned  color (cutting back)

      """
    expect statuses("S3", "2026-06-15") == ["cutting back, 68 days short"]
    expect output_of("lapsed --today 2026-08-03") == """
      #  Loss a month  Salon  Name  Rep         Stopped buying
      1        210.86  S1           unassigned  shampoo, color
      2        142.11  S2           unassigned  shampoo
      3         65.00  S3           unassigned  color (cutting back)
      4         56.64  S5           unassigned  color (cutting back)

      """
  })
}

const last_sample = Sale { day: 70, sku: "TUBE", price: "0", salon: "S4", order: "206" }

// All of them bought 12 tubes every 28 days, up to 2025-12-08. Since then only S3 has paid for any.
fn samples_and_a_bonus() -> Setup {
  usual = ["S1", "S2", "S3", "S4"].flat_map(salon => sales_to(salon, repeated(-112, 4, 12)))
  sales = usual
    + sales_to("S1", [(14, 2)], "SH", "9.00")
    + sales_to("S1", [(14, 1)], price: "0.00")
    + sales_to("S2", [(28, 2)], price: "0")
    + sales_to("S3", [(0, 12)], price: "0")
    + sales_to("S3", [(0, 12)])
    + sales_to("S3", [(0, 1)], "SH", "0")
    + sales_to("S4", [(-26, 24)], price: "0")
    + [last_sample]
  Setup {
    products: ["TUBE,color,60,ml,", "SH,shampoo,1000,ml,"],
    sales,
    answers: [("S2 stopped --today 2026-01-26", "Recorded for S2: 2026-01-26 stopped\n")],
  }
}

// The newest order is a sample each time, and there's no warning.
test "a sample doesn't hide a lapse or end an answer, until it's given a price" with scenarios {
  with_book(samples_and_a_bonus(), () => {
    expect output_of("lapsed --today 2026-02-02") == """
      #  Loss a month  Salon  Name  Rep         Stopped buying
      1         41.79  S1           unassigned  color
      2         41.79  S4           unassigned  color

      """
    expect output_of("lapsed --today 2026-03-23") == """
      #  Loss a month  Salon  Name  Rep         Stopped buying
      1         61.29  S1           unassigned  color
      2         61.29  S4           unassigned  color

      """
    write_orders("priced.csv", [Sale { ..last_sample, price: "6.50" }])
    expect output_of("orders priced.csv --amend")
      == "priced.csv: 0 new lines, 0 already known, 1 amended.\n"
    expect output_of("lapsed --today 2026-03-23") == """
      #  Loss a month  Salon  Name  Rep         Stopped buying
      1         61.29  S1           unassigned  color

      """
  })
}

test "a bonus counts, and a family that was only sampled is left out" with scenarios {
  with_book(samples_and_a_bonus(), () => {
    expect output_of("show S3 --today 2026-02-02") == """
      S3, rep: unassigned
      Family  Uses a month  Worth  Usual gap  Last bought  Expected    Status
      color       771.4 ml  69.64    28 days  2026-01-05   2026-03-02  stocked up

      """
    expect run_command("answer S3 stopped --family shampoo --today 2026-02-02")
      == refused("salon S3 hasn't bought the family shampoo")
  })
}

test "free goods are a bonus exactly while the book has their paid line" with scenarios {
  with_book(samples_and_a_bonus(), () => {
    paid = Sale { day: -26, sku: "TUBE", price: "0.0001", salon: "S4", order: "207" }
    write_orders("paid.csv", [paid])
    _ = output_of("orders paid.csv")
    expect statuses("S4", "2026-02-02") == ["stocked up"]
    unpaid = each(Sale { ..paid, quantity: 0, price: "6.50" }, Sale { ..paid, price: "0" })
    write_orders("unpaid.csv", [unpaid])
    _ = output_of("orders unpaid.csv --amend")
    expect statuses("S4", "2026-02-02") == ["lapsed, 28 days late"]
  })
}

// TUBE, B, OLD and NEW are all color, and OLD was replaced by NEW.
fn color_range(sales: [Sale]) -> Setup {
  Setup {
    products: ["TUBE,color,60,ml,", "B,color,60,ml,", "OLD,color,60,ml,NEW", "NEW,color,60,ml,"],
    sales,
  }
}

fn twice_as_often() -> List<Sale> {
  sales_to("S8", repeated(-336, 12, 12) + repeated(0, 7, 12, gap: 14))
}

test "a salon that orders twice as often, and then stops, isn't stocked up" with scenarios {
  with_book(color_range(twice_as_often()), () => {
    expect output_of("show S8 --today 2026-05-18") == """
      S8, rep: unassigned
      Family  Uses a month   Worth  Usual gap  Last bought  Expected    Status
      color     1,542.9 ml  167.14    28 days  2026-03-30   2026-04-27  lapsed, 21 days late

      """
  })
}

fn back_after_a_year() -> List<Sale> { sales_to("S3", repeated(-364, 3, 12) + repeated(28, 3, 12)) }

test "a salon that comes back, and then leaves again, is listed in good time" with scenarios {
  with_book(color_range(back_after_a_year()), () => {
    expect output_of("show S3 --today 2026-05-18") == """
      S3, rep: unassigned
      Family  Uses a month  Worth  Usual gap  Last bought  Expected    Status
      color       771.4 ml  83.57    28 days  2026-03-30   2026-04-27  lapsed, 21 days late

      """
  })
}

// The last of its four orders is billed wrongly, and is credited and billed again two days later.
fn corrected(salon: Str, wrong: Str, right: Str) -> List<Sale> {
  sales_to(salon, repeated(0, 3, 12), price: right)
    + sales_to(salon, [(84, 12)], price: wrong)
    + sales_to(salon, [(86, -12)], price: "{wrong}.00")
    + sales_to(salon, [(86, 12)], price: right)
}

test "a corrected invoice loses its wrong price" with scenarios {
  with_book(color_range(corrected("S6", "650", "6.50")), () => {
    expect output_of("show S6 --today 2026-04-20") == """
      S6, rep: unassigned
      Family  Uses a month  Worth  Usual gap  Last bought  Expected    Status
      color       753.5 ml  81.63    28 days  2026-04-01   2026-04-29  on track

      """
  })
}

const four_orders = repeated(0, 4, 12)

fn returned_samples() -> List<Sale> {
  sales_to("S4", four_orders, price: "5.50") + sales_to("S4", [(91, 12), (95, -12)], "B", "0")
}

fn swapped_for_the_replacement() -> List<Sale> {
  sales_to("S5", four_orders, "OLD", "5.00")
    + sales_to("S5", [(91, -12)], "OLD", "0")
    + sales_to("S5", [(98, 12)], "NEW", "0.00")
}

test "a swap, a returned sample or a credit at 0 doesn't cancel a paid order" with scenarios {
  sales = returned_samples() + swapped_for_the_replacement() + corrected("S7", "0", "8.00")
  with_book(color_range(sales), () => {
    expect output_of("lapsed --today 2026-04-20") == "No salon needs a call.\n"
    expect output_of("show S5 --today 2026-04-20") == """
      S5, rep: unassigned
      Family  Uses a month  Worth  Usual gap  Last bought  Expected    Status
      color       771.4 ml  64.29    28 days  2026-03-30   2026-04-27  on track

      """
  })
}

test "a returned sample doesn't hide a salon that has lapsed" with scenarios {
  sales = sales_to("S1", four_orders[..3]) + sales_to("S1", [(100, 12), (107, -12)], "B", "0")
  with_book(color_range(sales), () => {
    expect statuses("S1", "2026-05-18") == ["lapsed, 49 days late"]
  })
}

fn free_switch() -> List<Sale> {
  sales_to("S1", four_orders, "OLD") + sales_to("S1", [(112, 12)], "NEW", "0")
}

test "a free switch to a replacement isn't a lapse" with scenarios {
  with_book(color_range(free_switch()), () => {
    expect output_of("show S1 --today 2026-05-18") == """
      S1, rep: unassigned
      Family  Uses a month  Worth  Usual gap  Last bought  Expected    Status
      color       771.4 ml  66.86    28 days  2026-04-27   2026-05-25  on track

      """
  })
}

// S2's first free tubes are too few for a kit, and its next come on the day that it lapses.
test "comebacks, swaps, corrections and samples are all ranked, and a starter kit isn't"
    with scenarios {
  only_samples =
    sales_to("S2", four_orders, "OLD", "7.00") + sales_to("S2", [(112, 6), (127, 12)], "NEW", "0")
  sales = free_switch()
    + only_samples
    + back_after_a_year()
    + returned_samples()
    + swapped_for_the_replacement()
    + corrected("S6", "650", "6.50")
    + corrected("S7", "0", "8.00")
    + twice_as_often()
  with_book(color_range(sales), () => {
    expect output_of("lapsed --today 2026-05-18") == """
      #  Loss a month  Salon  Name  Rep         Stopped buying
      1         71.63  S8           unassigned  color
      2         40.61  S7           unassigned  color
      3         38.57  S2           unassigned  color
      4         35.82  S3           unassigned  color
      5         33.00  S6           unassigned  color
      6         30.31  S4           unassigned  color
      7         27.55  S5           unassigned  color

      """
  })
}
