// Salon codes that differ only in their leading zeros.
import server/scenarios { CommandResult, read_file_bytes, run_command, write_file }
import ../helpers { Sale, day, monthly }
import ../main { output_of, refused, with_book, with_tool, write_orders, write_salons }
import ./stories { three_salons }

// Salon 0042 buys 12 tubes every 28 days, and its later orders have lost their zeros.
test "a salon whose code loses its zeros is still one salon" with scenarios {
  with_tool(() => {
    sales = List.filled_by(9, at => {
      Sale { day: at * 28, sku: "TUBE", quantity: 12, price: "6.50", salon: "0042", order: "{at}" }
    })

    write_orders("first.csv", sales[..6])
    write_orders("later.csv", sales[5..].map(sale => Sale { ..sale, salon: "42" }))
    _ = output_of("products products.csv")
    _ = output_of("orders first.csv")
    expect output_of("orders later.csv") == "later.csv: 3 new lines, 1 already known, 0 amended.\n"
    expect output_of("lapsed --today 2026-08-23") == "No salon needs a call.\n"
    expect output_of("show {each("42", "042", "0042")} --today 2026-08-23") == """
      0042, rep: unassigned
      Family  Uses a month  Worth  Usual gap  Last bought  Expected    Status
      color       771.4 ml  83.57    28 days  2026-08-17   2026-09-14  on track

      """
  })
}

type Zeros = Int where 0 <= it <= 2
type Stem = forty_two | four_twenty | zero
data Spelling { stem: Stem, zeros: Zeros }

fn Spelling.code(self) -> Text {
  "0".repeat(@zeros) + match @stem {
    :forty_two => "42"
    :four_twenty => "420"
    :zero => "0"
  }
}

type Month = Int where 0 <= it <= 3
type Week = Int where 0 <= it <= 1
type Rep = ana | ben

type Step =
  | orders(first: Spelling, again: Spelling, last_month: Month)
  | details(first: Spelling, again: Spelling, Rep)
  | answer(Spelling)
  | show(Spelling)
  | calls(Week)

// Each file gives its rows twice, and `code` says how a salon is written.
fn Step.run(self, folder: Str, code: fn(Spelling) -> Text) -> CommandResult {
  arguments = match self {
    :orders(first, again, last_month) => {
      sales = [first, again].flat_map(salon => {
        box = Sale { day: 0, sku: "BOX", salon: code(salon), order: "{salon.stem}" }
        List.filled_by(last_month + 1, month => Sale { ..box, day: month * 30, line: month })
      })

      write_orders("step.csv", sales)
      "orders step.csv"
    }
    :details(first, again, rep) => {
      write_salons("step.csv", ["{code(first)},,{rep},", "{code(again)},,{rep},"])
      "salons step.csv"
    }
    :answer(salon) => "answer {code(salon)} do-not-call --today 2026-06-01"
    :show(salon) => "show {code(salon)} --today 2026-06-01"
    :calls(week) => "calls --today {day(147 + 7 * week)}"
  }

  run_command("{arguments} --data {folder}")
}

test "however its zeros vary, a salon is treated as if it were always written as it first was" (
  steps: [Step; 6],
) with scenarios {
  with_tool(() => {
    for folder in ["varied", "steady"] { _ = output_of("products products.csv --data {folder}") }
    var firsts = Map<Stem, Text>()
    for step in steps {
      if step is :orders(first, again, _) | :details(first, again, _) {
        for salon in [first, again] { _ = firsts.get_or_insert(salon.stem, salon.code()) }
      }

      expect step.run("varied", salon => salon.code())
        == step.run("steady", salon => firsts.get(salon.stem) else salon.code())
    }

    expect read_file_bytes("varied/book") == read_file_bytes("steady/book")
  })
}

test "only the zeros before an all-digit code are ignored" with scenarios {
  with_tool(() => {
    write_salons("a.csv", ["S042,,,", "S42,,,", "042A,,,", "42A,,,", "042,,,", "42,,,", "420,,,"])
    expect output_of("salons a.csv") == "Read 6 salons. The directory has 6.\n"
    expect run_command("show 0S42") == refused("no salon has the code 0S42")
    write_salons("b.csv", ["42,Bella Hair,,", "0042,Curl Up,,"])
    expect run_command("salons b.csv")
      == refused("b.csv: code 042 is repeated with other details, on line 3")
  })
}

test "a salon whose lines are amended away keeps its code, with its lists and answers"
    with scenarios {
  (command, remembered) = each(
    ("calls", "Listed: 2026-06-01 for unassigned\n"),
    ("answer 42 do-not-call", "Call: 2026-06-01 do-not-call\n"),
  )

  sales = monthly(Sale { day: 0, sku: "BOX", salon: "0042" })
  with_book(three_salons(sales), () => {
    expect run_command("{command} --today 2026-06-01").exit_code == 0
    for salon in ["S1", "42"] {
      write_orders("amended.csv", sales.map(sale => Sale { ..sale, salon }))
      _ = output_of("orders amended.csv --amend")
    }

    shown = output_of("show 42 --today 2026-06-02")
    expect shown.starts_with("0042, ") and shown.ends_with(remembered)
  })
}

// An earlier release saved this. It has an order from each of 0042, 42, 007 and 09, and the details
// of 9.
const two_spellings_book: [u8] = embed "../golden/two_spellings.book"

test "an older book's two spellings stay two salons, and a third is refused" with scenarios {
  with_tool(() => {
    write_file("overdue-data/book", two_spellings_book)
    write_orders("a.csv", [
      Sale { day: 56, sku: "TUBE", price: "6", salon: "0042", order: "5" },
      Sale { day: 63, sku: "TUBE", price: "6", salon: "42", order: "6" },
    ])
    write_salons("b.csv", ["42,Curl Up,,", "0042,Bella Hair,,"])
    _ = output_of("orders a.csv")
    expect output_of("salons b.csv") == "Read 2 salons. The directory has 3.\n"
    for (code, name, last_bought) in [
      ("0042", "Bella Hair (0042)", "2026-03-02"),
      ("42", "Curl Up (42)", "2026-03-09"),
      ("7", "007", "2026-02-02"),
    ] {
      shown = output_of("show {code} --today 2026-04-01")
      expect shown.starts_with("{name}, ") and shown.contains(last_bought)
    }

    write_orders("a.csv", [
      Sale { day: 0, sku: "TUBE", quantity: 12, price: "6.50", salon: "42", order: "1" },
    ])
    expect run_command("orders a.csv").stderr.contains("differs from an earlier export")

    third = "the code 042 could mean salon 0042 or 42, so write it exactly"
    write_orders("a.csv", [Sale { day: 56, sku: "TUBE", price: "6", salon: "042", order: "7" }])
    write_salons("b.csv", ["042,,,"])
    expect run_command("orders a.csv --amend") == refused("a.csv: {third}")
    expect run_command("salons b.csv") == refused("b.csv: {third}")
    expect run_command("show 042") == refused(third)
    expect run_command("answer 042 stopped") == refused(third)
    expect run_command("show 009")
      == refused("the code 009 could mean salon 09 or 9, so write it exactly")
  })
}
