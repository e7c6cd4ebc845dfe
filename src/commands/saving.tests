// The book, through every command, runs at the same time, crashes and damage.
import server/scenarios {
  check_all_or_nothing, check_concurrent, read_file, run_command, write_file,
}
import ../helpers { Sale }
import ../main {
  output_of, refused, with_book, with_tool, write_orders, write_products, write_salons,
}
import ./stories { three_lapses }

table Run         | arguments: Str {
  import_products | "products new-products.csv"
  move_salon      | "salons moved.csv"
  import_orders   | "orders new.csv newer.csv"
  call_ana        | "calls --rep ana --today 2026-06-01"
  call_ben        | "calls --rep ben --today 2026-06-01"
  answer          | "answer S2 switched --today 2026-06-01"
  rank            | "lapsed --today 2026-06-01"
}

const state_reports: List<Text> = ["show S1 --today 2026-06-01", "show S2 --today 2026-06-01"]

fn with_files_for_runs(scene: fn()) {
  with_book(three_lapses(), () => {
    write_products("new-products.csv", ["BOX,Color,900,ml,"])
    write_salons("moved.csv", ["S2,Curl Up,Ben,"])
    write_orders("new.csv", [Sale { day: 144, sku: "BOX", price: "100", order: "N1" }])
    write_orders("newer.csv", [
      Sale { day: 145, sku: "BOX", price: "300", salon: "S2", order: "N2" },
    ])
    scene()
  })
}

test "no command forgets a salon's orders, lists or answers" with scenarios {
  with_files_for_runs(() => {
    _ = output_of("calls --rep ben --today 2026-05-25")
    _ = output_of("answer S3 do-not-call --today 2026-05-25")
    before = output_of("show S3 --today 2026-06-01")
    expect before.ends_with("Listed: 2026-05-25 for Ben\nCall: 2026-05-25 do-not-call\n")
    write_products("new-products.csv", ["FOIL,Foil,100,m,"])
    _ = output_of(each(Run.all).arguments)
    expect output_of("show S3 --today 2026-06-01") == before
  })
}

test "two commands at once act as if one ran after the other" (first: Run, second: Run)
    with scenarios {
  set_time_limit(120s)
  with_files_for_runs(
    () => check_concurrent(first.arguments, second.arguments, reads: state_reports)
  )
}

test "whatever fails, the book is the old one or the new one" with scenarios {
  set_time_limit(120s)
  command = each(Run.import_orders, :call_ana, :answer).arguments
  with_files_for_runs(() => check_all_or_nothing(command, reads: state_reports))
}

test "a damaged book is reported, and left as it is" with scenarios {
  with_tool(() => {
    write_file("overdue-data/book", "damaged")
    expect run_command("products products.csv")
      == refused("the book in overdue-data is damaged, or is from a newer version")
    expect read_file("overdue-data/book") == "damaged"
  })
}
