// Importing products and their replacements.
import server/scenarios { read_file_bytes, run_command, write_file }
import ../helpers { Sale }
import ../main { Setup, output_of, refused, with_book, with_tool, write_orders, write_products }

test "products are remembered, in the folder that was asked for" with scenarios {
  with_tool(() => {
    write_products("more.csv", ["FOIL,Foil,100,m,"])
    expect output_of("products products.csv") == "Read 6 products. The catalog has 6.\n"
    expect output_of("products more.csv") == "Read 1 product. The catalog has 7.\n"
    expect output_of("products more.csv --data other") == "Read 1 product. The catalog has 1.\n"
  })
}

test "a bad products file is refused with the reason" with scenarios {
  with_tool(() => {
    expect run_command("products x.csv") == refused(`"x.csv": no such file or folder`)
    write_products("x.csv", ["A,Color,0,ml,"])
    expect run_command("products x.csv")
      == refused("x.csv: pack_size: must be above 0, and at most 1,000,000, on line 2")
    write_products("x.csv", ["A,Color,1,ml,B"])
    expect run_command("products x.csv")
      == refused("product A is replaced by B, which isn't in the catalog")
  })
}

const shades: List<Text> = [
  "A,Classic,60,ml,", "B,Classic,60,ml,", "C,Classic,60,ml,", "N,Nova,60,ml,",
]

test "a family can't be replaced into another in part, but it can as a whole" with scenarios {
  with_tool(() => {
    write_products("shades.csv", shades)
    _ = output_of("products shades.csv")
    before = read_file_bytes("overdue-data/book")
    write_products("part.csv", ["A,Classic,60,ml,N"])
    expect run_command("products part.csv") == refused(
      "the family classic would be split, with A (replaced by N) in nova, and B, C in classic. "
        + "Replace the rest too, or correct the families"
    )

    expect read_file_bytes("overdue-data/book") == before
    write_products("whole.csv", ["A,Classic,60,ml,N", "B,Classic,60,ml,N", "C,Classic,60,ml,A"])
    expect output_of("products whole.csv") == "Read 3 products. The catalog has 4.\n"
  })
}

test "a tracked product can't be replaced by one with no family" with scenarios {
  with_tool(() => {
    write_products("blank.csv", ["TUBE,Color,60,ml,NEW", "BOX,Color,720,ml,TUBE", "NEW,,60,ml,"])
    expect run_command("products blank.csv") == refused(
      "the family color wouldn't be tracked, with TUBE (replaced by NEW), BOX (replaced by NEW) "
        + "in no family. Give the replacement a family, or correct the families"
    )
  })
}

test "a salon that goes from shade to shade, and on to their replacement, isn't listed"
    with scenarios {
  skus = ["B", "A", "N"]
  sales = List.filled_by(9, at => Sale { day: at * 28, sku: skus[at / 3], quantity: 12 })
  with_book(Setup { products: shades, sales }, () => {
    write_products("part.csv", ["A,Classic,60,ml,N"])
    write_products("rest.csv", ["A,Classic,60,ml,N", "B,Classic,60,ml,N", "C,Nova,60,ml,"])
    expect run_command("products part.csv").exit_code == 1
    _ = output_of("products rest.csv")
    expect output_of("lapsed --today 2026-08-23") == "No salon needs a call.\n"
  })
}

// An earlier release saved this. A is replaced by N but B isn't, and FOIL by WRAP, which has no
// family. S1 has bought B, A and FOIL.
const split_family_book: [u8] = embed "../golden/split_family.book"

test "an older book's split family works as before, until products are imported" with scenarios {
  with_tool(() => {
    write_file("overdue-data/book", split_family_book)
    write_orders("a.csv", [Sale { day: 56, sku: "N", quantity: 12, price: "6.50", order: "4" }])
    _ = output_of("orders a.csv")
    expect output_of("show S1 --today 2026-03-02") == """
      S1, rep: unassigned
      Family   Uses a month  Worth  Usual gap  Last bought  Expected  Status
      classic             -      -          -  2026-01-05   -         too little history
      nova                -      -          -  2026-03-02   -         too little history

      """
    expect run_command("products products.csv").stderr.contains("classic would be split")
    write_products("half.csv", ["B,Classic,60,ml,N"])
    expect run_command("products half.csv").stderr.contains("foil wouldn't be tracked")
    write_products("all.csv", ["B,Classic,60,ml,N", "WRAP,Foil,100,m,"])
    expect output_of("products all.csv") == "Read 2 products. The catalog has 5.\n"
  })
}
