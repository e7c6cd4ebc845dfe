// Importing exports of orders.
import server/scenarios { read_file_bytes, run_command, write_file }
import ../helpers { Sale, monthly, orders_file }
import ../main { output_of, refused, with_tool, write_orders }

const first_line = Sale { day: 0, sku: "TUBE", quantity: 5, price: "6", order: "1" }

test "overlapping exports count each line once" with scenarios {
  with_tool(() => {
    _ = output_of("products products.csv")
    second_line = Sale { ..first_line, line: 2 }
    write_orders("a.csv", [first_line, second_line])
    write_orders("b.csv", [second_line, Sale { day: 7, sku: "BOX", order: "2" }])
    expect output_of("orders a.csv b.csv") == """
      a.csv: 2 new lines, 0 already known, 0 amended.
      b.csv: 1 new line, 1 already known, 0 amended.

      """
    expect output_of("orders b.csv") == "b.csv: 0 new lines, 2 already known, 0 amended.\n"
  })
}

test "a line that has changed needs --amend, and a refused import saves nothing" with scenarios {
  with_tool(() => {
    _ = output_of("products products.csv")
    write_orders("a.csv", [first_line])
    write_orders("b.csv", [
      Sale { day: 0, sku: "BOX", order: "2" },
      Sale { ..first_line, quantity: 4 },
    ])
    expect run_command("orders a.csv b.csv") == refused(
      "b.csv: order 1 line 1 differs from an earlier export. If the new one is right, use --amend"
    )
    expect output_of("orders a.csv b.csv --amend") == """
      a.csv: 1 new line, 0 already known, 0 amended.
      b.csv: 1 new line, 0 already known, 1 amended.

      """
  })
}

test "an export with products that aren't in the catalog is refused" with scenarios {
  with_tool(() => {
    write_orders("a.csv", [
      Sale { ..first_line, sku: "Z" },
      Sale { ..first_line, sku: "Y", line: 2 },
    ])
    expect run_command("orders a.csv")
      == refused(`a.csv: add these products to the catalog first: "Y, Z"`)
  })
}

test "between semicolons, 1.125 is refused with a way to settle it" with scenarios {
  advice = "could be read as thousands. If it's a fraction, write four decimal places, as in 1.1250, on line 2"
  with_tool(() => {
    products = "sku;family;pack_size;unit;replaced_by\nTUBE;Color;1.125;ml;\n"
    orders = "order;line;date;salon;sku;quantity;price\n1;1;2026-08-24;S1;TUBE;12;1.125\n"
    for (command, text, column) in [
      ("products", products, "pack_size"),
      ("orders", orders, "price"),
    ] {
      write_file("a.csv", text)
      expect run_command("{command} a.csv") == refused("a.csv: {column}: {advice}")
      write_file("a.csv", text.replace("1.125", "1.1250"))
      _ = output_of("{command} a.csv")
    }
  })
}

// Changes one byte of an export, or cuts it off there.
test "a damaged export is absorbed or refused, and never crashes the tool" (
  position: u16,
  new_byte: u8?,
) with scenarios {
  var export = orders_file(
    monthly(Sale { day: 0, sku: "BOX" }) + [Sale { day: 95, sku: "TUBE", quantity: -1 }]
  ).into_bytes()
  at = Int(position) % export.size
  if new_byte is some(byte) { export[at] = byte } else { export.truncate(at) }
  with_tool(() => {
    write_file("export.csv", export)
    _ = output_of("products products.csv")
    before = read_file_bytes("overdue-data/book")
    imported = run_command("orders export.csv")
    if imported.exit_code != 0 {
      expect imported.exit_code == 1
      expect read_file_bytes("overdue-data/book") == before
    }

    expect run_command("calls --today 2026-09-01").exit_code == 0
  })
}
