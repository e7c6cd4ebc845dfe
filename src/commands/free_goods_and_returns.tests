// Samples, bonuses, swaps, starter kits and corrected invoices.
import server/scenarios { run_command }
import ../helpers { Sale, repeated, sales_to }
import ../main { Setup, output_of, refused, statuses, with_book, write_orders }
import ./stories {
  color_range, corrected, four_orders, free_switch, returned_samples, swapped_for_the_replacement,
}

const last_sample = Sale { day: 70, sku: "TUBE", price: "0", salon: "S4", order: "206" }

// All of them bought 12 tubes every 28 days, up to 2025-12-08. Since then only S3 has paid for any.
fn samples_and_a_bonus() -> Setup {
  usual = ["S1", "S2", "S3", "S4"].flat_map(salon => sales_to(salon, repeated(-112, 4, 12)))
  sales = usual
    + sales_to("S1", [(14, 2)], "SH", "9.00")
    + sales_to("S1", [(14, 1)], price: "0.00")
    + sales_to("S2", [(28, 2)], price: "0")
    + sales_to("S3", [(0, 12)], price: "0")
    + sales_to("S3", [(0, 12)])
    + sales_to("S3", [(0, 1)], "SH", "0")
    + sales_to("S4", [(-26, 24)], price: "0")
    + [last_sample]
  Setup {
    products: ["TUBE,color,60,ml,", "SH,shampoo,1000,ml,"],
    sales,
    answers: [("S2 stopped --today 2026-01-26", "Recorded for S2: 2026-01-26 stopped\n")],
  }
}

// The newest order is a sample each time, and there's no warning.
test "a sample doesn't hide a lapse or end an answer, until it's given a price" with scenarios {
  with_book(samples_and_a_bonus(), () => {
    expect output_of("lapsed --today 2026-02-02") == """
      #  Loss a month  Salon  Name  Rep         Stopped buying
      1         41.79  S1           unassigned  color
      2         41.79  S4           unassigned  color

      """
    expect output_of("lapsed --today 2026-03-23") == """
      #  Loss a month  Salon  Name  Rep         Stopped buying
      1         61.29  S1           unassigned  color
      2         61.29  S4           unassigned  color

      """
    write_orders("priced.csv", [Sale { ..last_sample, price: "6.50" }])
    expect output_of("orders priced.csv --amend")
      == "priced.csv: 0 new lines, 0 already known, 1 amended.\n"
    expect output_of("lapsed --today 2026-03-23") == """
      #  Loss a month  Salon  Name  Rep         Stopped buying
      1         61.29  S1           unassigned  color

      """
  })
}

test "a bonus counts, and a family that was only sampled is left out" with scenarios {
  with_book(samples_and_a_bonus(), () => {
    expect output_of("show S3 --today 2026-02-02") == """
      S3, rep: unassigned
      Family  Uses a month  Worth  Usual gap  Last bought  Expected    Status
      color       771.4 ml  69.64    28 days  2026-01-05   2026-03-02  stocked up

      """
    expect run_command("answer S3 stopped --family shampoo --today 2026-02-02")
      == refused("salon S3 hasn't bought the family shampoo")
  })
}

test "free goods are a bonus exactly while the book has their paid line" with scenarios {
  with_book(samples_and_a_bonus(), () => {
    paid = Sale { day: -26, sku: "TUBE", price: "0.0001", salon: "S4", order: "207" }
    write_orders("paid.csv", [paid])
    _ = output_of("orders paid.csv")
    expect statuses("S4", "2026-02-02") == ["stocked up"]
    unpaid = each(Sale { ..paid, quantity: 0, price: "6.50" }, Sale { ..paid, price: "0" })
    write_orders("unpaid.csv", [unpaid])
    _ = output_of("orders unpaid.csv --amend")
    expect statuses("S4", "2026-02-02") == ["lapsed, 28 days late"]
  })
}

test "a swap, a returned sample or a credit at 0 doesn't cancel a paid order" with scenarios {
  sales = returned_samples() + swapped_for_the_replacement() + corrected("S7", "0", "8.00")
  with_book(color_range(sales), () => {
    expect output_of("lapsed --today 2026-04-20") == "No salon needs a call.\n"
    expect output_of("show S5 --today 2026-04-20") == """
      S5, rep: unassigned
      Family  Uses a month  Worth  Usual gap  Last bought  Expected    Status
      color       771.4 ml  64.29    28 days  2026-03-30   2026-04-27  on track

      """
  })
}

test "a returned sample doesn't hide a salon that has lapsed" with scenarios {
  sales = sales_to("S1", four_orders[..3]) + sales_to("S1", [(100, 12), (107, -12)], "B", "0")
  with_book(color_range(sales), () => {
    expect statuses("S1", "2026-05-18") == ["lapsed, 49 days late"]
  })
}

test "a free switch to a replacement isn't a lapse" with scenarios {
  with_book(color_range(free_switch()), () => {
    expect output_of("show S1 --today 2026-05-18") == """
      S1, rep: unassigned
      Family  Uses a month  Worth  Usual gap  Last bought  Expected    Status
      color       771.4 ml  66.86    28 days  2026-04-27   2026-05-25  on track

      """
  })
}

test "a corrected invoice loses its wrong price" with scenarios {
  with_book(color_range(corrected("S6", "650", "6.50")), () => {
    expect output_of("show S6 --today 2026-04-20") == """
      S6, rep: unassigned
      Family  Uses a month  Worth  Usual gap  Last bought  Expected    Status
      color       753.5 ml  81.63    28 days  2026-04-01   2026-04-29  on track

      """
  })
}
