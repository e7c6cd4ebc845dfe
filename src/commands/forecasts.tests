// What's learned about a salon: its rate, its stock-ups and its absences.
import time { Date }
import server/scenarios { run_command }
import ../helpers { Sale, monthly, number_of, repeated, sales_to }
import ../main { Setup, output_of, refused, with_book, with_tool, write_orders, write_products }
import ./stories { back_after_a_year, color_range, three_salons, twice_as_often }

test "show gives a salon's habits" with scenarios {
  sales = monthly(Sale { day: 0, sku: "BOX", quantity: 2 })
    + monthly(Sale { day: 0, sku: "CLASSIC" })
    + [Sale { day: 120, sku: "NOVA", quantity: 2 }, Sale { day: 9, sku: "TUBE", salon: "S9" }]
  with_book(three_salons(sales), () => {
    expect output_of("show S1 --today 2026-06-01") == """
      Bella Hair (S1), 555-0101, rep: Ana
      Family  Uses a month   Worth  Usual gap  Last bought  Expected    Status
      bleach       500.0 g   45.00    30 days  2026-05-05   2026-09-02  stocked up
      color     1,440.0 ml  120.00    30 days  2026-04-05   2026-05-05  lapsed, 27 days late

      """
    expect output_of("show S9 --today 2026-06-01") == """
      S9, rep: unassigned
      Family  Uses a month  Worth  Usual gap  Last bought  Expected  Status
      color              -      -          -  2026-01-14   -         too little history

      """
    expect output_of("show S2")
      == "Curl Up (S2), rep: ana\nIt hasn't bought anything that's tracked.\n"
    expect run_command("show S4") == refused("no salon has the code S4")
    expect run_command("show S1 --data typo") == refused("nothing has been imported into typo yet")
  })
}

// All four buy 12 tubes every 28 days. S4 then stops, and the others take 72 on 2026-06-22 and
// top up. S2 is a newer customer, and S3 tops up every week.
fn three_stock_ups_and_a_lapse() -> List<Sale> {
  usual = repeated(0, 6, 12)
  sales_to("S1", usual + [(168, 72), (182, 1), (196, 2), (210, 1), (224, 2)])
    + sales_to("S2", [(112, 12), (140, 12), (168, 72), (175, 1), (182, 2)])
    + sales_to("S3", usual + [(168, 72)] + repeated(175, 15, 1, gap: 7))
    + sales_to("S4", usual)
}

test "a salon that stocked up and tops up isn't chased until its stock has run out" with scenarios {
  with_book(Setup { sales: three_stock_ups_and_a_lapse() }, () => {
    for (salon, last_bought, expected) in [
      ("S1", "2026-08-17", "2026-12-21"),
      ("S2", "2026-07-06", "2026-12-14"),
      ("S3", "2026-10-05", "2027-01-11"),
    ] {
      expect output_of("show {salon} --today 2026-11-30") == """
        {salon}, rep: unassigned
        Family  Uses a month  Worth  Usual gap  Last bought  Expected    Status
        color       771.4 ml  83.57    28 days  {last_bought}   {expected}  stocked up

        """
    }

    expect run_command("lapsed --today 2026-11-30").stdout == """
      #  Loss a month  Salon  Name  Rep         Stopped buying
      1         71.19  S4           unassigned  color

      """
    expect run_command("calls --today 2026-11-30").stdout == """
      Calls for unassigned, week of 2026-11-30
      1. S4
         Likely loss: 71.19 a month
         color: 161 days late, last bought 2026-05-25, usually every 28 days, worth 83.57 a month

      """
    expect run_command("lapsed --today 2027-03-08").stdout == """
      #  Loss a month  Salon  Name  Rep         Stopped buying
      1         75.42  S4           unassigned  color
      2         31.70  S1           unassigned  color
      3         30.39  S3           unassigned  color
      4         28.65  S2           unassigned  color

      """
  })
}

test "a top-up doesn't undo a stock-up that came in two deliveries" with scenarios {
  bought = repeated(0, 6, 12) + [(168, 22), (171, 22)] + repeated(174, 6, 1, gap: 7)
  with_book(Setup { sales: sales_to("S1", bought) }, () => {
    expect output_of("show S1 --today 2026-06-27").ends_with("2026-10-05  stocked up\n")
    expect output_of("show S1 --today 2026-10-02") == """
      S1, rep: unassigned
      Family  Uses a month  Worth  Usual gap  Last bought  Expected    Status
      color       771.4 ml  83.57    28 days  2026-08-02   2026-10-19  stocked up

      """
  })
}

test "a salon that orders twice as often, and then stops, isn't stocked up" with scenarios {
  with_book(color_range(twice_as_often()), () => {
    expect output_of("show S8 --today 2026-05-18") == """
      S8, rep: unassigned
      Family  Uses a month   Worth  Usual gap  Last bought  Expected    Status
      color     1,542.9 ml  167.14    28 days  2026-03-30   2026-04-27  lapsed, 21 days late

      """
  })
}

test "a salon that comes back, and then leaves again, is listed in good time" with scenarios {
  with_book(color_range(back_after_a_year()), () => {
    expect output_of("show S3 --today 2026-05-18") == """
      S3, rep: unassigned
      Family  Uses a month  Worth  Usual gap  Last bought  Expected    Status
      color       771.4 ml  83.57    28 days  2026-03-30   2026-04-27  lapsed, 21 days late

      """
  })
}

test "the largest amounts over the whole calendar don't overflow" with scenarios {
  with_tool(() => {
    write_products("sizes.csv", ["BIG,A,1000000,g,", "TINY,A,0.001,g,"])
    _ = output_of("products sizes.csv")
    big = Sale { day: 0, sku: "BIG", quantity: 1_000_000, price: "1000000000", salon: "S" }
    tiny = Sale { ..big, sku: "TINY", quantity: 1 }
    (usual, last) = each((big, tiny), (tiny, big))
    first_day = number_of(Date.of(0, 1, 1) else panic("it's in the calendar"))
    last_day = number_of(Date.of(9999, 12, 31) else panic("it's in the calendar"))
    write_orders("a.csv", [
      Sale { ..usual, day: first_day },
      Sale { ..usual, day: first_day + 31 },
      Sale { ..last, day: each(first_day + 60, last_day) },
    ])

    _ = output_of("orders a.csv")
    for command in ["show S", "lapsed", "calls", "answer S stopped"] {
      expect run_command("{command} --today {each("0000-01-01", "9999-12-31")}").exit_code == 0
    }
  })
}
