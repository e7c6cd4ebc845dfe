// The ranking and the week's call lists.
import server/scenarios { run_command }
import ../helpers { Sale, monthly, sales_to }
import ../main { listed, output_of, refused, with_book, write_orders, write_salons }
import ./stories {
  back_after_a_year, color_range, corrected, four_orders, free_switch, returned_samples,
  swapped_for_the_replacement, three_lapses, twice_as_often,
}

test "lapsed ranks the salons, and warns if the orders are out of date" with scenarios {
  with_book(three_lapses(), () => {
    expect output_of("lapsed --today 2026-05-20") == "No salon needs a call.\n"
    expect output_of("lapsed --today 2026-06-04") == """
      #  Loss a month  Salon  Name        Rep  Stopped buying
      1        150.00  S2     Curl Up     ana  color
      2        100.00  S3     The Fringe  Ben  color
      3         50.00  S1     Bella Hair  Ana  color

      """
    _ = output_of("lapsed --today 2026-10-12")
    expect run_command("lapsed --today 2026-10-13").stderr
      == "overdue: warning: the newest order is from 2026-10-05, so is an export missing?\n"
  })
}

// S2's first free tubes are too few for a kit, and its next come on the day that it lapses.
test "comebacks, swaps, corrections and samples are all ranked, and a starter kit isn't"
    with scenarios {
  only_samples =
    sales_to("S2", four_orders, "OLD", "7.00") + sales_to("S2", [(112, 6), (127, 12)], "NEW", "0")
  sales = free_switch()
    + only_samples
    + back_after_a_year()
    + returned_samples()
    + swapped_for_the_replacement()
    + corrected("S6", "650", "6.50")
    + corrected("S7", "0", "8.00")
    + twice_as_often()
  with_book(color_range(sales), () => {
    expect output_of("lapsed --today 2026-05-18") == """
      #  Loss a month  Salon  Name  Rep         Stopped buying
      1         71.63  S8           unassigned  color
      2         40.61  S7           unassigned  color
      3         38.57  S2           unassigned  color
      4         35.82  S3           unassigned  color
      5         33.00  S6           unassigned  color
      6         30.31  S4           unassigned  color
      7         27.55  S5           unassigned  color

      """
  })
}

test "each representative gets a list" with scenarios {
  with_book(three_lapses(monthly(Sale { day: 0, sku: "NOVA", salon: "S9" })), () => {
    expect output_of("calls --today 2026-06-04") == """
      Calls for Ana, week of 2026-06-01
      1. Curl Up (S2)
         Likely loss: 150.00 a month
         color: 30 days late, last bought 2026-04-05, usually every 30 days, worth 300.00 a month
      2. Bella Hair (S1), 555-0101
         Likely loss: 50.00 a month
         color: 30 days late, last bought 2026-04-05, usually every 30 days, worth 100.00 a month

      Calls for Ben, week of 2026-06-01
      1. The Fringe (S3), 555-0103
         Likely loss: 100.00 a month
         color: 30 days late, last bought 2026-04-05, usually every 30 days, worth 200.00 a month

      Calls for unassigned, week of 2026-06-01
      1. S9
         Likely loss: 30.00 a month
         bleach: 30 days late, last bought 2026-04-05, usually every 30 days, worth 60.00 a month

      """
  })
}

test "each lapse is printed, the costliest first, with the last call up to today" with scenarios {
  with_book(three_lapses(monthly(Sale { day: 0, sku: "NOVA", salon: "S3" })), () => {
    for date in ["2026-05-28", "2026-06-02", "2026-06-05"] {
      _ = output_of("answer S3 no-answer --today {date}")
    }

    expect output_of("calls --rep ben --today 2026-06-04") == """
      Calls for Ben, week of 2026-06-01
      1. The Fringe (S3), 555-0103
         Likely loss: 130.00 a month
         color: 30 days late, last bought 2026-04-05, usually every 30 days, worth 200.00 a month
         bleach: 30 days late, last bought 2026-04-05, usually every 30 days, worth 60.00 a month
         Last call: 2026-06-02 no-answer

      """
    expect output_of("lapsed --today 2026-06-04").contains("The Fringe  Ben  color, bleach\n")
  })
}

test "a list stays the same all week, even if its salons move or reorder" with scenarios {
  with_book(three_lapses(), () => {
    expect listed("--today 2026-06-01 --rep ANA --size 1") == "S2"
    write_salons("moved.csv", ["S2,Curl Up,Ben,"])
    _ = output_of("salons moved.csv")
    expect listed("--today 2026-06-02 --rep ben") == "S3"
    expect listed("--today 2026-06-02 --rep ana") == "S2 S1"

    write_orders("new.csv", [Sale { day: 149, sku: "BOX", price: "100", order: "N1" }])
    _ = output_of("orders new.csv")
    expect output_of("calls --today 2026-06-04 --rep ana")
      .ends_with("2. Bella Hair (S1), 555-0101\n   No call is needed now.\n")
    expect output_of("calls --today 2026-06-09 --rep ana")
      == "Calls for Ana, week of 2026-06-08\nNobody to call.\n"
    expect listed("--today 2026-06-09 --rep ben") == "S2 S3"
  })
}

test "a list is still printed after its representative's last salon has moved" with scenarios {
  with_book(three_lapses(), () => {
    expect listed("--today 2026-06-01 --rep ben") == "S3"
    write_salons("moved.csv", ["S3,The Fringe,Ana,"])
    _ = output_of("salons moved.csv")
    expect listed("--today 2026-06-02") == "S2 S1 S3"
  })
}

test "calls refuses a mistyped representative, folder or size" with scenarios {
  with_book(three_lapses(), () => {
    expect run_command("calls --rep Anna") == refused("no salon has the representative Anna")
    expect run_command("calls --data typo") == refused("nothing has been imported into typo yet")
    expect run_command("calls --size 0").exit_code == 2
  })
}

test "calls warns of old orders, even if a line is dated in the future" with scenarios {
  with_book(three_lapses([Sale { day: 9000, sku: "FREIGHT" }]), () => {
    expect run_command("calls --today 2026-10-13").stderr
      == "overdue: warning: the newest order is from 2026-10-05, so is an export missing?\n"
  })
}
