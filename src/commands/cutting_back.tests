// Salons that still buy a family, but too little of it.
import server/scenarios
import ../main { output_of, statuses, with_book }
import ./stories { smaller_orders, token_orders }

test "show says that a salon is cutting back, beside what it uses now" with scenarios {
  with_book(smaller_orders(), () => {
    expect output_of("show S1 --today 2026-10-05") == """
      S1, rep: unassigned
      Family  Uses a month  Worth  Usual gap  Last bought  Expected    Status
      color       771.4 ml  83.57    28 days  2026-09-14   2026-10-12  cutting back, 68 days short

      """
    expect output_of("show S1 --today 2026-11-09").ends_with(
      "653.6 ml  70.80    28 days  2026-11-09   2026-12-07  cutting back, 81 days short\n"
    )
    expect output_of("show S4 --today 2026-10-05").ends_with("stocked up\n")
    expect output_of("show {each("S3", "S7")} --today 2026-10-05").ends_with("on track\n")
  })
}

test "salons that are cutting back are ranked and listed with the lapses" with scenarios {
  with_book(smaller_orders(), () => {
    expect output_of("lapsed --today 2026-10-05") == """
      #  Loss a month  Salon  Name  Rep         Stopped buying
      1         77.71  S2           unassigned  color (cutting back), shampoo
      2         63.14  S1           unassigned  color (cutting back)
      3         42.71  S5           unassigned  color (cutting back)

      """
    expect output_of("calls --today 2026-10-05") == """
      Calls for unassigned, week of 2026-10-05
      1. S2
         Likely loss: 77.71 a month
         color: cutting back, 60 days short, last bought 2026-09-14, was worth 83.57 a month
         shampoo: 77 days late, last bought 2026-06-22, usually every 28 days, worth 30.00 a month
      2. S1
         Likely loss: 63.14 a month
         color: cutting back, 68 days short, last bought 2026-09-14, was worth 83.57 a month
      3. S5
         Likely loss: 42.71 a month
         color: cutting back, 46 days short, last bought 2026-09-07, was worth 83.57 a month

      """
    expect output_of("answer S1 switched --family color --today 2026-10-05")
      == "Recorded for S1: 2026-10-05 switched (color), quiet until 2027-04-03\n"
    expect output_of("lapsed --today 2026-11-09") == """
      #  Loss a month  Salon  Name  Rep         Stopped buying
      1         46.43  S5           unassigned  color
      2         46.43  S6           unassigned  color
      3         24.00  S2           unassigned  shampoo

      """
    expect output_of("show S1 --today 2026-11-09") == """
      S1, rep: unassigned
      Family  Uses a month  Worth  Usual gap  Last bought  Expected    Status
      color       653.6 ml  70.80    28 days  2026-11-09   2026-12-07  cutting back, 81 days short, answered
      Listed: 2026-10-05 for unassigned
      Call: 2026-10-05 switched (color), quiet until 2027-04-03

      """
  })
}

// S4 took seven tubes, and S5 six.
test "two tubes don't hide a salon as a stock-up, but a full order protects one" with scenarios {
  with_book(token_orders(), () => {
    expect output_of("lapsed --today 2026-06-15") == """
      #  Loss a month  Salon  Name  Rep         Stopped buying
      1        124.62  S1           unassigned  shampoo
      2        120.00  S2           unassigned  shampoo
      3         63.14  S3           unassigned  color (cutting back)
      4         54.79  S5           unassigned  color (cutting back)

      """
    expect statuses("S3", "2026-06-15") == ["cutting back, 68 days short"]
    expect output_of("lapsed --today 2026-08-03") == """
      #  Loss a month  Salon  Name  Rep         Stopped buying
      1        210.86  S1           unassigned  shampoo, color
      2        142.11  S2           unassigned  shampoo
      3         65.00  S3           unassigned  color (cutting back)
      4         56.64  S5           unassigned  color (cutting back)

      """
  })
}
