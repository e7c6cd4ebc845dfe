// Recording answers, and how long they keep a salon off the lists.
import server/scenarios { run_command }
import ../helpers { Sale, monthly }
import ../main { listed, output_of, refused, statuses, with_book, write_products }
import ./stories { smaller_orders, three_lapses, three_salons, token_orders }

test "an answer keeps a salon off the lists until it ends, and is shown then" with scenarios {
  with_book(three_lapses(), () => {
    expect listed("--today 2026-06-01 --rep ana --size 1") == "S2"
    expect output_of("answer S2 will-order --note 'ask for Jo' --today 2026-06-01")
      == "Recorded for Curl Up (S2): 2026-06-01 will-order, quiet until 2026-06-15, \"ask for Jo\"\n"
    expect listed("--today 2026-06-08 --rep ana") == "S1"
    expect output_of("calls --today 2026-06-15 --rep ana --size 1") == """
      Calls for Ana, week of 2026-06-15
      1. Curl Up (S2)
         Likely loss: 173.24 a month
         color: 41 days late, last bought 2026-04-05, usually every 30 days, worth 300.00 a month
         Last call: 2026-06-01 will-order, quiet until 2026-06-15, "ask for Jo"

      """
  })
}

test "an answer about one family leaves the others to call about" with scenarios {
  with_book(three_lapses(monthly(Sale { day: 0, sku: "NOVA", salon: "S3" })), () => {
    _ = output_of("calls --today 2026-06-01")
    _ = output_of("answer S3 switched --family Color --until 2026-09-01 --today 2026-06-02")
    expect output_of("lapsed --today 2026-06-04")
      .ends_with("30.00  S3     The Fringe  Ben  bleach\n")
    expect output_of("show S3 --today 2026-06-04").ends_with("""
      lapsed, 30 days late, answered
      Listed: 2026-06-01 for Ben
      Call: 2026-06-02 switched (color), quiet until 2026-09-01

      """)
  })
}

test "a salon that says do-not-call keeps its place that week, with no reason to call"
    with scenarios {
  with_book(three_lapses(), () => {
    expect listed("--today 2026-06-01 --rep ben") == "S3"
    _ = output_of("answer S3 do-not-call --family color --until 2026-06-16 --today 2026-06-01")
    expect output_of("calls --today 2026-06-02 --rep ben") == """
      Calls for Ben, week of 2026-06-01
      1. The Fringe (S3), 555-0103
         No call is needed now.
         Last call: 2026-06-01 do-not-call (color), quiet until 2026-06-16

      """
    expect listed("--today 2026-06-15 --rep ben") == ""
    expect listed("--today 2026-06-16 --rep ben") == "S3"
  })
}

test "an answer about a family still stands once its products are replaced" with scenarios {
  with_book(three_lapses(), () => {
    _ = output_of("answer S2 do-not-call --family color --today 2026-06-01")
    write_products("new.csv", [
      "BOX,Color,720,ml,GLOSS", "TUBE,Color,60,ml,GLOSS", "GLOSS,Gloss,100,ml,",
    ])
    _ = output_of("products new.csv")
    expect output_of("lapsed --today 2026-06-04") == """
      #  Loss a month  Salon  Name        Rep  Stopped buying
      1        100.00  S3     The Fringe  Ben  gloss
      2         50.00  S1     Bella Hair  Ana  gloss

      """
  })
}

test "a product that changes family doesn't lift a do-not-call for the one that it joins"
    with scenarios {
  with_book(three_lapses(monthly(Sale { day: 0, sku: "NOVA", salon: "S3" })), () => {
    _ = output_of("answer S3 do-not-call {each("--family bleach ", "")}--today 2026-06-01")
    _ = output_of("answer S3 call-again --family color --today 2026-06-02")
    expect output_of("lapsed --today 2026-06-04").contains("The Fringe  Ben  color\n")
    write_products("new.csv", ["BOX,Bleach,720,g,"])
    _ = output_of("products new.csv")
    expect listed("--today 2026-06-04 --rep ben") == ""
  })
}

test "a canceled line doesn't carry an answer into another family" with scenarios {
  canceled = Sale { day: 0, sku: "TUBE", quantity: 0, salon: "S3" }
  with_book(three_lapses(monthly(Sale { day: 0, sku: "NOVA", salon: "S3" }) + [canceled]), () => {
    _ = output_of("answer S3 do-not-call --family color --today 2026-06-01")
    write_products("new.csv", ["TUBE,Bleach,60,g,"])
    _ = output_of("products new.csv")
    expect output_of("lapsed --today 2026-06-04").contains("The Fringe  Ben  bleach\n")
  })
}

test "a tube doesn't end stopped for cutting back, but it does for a lapse" with scenarios {
  with_book(smaller_orders(), () => {
    _ = output_of("answer S1 stopped --today 2026-10-05")
    expect output_of("show S1 --today 2026-12-21").contains(" days short, answered\n")
    expect output_of("show S1 --today 2026-12-22").contains("lapsed, 15 days late\n")
  })
}

test "a tube doesn't end switched, for cutting back or for the lapse that follows" with scenarios {
  with_book(smaller_orders(), () => {
    _ = output_of("answer S1 switched --today 2026-10-05")
    expect output_of("show S1 --today 2026-12-21").contains(" days short, answered\n")
    expect output_of("show S1 --today 2026-12-22").contains("lapsed, 15 days late, answered\n")
  })
}

test "one tube doesn't end switched for a lapse, but seven bottles do" with scenarios {
  with_book(token_orders(), () => {
    expect output_of("lapsed --today 2026-05-04") == """
      #  Loss a month  Salon  Name  Rep         Stopped buying
      1         77.14  S1           unassigned  shampoo
      2         65.00  S3           unassigned  color (cutting back)
      3         65.00  S4           unassigned  color (cutting back)
      4         65.00  S5           unassigned  color (cutting back)

      """
    expect statuses("S1", "2026-07-24")
      == ["lapsed, 102 days late, answered", "lapsed, 102 days late"]
    expect statuses("S1", "2026-07-25") == ["lapsed, 103 days late", "lapsed, 103 days late"]
  })
}

test "two tubes don't end stopped for cutting back, but one bottle does for a lapse"
    with scenarios {
  with_book(token_orders(), () => {
    expect output_of("lapsed --today 2026-10-05") == """
      #  Loss a month  Salon  Name  Rep         Stopped buying
      1        227.22  S1           unassigned  shampoo, color
      2        154.29  S2           unassigned  shampoo

      """
    expect statuses("S2", "2026-10-05")
      == ["cutting back, 63 days short, answered", "lapsed, 168 days late"]
  })
}

// The simulated clock starts on this day.
test "without --today, an answer has the clock's day" with scenarios {
  with_book(three_salons([]), () => {
    expect output_of("answer S2 no-answer") == "Recorded for Curl Up (S2): 2027-03-01 no-answer\n"
  })
}

test "a mistyped answer is refused" with scenarios {
  with_book(three_lapses(), () => {
    expect run_command("answer S4 stopped") == refused("no salon has the code S4")
    expect run_command("answer S1 stopped --family foil --today 2026-06-01")
      == refused("salon S1 hasn't bought the family foil")
    expect run_command("answer S1 stocked --until 2026-05-01 --today 2026-06-01")
      == refused("--until has to be after the day of the call")
    expect run_command("answer S1 maybe").exit_code == 2
  })
}

test "a note can't control the terminal" with scenarios {
  with_book(three_salons([]), () => {
    expect output_of("answer S1 no-answer --note 'a\u{1b}[2J\nb'")
      .ends_with("\"a\u{fffd}[2J\u{fffd}b\"\n")
  })
}
