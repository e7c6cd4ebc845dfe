// The commands one after another, as a sales office runs them.
import server/scenarios { CommandResult, run_command }
import ../helpers { repeated, sales_to }
import ../main { Setup, output_of, with_book, write_salons }

// S1 and S2 stocked up in 2024 and came back in 2026, but only S1's gap is long enough to be an
// absence. S3 got a starter kit, and part of it was swapped. S4 sent back two boxes as tubes. S5
// has only been billed for freight since it stopped.
fn five_salons() -> Setup {
  stocked_up: List<(Int, Int)> = [(-505, 12), (-477, 12), (-449, 72), (-442, 6)]
  a_day_later = stocked_up.map(((number, quantity)) => (number + 1, quantity))
  Setup {
    products: [
      "TUBE,color,60,ml,", "BOX,color,720,ml,", "OLD,toner,60,ml,NEW", "NEW,toner,60,ml,",
      "FREIGHT,,1,each,",
    ],
    salons: [
      "S1,Bella Hair,Ana,555-0101",
      "S2,Curl Up,Ana,",
      "S3,The Fringe,Ben,",
      "S4,Mane Street,Ana,555-0104",
      "S5,Snips,Ana,",
    ],
    sales: sales_to("S1", stocked_up + [(84, 12)])
      + sales_to("S2", a_day_later + [(84, 12)])
      + sales_to("S3", repeated(0, 4, 12), "OLD")
      + sales_to("S3", [(112, 12)], "NEW", "0")
      + sales_to("S3", [(119, -5)], "OLD", "0")
      + sales_to("S4", repeated(0, 3, 1) + [(84, 3)], "BOX", "84.00")
      + sales_to("S4", [(91, -24)], price: "7.00")
      + sales_to("S5", repeated(0, 4, 6))
      + sales_to("S5", repeated(0, 4, 1) + [(144, 1)], "FREIGHT", "9.00"),
  }
}

test "a week's list follows an answer and a change of representative, until the answer ends"
    with scenarios {
  with_book(five_salons(), () => {
    expect output_of("calls --rep ana --size 2 --today 2026-06-01") == """
      Calls for Ana, week of 2026-06-01
      1. Mane Street (S4), 555-0104
         Likely loss: 50.00 a month
         color: 35 days late, last bought 2026-03-30, usually every 28 days, worth 90.00 a month
      2. Bella Hair (S1), 555-0101
         Likely loss: 46.43 a month
         color: 35 days late, last bought 2026-03-30, usually every 28 days, worth 83.57 a month

      """
    call = `2026-06-02 do-not-call, quiet until 2026-08-03, "closed for a refit"`
    expect output_of(
      "answer S1 do-not-call --until 2026-08-03 --note 'closed for a refit' --today 2026-06-02"
    ) == "Recorded for Bella Hair (S1), 555-0101: {call}\n"

    write_salons("moved.csv", ["S4,Mane Street,Ben,555-0104"])
    expect output_of("salons moved.csv") == "Read 1 salon. The directory has 5.\n"
    expect output_of("calls --today 2026-06-04") == """
      Calls for Ana, week of 2026-06-01
      1. Mane Street (S4), 555-0104
         Likely loss: 51.82 a month
         color: 38 days late, last bought 2026-03-30, usually every 28 days, worth 90.00 a month
      2. Bella Hair (S1), 555-0101
         No call is needed now.
         Last call: {call}
      3. Snips (S5)
         Likely loss: 24.06 a month
         color: 38 days late, last bought 2026-03-30, usually every 28 days, worth 41.79 a month

      Calls for Ben, week of 2026-06-01
      Nobody to call.

      """
    expect run_command("lapsed --today 2026-08-03") == CommandResult {
      stdout: """
        #  Loss a month  Salon  Name         Rep  Stopped buying
        1         70.00  S4     Mane Street  Ben  color
        2         65.00  S1     Bella Hair   Ana  color
        3         52.10  S3     The Fringe   Ben  toner
        4         32.50  S5     Snips        Ana  color
        5         15.30  S2     Curl Up      Ana  color

        """,
      stderr: "overdue: warning: the newest order is from 2026-05-29, so is an export missing?\n",
    }
  })
}
