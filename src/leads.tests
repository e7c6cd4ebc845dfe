import ./book { Book }
import ./calls
import ./forecast { Purchase }
import ./helpers { Sale, book_of, day, monthly }
import ./sheets

// Returns each lead's salon and likely loss.
fn ranking(number: Int, sales: [Sale]) -> List<Text> {
  book_of(sales).leads(day(number)).map(each => "{each.salon} {each.likely_loss().to_fixed(0)}")
}

fn boxes(salon: Str, price: Int, first_day: Int = 0) -> List<Sale> {
  monthly(Sale { day: first_day, sku: "BOX", price: "{price}", salon })
}

test "the larger loss comes first, and a tie goes by the salon's code" {
  expect ranking(150, boxes("C", 100) + boxes("B", 100) + boxes("D", 400))
    == ["D 200", "B 50", "C 50"]
}

test "a longer silence makes the loss likelier" {
  expect ranking(210, boxes("A", 100, first_day: 60) + boxes("B", 100)) == ["B 75", "A 50"]
}

test "a salon's lapses add up, and it's listed once" {
  bleach = monthly(Sale { day: 0, sku: "NOVA", price: "60", salon: "B" })
  expect ranking(150, boxes("A", 100) + boxes("B", 60) + bleach) == ["B 60", "A 50"]
}

test "a lapse from over a year ago comes last, however large it was" {
  expect ranking(550, boxes("A", 500) + boxes("B", 9000) + boxes("C", 10, first_day: 400))
    == ["C 5", "B 0", "A 0"]
}

test "a lapse counts until it's over 365 days late" {
  expect ranking(120 + 365, boxes("A", 100)) == ["A 92"]
  expect ranking(120 + 366, boxes("A", 100)) == ["A 0"]
}

test "a salon that stocked up isn't a lead, and one that stopped is" {
  stock = [Sale { day: 120, sku: "BOX", quantity: 6, salon: "A" }]
  expect ranking(300, boxes("A", 60) + stock + boxes("B", 70)) == ["B 60"]
}

test "buying another family doesn't hide a lapse" {
  expect ranking(150, boxes("A", 100) + [Sale { day: 149, sku: "NOVA", salon: "A" }]) == ["A 50"]
}

// It buys a box every 30 days, runs out on day 270, and takes a tube then and every 30 days after.
fn cutting_back(salon: Str, price: Int) -> List<Sale> {
  List.filled_by(9, month => Sale { day: month * 30, sku: "BOX", price: "{price}", salon })
    + List.filled_by(12, month => Sale { day: 270 + month * 30, sku: "TUBE", price: "1", salon })
}

test "cutting back loses its share of the former worth, and a tie goes by that worth" {
  expect ranking(360, cutting_back("A", 90)) == ["A 81"]

  // B is 48 days short. A is 90 days late, and C is 30.
  lapses = boxes("A", 64, first_day: 114) + boxes("C", 96, first_day: 174)
  tied = book_of(lapses + cutting_back("B", 90)).leads(day(324))
  expect tied.map(each => (each.salon, each.likely_loss()))
    == [("C", 48.0), ("B", 48.0), ("A", 48.0)]
}

type Sku = tube | box | vivid | nova
type Family = color | bleach | gloss

type Event = said(answers.Outcome, about: Family?) | moved(Sku, to: Family)

fn lapsed_families(book: Book, today: Date) -> List<Text> {
  book.leads(today).flat_map(each => each.losses.map(loss => loss.family))
}

// The salon stopped buying everything long ago. Answers are 10 days apart, so some run out.
test "a family that a salon has settled stays settled, whatever products join it" (
  events: List<Event>,
) {
  var book = Book {}, today = 200
  book.catalog.update(sheets.products("""
    sku,family,pack_size,unit,replaced_by
    tube,color,1,ml,
    box,color,1,ml,
    vivid,bleach,1,ml,
    nova,bleach,1,ml,
    """))
  sales = Sku.all.flat_map(sku => monthly(Sale { day: 0, sku: sku.name }))
  _ = book.absorb(helpers.read_export(helpers.orders_file(sales)), may_amend: false)
  for event in events {
    bought = book.supplies_of("S1", day(today)).map(supply => supply.family)
    match event {
      :said(outcome, about) => {
        family = about.map(each => "{each.name}")
        if family is some(name) and not bought.has(name) { continue }
        _ = calls.record(
          edit book,
          "S1",
          outcome,
          calls.Details { family, until: none },
          day(today),
        )

        // Whatever has moved, the salon can always ask to be called again.
        if outcome == :call_again {
          expect bought.all(each => {
            (family is not none and family != each) or lapsed_families(book, day(today)).has(each)
          })
        }

        today += 10
      }
      :moved(sku, to) => {
        was_settled = bought.has(to.name) and not lapsed_families(book, day(today)).has(to.name)
        book.catalog.update(
          sheets.products("sku,family,pack_size,unit,replaced_by\n{sku.name},{to.name},1,ml,")
        )

        if was_settled { expect not lapsed_families(book, day(today)).has(to.name) }
      }
    }
  }
}

test "a free line beside a paid one gives the same loss, whichever was exported first" {
  paid = Sale { day: 120, sku: "BOX", price: "100", salon: "A" }
  both = each([paid, Sale { ..paid, price: "0" }], [Sale { ..paid, price: "0" }, paid])
  sent_back = Sale { ..paid, day: 125, quantity: -1 }
  expect ranking(180, boxes("A", 100) + both + [sent_back]) == ["A 40"]
}

fn is_listed_as_cutting_back(book: Book, number: Int) -> Bool {
  book.leads(day(number)).any(each => each.losses.any(loss => loss.kind is :cutting_back(_)))
}

fn tell(edit book: Book, outcome: answers.Outcome, number: Int) {
  _ = calls.record(
    edit book,
    "A",
    outcome,
    calls.Details { family: none, until: none },
    day(number),
  )
}

type Wait = Int where 4 <= it <= 40
type Tubes = Int where 1 <= it <= 6

test "no token purchases get a salon listed for cutting back while its answer stands" (
  tokens: [(Wait, Tubes); 12],
) {
  var sales = cutting_back("A", 90).filter(sale => sale.day <= 330), today = 330
  for (wait, quantity) in tokens {
    today += wait
    sales.push(Sale { day: today, sku: "TUBE", quantity, salon: "A" })
  }

  var book = book_of(sales)
  expect is_listed_as_cutting_back(book, 330)
  tell(edit book, :switched, 330)
  for number in 330..510 by 7 { expect not is_listed_as_cutting_back(book, number) }
}

test "a salon that comes back with a full order, and then cuts back again, is listed again" {
  var book = book_of(cutting_back("A", 90) + [Sale { day: 345, sku: "BOX", salon: "A" }])
  tell(edit book, :switched, 330)
  expect not is_listed_as_cutting_back(book, 340)
  expect is_listed_as_cutting_back(book, 440)
}

// By day 635 the former usual order is two tubes.
test "a token doesn't end an answer, even once it has come to count as a full order" {
  var book = book_of(
    cutting_back("A", 90)
      + [Sale { day: 390, sku: "TUBE", salon: "A" }, Sale { day: 630, sku: "TUBE", salon: "A" }]
  )
  expect is_listed_as_cutting_back(book, 635)
  tell(edit book, :stopped, 330)
  expect not is_listed_as_cutting_back(book, 620)
  expect not is_listed_as_cutting_back(book, 635)
}

type Usual = Int where 2 <= it <= 14
type CallDay = Int where 250 <= it <= 419
type Silence = Int where 4 <= it <= 70
type Later = Int where 1 <= it <= 8

// After this many later purchases, the salon takes just one tube every `gap` days.
data Routine { after: Int, gap: Int } where 0 <= after <= 8 and 7 <= gap <= 28

// It buys its usual tubes every 30 days up to day 240. Nothing that it buys later is 180 days old
// when it answers, so a token is at most half of `usual`.
data Story { usual: Usual, answered_on: CallDay, later: [(Silence, Later); 16], routine: Routine? }

fn Story.sales(self) -> List<Sale> {
  tubes = Sale { day: 0, sku: "TUBE", quantity: @usual, salon: "A" }
  var sales = List.filled_by(9, month => Sale { ..tubes, day: month * 30 }), today = 240
  later = match @routine {
    some(routine) => @later[..routine.after] + List.filled(30, (Silence(routine.gap), Later(1)))
    none => copy @later[..]
  }

  for (wait, quantity) in later {
    today += wait
    sales.push(Sale { ..tubes, day: today, quantity })
  }

  sales
}

fn Story.bought_since_answering(self, today: Int) -> List<Int> {
  @sales().filter(sale => @answered_on <= sale.day <= today).map(sale => sale.quantity)
}

const quiet_times: List<(answers.Outcome, Int)> = [
  (:switched, 180),
  (:will_order, 14),
  (:stocked, 56),
  (:stopped, 9999),
]

fn losses_on(book: Book, number: Int) -> List<Loss> {
  book.leads(day(number)).flat_map(each => each.losses)
}

test "a lapse is listed as if never answered, once the answer has run out or a purchase ends it" (
  story: Story,
) {
  (outcome, quiet_days) = each(quiet_times)
  unanswered = book_of(story.sales())
  var book = copy unanswered
  tell(edit book, outcome, story.answered_on)
  for today in story.answered_on..story.answered_on + 220 by 10 {
    losses = losses_on(unanswered, today)
    if losses.any(loss => loss.kind is :cutting_back(_)) { continue }
    came_back = story.bought_since_answering(today)
      .any(tubes => outcome != :switched or 2 * tubes > story.usual)
    has_ended = came_back or today >= story.answered_on + quiet_days
    expect losses_on(book, today) == if has_ended { losses } else { [] }
  }
}

// It goes on for long enough that the later purchases become the former ones.
test "cutting back is listed again once the answer runs out, or a full order over a token ends it" (
  story: Story,
) {
  (outcome, quiet_days) = each(quiet_times)
  unanswered = book_of(story.sales())
  var book = copy unanswered
  tell(edit book, outcome, story.answered_on)
  for today in story.answered_on..story.answered_on + 600 by 20 {
    losses = losses_on(unanswered, today)
    if losses.all(loss => loss.kind is :lapse(_)) { continue }
    former = story.sales()
      .filter(sale => sale.day <= today - 180)
      .map(sale => Purchase { date: day(sale.day), amount: sale.quantity })
    usual_today = forecast.usual_order(former) else panic("it has former purchases")
    came_back = story.bought_since_answering(today)
      .any(tubes => 2 * tubes > story.usual and 2 * tubes > usual_today)
    has_ended = came_back or today >= story.answered_on + quiet_days
    expect losses_on(book, today) == if has_ended { losses } else { [] }
  }
}

test "exactly half of a small usual order is a token" {
  singles = Story { usual: 2, answered_on: 250, later: [(4, 1); 16], routine: none }
  var one_pair = Story { ..singles, usual: 4, routine: Routine { after: 6, gap: 15 } }
  one_pair.later[5] = (4, 2)
  (story, outcome, today) =
    each((singles, answers.Outcome.switched, 330), (one_pair, answers.Outcome.stopped, 530))
  var book = book_of(story.sales())
  expect losses_on(book, today).size == 1
  tell(edit book, outcome, story.answered_on)
  expect losses_on(book, today).is_empty()
}

test "samples never change a salon's losses, or end its answer" (
  story: Story,
  samples: [(Silence, Usual); 12],
) {
  paid = story.sales()
  var sales = copy paid, sent_on = 200
  for (wait, quantity) in samples {
    sent_on += wait

    // On the day of a paid line it would be a bonus. The next day never has one.
    if paid.any(sale => sale.day == sent_on) { sent_on += 1 }
    sales.push(Sale { day: sent_on, sku: "TUBE", quantity, price: "0", salon: "A" })
  }

  var sampled = book_of(sales), plain = book_of(paid)
  outcome = each(answers.Outcome.all)
  tell(edit sampled, outcome, story.answered_on)
  tell(edit plain, outcome, story.answered_on)
  for today in 240..840 by 30 { expect losses_on(sampled, today) == losses_on(plain, today) }
}
