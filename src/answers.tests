import ./cutbacks { Cutback }
import ./forecast { Purchase }
import ./helpers { day, repeated }

fn said(number: Int, outcome: Outcome, family: Text? = none, until: Date? = none) -> Answer {
  Answer {
    date: day(number),
    outcome,
    topic: family.map(name => Topic { family: name, skus: ["{name} 1"] }),
    until: end_date(outcome, day(number), until),
    note: "",
  }
}

fn color(last_bought: Int = 0) -> Supply { color_bought([(last_bought, 12)]) }

// Each purchase is a day and an amount.
fn color_bought(bought: [(Int, Int)]) -> Supply {
  Supply {
    family: "color",
    skus: Map.of_pairs([("color 1", day(0))]),
    unit: "ml",
    purchases: bought.map(((number, amount)) => Purchase { date: day(number), amount }),
    last_bought: day(bought[bought.size - 1].0),
    unit_price: 1.0,
    forecast: none,
    cutback: none,
  }
}

// Returns the first day from day 100 on which the salon may be called, if there's one by day 999.
fn next_call(recorded: [Answer], supply: Supply = color()) -> Int? {
  var answers = Answers.new()
  for answer in recorded { answers.record("S", answer) }
  for number in 100..1000 {
    if not is_settled(answers.of_salon("S"), supply, day(number)) { return number }
  }

  none
}

test "each outcome has its own quiet time" {
  expect next_call([said(100, each(:no_answer, :call_again))]) == 100
  expect next_call([said(100, :will_order)]) == 114
  expect next_call([said(100, :stocked)]) == 156
  expect next_call([said(100, :switched)]) == 280
  expect next_call([said(100, each(:stopped, :do_not_call))]) is none
}

test "a salon can name the day" {
  expect next_call([said(100, each(:will_order, :switched, :do_not_call), until: day(130))]) == 130
  expect end_date(:stocked, day(100), day(100)) fails :early_until
  expect end_date(:no_answer, day(100), day(130)) fails :needless_until
}

test "buying again ends every answer but do-not-call" {
  expect next_call([said(50, each(:switched, :stopped))], color(last_bought: 50)) == 100
  expect next_call([said(50, :do_not_call)], color(last_bought: 60)) is none
}

// These are all over 180 days old by day 50.
const dozens = repeated(-300, 6, 12)

test "a token doesn't end switched, even on the day of the answer, but anything more does" {
  number = each(90, 95)
  expect next_call([said(90, :switched)], color_bought(dozens + [(number, 6)])) == 270
  expect next_call([said(90, :switched)], color_bought(dozens + [(number, 7), (99, 1)])) == 100
  expect next_call([said(90, :switched)], color_bought(dozens + [(89, 12), (99, 1)])) == 270
}

test "tokens don't add up, and don't end a switched that was given a later end" {
  supply = color_bought(dozens + repeated(60, 10, 6, gap: 4))
  expect next_call([said(50, :switched, until: day(900))], supply) == 900
}

test "for a lapse, a token ends will-order, stocked and stopped" {
  answer = said(90, each(:will_order, :stocked, :stopped))
  expect next_call([answer], color_bought(dozens + [(95, 1)])) == 100
}

test "a token goes by the purchases from 180 or more days before the answer, if there are any" {
  expect next_call([said(90, :switched)], color_bought([(-90, 12), (95, 1)])) == 270
  expect next_call([said(90, :switched)], color_bought([(-89, 12), (95, 1)])) == 100
  expect next_call([said(90, :switched)], color_bought(dozens + [(-90, 20), (95, 10)])) == 270
  expect next_call([said(90, :switched)], color_bought(dozens + [(-89, 20), (95, 10)])) == 100
}

test "a former stock-up doesn't make a usual order a token" {
  expect next_call([said(90, :switched)], color_bought(dozens + [(-132, 48), (95, 12)])) == 100
}

// It has just bought a token amount.
fn cutting_back(last_full_order: Int, amount: Int = 12) -> Supply {
  cutback = Cutback {
    days_short: 60,
    last_full_order: day(last_full_order),
    former_monthly_sales: 1.0,
  }

  Supply { ..color_bought(dozens + [(last_full_order, amount), (100, 1)]), cutback }
}

test "for cutting back, each outcome has its usual time and scope, whatever tokens follow" {
  family = each(none, some("color"))
  expect next_call([said(90, each(:no_answer, :call_again), family)], cutting_back(89)) == 100
  expect next_call([said(90, :will_order, family)], cutting_back(89)) == 104
  expect next_call([said(90, :stocked, family)], cutting_back(89)) == 146
  expect next_call([said(90, :switched, family)], cutting_back(89)) == 270
  expect next_call([said(90, each(:stopped, :do_not_call), family)], cutting_back(89)) is none
  expect next_call([said(90, :stopped, "bleach")], cutting_back(89)) == 100
}

test "a full order ends every answer about cutting back but do-not-call" {
  expect next_call([said(40, each(:switched, :stopped))], cutting_back(40)) == 100
  expect next_call([said(40, :do_not_call)], cutting_back(40)) is none
}

test "for cutting back, a purchase has to be both more than a token and a full order today" {
  answer = said(90, each(:will_order, :stocked, :switched, :stopped), until: day(500))
  expect next_call([answer], cutting_back(95, amount: 6)) == 500
  expect next_call([answer], cutting_back(95, amount: 7)) == 100

  // The usual order has grown since, so seven isn't a full one.
  grown = color_bought(dozens + [(80, 20), (95, 7)])
  expect next_call([answer], Supply { ..grown, cutback: cutting_back(80).cutback }) == 500
}

test "an answer about one family says nothing of another" {
  expect next_call([said(100, :stopped, "bleach")]) == 100
  expect next_call([said(90, :stopped), said(100, :call_again, "bleach")]) is none
}

test "an answer follows its products into their replacement's family" {
  expect next_call([said(100, :stopped, "color")], Supply { ..color(), family: "nova" }) is none
}

test "call-again follows a family into its replacement, but not into one that was bought already" {
  lifted = [said(90, :do_not_call), said(95, :call_again, "color")]
  for (first_bought, expected) in [(96, some(100)), (95, none)] {
    skus: Map<Text, Date> = Map.of_pairs([("color 1", day(0)), ("nova 1", day(first_bought))])
    expect next_call(lifted, Supply { ..color(), family: "nova", skus }) == expected
  }
}

test "an answer that was lifted stays lifted when its products join another family" {
  skus: Map<Text, Date> = Map.of_pairs([("color 1", day(0)), ("nova 1", day(0))])
  lifted = [said(90, :do_not_call, "color"), said(95, :call_again, "color")]
  expect next_call(lifted, Supply { ..color(), family: "nova", skus }) == 100
}

test "the newer answer wins, in whichever order they're recorded" {
  expect next_call([said(90, :switched), said(100, :will_order)]) == 114
  expect next_call([said(100, :will_order, "color"), said(90, :switched)]) == 114
}

test "a missed call, or a general answer, doesn't undo what was said about a family" {
  expect next_call([said(90, :stopped, "color"), said(100, each(:no_answer, :will_order))]) is none
}

test "only call-again lifts do-not-call" {
  expect next_call([said(90, :do_not_call), said(100, :will_order, "color")]) is none
  expect next_call([said(90, :do_not_call), said(120, :call_again)]) == 120
}

test "do-not-call for one family, or with an end, outlasts other answers and purchases" {
  bought_again = color(last_bought: 95)
  expect next_call([said(90, :do_not_call, "color"), said(99, :call_again, "bleach")], bought_again)
    is none
  expect next_call([said(90, :do_not_call, "color"), said(120, :call_again)], bought_again) == 120
  expect next_call([said(90, :do_not_call, until: day(200)), said(99, :will_order)], bought_again)
    == 200
}

test "of two answers on one day, the one that was recorded last wins" {
  expect next_call([said(100, :switched), said(100, :will_order)]) == 114
  expect next_call([said(100, :will_order), said(100, :switched)]) == 280
}

test "an answer counts only from its own day" {
  expect next_call([said(101, :do_not_call)]) == 100
  expect next_call([said(90, :stopped), said(500, :call_again)]) == 500
}

test "an answer that's recorded twice is one call" {
  var answers = Answers.new()
  for outcome in [Outcome.stopped, :stopped, :call_again, :stopped] {
    answers.record("S", said(1, outcome))
  }

  expect answers.of_salon("S").map(answer => answer.outcome) == [:stopped, :call_again, :stopped]
}
