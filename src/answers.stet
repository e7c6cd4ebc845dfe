// What salons have said on the phone, and how long that keeps them off the lists.
import bytes { Bytes }
import time { Date }
import ./cutbacks
import ./supplies { Supply }

// An outcome that `gives_quiet` lasts for `quiet_days`, or has no end if that's none.
pub table Outcome | word: Str     | gives_quiet: Bool | quiet_days: Int? {
  no_answer       | "no-answer"   | false             | none
  will_order      | "will-order"  | true              | 14
  stocked         | "stocked"     | true              | 56
  switched        | "switched"    | true              | 180
  stopped         | "stopped"     | true              | none
  do_not_call     | "do-not-call" | true              | none
  call_again      | "call-again"  | false             | none
}

pub data Answer {
  date: Date,
  outcome: Outcome,
  topic: Topic?,  // It's none if the answer is about all that the salon buys.
  until: Date?,   // The first day on which the answer no longer stands.
  note: Text,
}

// The products are kept too, since a replacement may later move them to another family.
pub data Topic { family: Text, skus: List<Text> }

pub type Answers { by_salon: Map<Text, List<Answer>> = Map() }
  // Each salon's answers are oldest first, so a later one in the list is a newer one.
  claim every _, history in @by_salon {
    every later in 0..history.size {
      every earlier in 0..later { history[earlier].date <= history[later].date }
    }
  }

pub Answers is Bytes

pub table Problem | message: LogLine {
  needless_until  | "--until can't go with no-answer or call-again"
  early_until     | "--until has to be after the day of the call"
  too_late        | "the answer would last beyond the year 9999"
}

Problem is Shown {
  fn text(self) -> LogLine { @message }
}

// Returns the day on which an answer ends, which is the one that the salon asked for if it did.
pub fn end_date(outcome: Outcome, date: Date, asked_for: Date?) -> Date? {
  claim if succeeds and asked_for is some(until) { result == until and date < until }
  claim if succeeds and asked_for is none {
    match outcome {
      :will_order => is_days_after(result, date, 14)
      :stocked => is_days_after(result, date, 56)
      :switched => is_days_after(result, date, 180)
      :stopped | :do_not_call | :no_answer | :call_again => result is none
    }
  }

  claim if fails {
    if asked_for is some(until) {
      until <= date or outcome is :no_answer | :call_again
    } else {
      date.year == 9999
    }
  }

  until = asked_for else {
    return date.plus_days(try outcome.quiet_days) else fail Problem.too_late
  }

  if not outcome.gives_quiet { fail Problem.needless_until }
  if until <= date { fail Problem.early_until }
  until
}

spec fn is_days_after(end: Date?, date: Date, days: Int) -> Bool {
  end is some(until) and until.day_number() == date.day_number() + days
}

pub fn Answers.new() -> Answers { Answers {} }

pub fn Answers.salons(self) -> List<Text> { @by_salon.keys() }

// These are oldest first, and in the order that they were recorded within a day.
pub fn Answers.of_salon(self, salon: Str) -> [Answer] { @by_salon.get(salon) else [] }

pub fn Answers.record(edit self, salon: Str, take answer: Answer) {
  // It goes after the answers up to its day, unless it repeats the last of those. None is lost.
  spec before = (old self).of_salon(salon)
  claim any at in 0..=before.size {
    (every earlier in 0..at { before[earlier].date <= answer.date })
      and (every later in at..before.size { answer.date < before[later].date })
      and @of_salon(salon)
        == if at > 0 and before[at - 1] == answer {
          before
        } else {
          before[..at] + [answer] + before[at..]
        }
  }

  claim every other: Text {
    other == salon or @of_salon(other) == (old self).of_salon(other)
  }

  edit history = @by_salon.get_or_insert(salon, [])

  // Running the command again, as after a crash, doesn't make it two calls.
  at = history.partition_point(earlier => earlier.date <= answer.date)
  if at == 0 or history[at - 1] != answer { history.insert(at, answer) }
}

// Returns true if one of a salon's answers says not to call about this supply today.
pub fn is_settled(history: [Answer], supply: Supply, today: Date) -> Bool {
  claim result == is_answered(history, supply, today)

  // A salon that asked not to be called is left alone, whatever else it says or buys.
  claim every at in 0..history.size {
    if history[at].outcome == :do_not_call
        and is_about(history[at], supply, today)
        and not has_run_out(history[at], today)
        and every later in at + 1..history.size {
          history[later].outcome != :call_again or not is_about(history[later], supply, today)
        } {
      result
    }
  }

  // Agreeing to calls about other families never lifts that, wherever their products move to.
  claim every sku, first_date in supply.skus {
    every at in 0..history.size {
      if history[at].outcome == :do_not_call
          and first_date <= history[at].date <= today
          and (history[at].topic is none or history[at].topic is some(own) and own.skus.has(sku))
          and not has_run_out(history[at], today)
          and every later in at + 1..history.size {
            history[later].outcome != :call_again
              or (history[later].date >= history[at].date
                and history[later].topic is some(other)
                and other.family != supply.family
                and not other.skus.has(sku))
          } {
        result
      }
    }
  }

  // The last thing that a salon said about a family is honored, however many calls it then misses.
  claim every at in 0..history.size {
    if history[at].outcome is not :no_answer | :call_again
        and is_about(history[at], supply, today)
        and not has_run_out(history[at], today)
        and not has_bought_again(history[at], supply)
        and every later in at + 1..history.size {
          history[later].outcome == :no_answer or not is_about(history[later], supply, today)
        } {
      result
    }
  }

  // No number of tokens undoes `switched`, or any answer while the salon is cutting back.
  claim every at in 0..history.size {
    if history[at].outcome is not :no_answer | :call_again
        and (history[at].outcome == :switched or supply.cutback is not none)
        and is_about(history[at], supply, today)
        and not has_run_out(history[at], today)
        and (every purchase in supply.purchases {
          purchase.date < history[at].date
            or cutbacks.is_token(purchase, supply.purchases, history[at].date)
        })
        and every later in at + 1..history.size {
          history[later].outcome == :no_answer or not is_about(history[later], supply, today)
        } {
      result
    }
  }

  // Only an answer that is still running can hide a loss, and only until the salon buys again.
  claim if result {
    any answer in history {
      answer.outcome is not :no_answer | :call_again
        and is_about(answer, supply, today)
        and not has_run_out(answer, today)
        and (answer.outcome == :do_not_call or not has_bought_again(answer, supply))
    }
  }

  for at, answer in history {
    if answer.applies(supply, today)
        and answer.is_running(supply, today)
        and not history[at + 1..].any(
          later => later.applies(supply, today) and later.overrides(answer, supply)
        ) {
      return true
    }
  }

  false
}

fn Answer.applies(self, supply: Supply, today: Date) -> Bool {
  if @date > today { return false }
  topic = @topic else return true
  topic.family == supply.family or topic.skus.any(sku => supply.skus.has(sku))
}

fn Answer.is_running(self, supply: Supply, today: Date) -> Bool {
  if @until is some(until) and today >= until { return false }
  @outcome == :do_not_call or (@outcome.gives_quiet and not @has_come_back(supply))
}

// A salon that has bought again has come back, so a later lapse is news. But one that has switched
// or is cutting back keeps buying a little, so tokens don't count.
fn Answer.has_come_back(self, supply: Supply) -> Bool {
  if supply.cutback is none and @outcome != :switched { return supply.last_bought >= @date }

  // If some purchase since was a full order and some wasn't a token, the largest was both.
  if supply.cutback is some(cutback) and cutback.last_full_order < @date { return false }
  cutbacks.has_bought_more_than_tokens(supply.purchases, @date)
}

// An answer about the whole salon leaves one about a single family as it was.
fn Answer.overrides(self, earlier: Answer, supply: Supply) -> Bool {
  if not @covers(earlier, supply) { return false }
  if @outcome == :call_again { return true }
  @outcome.gives_quiet
    and earlier.outcome != :do_not_call
    and (@topic is not none or earlier.topic is none)
}

// Products that move can bring two families' answers together. So this one has to be about all of
// the supply that the earlier one is, apart from products that the salon has taken up since.
fn Answer.covers(self, earlier: Answer, supply: Supply) -> Bool {
  supply.skus.all((sku, first_date) => {
    first_date > @date or @includes(sku, supply) or not earlier.includes(sku, supply)
  })
}

fn Answer.includes(self, sku: Str, supply: Supply) -> Bool {
  topic = @topic else return true
  topic.family == supply.family or topic.skus.has(sku)
}

// The rules for answers, as README.md and NOTES.md give them. They share no code with the check.
pub spec fn is_answered(history: [Answer], supply: Supply, today: Date) -> Bool {
  any at in 0..history.size { stands(history, at, supply, today) }
}

spec fn stands(history: [Answer], at: Int, supply: Supply, today: Date) -> Bool {
  answer = history.get(at) else return false
  answer.outcome is not :no_answer | :call_again
    and is_about(answer, supply, today)
    and not has_run_out(answer, today)
    and (answer.outcome == :do_not_call or not has_bought_again(answer, supply))
    and every later in at + 1..history.size {
      not is_about(history[later], supply, today)
        or not replaces(history[later], answer)
        or leaves_out_a_product(history[later], answer, supply)
    }
}

// The answer has been given by today, and is about the whole salon, this family or a product of it.
spec fn is_about(answer: Answer, supply: Supply, today: Date) -> Bool {
  answer.date <= today and match answer.topic {
    none => true
    some(topic) => topic.family == supply.family or any sku in topic.skus { supply.skus.has(sku) }
  }
}

// The newer answer was about another family, and a product that the older one is about wasn't in
// it.
spec fn leaves_out_a_product(newer: Answer, older: Answer, supply: Supply) -> Bool {
  newer.topic is some(other) and other.family != supply.family and any sku, first in supply.skus {
    first <= newer.date and not other.skus.has(sku) and match older.topic {
      none => true
      some(topic) => topic.family == supply.family or topic.skus.has(sku)
    }
  }
}

spec fn has_bought_again(answer: Answer, supply: Supply) -> Bool {
  is_more_than_tokens = any purchase in supply.purchases {
    purchase.date >= answer.date and not cutbacks.is_token(purchase, supply.purchases, answer.date)
  }

  match supply.cutback {
    some(cutback) => is_more_than_tokens and cutback.last_full_order >= answer.date
    none if answer.outcome == :switched => is_more_than_tokens
    none => supply.last_bought >= answer.date
  }
}

spec fn has_run_out(answer: Answer, today: Date) -> Bool {
  answer.until is some(until) and until <= today
}

spec fn replaces(newer: Answer, older: Answer) -> Bool {
  match newer.outcome {
    :no_answer => false
    :call_again => true
    else => older.outcome != :do_not_call and not (newer.topic is none and older.topic is not none)
  }
}
