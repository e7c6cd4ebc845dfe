// What salons have said on the phone, and how long that keeps them off the lists.
import bytes { Bytes }
import time { Date }
import ./supplies { Supply }

// An outcome that `gives_quiet` lasts for `quiet_days`, or has no end if that's none.
pub table Outcome | word: Str     | gives_quiet: Bool | quiet_days: Int? {
  no_answer       | "no-answer"   | false             | none
  will_order      | "will-order"  | true              | 14
  stocked         | "stocked"     | true              | 56
  switched        | "switched"    | true              | 180
  stopped         | "stopped"     | true              | none
  do_not_call     | "do-not-call" | true              | none
  call_again      | "call-again"  | false             | none
}

pub data Answer {
  date: Date,
  outcome: Outcome,
  topic: Topic?,  // It's none if the answer is about all that the salon buys.
  until: Date?,   // The first day on which the answer no longer stands.
  note: Text,
}

// The products are kept too, since a replacement may later move them to another family.
pub data Topic { family: Text, skus: List<Text> }

pub type Answers { by_salon: Map<Text, List<Answer>> = Map() }

pub Answers is Bytes

pub table Problem | message: LogLine {
  needless_until  | "--until can't go with no-answer or call-again"
  early_until     | "--until has to be after the day of the call"
  too_late        | "the answer would last beyond the year 9999"
}

Problem is Shown {
  fn text(self) -> LogLine { @message }
}

// Returns the day on which an answer ends, which is the one that the salon asked for if it did.
pub fn end_date(outcome: Outcome, date: Date, asked_for: Date?) -> Date? {
  until = asked_for else {
    return date.plus_days(try outcome.quiet_days) else fail Problem.too_late
  }

  if not outcome.gives_quiet { fail Problem.needless_until }
  if until <= date { fail Problem.early_until }
  until
}

pub fn Answers.new() -> Answers { Answers {} }

// These are oldest first, and in the order that they were recorded within a day.
pub fn Answers.of_salon(self, salon: Str) -> [Answer] { @by_salon.get(salon) else [] }

pub fn Answers.record(edit self, salon: Str, take answer: Answer) {
  edit history = @by_salon.get_or_insert(salon, [])

  // Running the command again, as after a crash, doesn't make it two calls.
  at = history.partition_point(earlier => earlier.date <= answer.date)
  if at == 0 or history[at - 1] != answer { history.insert(at, answer) }
}

// Returns true if one of a salon's answers says not to call about this supply today.
pub fn is_settled(history: [Answer], supply: Supply, today: Date) -> Bool {
  // A salon that asked not to be called is left alone, whatever else it says or buys.
  claim every at in 0..history.size {
    if history[at] is Answer { outcome: :do_not_call, topic: none, until: none, .. }
        and history[at].date <= today
        and every later in at + 1..history.size { history[later].outcome != :call_again } {
      result
    }
  }

  // Only an answer that is still running can hide a lapse, and only until the next purchase.
  claim if result {
    any answer in history {
      answer.outcome is not :no_answer | :call_again
        and answer.date <= today
        and (if answer.until is some(until) { today < until } else { true })
        and (answer.outcome == :do_not_call or supply.last_bought < answer.date)
    }
  }

  for at, answer in history {
    if answer.applies(supply, today)
        and answer.is_running(supply, today)
        and not history[at + 1..].any(
          later => later.applies(supply, today) and later.overrides(answer)
        ) {
      return true
    }
  }

  false
}

fn Answer.applies(self, supply: Supply, today: Date) -> Bool {
  if @date > today { return false }
  topic = @topic else return true
  topic.family == supply.family or topic.skus.any(sku => supply.skus.has(sku))
}

// A salon that has bought again has come back, so a later lapse is news.
fn Answer.is_running(self, supply: Supply, today: Date) -> Bool {
  if @until is some(until) and today >= until { return false }
  @outcome == :do_not_call or (@outcome.gives_quiet and supply.last_bought < @date)
}

// An answer about the whole salon leaves one about a single family as it was.
fn Answer.overrides(self, earlier: Answer) -> Bool {
  if @outcome == :call_again { return true }
  @outcome.gives_quiet
    and earlier.outcome != :do_not_call
    and (@topic is not none or earlier.topic is none)
}
