// Makes the week's call lists from the ranking, and records what was said.
import cli
import error
import time { Date }
import unicode
import ./answers { Answer, Outcome, Topic }
import ./book { Book }
import ./leads { Lead }
import ./salons

pub data CallList { rep: Text, entries: List<Entry> }

// A salon stays on its list all week, and has no lead once there's nothing left to call about.
pub data Entry { salon: Text, lead: Lead? }

// Fills this week's list for one representative, or for all of them, and returns those lists.
pub fn issue(edit book: Book, only_rep: Text?, size: Int, today: Date) -> List<CallList> {
  ranked = book.leads(today)
  var reps = known_reps(book, ranked, today)
  if only_rep is some(wanted) {
    reps.retain(rep => salons.is_same_rep(rep, wanted))
    if reps.is_empty() { fail error.other("no salon has the representative {wanted}") }
  }

  var lists = List<CallList>()
  for rep in reps {
    candidates =
      ranked.map(lead => lead.salon).filter(salon => salons.is_same_rep(book.salon(salon).rep, rep))
    book.call_lists.fill(rep, candidates, size, today)
    entries = book.call_lists.this_week(rep, today).map(salon => {
      Entry { salon, lead: ranked.first_where(lead => lead.salon == salon) }
    })

    lists.push(CallList { rep, entries })
  }

  lists
}

// Includes those who have only a lead without details, or only a list from earlier in the week.
fn known_reps(book: Book, ranked: [Lead], today: Date) -> List<Text> {
  var reps = book.salons.map((_, salon) => salon.rep)
    + ranked.map(lead => book.salon(lead.salon).rep)
    + book.call_lists.reps_this_week(today)
  reps.sort_by(rep => unicode.name_key(rep))
  reps.dedup_by(rep => unicode.name_key(rep))
  reps
}

// What a representative may add to a call's outcome.
pub data Details {
  family: Text?,    // the family that the answer is about (default: all that the salon buys)
  until: Date?,     // the first day on which the salon may be listed again
  note: Text = "",  // anything worth knowing on the next call
}

pub Details is cli.Cli { family as "--family NAME", until as "--until DATE" }

pub fn record(
  edit book: Book,
  salon: Str,
  outcome: Outcome,
  details: Details,
  today: Date,
) -> Answer {
  // What's stored for the salon is what it said, with the end that its outcome has.
  claim if succeeds {
    book.answers.of_salon(salon).has(result)
      and result.date == today
      and result.outcome == outcome
      and result.until == answers.end_date(outcome, today, details.until)
      and result.topic?.family == details.family.map(family => unicode.name_key(family))
  }

  book.check_salon(salon)
  answer = Answer {
    date: today,
    outcome,
    topic: if details.family is some(family) { topic(book, salon, family, today) } else { none },
    until: answers.end_date(outcome, today, details.until),
    note: details.note,
  }

  book.answers.record(salon, answer)
  answer
}

fn topic(book: Book, salon: Str, family: Str, today: Date) -> Topic {
  bought = book.supplies_of(salon, today)
  supply = bought.first_where(each => each.family == unicode.name_key(family))
    else fail error.other("salon {salon} hasn't bought the family {family}")
  Topic { family: supply.family, skus: supply.skus }
}
