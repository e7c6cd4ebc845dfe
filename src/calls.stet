// Makes the week's call lists from the ranking, and records what was said.
import cli
import error
import time { Date }
import unicode
import ./answers { Answer, Outcome, Topic }
import ./book { Book }
import ./leads { Lead }
import ./salons

pub data CallList { rep: Text, entries: List<Entry> }

// A salon stays on its list all week, and has no lead once there's nothing left to call about.
pub data Entry { salon: Text, lead: Lead? }

// Fills this week's list for one representative, or for all of them, and returns those lists.
pub fn issue(edit book: Book, only_rep: Text?, size: Int, today: Date) -> List<CallList> {
  spec bought = (old book).supplies(today)

  // A list gives reasons to call a salon exactly when it has losses that no answer has settled.
  claim if succeeds {
    every list in result {
      every entry in list.entries {
        match entry.lead {
          some(lead) =>
            lead.salon == entry.salon and leads.is_due(lead, bought, book.answers, today)
          none => not leads.salon_needs_call(entry.salon, bought, book.answers, today)
        }
      }
    }
  }

  // Only such a salon is added to a list, and that list is returned.
  claim if succeeds {
    every salon: Text {
      book.call_lists.listings(salon) == (old book).call_lists.listings(salon)
        or (leads.salon_needs_call(salon, bought, book.answers, today)
          and any list in result { lists_salon(list, salon) })
    }
  }

  // Unless its representative's list is full, such a salon is on a list within seven days of today.
  claim if succeeds {
    every list in result {
      every salon: Text {
        if leads.salon_needs_call(salon, bought, book.answers, today) {
          is_served(salon, list, book, size, today)
        }
      }
    }
  }

  // No representative with such a salon is left out, unless only one was asked for.
  claim if succeeds and only_rep is none {
    every salon: Text {
      if leads.salon_needs_call(salon, bought, book.answers, today) {
        any list in result {
          unicode.name_key(book.salon(salon).rep) == unicode.name_key(list.rep)
        }
      }
    }
  }

  claim if succeeds and only_rep is some(wanted) {
    not result.is_empty() and every list in result { salons.is_same_rep(list.rep, wanted) }
  }

  claim if fails { only_rep is not none and identical(book, old book) }
  claim identical(book, Book { ..old book, call_lists: book.call_lists })

  ranked = book.leads(today)
  var reps = known_reps(book, ranked, today)
  if only_rep is some(wanted) {
    reps.retain(rep => salons.is_same_rep(rep, wanted))
    if reps.is_empty() { fail error.other("no salon has the representative {wanted}") }
  }

  var lists = List<CallList>()
  for at, rep in reps {
    invariant identical(book, Book { ..old book, call_lists: book.call_lists })
    invariant lists.size == at and every seen in 0..at { lists[seen].rep == reps[seen] }
    invariant every list in lists { has_leads_from(list, ranked) }
    invariant every salon: Text {
      book.call_lists.listings(salon) == (old book).call_lists.listings(salon)
        or (ranked.any(lead => lead.salon == salon)
          and any list in lists { lists_salon(list, salon) })
    }

    invariant every list in lists {
      every lead in ranked { is_served(lead.salon, list, book, size, today) }
    }

    lists.push(fill_list(edit book, rep, ranked, size, today))
  }

  lists
}

fn fill_list(edit book: Book, rep: Str, ranked: [Lead], size: Int, today: Date) -> CallList {
  claim identical(book, Book { ..old book, call_lists: book.call_lists })
  claim result.rep == rep and has_leads_from(result, ranked)
  claim every lead in ranked { is_served(lead.salon, result, book, size, today) }

  // What's returned is what's saved, so the rule of one list a week covers it.
  claim every salon: Text {
    lists_salon(result, salon) == book.call_lists.is_on_list(salon, rep, today)
  }

  claim every salon: Text {
    book.call_lists.listings(salon) == (old book).call_lists.listings(salon)
      or (ranked.any(lead => lead.salon == salon)
        and salons.is_same_rep(book.salon(salon).rep, rep)
        and lists_salon(result, salon)
        and book.call_lists.is_listed_near(salon, today))
  }

  candidates =
    ranked.map(lead => lead.salon).filter(salon => salons.is_same_rep(book.salon(salon).rep, rep))
  book.call_lists.fill(rep, candidates, size, today)
  entries = book.call_lists.this_week(rep, today).map(salon => {
    Entry { salon, lead: ranked.first_where(lead => lead.salon == salon) }
  })

  CallList { rep, entries }
}

spec fn lists_salon(list: CallList, salon: Str) -> Bool {
  any entry in list.entries { entry.salon == salon }
}

// The list has nothing more to do for this salon.
spec fn is_served(salon: Str, list: CallList, book: Book, size: Int, today: Date) -> Bool {
  not salons.is_same_rep(book.salon(salon).rep, list.rep)
    or list.entries.size >= size
    or book.call_lists.is_listed_near(salon, today)
}

spec fn has_leads_from(list: CallList, ranked: [Lead]) -> Bool {
  every entry in list.entries {
    match entry.lead {
      some(lead) => lead.salon == entry.salon and any found in ranked { identical(found, lead) }
      none => every found in ranked { found.salon != entry.salon }
    }
  }
}

// Includes those who have only a lead without details, or only a list from earlier in the week.
fn known_reps(book: Book, ranked: [Lead], today: Date) -> List<Text> {
  claim every lead in ranked {
    any rep in result {
      unicode.name_key(book.salon(lead.salon).rep) == unicode.name_key(rep)
    }
  }

  named = book.salons.map((_, salon) => salon.rep)
    + ranked.map(lead => book.salon(lead.salon).rep)
    + book.call_lists.reps_this_week(today)
  prove every lead in ranked { named.has(book.salon(lead.salon).rep) }
  var by_key = Map<Text, Text>()
  for at, rep in named {
    invariant every seen in 0..at { by_key.has(unicode.name_key(named[seen])) }
    invariant every key, first in by_key { unicode.name_key(first) == key }

    _ = by_key.get_or_insert(unicode.name_key(rep), rep)
  }

  reps = by_key.values().sorted_by(rep => unicode.name_key(rep))
  prove every key, _ in by_key { by_key.values().has(by_key[key]) }
  prove every key, _ in by_key { reps.has(by_key[key]) }
  prove every each in named {
    any rep in reps { unicode.name_key(each) == unicode.name_key(rep) }
  } by {
    prove by_key.has(unicode.name_key(each))
    prove reps.has(by_key[unicode.name_key(each)])
    prove unicode.name_key(each) == unicode.name_key(by_key[unicode.name_key(each)])
  }

  reps
}

// What a representative may add to a call's outcome.
pub data Details {
  family: Text?,    // the family that the answer is about (default: all that the salon buys)
  until: Date?,     // the first day on which the salon may be listed again
  note: Text = "",  // anything worth knowing on the next call
}

pub Details is cli.Cli { family as "--family NAME", until as "--until DATE" }

pub fn record(
  edit book: Book,
  salon: Str,
  outcome: Outcome,
  details: Details,
  today: Date,
) -> Answer {
  // What's stored for the salon is what it said, with the end that its outcome has.
  claim if succeeds {
    book.answers.of_salon(salon).has(result)
      and result.date == today
      and result.outcome == outcome
      and result.until == answers.end_date(outcome, today, details.until)
      and result.topic?.family == details.family.map(family => unicode.name_key(family))
  }

  // No other answer is lost, and the rest of the book stays as it was.
  claim every code: Text {
    every earlier in (old book).answers.of_salon(code) { book.answers.of_salon(code).has(earlier) }
  }

  claim identical(book, Book { ..old book, answers: book.answers })

  book.check_salon(salon)
  answer = Answer {
    date: today,
    outcome,
    topic: if details.family is some(family) { topic(book, salon, family, today) } else { none },
    until: answers.end_date(outcome, today, details.until),
    note: details.note,
  }

  book.answers.record(salon, answer)
  answer
}

fn topic(book: Book, salon: Str, family: Str, today: Date) -> Topic {
  // It keeps the family's products, so that the answer follows them if they're replaced.
  claim if succeeds {
    any each in book.supplies_of(salon, today) {
      each.family == result.family and each.skus.keys() == result.skus
    }
  }

  bought = book.supplies_of(salon, today)
  supply = bought.first_where(each => each.family == unicode.name_key(family))
    else fail error.other("salon {salon} hasn't bought the family {family}")
  Topic { family: supply.family, skus: supply.skus.keys() }
}
