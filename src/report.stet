// The text that people read. Names and notes come from outside, so control characters are replaced.
import printf
import time { Date }
import unicode
import ./answers { Answer }
import ./book { Book }
import ./calls { CallList, Entry }
import ./cutbacks { Cutback }
import ./forecast { Forecast }
import ./leads { Loss, Lead }
import ./supplies { Supply }

pub fn call_lists(book: Book, lists: [CallList], today: Date) -> Text {
  if lists.is_empty() { return "No salon needs a call.\n" }
  lists.map(list => call_list(book, list, today)).join("\n")
}

fn call_list(book: Book, list: CallList, today: Date) -> Text {
  var text = line("Calls for {list.rep}, week of {today.monday()}")
  if list.entries.is_empty() { text.add("Nobody to call.\n") }
  for at, entry in list.entries {
    text.add(line("{at + 1}. {contact(book, entry.salon)}"))
    for detail in entry_details(entry, today) { text.add(line("   {detail}")) }
    if book.answers.of_salon(entry.salon).last_where(answer => answer.date <= today) is some(last) {
      text.add(line("   Last call: {describe(last)}"))
    }
  }

  text
}

fn entry_details(entry: Entry, today: Date) -> List<Text> {
  lead = entry.lead else return ["No call is needed now."]
  ["Likely loss: {money(lead.likely_loss())} a month"]
    + lead.losses.map(loss => reason(loss, today))
}

fn reason(loss: Loss, today: Date) -> Text {
  learned = loss.forecast
  match loss.kind {
    :lapse(monthly_sales) =>
      "{loss.family}: {learned.days_late(today)} days late, last bought {learned.last_bought}, "
        + "usually every {learned.usual_gap} days, worth {money(monthly_sales)} a month"
    :cutting_back(cutback) =>
      "{loss.family}: {cutting_back(cutback)}, last bought {learned.last_bought}, "
        + "was worth {money(cutback.former_monthly_sales)} a month"
  }
}

pub fn recorded(book: Book, code: Str, answer: Answer) -> Text {
  line("Recorded for {contact(book, code)}: {describe(answer)}")
}

fn describe(answer: Answer) -> Text {
  var text = "{answer.date} {answer.outcome.word}"
  if answer.topic is some(topic) { text.add(" ({topic.family})") }
  if answer.until is some(until) { text.add(", quiet until {until}") }
  if not answer.note.is_empty() { text.add(", \"{answer.note}\"") }
  text
}

pub fn ranking(book: Book, ranked: [Lead]) -> Text {
  if ranked.is_empty() { return "No salon needs a call.\n" }
  var rows: List<List<Text>> = [["#", "Loss a month", "Salon", "Name", "Rep", "Stopped buying"]]
  for at, lead in ranked {
    details = book.salon(lead.salon)
    families = lead.losses.map(family_label).join(", ")
    rows.push([
      "{at + 1}",
      money(lead.likely_loss()),
      lead.salon,
      details.name,
      details.rep,
      families,
    ])
  }

  unicode.format_table(rows, [:right, :right])
}

fn family_label(loss: Loss) -> Text {
  match loss.kind {
    :lapse(_) => loss.family
    :cutting_back(_) => "{loss.family} (cutting back)"
  }
}

// Everything that's known about one salon.
pub fn salon(book: Book, code: Str, today: Date) -> Text {
  var text = line("{contact(book, code)}, rep: {book.salon(code).rep}")
  bought = book.supplies_of(code, today)
  history = book.answers.of_salon(code)
  if bought.is_empty() {
    text.add("It hasn't bought anything that's tracked.\n")
  } else {
    text.add(supply_table(bought, history, today))
  }

  for listing in book.call_lists.listings(code) {
    text.add(line("Listed: {listing.date} for {listing.rep}"))
  }

  for answer in history { text.add(line("Call: {describe(answer)}")) }
  text
}

fn supply_table(bought: [Supply], history: [Answer], today: Date) -> Text {
  header: List<Text> = [
    "Family", "Uses a month", "Worth", "Usual gap", "Last bought", "Expected", "Status",
  ]
  rows = bought.map(supply => supply_row(supply, answers.is_settled(history, supply, today), today))
  unicode.format_table([header] + rows, [:left, :right, :right, :right])
}

fn supply_row(supply: Supply, is_answered: Bool, today: Date) -> List<Text> {
  learned = supply.forecast
    else return [supply.family, "-", "-", "-", "{supply.last_bought}", "-", "too little history"]

  [
    supply.family,
    "{(learned.rate.per_month() / 1000.0).to_fixed(1).with_commas()} {supply.unit}",
    money(supply.monthly_sales()),
    learned.usual_gap.with_noun("day"),
    "{supply.last_bought}",
    expected(learned),
    status(learned, supply.cutback, today) + if is_answered { ", answered" } else { "" },
  ]
}

fn expected(learned: Forecast) -> Text {
  if learned.expected_reorder() is some(date) { "{date}" } else { "after 9999" }
}

fn status(learned: Forecast, cutback: Cutback?, today: Date) -> Text {
  if cutback is some(found) { return cutting_back(found) }
  match learned.stage(today) {
    :on_track => "on track"
    :stocked_up => "stocked up"
    :due => "due"
    :lapsed => "lapsed, {learned.days_late(today)} days late"
  }
}

fn cutting_back(cutback: Cutback) -> Text { "cutting back, {cutback.days_short} days short" }

fn contact(book: Book, code: Str) -> Text {
  details = book.salon(code)
  name = if details.name.is_empty() { "{code}" } else { "{details.name} ({code})" }
  if details.phone.is_empty() { name } else { "{name}, {details.phone}" }
}

fn money(amount: F64) -> Text { amount.to_fixed(2).with_commas() }

fn line(text: Str) -> Text { "{printf.replace_control_chars(text)}\n" }
