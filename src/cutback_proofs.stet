// The lemmas that tie the code's count of days short to the rule's. Days are day numbers.
part of cutbacks

// The code adds up whole waits for stock, and doesn't look at each day.
spec fn sum_of_waits(before: Forecast, later: [Purchase], from: Int, end: Int) -> Int {
  wait = max(end - max(first_day_without(before, later), from), 0)
  last = later.last() else return wait
  sum_of_waits(before, later[..later.size - 1], from, last.date.day_number()) + wait
}

proof fn waits_add_up_to_the_count(before: Forecast, later: [Purchase], from: Int, end: Int) {
  require are_in_order_until(later, end)
  decreases later.size + max(end - min(from, later.first()?.date.day_number() else from), 0)

  claim sum_of_waits(before, later, from, end) == count_without_stock(before, later, from, end)

  if later.last() is some(last) and last.date.day_number() == end {
    waits_add_up_to_the_count(before, later[..later.size - 1], from, end)
    a_purchase_changes_no_earlier_day(before, later, from, end)
  } else if later.size > 0 or from < end {
    waits_add_up_to_the_count(before, later, from, end - 1)
  }
}

proof fn a_purchase_changes_no_earlier_day(
  before: Forecast,
  later: [Purchase],
  from: Int,
  end: Int,
) {
  require later.last() is some(last) and end <= last.date.day_number()
  decreases end - from

  claim count_without_stock(before, later, from, end)
    == count_without_stock(before, later[..later.size - 1], from, end)

  if from < end {
    a_purchase_changes_no_earlier_day(before, later, from, end - 1)
  }
}

proof fn keeping_up_limits_the_waits(before: Forecast, later: [Purchase], from: Int, end: Int) {
  spec due = before.last_bought.day_number() + before.days_covered
  spec waited = sum_of_waits(before, later, from, end)

  require keeps_up(before, later, end)
  decreases later.size

  claim waited <= 45
  claim (max(first_day_without(before, later), end) - due - waited) * before.rate.amount
    >= later.sum(each => each.amount) * before.rate.days

  if later.last() is some(last) {
    keeping_up_limits_the_waits(before, later[..later.size - 1], from, last.date.day_number())
  }
}
