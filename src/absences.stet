// Tells when a salon was away, so that the long gap doesn't pass for a slow rate of use.
part of forecast

// An absence is a lapse that's over this many times the wait for the expected reorder.
const waits_in_an_absence = 3

// Returns how late a purchase on this date is if it ends an absence, and otherwise 0.
fn Forecast.days_away(self, date: Date) -> Int {
  is_absence = time.days_between(@last_bought, date) > waits_in_an_absence * @days_covered
    and @stage(date) == :lapsed
  if is_absence { Int(@days_late(date)) } else { 0 }
}

// This rules out most gaps without a forecast, since the wait is at least the usual gap.
fn History.may_be_absence(self, days: Int) -> Bool {
  if @orders.size < min_purchases { return false }
  usual_gap = @stocked_habit?.usual_gap else median_gap(@cycles.last_items(cycles_remembered))
  days > waits_in_an_absence * usual_gap
}

// A salon that was away once wasn't living off its last order all that time. If it has been away
// twice, that's how it buys.
fn without_lone_absence(cycles: [Cycle]) -> List<Cycle> {
  if cycles.count(cycle => cycle.days_away > 0) != 1 { return cycles }
  cycles.map(cycle => Cycle { amount: cycle.amount, days: cycle.days - cycle.days_away })
}
