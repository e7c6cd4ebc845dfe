// Finds the salons that have lapsed, and ranks them by the sales that are likely being lost.
import time { Date }
import ./answers { Answer, Answers }
import ./forecast { Forecast }
import ./supplies { Supply }

// A lapse that's later than this is history. It mustn't crowd out a salon that can still be saved.
const old_lapse_days = 365

pub data Lapse {
  family: Text,
  forecast: Forecast,
  monthly_sales: F64,
  likely_loss: F64,  // a month
}

// A salon that's worth a call, with its costliest lapse first.
pub data Lead { salon: Text, lapses: List<Lapse> }

pub fn Lead.likely_loss(self) -> F64 { @lapses.sum(lapse => lapse.likely_loss) }

// Returns the salons that have a lapse which no answer has settled, with the largest likely loss
// first.
pub fn ranked(by_salon: Map<Text, List<Supply>>, recorded: Answers, today: Date) -> List<Lead> {
  var found =
    by_salon.filter_map((salon, bought) => lead(salon, bought, recorded.of_salon(salon), today))
  found.sort_by(each => {
    (-each.likely_loss(), -each.lapses.sum(lapse => lapse.monthly_sales), each.salon[..])
  })

  found
}

fn lead(salon: Str, bought: [Supply], history: [Answer], today: Date) -> Lead? {
  var lapses = bought.filter_map(supply => lapse(supply, history, today))
  if lapses.is_empty() { return none }
  lapses.sort_by(each => (-each.likely_loss, -each.monthly_sales))
  Lead { salon, lapses }
}

fn lapse(supply: Supply, history: [Answer], today: Date) -> Lapse? {
  if not supply.is_lapsed(today) or answers.is_settled(history, supply, today) { return none }
  learned = try supply.forecast
  monthly_sales = supply.monthly_sales()
  Lapse {
    family: supply.family,
    forecast: learned,
    monthly_sales,
    likely_loss: monthly_sales * weight(learned, today),
  }
}

// The longer a salon has gone without, for its own rhythm, the likelier it's buying elsewhere. So
// the weight is the share of the time since its last purchase that its stock didn't cover.
fn weight(learned: Forecast, today: Date) -> F64 {
  days_late = learned.days_late(today)
  if days_late > old_lapse_days { return 0.0 }
  F64(days_late) / F64(days_late + learned.days_covered)
}
