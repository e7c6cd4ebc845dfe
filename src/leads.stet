// Ranks the salons that have lapsed or are cutting back, by the sales that are likely being lost.
import time { Date }
import ./answers { Answer, Answers }
import ./cutbacks { Cutback }
import ./forecast { Forecast }
import ./supplies { Supply }

// A lapse that's later than this is history. It mustn't crowd out a salon that can still be saved.
const old_lapse_days = 365

// A family that a salon needs a call about.
pub data Loss {
  family: Text,
  forecast: Forecast,
  kind: Kind,
  likely_loss: F64,  // a month
}

pub type Kind = lapse(monthly_sales: F64) | cutting_back(Cutback)

// The monthly sales that the likely loss is a share of. They settle a tie.
fn Loss.sales_at_stake(self) -> F64 {
  match @kind {
    :lapse(monthly_sales) => monthly_sales
    :cutting_back(cutback) => cutback.former_monthly_sales
  }
}

// A salon that's worth a call, with its costliest loss first.
pub data Lead { salon: Text, losses: List<Loss> }

pub fn Lead.likely_loss(self) -> F64 { @losses.sum(each => each.likely_loss) }

fn Lead.sales_at_stake(self) -> F64 { @losses.sum(each => each.sales_at_stake()) }

// Returns the salons that have a loss which no answer has settled, with the largest likely loss
// first.
pub fn ranked(by_salon: Map<Text, List<Supply>>, recorded: Answers, today: Date) -> List<Lead> {
  claim is_ranking_of(result, by_salon, recorded, today)

  var found =
    by_salon.filter_map((salon, bought) => lead(salon, bought, recorded.of_salon(salon), today))
  found.sort_by(each => (-each.likely_loss(), -each.sales_at_stake(), each.salon[..]))
  found
}

fn lead(salon: Str, bought: [Supply], history: [Answer], today: Date) -> Lead? {
  claim match result {
    some(found) => found.salon == salon and is_lead_for(found, bought, history, today)
    none => every supply in bought { not needs_call(supply, history, today) }
  }

  var losses = bought.filter_map(supply => loss(supply, history, today))
  if losses.is_empty() { return none }
  losses.sort_by(each => (-each.likely_loss, -each.sales_at_stake()))
  Lead { salon, losses }
}

fn loss(supply: Supply, history: [Answer], today: Date) -> Loss? {
  claim (result is not none) == needs_call(supply, history, today)
  claim if result is some(found) { is_loss_of(found, supply) }

  kind = try kind_of_loss(supply, today)
  if answers.is_settled(history, supply, today) { return none }
  learned = try supply.forecast
  likely_loss = match kind {
    :lapse(monthly_sales) => monthly_sales * weight(learned, today)
    :cutting_back(cutback) => cutback.likely_loss()
  }

  Loss { family: supply.family, forecast: learned, kind, likely_loss }
}

fn kind_of_loss(supply: Supply, today: Date) -> Kind? {
  if supply.cutback is some(cutback) { return :cutting_back(cutback) }
  if supply.is_lapsed(today) { :lapse(supply.monthly_sales()) } else { none }
}

// The longer a salon has gone without, for its own rhythm, the likelier it's buying elsewhere. So
// the weight is the share of the time since its last purchase that its stock didn't cover.
fn weight(learned: Forecast, today: Date) -> F64 {
  days_late = learned.days_late(today)
  if days_late > old_lapse_days { return 0.0 }
  F64(days_late) / F64(days_late + learned.days_covered)
}

// Every salon that needs a call has a lead, and nobody else has.
pub spec fn is_ranking_of(
  ranking: [Lead],
  by_salon: Map<Text, List<Supply>>,
  recorded: Answers,
  today: Date,
) -> Bool {
  (every found in ranking { is_due(found, by_salon, recorded, today) }) and every salon: Text {
    if salon_needs_call(salon, by_salon, recorded, today) {
      any found in ranking { found.salon == salon }
    }
  }
}

pub spec fn salon_needs_call(
  salon: Str,
  by_salon: Map<Text, List<Supply>>,
  recorded: Answers,
  today: Date,
) -> Bool {
  by_salon.get(salon) is some(bought)
    and any supply in bought { needs_call(supply, recorded.of_salon(salon), today) }
}

pub spec fn is_due(
  found: Lead,
  by_salon: Map<Text, List<Supply>>,
  recorded: Answers,
  today: Date,
) -> Bool {
  by_salon.get(found.salon) is some(bought)
    and is_lead_for(found, bought, recorded.of_salon(found.salon), today)
}

// The lead has a loss for each of these supplies that needs a call, and no others.
pub spec fn is_lead_for(found: Lead, bought: [Supply], history: [Answer], today: Date) -> Bool {
  (any supply in bought { needs_call(supply, history, today) })
    and (every each in found.losses {
      any supply in bought {
        is_loss_of(each, supply) and needs_call(supply, history, today)
      }
    })
    and every supply in bought {
      if needs_call(supply, history, today) {
        any each in found.losses { is_loss_of(each, supply) }
      }
    }
}

pub spec fn needs_call(supply: Supply, history: [Answer], today: Date) -> Bool {
  supply.forecast is some(learned)
    and (forecast.has_lapsed(learned, today) or supply.cutback is not none)
    and not answers.is_answered(history, supply, today)
}

spec fn is_loss_of(found: Loss, supply: Supply) -> Bool {
  found.family == supply.family and found.forecast == supply.forecast and match found.kind {
    :lapse(_) => supply.cutback is none
    :cutting_back(cutback) => identical(supply.cutback, some(cutback))
  }
}
