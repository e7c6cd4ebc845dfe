// Remembers which salon was put on whose call list, and when.
import bytes { Bytes }
import time { Date }
import ./salons

const min_days_between_lists = 7

pub data Listing { date: Date, rep: Text, place: Int }

pub type CallLists { by_salon: Map<Text, List<Listing>> = Map() }
  // No salon is on two lists in any seven days, whoever's lists they are.
  claim every _, listings in @by_salon {
    every later in 0..listings.size {
      every earlier in 0..later {
        (listings[later].date.day_number() - listings[earlier].date.day_number()).abs() >= 7
      }
    }
  }

pub CallLists is Bytes

pub fn CallLists.new() -> CallLists { CallLists {} }

pub fn CallLists.listings(self, salon: Str) -> [Listing] { @by_salon.get(salon) else [] }

// Returns the salons on a representative's list for this week, which starts on Monday.
pub fn CallLists.this_week(self, rep: Str, today: Date) -> List<Text> {
  var places = List<(Int, Text)>()
  for salon, listings in @by_salon {
    for listing in listings {
      if listing.is_in_week_of(today) and salons.is_same_rep(listing.rep, rep) {
        places.push((listing.place, salon))
      }
    }
  }

  places.sorted().map(((_, salon)) => salon)
}

pub fn CallLists.reps_this_week(self, today: Date) -> List<Text> {
  @by_salon.values().flat_map(listings => {
    listings.filter(listing => listing.is_in_week_of(today)).map(listing => listing.rep)
  })
}

fn Listing.is_in_week_of(self, today: Date) -> Bool {
  1 <= today.weekday() + time.days_between(today, @date) <= 7
}

// Adds the first candidates that may be listed to this week's list, until it has `size` salons.
pub fn CallLists.fill(edit self, rep: Str, candidates: [Text], size: Int, today: Date) {
  var taken = @this_week(rep, today).size
  for salon in candidates {
    if taken >= size { break }
    if @add(salon, Listing { date: today, rep, place: taken + 1 }) { taken += 1 }
  }
}

// Returns false if the salon is on another list too close to this one. That may be a later list,
// since a run can be given any date.
fn CallLists.add(edit self, salon: Str, listing: Listing) -> Bool {
  spec before = (old self).listings(salon)
  claim result == every other in before {
    (listing.date.day_number() - other.date.day_number()).abs() >= 7
  }

  claim @listings(salon) == if result { before + [listing] } else { before }
  claim every other: Text {
    other == salon or @listings(other) == (old self).listings(other)
  }

  is_too_close = @listings(salon).any(other => {
    time.days_between(other.date, listing.date).abs() < min_days_between_lists
  })

  if is_too_close { return false }
  @by_salon.get_or_insert(salon, []).push(listing)
  true
}
