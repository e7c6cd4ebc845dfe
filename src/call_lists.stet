// Remembers which salon was put on whose call list, and when.
import bytes { Bytes }
import time { Date }
import ./salons

const min_days_between_lists = 7

pub data Listing { date: Date, rep: Text, place: Int }

pub type CallLists { by_salon: Map<Text, List<Listing>> = Map() }
  // No salon is on two lists in any seven days, whoever's lists they are.
  claim every _, listings in @by_salon {
    every later in 0..listings.size {
      every earlier in 0..later {
        (listings[later].date.day_number() - listings[earlier].date.day_number()).abs() >= 7
      }
    }
  }

pub CallLists is Bytes

pub fn CallLists.new() -> CallLists { CallLists {} }

pub fn CallLists.salons(self) -> List<Text> { @by_salon.keys() }

pub fn CallLists.listings(self, salon: Str) -> [Listing] { @by_salon.get(salon) else [] }

// Returns the salons on a representative's list for this week, which starts on Monday.
pub fn CallLists.this_week(self, rep: Str, today: Date) -> List<Text> {
  claim result.size == @places_taken(rep, today)
  claim every salon: Text { result.has(salon) == @is_on_list(salon, rep, today) }

  var places = List<(Int, Text)>()
  for salon, listings in @by_salon {
    invariant every other: Text {
      places.any(place => place.1 == other)
        == (not _rest.has(other) and @is_on_list(other, rep, today))
    }

    spec earlier = places
    for at, listing in listings {
      invariant every other: Text {
        places.any(place => place.1 == other)
          == (earlier.any(place => place.1 == other)
            or (other == salon and any seen in 0..at { is_on_list_of(listings[seen], rep, today) }))
      }

      if listing.is_in_week_of(today) and salons.is_same_rep(listing.rep, rep) {
        places.push((listing.place, salon))
      }
    }
  }

  places.sorted().map(((_, salon)) => salon)
}

pub fn CallLists.reps_this_week(self, today: Date) -> List<Text> {
  @by_salon.values().flat_map(listings => {
    listings.filter(listing => listing.is_in_week_of(today)).map(listing => listing.rep)
  })
}

fn Listing.is_in_week_of(self, today: Date) -> Bool {
  claim result == is_same_week(@date, today)

  1 <= today.weekday() + time.days_between(today, @date) <= 7
}

// Adds the first candidates that may be listed to this week's list, until it has `size` salons.
pub fn CallLists.fill(edit self, rep: Str, candidates: [Text], size: Int, today: Date) {
  // Only candidates are added, and no listing is lost.
  claim every salon: Text {
    @listings(salon) == (old self).listings(salon)
      or (candidates.has(salon) and @was_added(old self, salon, rep, today))
  }

  // A candidate is only passed over if the list is full, or it's on another within seven days.
  claim @places_taken(rep, today) >= size
    or every salon in candidates { @is_listed_near(salon, today) }
  claim @places_taken(rep, today) <= max(size, (old self).places_taken(rep, today))

  var taken = @this_week(rep, today).size
  for at, salon in candidates {
    invariant taken == @places_taken(rep, today)
    invariant every seen in 0..at { @is_listed_near(candidates[seen], today) }

    if taken >= size { break }
    if @add(salon, Listing { date: today, rep, place: taken + 1 }) { taken += 1 }
  }
}

// Returns false if the salon is on another list too close to this one. That may be a later list,
// since a run can be given any date.
fn CallLists.add(edit self, salon: Str, listing: Listing) -> Bool {
  spec before = (old self).listings(salon)
  claim result == every other in before {
    (listing.date.day_number() - other.date.day_number()).abs() >= 7
  }

  claim @listings(salon) == if result { before + [listing] } else { before }
  claim every other: Text {
    other == salon or @listings(other) == (old self).listings(other)
  }

  claim every rep: Text {
    @places_taken(rep, listing.date)
      == (old self).places_taken(rep, listing.date)
        + if result and salons.is_same_rep(listing.rep, rep) { 1 } else { 0 }
  }

  is_too_close = @listings(salon).any(other => {
    time.days_between(other.date, listing.date).abs() < min_days_between_lists
  })

  if is_too_close { return false }
  @by_salon.get_or_insert(salon, []).push(listing)
  true
}

pub spec fn CallLists.was_added(
  self,
  before: CallLists,
  salon: Str,
  rep: Str,
  today: Date,
) -> Bool {
  @listings(salon).last() is some(added)
    and added.date == today
    and added.rep == rep
    and @listings(salon) == before.listings(salon) + [added]
}

pub spec fn CallLists.is_listed_near(self, salon: Str, today: Date) -> Bool {
  any listing in @listings(salon) { (today.day_number() - listing.date.day_number()).abs() < 7 }
}

pub spec fn CallLists.is_on_list(self, salon: Str, rep: Str, today: Date) -> Bool {
  any listing in @listings(salon) { is_on_list_of(listing, rep, today) }
}

pub spec fn CallLists.places_taken(self, rep: Str, today: Date) -> Int {
  @by_salon.values().sum(listings => listings.count(listing => is_on_list_of(listing, rep, today)))
}

spec fn is_on_list_of(listing: Listing, rep: Str, today: Date) -> Bool {
  is_same_week(listing.date, today) and salons.is_same_rep(listing.rep, rep)
}

// Day 4 was a Monday.
spec fn is_same_week(a: Date, b: Date) -> Bool {
  (a.day_number() - 4).floor_div(7) == (b.day_number() - 4).floor_div(7)
}
