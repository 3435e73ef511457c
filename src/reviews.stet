// The score: what each guest would write if they left now, and the resort's rating.
import ./guests { Stars }
import ./ledger { GuestId }
import ./resort { Hearing, Resort }

// One star is the worst review, except from a guest who walked out.
const min_stars = 1

pub fn stars(resort: Resort, id: GuestId) -> Stars {
  if resort.has_walked_out(id) { return 0 }
  max(stars_earned(resort, id), min_stars)
}

// Whether the minimum hides any star that this hearing took. It has to be the guest's latest.
pub fn hides_lost_star(resort: Resort, hearing: Hearing) -> Bool {
  hearing.verdict is not :unpaid
    and stars_lost(resort, hearing) > 0
    and stars_earned(resort, hearing.guest) < min_stars
}

// What the review would be if it had no minimum.
fn stars_earned(resort: Resort, id: GuestId) -> Int {
  hearings = resort.hearings.filter(hearing => hearing.guest == id)
  lost = hearings.sum(hearing => stars_lost(resort, hearing))
  resort.guest(id).stars_for(resort.received(id)) - lost
}

fn stars_lost(resort: Resort, hearing: Hearing) -> Size {
  for_having_to_ask = if hearing.verdict is :upheld { 1 } else { 0 }
  for_the_reply = if was_mishandled(resort, hearing) { 1 } else { 0 }
  for_having_to_ask + for_the_reply
}

// Whether the player promised what wasn't owed, or gave an excuse that wasn't true.
pub fn was_mishandled(resort: Resort, hearing: Hearing) -> Bool {
  own = resort.guest(hearing.guest).case
  match hearing.reply {
    :concede => hearing.verdict is :dismissed
    :distinguish(count) => not own.is_weaker_on(count, resort.cited(hearing.story).case)
  }
}

// The weighted average of the reviews, to the nearest tenth of a star.
pub data Rating { tenths: Int }

Rating is Shown {
  fn text(self) -> Text { "{@tenths / 10}.{@tenths % 10}" }
}

// Returns none until there's been a guest.
pub fn rating(resort: Resort) -> Rating? {
  readers = resort.stays.sum(stay => stay.guest.temper.weight)
  if readers == 0 { return none }
  total = resort.guest_ids().sum(id => stars(resort, id) * resort.guest(id).temper.weight)
  Rating { tenths: (10 * total + readers / 2) / readers }
}
