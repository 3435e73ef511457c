// The score: what each guest would write if they left now, and the resort's rating.
import ./guests { Stars }
import ./ledger { GuestId }
import ./resort { Resort }

pub fn stars(resort: Resort, id: GuestId) -> Stars {
  resort.guest(id).stars_for(resort.received(id))
}

// The weighted average of the reviews, to the nearest tenth of a star.
pub data Rating { tenths: Int }

Rating is Shown {
  fn text(self) -> Text { "{@tenths / 10}.{@tenths % 10}" }
}

// Returns none until there's been a guest.
pub fn rating(resort: Resort) -> Rating? {
  readers = resort.stays.sum(stay => stay.guest.temper.weight)
  if readers == 0 { return none }
  total = resort.guest_ids().sum(id => stars(resort, id) * resort.guest(id).temper.weight)
  Rating { tenths: (10 * total + readers / 2) / readers }
}
