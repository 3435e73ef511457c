// Who complains, and what they think of a remedy.
import ./cases { Case, Remedy }

// A temper changes what a guest hopes for and how many people read their review. It's no part of
// their case, which is the trap: whatever quiets a loud guest is owed to the quiet ones too.
// `nerve` is how many levels short of a precedent they can be and still try citing it.
pub table Temper | description: Str                         | extra_hope: Int | weight: Int | nerve: Int {
  mild           | "hates to make a fuss"                   | -3              | 1           | 0
  fair           | "only wants what's fair"                 | 0               | 1           | 1
  pushy          | "would like your full name"              | 3               | 1           | 2
  influencer     | "is filming this (review counts triple)" | 4               | 3           | 1
}

pub data Guest { name: Text, complaint: Text, case: Case, temper: Temper }

pub type Stars = Int where 0 <= it <= 5

// The cheapest remedy that earns five stars.
fn Guest.hope(self) -> Remedy {
  grievance = 2 * Int(@case.inconvenience) + @case.nights / 2 + Int(@case.loyalty)
  remedy_for(grievance + @temper.extra_hope)
}

// The bands are three wide, so that a mild or pushy temper moves a guest by one remedy.
table remedy_for(grievance: Int) -> Remedy {
  ..=2   => :apology
  3..=5  => :breakfast
  6..=8  => :dinner
  9..=11 => :upgrade
  else   => :free_night
}

pub fn Guest.stars_for(self, remedy: Remedy) -> Stars {
  match Int(@hope()) - Int(remedy) {
    ..=0 => 5
    1 => 3
    2 => 2
    else => 1
  }
}

test "a better remedy never earns a worse review" (guest: Guest, more: Remedy, less: Remedy) {
  if more.is_more_than(less) { expect guest.stars_for(more) >= guest.stars_for(less) }
  expect guest.stars_for(:free_night) == 5
}

test "the same case is harder to settle with a louder guest" (guest: Guest) {
  case = Case { inconvenience: :serious, nights: 3, loyalty: :silver }
  stars = Temper.all.map(temper => Guest { ..guest, case, temper }.stars_for(:breakfast))
  expect stars == [5, 3, 2, 2]
}

test "a review is 5 stars for what was hoped for, and then 3, 2 and 1" (guest: Guest) {
  case = Case { inconvenience: :ruinous, nights: 7, loyalty: :platinum }
  demanding = Guest { ..guest, case, temper: :fair }
  expect Remedy.all.map(remedy => demanding.stars_for(remedy)) == [1, 1, 2, 3, 5]
}
