// The score: what each guest would write if they left now, and the resort's rating.
import ./guests { Stars }
import ./ledger { GuestId }
import ./policy
import ./resort { Hearing, Resort, extends }

// One star is the worst review, except from a guest who walked out.
const min_stars = 1

pub fn stars(resort: Resort, id: GuestId) -> Stars {
  if resort.has_walked_out(id) { return 0 }
  max(stars_earned(resort, id), min_stars)
}

// Whether the minimum hides any star that this hearing took. It has to be the guest's latest.
pub fn hides_lost_star(resort: Resort, hearing: Hearing) -> Bool {
  hearing.verdict is not :unpaid
    and stars_lost(resort, hearing) > 0
    and stars_earned(resort, hearing.guest) < min_stars
}

// What the review would be if it had no minimum.
fn stars_earned(resort: Resort, id: GuestId) -> Int {
  resort.guest(id).stars_for(resort.received(id)) - all_stars_lost(resort, id)
}

fn all_stars_lost(resort: Resort, id: GuestId) -> Int {
  resort.hearings.filter(hearing => hearing.guest == id).sum(hearing => stars_lost(resort, hearing))
}

fn stars_lost(resort: Resort, hearing: Hearing) -> Size {
  for_having_to_ask = if hearing.verdict is :upheld { 1 } else { 0 }
  for_the_reply = if was_mishandled(resort, hearing) { 1 } else { 0 }
  for_having_to_ask + for_the_reply
}

// Whether the player promised more than the policy owed, or gave an excuse that wasn't true.
pub fn was_mishandled(resort: Resort, hearing: Hearing) -> Bool {
  own = resort.guest(hearing.guest).case
  match hearing.reply {
    :concede => resort.cited(hearing.story).remedy.is_more_than(hearing.owed)
    :distinguish(count) => not own.is_weaker_on(count, resort.cited(hearing.story).case)
  }
}

// Giving in costs a star just if the policy didn't owe the guest that much, apart from the one that
// a winner takes for having to ask. This counts the stars that the minimum hides too.
pub proof fn giving_in_follows_the_policy(before: Resort, after: Resort, hearing: Hearing) {
  require after.has_decided(before, hearing) and hearing.reply is :concede

  spec id = hearing.guest
  spec asked = before.cited(hearing.story).remedy
  spec is_owed = policy.owed(before.ledger.rulings, before.guest(id).case).price >= asked.price
  spec cost = if hearing.verdict is :upheld or not is_owed { 1 } else { 0 }
  claim all_stars_lost(after, id) == all_stars_lost(before, id) + cost
  claim if hearing.verdict is :dismissed and is_owed {
    stars(after, id) == stars(before, id) and not hides_lost_star(after, hearing)
  }

  // The guest's earlier challenges cost what they did, so the total only moves by this one.
  lost_stars_are_final(before, after)
  spec earlier = before.hearings.filter(each => each.guest == id)
  sum_same(earlier, each => stars_lost(before, each), each => stars_lost(after, each))
  sum_join(earlier, [hearing], each => stars_lost(after, each))
  prove if hearing.verdict is :dismissed {
    stars_lost(after, hearing) == if is_owed { 0 } else { 1 }
  }
}

// Nothing that's added to the books changes what an earlier challenge cost.
pub proof fn lost_stars_are_final(before: Resort, after: Resort) {
  require extends(after.ledger.rulings, before.ledger.rulings)
  require extends(after.stays, before.stays) and extends(after.tellings, before.tellings)
  claim every hearing in before.hearings {
    stars_lost(after, hearing) == stars_lost(before, hearing)
  }
}

// The weighted average of the reviews, to the nearest tenth of a star.
pub data Rating { tenths: Int }

Rating is Shown {
  fn text(self) -> Text { "{@tenths / 10}.{@tenths % 10}" }
}

// Returns none until there's been a guest.
pub fn rating(resort: Resort) -> Rating? {
  readers = resort.stays.sum(stay => stay.guest.temper.weight)
  if readers == 0 { return none }
  total = resort.guest_ids().sum(id => stars(resort, id) * resort.guest(id).temper.weight)
  Rating { tenths: (10 * total + readers / 2) / readers }
}
