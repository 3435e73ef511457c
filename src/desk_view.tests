import ./guests { Temper }
import ./screens { between, listing, meters, play_weeks, star_row, words_of }

const offers: List<(Char, Remedy)> = [
  ('1', :apology),
  ('2', :breakfast),
  ('3', :dinner),
  ('4', :upgrade),
  ('5', :free_night),
]

table manner(temper: Temper) -> Str {
  :mild       => "hates to make a fuss"
  :fair       => "only wants what's fair"
  :pushy      => "would like your full name"
  :influencer => "is filming this (review counts triple)"
}

test "the desk shows the case of the guest who's there" {
  for turn in play_weeks(3) {
    :complaint(guest) = turn.game.scene else continue
    own = meters(guest.case)
    expect between(turn.body, "Front desk:", "Precedent") == words_of("""
      complaint {turn.game.resort.stays.size % 5 + 1} of 5
      {guest.name} {manner(guest.temper)}.
      “{guest.complaint}”
      Inconvenience   {own.inconvenience}
      Length of stay  {own.stay}
      Loyalty         {own.loyalty}
      """)
  }
}

fn expected_warnings(resort: Resort, case: Case, remedy: Remedy) -> Text {
  var warnings = List<Text>(), envious = List<Text>()
  if resort.ledger.rulings.any(
    ruling => case.is_at_least(ruling.case) and ruling.remedy.price > remedy.price
  ) {
    warnings.push("below precedent")
  }

  for id, stay in resort.stays {
    if resort.is_staying(id)
        and stay.guest.case.is_at_least(case)
        and resort.received(id).price < remedy.price {
      envious.push(stay.guest.name)
    }
  }

  if envious is [name] { warnings.push("{name} could cite this") }
  if envious.size > 1 { warnings.push("{envious.size} guests could cite this") }
  warnings.join("; ")
}

fn expected_offer(resort: Resort, guest: Guest, remedy: Remedy) -> Text {
  listed = listing(remedy)
  if listed.price > resort.ledger.funds { return "{listed.title} ${listed.price} over budget" }
  stars = star_row(guest.stars_for(remedy))
  "{listed.title} ${listed.price} {stars} {expected_warnings(resort, guest.case, remedy)}"
}

// The previous guest leaves with the stars that were beside the offer that they took.
fn expected_receipt(resort: Resort) -> Text {
  if resort.stays.size % 5 == 0 { return "" }
  id = resort.stays.size - 1
  (guest, remedy) = (resort.stays[id].guest, resort.received(id))
  stars = star_row(guest.stars_for(remedy))
  "{guest.name} accepts {listing(remedy).phrase} and heads for the pool. {stars}"
}

test "each offer has its own price, stars and warnings" {
  turns = play_weeks(6)
  for turn in turns {
    :complaint(guest) = turn.game.scene else continue
    resort = turn.game.resort
    rows = offers.map(((key, remedy)) => "[{key}] {expected_offer(resort, guest, remedy)}")
    expect between(turn.body, "Your offer, and their review", "p policy so far")
      == words_of("{rows.join(" ")} {expected_receipt(resort)}")
  }

  for rare in ["over budget", "below precedent; ", "guests could cite this"] {
    expect turns.any(turn => turn.body.contains(rare))
  }
}

test "each key grants the remedy that's beside it, and other keys grant none" {
  for turn in play_weeks(3) {
    :complaint(guest) = turn.game.scene else continue
    (before, after) = (turn.game.resort, turn.after.resort)
    if offers.first_where(offer => offer.0 == turn.key) is some((_, remedy))
        and listing(remedy).price <= before.ledger.funds {
      expect after.guest(before.stays.size) == guest and after.received(before.stays.size) == remedy
      expect after.ledger.funds == before.ledger.funds - listing(remedy).price
    } else {
      expect turn.after.scene == turn.game.scene and after == before
    }
  }
}

table expected_outlook(sign_of_gap: Int) -> Str {
  1    => "Your rulings leave a gap here."
  0    => "Your rulings leave just one consistent answer."
  else => "Your rulings contradict each other here."
}

test "the desk names the best ruling that this guest could cite" {
  var outlooks = Set<Text>()
  for turn in play_weeks(3) {
    :complaint(guest) = turn.game.scene else continue
    resort = turn.game.resort
    outlook = expected_outlook(policy.gap(resort.ledger.rulings, guest.case).sign())
    outlooks.add(outlook)
    advice = between(turn.body, "Precedent {outlook}", "Your offer")
    citable = resort.ledger.rulings.filter(ruling => guest.case.is_at_least(ruling.case))
    best_price = citable.map(ruling => ruling.remedy.price).max() else 0
    if best_price == 0 {
      expect advice == "This guest has nothing to cite, yet."
    } else {
      expect citable.filter(ruling => ruling.remedy.price == best_price).any(ruling => {
        name = resort.stays[ruling.guest].guest.name
        advice == "{name} got {listing(ruling.remedy).phrase} with no better a case."
      })
    }
  }

  expect outlooks.size == 3
}
