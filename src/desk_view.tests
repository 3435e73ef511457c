import ./driver { Driver, boating_keys, left, play_weeks, right, screen_after }
import ./guests { Temper }
import ./ledger { Ruling }
import ./screens { between, listing, meters, star_row, words_of }

const offers: List<(Text, Remedy)> = [
  ("1", :apology),
  ("2", :breakfast),
  ("3", :dinner),
  ("4", :upgrade),
  ("5", :free_night),
]

table manner(temper: Temper) -> Str {
  :mild       => "hates to make a fuss"
  :fair       => "only wants what's fair"
  :pushy      => "would like your full name"
  :influencer => "is filming this (review counts triple)"
}

test "the desk shows the case of the guest who's there" {
  for turn in play_weeks(3) {
    :complaint(guest) = turn.game.scene else continue
    own = meters(guest.case)
    expect between(turn.body, "Front desk:", "Precedent") == words_of("""
      complaint {turn.game.resort.stays.size % 5 + 1} of 5
      {guest.name} {manner(guest.temper)}.
      “{guest.complaint}”
      Inconvenience   {own.inconvenience}
      Length of stay  {own.stay}
      Loyalty         {own.loyalty}
      """)
  }
}

test "a complaint shows its three counts and the price list" {
  screen = screen_after(1, "")
  for text in ["Inconvenience", "Length of stay", "Loyalty", "[3] Dinner      $60"] {
    expect screen.contains(text)
  }
}

data Memory { remembered: List<Ruling> = [], forgotten: List<Ruling> = [] }

fn sort_rulings(resort: Resort) -> Memory {
  var knowers: List<List<Size>> = resort.ledger.rulings.map(ruling => [ruling.guest])
  var memory = Memory {}
  for told in resort.tellings { knowers[told.ruling].push(told.listener) }
  for at, ruling in resort.ledger.rulings {
    if knowers[at].any(id => resort.is_staying(id)) {
      memory.remembered.push(ruling)
    } else {
      memory.forgotten.push(ruling)
    }
  }

  memory
}

fn expected_warnings(resort: Resort, case: Case, remedy: Remedy) -> Text {
  var warnings = List<Text>(), envious = List<Text>()
  if sort_rulings(resort).remembered
      .any(ruling => case.is_at_least(ruling.case) and ruling.remedy.price > remedy.price) {
    warnings.push("below precedent")
  }

  for id, stay in resort.stays {
    if resort.is_staying(id)
        and stay.guest.case.is_at_least(case)
        and resort.received(id).price < remedy.price {
      envious.push(stay.guest.name)
    }
  }

  if envious is [name] { warnings.push("{name} could cite this") }
  if envious.size > 1 { warnings.push("{envious.size} guests could cite this") }
  warnings.join("; ")
}

fn expected_offer(resort: Resort, guest: Guest, remedy: Remedy) -> Text {
  listed = listing(remedy)
  if listed.price > resort.ledger.funds { return "{listed.title} ${listed.price} over budget" }
  stars = star_row(guest.stars_for(remedy))
  "{listed.title} ${listed.price} {stars} {expected_warnings(resort, guest.case, remedy)}"
}

// The previous guest leaves with the stars that were beside the offer that they took.
fn expected_receipt(resort: Resort) -> Text {
  if resort.stays.size % 5 == 0 { return "" }
  id = resort.stays.size - 1
  (guest, remedy) = (resort.stays[id].guest, resort.received(id))
  stars = star_row(guest.stars_for(remedy))
  "{guest.name} accepts {listing(remedy).phrase} and heads for the pool. {stars}"
}

test "each offer has its own price, stars and warnings" {
  turns = play_weeks(6) + play_weeks(3, keys: boating_keys)
  for turn in turns {
    :complaint(guest) = turn.game.scene else continue
    resort = turn.game.resort
    rows = offers.map(((key, remedy)) => "[{key}] {expected_offer(resort, guest, remedy)}")
    expect between(turn.body, "Your offer, and their review", "u undo")
      == words_of("{rows.join(" ")} {expected_receipt(resort)}")
  }

  for rare in ["over budget", "below precedent; ", "guests could cite this"] {
    expect turns.any(turn => turn.body.contains(rare))
  }
}

test "each key grants the remedy that's beside it, and other keys grant none" {
  for turn in play_weeks(3) {
    :complaint(guest) = turn.game.scene else continue
    (before, after) = (turn.game.resort, turn.after.resort)
    if offers.first_where(offer => offer.0 == turn.key) is some((_, remedy))
        and listing(remedy).price <= before.ledger.funds {
      expect after.guest(before.stays.size) == guest and after.received(before.stays.size) == remedy
      expect after.ledger.funds == before.ledger.funds - listing(remedy).price
    } else {
      expect turn.after.scene == turn.game.scene and after == before
    }
  }
}

test "a number pays for its remedy" { expect screen_after(1, "23").contains("$2,415 left") }

table expected_outlook(guests_settled: Int, sign_of_gap: Int) -> Str {
  0 | _ => "You've made no rulings yet."
  _ | 1 => "Your rulings leave a gap here."
  _ | 0 => "Your rulings leave just one consistent answer."
  _ | _ => "Your rulings contradict each other here."
}

// The price of the dearest favor that this case could cite, and who got it first.
fn dearest(resort: Resort, rulings: [Ruling], case: Case) -> (Int, Text) {
  var price = 0, words = ""
  for ruling in rulings {
    remedy = listing(ruling.remedy)
    if case.is_at_least(ruling.case) and remedy.price > price {
      price = remedy.price
      words = "{resort.stays[ruling.guest].guest.name} got {remedy.phrase}"
    }
  }

  (price, words)
}

fn expected_advice(resort: Resort, case: Case) -> Text {
  memory = sort_rulings(resort)
  (price, story) = dearest(resort, memory.remembered, case)
  (lost_price, lost_story) = dearest(resort, memory.forgotten, case)
  advice: Text = if price == 0 {
    "This guest has nothing to cite, yet."
  } else {
    "{story} with no better a case."
  }

  if lost_price > price { "{advice} Nobody here remembers that {lost_story}." } else { advice }
}

test "the desk names the best ruling that this guest could cite, and a better one that's forgotten" {
  var outlooks = Set<Text>()
  turns = play_weeks(3) + play_weeks(8, keys: boating_keys)
  for turn in turns {
    :complaint(guest) = turn.game.scene else continue
    resort = turn.game.resort
    outlook =
      expected_outlook(resort.stays.size, policy.gap(resort.ledger.rulings, guest.case).sign())
    outlooks.add(outlook)
    advice = between(turn.body, "Precedent {outlook}", "Your offer")
    expect advice == expected_advice(resort, guest.case)
  }

  expect outlooks.size == 4
  for rare in ["yet. Nobody here remembers", "a case. Nobody here remembers"] {
    expect turns.any(turn => turn.body.contains(rare))
  }
}

test "the desk warns of gaps, and of offers that could be challenged" {
  expect screen_after(1, "3").contains("Your rulings leave a gap here.")
  expect screen_after(1, "13").contains("below precedent")
  expect screen_after(1, "13").contains("with no better a case")
  expect screen_after(1, "1312").contains("could cite this")
  expect screen_after(1, "1312").contains("Front desk")
}

test "the desk speaks of no rulings until there's one, or once it's been taken back" {
  var driver = Driver.new(9)
  no_rulings =
    "Precedent You've made no rulings yet. This guest has nothing to cite, yet. Your offer"
  expect words_of(driver.screen()).contains(no_rulings)
  expect driver.press("3").contains("Your rulings leave a gap here.")
  expect words_of(driver.press("u")).contains(no_rulings)
}

test "a free night that left by boat is forgotten at the desk, but not in the policy" {
  var driver = Driver.new(9)
  desk = words_of(driver.press("51111{right}b\r"))
  expect desk.contains("Tuesday $2,300 left") and desk.contains("Ms. Jolly")
  expect between(desk, "Precedent", "Your offer") == words_of("""
    Your rulings contradict each other here.
    This guest has nothing to cite, yet.
    Nobody here remembers that Mrs. Kowalski got a free night.
    """)
  expect not desk.contains("below precedent")
  page = driver.press("p")
  expect page.contains("§1  Free night for anyone, over any complaint at all.")
  expect page.contains("You used 1 of 7 boat tickets.")
}

test "one guest who heard of a ruling keeps it alive" {
  desk = screen_after(9, "51111{left}{right}b\rg\r")
  expect desk.contains("Ms. Jolly") and not desk.contains("Nobody here remembers")
  expect between(desk, "[1]", "[5]").count("below precedent") == 4
}
