// The order of play.
import ./reviews

test "a week has seven days of five complaints" {
  var game = Game.new(1)
  while game.scene is not :closed {
    game.offer(:apology)
    game.move_on()
  }

  expect game.resort.stays.size == 35 and game.resort.today == :sunday
  expect game.resort.ledger.funds == budget
}

test "a guest who's offered more than is left stays at the desk" {
  var game = Game.new(1)
  while game.resort.ledger.can_afford(:free_night) {
    game.offer(:free_night)
    game.reply(:concede)
    game.move_on()
  }

  before = game
  game.offer(:free_night)
  expect game.scene == before.scene and game.resort == before.resort
}

test "stories pass when the pool is left, and not when it opens" {
  var game = Game.new(9)
  for _ in 0..5 { game.offer(:apology) }
  expect game.scene is :pool(_) and game.resort.tellings.is_empty()
  foretold = game.forecast().evening.tellings
  game.move_on()
  expect game.resort.tellings == foretold and foretold.size == 3 * 2 + 2
}

test "only the last offer can be taken back, and only once" {
  var game = Game.new(9)
  expect game.take_back() is none
  game.offer(:free_night)
  before = game
  game.offer(:dinner)
  expect game.take_back() is some(offer)
    and offer.guest.name == "Mr. Eriksen"
    and offer.remedy == :dinner
  expect game.take_back() is none
  expect game.scene == before.scene and game.resort == before.resort
}

test "an offer is final once the pool is left, whether or not anyone comes back" {
  var game = Game.new(9)
  game.offer(each(:apology, :free_night))
  for _ in 0..4 { game.offer(:apology) }
  while game.scene is not :complaint(_) {
    if game.scene is :challenge(_) { game.reply(:concede) } else { game.move_on() }
    before = game
    expect game.take_back() is none
    expect game.scene == before.scene and game.resort == before.resort
  }
}

test "a week with a slip before every offer goes just as one with none" (
  seed: u32,
  offers: [(Remedy, Remedy); 35],
) {
  var clumsy = Game.new(seed), careful = Game.new(seed)
  for (slip, meant) in offers {
    clumsy.offer_and_board(slip)
    expect clumsy.take_back() is not none

    clumsy.play_to_next_complaint(meant)
    careful.play_to_next_complaint(meant)
    expect clumsy.scene == careful.scene and clumsy.resort == careful.resort
    expect clumsy.tickets_left() == careful.tickets_left()
  }

  expect clumsy.scene is :closed
}

// Apologizes if the remedy is over budget. If that opens the pool, its first guest boards the boat.
fn Game.offer_and_board(edit self, wanted: Remedy) {
  @offer(if @resort.ledger.can_afford(wanted) { wanted } else { :apology })
  if copy @scene is :pool(afternoon) { _ = @toggle_boat(afternoon.guests()[0]) }
}

fn Game.play_to_next_complaint(edit self, wanted: Remedy) {
  @offer_and_board(wanted)
  while @scene is not :complaint(_) | :closed {
    @reply(:concede)
    @move_on()
  }
}

test "the day's second and fourth complaints find the widest gap" (seed: u32, offers: [Remedy; 5]) {
  var game = Game.new(seed)
  for at, remedy in offers {
    :complaint(guest) = game.scene else panic("the morning ended early")
    rulings = game.resort.ledger.rulings
    found = policy.gap(rulings, guest.case)
    if at is 1 | 3 {
      expect all_cases.all(case => policy.gap(rulings, case) <= max(found, 0))
    }

    game.offer(remedy)
  }
}

test "complaints go on finding the widest gap all week" {
  var game = Game.new(u32(each(0..4))), aimed_after_monday = 0
  while game.scene is not :closed {
    if copy game.scene is :complaint(guest) {
      gaps = policy.widest_gaps(game.resort.ledger.rulings)
      if game.resort.stays.size % 5 is 1 | 3 and not gaps.is_empty() {
        expect gaps.has(guest.case)
        if game.resort.today is not :monday { aimed_after_monday += 1 }
      }

      // A consistent player leaves gaps open for longest.
      game.offer(if guest.case.nights > 4 { :dinner } else { :apology })
    }

    game.reply(:concede)
    game.move_on()
  }

  expect aimed_after_monday > 0
}

test "one ruling can leave no gap, and any case may then come up all week" {
  var game = Game.new(9)
  game.offer(:free_night)
  while game.scene is not :closed {
    expect policy.widest_gaps(game.resort.ledger.rulings).is_empty()
    expect possible_cases(game.resort) == all_cases
    game.play_to_next_complaint(:apology)
  }
}

// This keeps its own account of a whole week, from what the scenes show and the words of SPEC.md.
test "any week follows the spec" (
  seed: u32,
  offers: [Remedy; 35],
  reply: Reply,
  boat_picks: [List<u8>; 7],
) {
  var game = Game.new(seed), spent = 0, tickets = 7
  var cases = List<Case>(), best_price = List<Int>(), last_day = List<Int>()
  var known = List<Set<Int>>(), rulings = List<(Case, Int)>()
  while game.scene is not :closed {
    today = Int(game.resort.today)
    match copy game.scene {
      :complaint(guest) => {
        wanted = offers[cases.size]
        remedy: Remedy = if spent + wanted.price <= budget { wanted } else { :apology }
        game.offer(remedy)
        spent += remedy.price
        cases.push(guest.case)
        best_price.push(remedy.price)
        last_day.push(today + guest.case.nights - 1)
        known.push(Set.of([rulings.size]))
        rulings.push((guest.case, remedy.price))
      }
      :pool(afternoon) => {
        listed = afternoon.groups.flat_map(group => group)
        var boat = List<GuestId>()
        for pick in boat_picks[today].first_items(6) {
          id = listed[pick % listed.size]
          refusal = game.toggle_boat(id)
          if boat.has(id) {
            expect refusal is none
            boat.retain(other => other != id)
            tickets += 1
          } else if boat.size == 2 {
            expect refusal == :boat_full
          } else if tickets == 0 {
            expect refusal == :no_tickets
          } else {
            expect refusal is none
            boat.push(id)
            tickets -= 1
          }

          expect game.tickets_left() == tickets
        }

        for group in [boat] + afternoon.groups.map(dealt => dealt.filter(id => not boat.has(id))) {
          stories = group.flat_map(id => known[id].keys())
          expect group.all(id => last_day[id] >= today)
          for id in group { known[id].extend(stories) }
        }

        rating = reviews.rating(game.resort)
        game.move_on()
        expect game.tickets_used == 7 - tickets and reviews.rating(game.resort) == rating
        expect game.resort.tellings.all(told => known[told.listener].has(told.ruling))
        expect game.resort.tellings.size + rulings.size == known.sum(stories => stories.size)
      }
      :challenge(story) => {
        told = game.resort.tellings[story]
        id = told.listener
        expect known[id].has(told.ruling) and last_day[id] >= today
        (cited, price) = rulings[told.ruling]
        wins = is_as_strong(cases[id], cited) and best_price[id] < price
        could_win = best_price[id] < price
          and known[id].any(at => is_as_strong(cases[id], rulings[at].0) and rulings[at].1 == price)
        expect wins == could_win
        game.reply(reply)
        expect game.scene is :verdict(hearing) and (hearing.verdict is not :dismissed) == wins
        if wins and spent + price <= budget {
          spent += price
          best_price[id] = price
          known[id].add(rulings.size)
          rulings.push((cases[id], price))
        } else if wins {
          last_day[id] = today - 1
        }
      }
      :verdict(_) | :closed => game.move_on()
    }

    expect game.resort.ledger.funds == budget - spent
    if Int(game.resort.today) == today and game.scene is not :closed { continue }
    for id, case in cases {
      is_wronged =
        known[id].any(at => is_as_strong(case, rulings[at].0) and best_price[id] < rulings[at].1)
      expect last_day[id] < today or not is_wronged
    }
  }
}

fn is_as_strong(own: Case, cited: Case) -> Bool {
  Int(own.inconvenience) >= Int(cited.inconvenience)
    and own.nights >= cited.nights
    and Int(own.loyalty) >= Int(cited.loyalty)
}
