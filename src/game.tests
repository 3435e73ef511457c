// The order of play.

// Apologizes if the remedy is over budget. If that opens the pool, its first guest boards the boat.
fn Game.offer_and_board(edit self, wanted: Remedy) {
  @offer(if @resort.ledger.can_afford(wanted) { wanted } else { :apology })
  if copy @scene is :pool(afternoon) { _ = @toggle_boat(afternoon.guests()[0]) }
}

fn Game.play_to_next_complaint(edit self, wanted: Remedy) {
  @offer_and_board(wanted)
  while @scene is not :complaint(_) | :closed {
    @reply(:concede)
    @move_on()
  }
}

// ## The week

test "a week has seven days of five complaints" {
  var game = Game.new(1)
  while game.scene is not :closed {
    game.offer(:apology)
    game.move_on()
  }

  expect game.resort.stays.size == 35 and game.resort.today == :sunday
  expect game.resort.ledger.funds == budget
}

test "a guest who's offered more than is left stays at the desk" {
  var game = Game.new(1)
  while game.resort.ledger.can_afford(:free_night) {
    game.offer(:free_night)
    game.reply(:concede)
    game.move_on()
  }

  before = game
  game.offer(:free_night)
  expect game.scene == before.scene and game.resort == before.resort
}

test "stories pass when the pool is left, and not when it opens" {
  var game = Game.new(9)
  for _ in 0..5 { game.offer(:apology) }
  expect game.scene is :pool(_) and game.resort.tellings.is_empty()
  foretold = game.forecast().evening.tellings
  game.move_on()
  expect game.resort.tellings == foretold and foretold.size == 3 * 2 + 2
}

// ## Taking back

test "only the last offer can be taken back, and only once" {
  var game = Game.new(9)
  expect game.take_back() is none
  game.offer(:free_night)
  before = game
  game.offer(:dinner)
  expect game.take_back() is some(offer)
    and offer.guest.name == "Mr. Eriksen"
    and offer.remedy == :dinner
  expect game.take_back() is none
  expect game.scene == before.scene and game.resort == before.resort
}

test "an offer is final once the pool is left, whether or not anyone comes back" {
  var game = Game.new(9)
  game.offer(each(:apology, :free_night))
  for _ in 0..4 { game.offer(:apology) }
  while game.scene is not :complaint(_) {
    if game.scene is :challenge(_) { game.reply(:concede) } else { game.move_on() }
    before = game
    expect game.take_back() is none
    expect game.scene == before.scene and game.resort == before.resort
  }
}

test "a week with a slip before every offer goes just as one with none" (
  seed: u32,
  offers: [(Remedy, Remedy); 35],
) {
  var clumsy = Game.new(seed), careful = Game.new(seed)
  for (slip, meant) in offers {
    clumsy.offer_and_board(slip)
    expect clumsy.take_back() is not none

    clumsy.play_to_next_complaint(meant)
    careful.play_to_next_complaint(meant)
    expect clumsy.scene == careful.scene and clumsy.resort == careful.resort
    expect clumsy.tickets_left() == careful.tickets_left()
  }

  expect clumsy.scene is :closed
}

// ## Aiming at gaps

test "the day's second and fourth complaints find the widest gap" (seed: u32, offers: [Remedy; 5]) {
  var game = Game.new(seed)
  for at, remedy in offers {
    :complaint(guest) = game.scene else panic("the morning ended early")
    rulings = game.resort.ledger.rulings
    found = policy.gap(rulings, guest.case)
    if at is 1 | 3 {
      expect all_cases.all(case => policy.gap(rulings, case) <= max(found, 0))
    }

    game.offer(remedy)
  }
}

test "complaints go on finding the widest gap all week" {
  var game = Game.new(u32(each(0..4))), aimed_after_monday = 0
  while game.scene is not :closed {
    if copy game.scene is :complaint(guest) {
      gaps = policy.widest_gaps(game.resort.ledger.rulings)
      if game.resort.stays.size % 5 is 1 | 3 and not gaps.is_empty() {
        expect gaps.has(guest.case)
        if game.resort.today is not :monday { aimed_after_monday += 1 }
      }

      // A consistent player leaves gaps open for longest.
      game.offer(if guest.case.nights > 4 { :dinner } else { :apology })
    }

    game.reply(:concede)
    game.move_on()
  }

  expect aimed_after_monday > 0
}

test "one ruling can leave no gap, and any case may then come up all week" {
  var game = Game.new(9)
  game.offer(:free_night)
  while game.scene is not :closed {
    expect policy.widest_gaps(game.resort.ledger.rulings).is_empty()
    expect possible_cases(game.resort) == all_cases
    game.play_to_next_complaint(:apology)
  }
}
