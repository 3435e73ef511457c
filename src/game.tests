test "a week has seven days of five complaints" {
  var game = Game.new(1)
  while game.scene is not :closed {
    game.offer(:apology)
    game.move_on()
  }

  expect game.resort.stays.size == 35 and game.resort.today == :sunday
  expect game.resort.ledger.funds == budget
}

test "a guest who's offered more than is left stays at the desk" {
  var game = Game.new(1)
  while game.resort.ledger.can_afford(:free_night) {
    game.offer(:free_night)
    game.move_on()
  }

  before = game
  game.offer(:free_night)
  expect game.scene == before.scene and game.resort == before.resort
}
