// Scripted players, for checking that the game rewards thought.
import ./cases { Count, Remedy }
import ./game { Game, complaints_per_day }
import ./guests { Guest }
import ./policy
import ./resort { Resort }
import ./reviews

type Player = flat(Remedy) | pleaser | thrifty | lawyer

fn Player.choose(self, resort: Resort, guest: Guest) -> Remedy {
  affordable = Remedy.all.filter(remedy => resort.ledger.can_afford(remedy))
  affordable.max_by(remedy => @liking(resort, guest, remedy)) else panic("an apology is free")
}

fn Player.liking(self, resort: Resort, guest: Guest, remedy: Remedy) -> Int {
  dollars_per_star = resort.ledger.funds * 2 / 3 / (7 * complaints_per_day - resort.stays.size)
  value = guest.stars_for(remedy) * guest.temper.weight * dollars_per_star - remedy.price
  match self {
    :flat(favorite) => if remedy == favorite { 1 } else { -remedy.price }
    :pleaser => 1000 * guest.stars_for(remedy) - remedy.price
    :thrifty => value
    :lawyer => {
      owed = policy.owed(resort.ledger.rulings, guest.case)
      own_claim = if owed.is_more_than(remedy) { owed.price } else { 0 }
      value - (own_claim + resort.could_cite(guest.case, remedy).size * remedy.price) / 2
    }
  }
}

// Every player gives the right reply to each challenge.
fn Player.play(self, seed: u32) -> Resort {
  var game = Game.new(seed)
  loop {
    match copy game.scene {
      :complaint(guest) => game.offer(@choose(game.resort, guest))
      :challenge(story) => {
        own = game.resort.guest(game.resort.tellings[story].listener).case
        weak = Count.all.filter(count => own.is_weaker_on(count, game.resort.cited(story).case))
        game.reply(if weak is [count, ..] { :distinguish(count) } else { :concede })
      }
      :pool(_) | :verdict(_) => game.move_on()
      :closed => return game.resort
    }
  }
}

// In tenths of a star.
fn Player.median_rating(self) -> Int {
  ratings = List.filled_by(21, seed => reviews.rating(@play(u32(seed))) else panic("nobody came"))
  ratings.map(rating => rating.tenths).sorted()[10]
}

test "minding the precedents earns four stars, and beats the simpler ways to play" {
  set_time_limit(120s)
  expect Player.lawyer.median_rating() >= 40
  expect Player.lawyer.median_rating() > Player.thrifty.median_rating()
  expect Player.pleaser.median_rating() < 40
  for remedy in Remedy.all { expect Player.flat(remedy).median_rating() < 40 }
}
