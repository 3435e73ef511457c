// The order of play. This module knows nothing about the screen.
import random
import ./cases { Case, Remedy, all_cases }
import ./cast
import ./guests { Guest }
import ./ledger { GuestId }
import ./policy
import ./pool { Afternoon, Outcome }
import ./resort { Hearing, Reply, Resort, TellingId, extends }

// With much less, dinner for everyone is as good as any plan. With much more, nobody need be
// refused.
pub const budget = 2500
pub const complaints_per_day = 5
pub const boat_seats = 2
pub const boat_tickets = 7

// Why a guest can't board the boat.
pub type Refusal = boat_full | no_tickets

// A day is a morning of complaints, an afternoon at the pool and an evening of challenges.
pub type Scene =
  | complaint(Guest)
  | pool(Afternoon)
  | challenge(TellingId)
  | verdict(Hearing)
  | closed

pub data Offer { guest: Guest, remedy: Remedy }

// An offer, with the books and the luck of the draw as they were just before it. The books are
// frozen because the game is copied at every key.
type Checkpoint { offer: Offer, resort: Frozen<Resort>, rng: random.Rng }

pub type Game {
  pub readonly resort: Resort,
  pub readonly scene: Scene,
  pub readonly tickets_used: Size = 0,  // on boats that have sailed
  rng: random.Rng,
  checkpoint: Checkpoint? = none,  // while the last offer can be taken back
}
  claim @resort.ledger.budget == budget
  claim if @scene is :pool(afternoon) { afternoon.has_everyone(@resort) }
  // No more than two guests sail in a day, or seven in a week. The claims spell out 2 and 7 on
  // purpose: with `boat_seats` and `boat_tickets`, a slip in either would still be proved.
  claim @tickets_used <= 7
  claim if @scene is :pool(afternoon) {
    afternoon.aboard.size <= 2 and @tickets_used + afternoon.aboard.size <= 7
  }
  // The guest who's challenging is still here, and was told the story that they cite.
  claim if @scene is :challenge(story) {
    @resort.tellings.get(story) is some(told) and @resort.is_staying_by_rule(told.listener)
  }
  // They aren't bluffing for a remedy that they could win.
  claim if @scene is :challenge(story) {
    @resort.tellings.get(story) is some(told) and not @resort.is_needless_bluff(told)
  }
  // So nobody loses a challenge for a remedy that another ruling would have won them.
  claim if @scene is :verdict(hearing) and hearing.verdict is :dismissed {
    @resort.tellings.get(hearing.story) is some(told)
      and not @resort.could_win(hearing.guest, @resort.ledger.rulings[told.ruling].remedy)
  }
  // A challenger who's going to win cites the story that was forecast.
  claim if @scene is :challenge(story) { @resort.is_bluff_or_due(story) }
  // All that has happened since the checkpoint is its offer.
  claim if @checkpoint is some(saved) {
    @scene is :complaint(_) | :pool(_)
      and @resort.has_settled(saved.resort.value, saved.offer.guest, saved.offer.remedy)
      and @resort.tellings == saved.resort.tellings
      and saved.resort.ledger.budget == budget
  }
  // The offer that opened the pool can always be taken back there.
  claim if @scene is :pool(_) { @checkpoint is not none }
  // No story is untold, no verdict undone, no day lived twice and no spent ticket returned.
  claim every method {
    extends(@resort.tellings, old @resort.tellings)
      and extends(@resort.hearings, old @resort.hearings)
      and Int(@resort.today) >= Int(old @resort.today)
      and @tickets_used >= old @tickets_used
  }
  // A ruling that anyone has been told of stays in the books, just as it was.
  claim every method {
    every told in old @resort.tellings {
      @resort.ledger.rulings.get(told.ruling) == (old @resort).ledger.rulings[told.ruling]
    }
  }
  // Neither a day nor the week ends while a guest who's here knows that they were treated worse.
  claim every method {
    if @resort.today != old @resort.today or (@scene is :closed and old @scene is not :closed) {
      (old self).evening().is_at_peace()
    }
  }

pub fn Game.new(seed: u32) -> Game {
  claim result.scene is :complaint(_) and result.resort.ledger.rulings.is_empty()
  claim result.resort.today is :monday and result.tickets_used == 0
  claim result.checkpoint is none

  resort = Resort.new(budget)
  var rng = random.new(seed)
  guest = next_guest(resort, edit rng)
  Game { resort, scene: :complaint(guest), rng }
}

pub fn Game.settled_today(self) -> Size { arrivals_today(@resort) }

fn arrivals_today(resort: Resort) -> Size {
  resort.stays.count(stay => stay.arrived == resort.today)
}

// Settles the complaint at the desk, unless the remedy costs more than is left.
pub fn Game.offer(edit self, remedy: Remedy) {
  // The remedy that was chosen is recorded for the guest at the desk, and nothing else is.
  claim if old @scene is :complaint(guest) and remedy.price <= old @resort.ledger.funds {
    @resort.has_settled(old @resort, guest, remedy) and @scene is :complaint(_) | :pool(_)
  } else {
    identical(self, old self)
  }

  // The morning ends with the day's last complaint, and no sooner.
  claim if old @scene is :complaint(_) and remedy.price <= old @resort.ledger.funds {
    (@scene is :pool(_))
      == (@resort.stays.count(stay => stay.arrived == @resort.today) >= complaints_per_day)
  }

  // No story passes at the desk, or as the pool opens.
  claim @resort.tellings == old @resort.tellings

  // The pool opens with an empty boat.
  claim @tickets_used == old @tickets_used
  claim if old @scene is :complaint(_) and @scene is :pool(afternoon) {
    afternoon.aboard.is_empty()
  }

  :complaint(guest) = @scene else return
  before = Frozen.of(@resort)
  if not @resort.settle(guest, remedy) { return }
  @checkpoint = Checkpoint { offer: Offer { guest, remedy }, resort: before, rng: @rng }
  if @settled_today() < complaints_per_day {
    @scene = :complaint(next_guest(@resort, edit @rng))
  } else {
    @scene = :pool(pool.gather(@resort, edit @rng))
  }
}

// Puts the week back as it was before the last offer, and returns that offer, unless it's final or
// has already been taken back.
pub fn Game.take_back(edit self) -> Offer? {
  // Just that offer is undone, and its guest is at the desk again. A refusal changes nothing.
  claim if result is some(undone) {
    (old @resort).has_settled(@resort, undone.guest, undone.remedy)
      and @scene == :complaint(undone.guest)
  } else {
    identical(self, old self)
  }

  // It never works twice running.
  claim (result is none) == (old @checkpoint is none) and @checkpoint is none

  Checkpoint { offer, resort, rng } = try @checkpoint.take()
  (@resort, @scene, @rng) = (resort.value, :complaint(offer.guest), rng)
  offer
}

// Any offer that's accepted can be taken back, whoever has boarded or got off since. The whole game
// is then as it was, except that the offer before it can't be taken back too. Only the prover uses
// this.
pub fn leaves_no_trace(before: Game, remedy: Remedy, boarders: [GuestId]) -> ProofOnly<Bool> {
  require before.scene is :complaint(_) and remedy.price <= before.resort.ledger.funds
  claim result

  var game = copy before
  game.offer(remedy)
  for id in boarders { _ = game.toggle_boat(id) }
  undone = game.take_back()
  proof_only(undone is not none and identical(game, Game { ..before, checkpoint: none }))
}

// Answers the challenge at the desk.
pub fn Game.reply(edit self, reply: Reply) {
  // The challenge at the desk is the one that's decided, and its verdict is the one that's shown.
  claim if old @scene is :challenge(story) {
    @scene is :verdict(hearing)
      and hearing.story == story
      and hearing.reply == reply
      and @resort.has_decided(old @resort, hearing)
  } else {
    identical(self, old self)
  }

  // It's won just if it was forecast, and the rest of the forecast stands, however it ends.
  claim if old @scene is :challenge(story) and @scene is :verdict(hearing) {
    (hearing.verdict is not :dismissed) == (old @resort).is_due(story) and every other: TellingId {
      @resort.is_due(other) == ((old @resort).is_due(other) and other != story)
    }
  }

  claim @tickets_used == old @tickets_used

  if @scene is :challenge(story) { @scene = :verdict(@resort.hear(story, reply)) }
}

fn Game.seats_taken(self) -> Size {
  if @scene is :pool(afternoon) { afternoon.aboard.size } else { 0 }
}

pub fn Game.tickets_left(self) -> Int { boat_tickets - @tickets_used - @seats_taken() }

// Puts a guest at the pool aboard the boat, or takes them off again.
pub fn Game.toggle_boat(edit self, id: GuestId) -> Refusal? {
  require @resort.is_staying(id)

  // The books and the luck of the week are left alone, and a refusal changes nothing at all.
  claim @resort == old @resort and identical(@rng, old @rng) and @tickets_used == old @tickets_used
  claim identical(@checkpoint, old @checkpoint)
  claim if old @scene is :pool(before) and result is none {
    @scene is :pool(now) and now.groups == before.groups and every other: GuestId {
      now.aboard.has(other) == (before.aboard.has(other) != (other == id))
    }
  } else {
    identical(self, old self)
  }

  // Anyone may get off, and may board while there's a seat and a ticket. As in the claims on Game,
  // the numbers are spelled out on purpose.
  claim if old @scene is :pool(before) {
    (result is none)
      == (before.aboard.has(id)
        or (before.aboard.size < 2 and @tickets_used + before.aboard.size < 7))
  }

  :pool(afternoon) = @scene else return none
  var aboard = afternoon.aboard
  if aboard.has(id) {
    aboard.retain(other => other != id)
  } else {
    if aboard.size >= boat_seats { return :boat_full }
    if @tickets_left() <= 0 { return :no_tickets }
    aboard.push(id)
  }

  @scene = :pool(Afternoon { ..afternoon, aboard })
  none
}

// What will come of the afternoon, if the player leaves the pool now.
pub fn Game.forecast(self) -> Outcome {
  :pool(afternoon) = @scene else panic("only the pool has a forecast")
  pool.mingle(@resort, afternoon.parties())
}

// The books as they'll be once this scene is left. Stories only pass on leaving the pool.
fn Game.evening(self) -> Resort {
  claim if @scene is :pool(afternoon) {
    result == @forecast().evening and pool.have_mingled(afternoon.parties(), @resort, result)
  } else {
    result == @resort
  }

  if @scene is :pool(_) { @forecast().evening } else { @resort }
}

// Leaves the pool or a verdict.
pub fn Game.move_on(edit self) {
  // It costs nothing, and can't be used to skip a complaint or a challenge.
  claim @resort.ledger == old @resort.ledger and @resort.has_same_records((old self).evening())
  claim if old @scene is not :pool(_) | :verdict(_) { identical(self, old self) }

  // The day's offers are final, since their stories may have got out.
  claim if old @scene is :pool(_) | :verdict(_) { @checkpoint is none }

  // No story passes between boat and shore, and the passengers' tickets are spent.
  claim if old @scene is :pool(afternoon) {
    @tickets_used == old @tickets_used + afternoon.aboard.size
      and every at in (old @resort).tellings.size..@resort.tellings.size {
        told = @resort.tellings[at]
        afternoon.aboard.has(told.teller) == afternoon.aboard.has(told.listener)
      }
  } else {
    @tickets_used == old @tickets_used
  }

  // Each win that's forecast stays due until it's heard, and the evening doesn't end before that.
  claim if old @scene is :pool(_) | :verdict(_) {
    every story: TellingId {
      (old self).evening().is_due(story) == (@scene is :challenge(_) and @resort.is_due(story))
    }
  }

  // While a guest who's here knows that they were treated worse, someone comes to the desk.
  claim if old @scene is :pool(_) | :verdict(_) and not (old self).evening().is_at_peace() {
    @scene is :challenge(story) and (old self).evening().next_challenge() == story
  }

  // The evening goes on, or the very next morning begins, or it was Sunday and the week is over.
  claim if old @scene is :pool(_) | :verdict(_) {
    match @scene {
      :challenge(story) =>
        @resort.today == old @resort.today and (old self).evening().next_challenge() == story
      :complaint(_) => Int(@resort.today) == Int(old @resort.today) + 1
      :closed => old @resort.today is :sunday
        and @resort.today is :sunday
        and (old self).evening().next_challenge() is none
      :pool(_) | :verdict(_) => false
    }
  }

  if @scene is not :pool(_) | :verdict(_) { return }
  (@resort, @tickets_used) = (@evening(), @tickets_used + @seats_taken())
  @checkpoint = none
  if @resort.next_challenge() is some(story) {
    @scene = :challenge(story)
  } else if @resort.start_next_day() {
    @scene = :complaint(next_guest(@resort, edit @rng))
  } else {
    @scene = :closed
  }
}

// Every second complaint of the day aims at a gap in the precedents. The rest are left to chance,
// since a case in a gap can seldom cite anything.
fn possible_cases(resort: Resort) -> List<Case> {
  if arrivals_today(resort) % 2 == 0 { return all_cases }
  gaps = policy.widest_gaps(resort.ledger.rulings)
  if gaps.is_empty() { all_cases } else { gaps }
}

fn next_guest(resort: Resort, edit rng: random.Rng) -> Guest {
  cases = possible_cases(resort)
  case = cases[rng.below(cases.size)]
  cast.new_guest(case, resort.stays.map(stay => stay.guest), edit rng)
}
