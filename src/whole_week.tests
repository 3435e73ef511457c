// Checks the game against a separate account of a whole week, which is kept from what the scenes
// show and the words of SPEC.md.
import ./cases { Case, Remedy }
import ./game { Game, Refusal, budget }
import ./ledger { GuestId }
import ./pool { Afternoon }
import ./resort { Reply, TellingId }
import ./reviews

test "any week follows the spec" (
  seed: u32,
  offers: [Remedy; 35],
  reply: Reply,
  boat_picks: [List<u8>; 7],
) {
  var game = Game.new(seed), account = Account {}
  while game.scene is not :closed {
    today = Int(game.resort.today)
    match copy game.scene {
      :complaint(guest) => account.settle(edit game, guest.case, offers[account.guests.size])
      :pool(afternoon) => {
        account.fill_boat(edit game, afternoon, boat_picks[today].first_items(6))
        account.leave_pool(edit game, afternoon)
      }
      :challenge(story) => account.hear(edit game, story, reply)
      :verdict(_) | :closed => game.move_on()
    }

    expect game.resort.ledger.funds == account.funds
    if Int(game.resort.today) != today or game.scene is :closed { account.expect_peace(today) }
  }
}

data Favor { case: Case, price: Int }

// `known` has the positions of the favors that they know of.
data Visitor { case: Case, last_day: Int, best_price: Int = 0, known: Set<Int> = Set() }

// Each method that takes the game makes a move in it, and expects what the account says.
data Account {
  funds: Int = budget,
  tickets: Int = 7,
  boat: List<GuestId> = [],
  guests: List<Visitor> = [],
  favors: List<Favor> = [],
}

// ## Complaints

fn Account.settle(edit self, edit game: Game, case: Case, wanted: Remedy) {
  remedy: Remedy = if wanted.price <= @funds { wanted } else { :apology }
  @guests.push(Visitor { case, last_day: Int(game.resort.today) + case.nights - 1 })
  @pay(@guests.size - 1, remedy.price)
  game.offer(remedy)
}

fn Account.pay(edit self, id: GuestId, price: Int) {
  @funds -= price
  @guests[id].best_price = price
  @guests[id].known.add(@favors.size)
  @favors.push(Favor { case: @guests[id].case, price })
}

// ## The pool

fn Account.fill_boat(edit self, edit game: Game, afternoon: Afternoon, picks: [u8]) {
  listed = afternoon.groups.flat_map(group => group)
  for pick in picks {
    id = listed[pick % listed.size]
    expect game.toggle_boat(id) == @board_or_get_off(id)
    expect game.tickets_left() == @tickets
  }
}

fn Account.board_or_get_off(edit self, id: GuestId) -> Refusal? {
  if @boat.has(id) {
    @boat.retain(other => other != id)
    @tickets += 1
    return none
  }

  if @boat.size == 2 { return :boat_full }
  if @tickets == 0 { return :no_tickets }
  @boat.push(id)
  @tickets -= 1
  none
}

fn Account.leave_pool(edit self, edit game: Game, afternoon: Afternoon) {
  boat = replace(edit @boat, [])
  for group in [boat] + afternoon.groups.map(dealt => dealt.filter(id => not boat.has(id))) {
    expect group.all(id => @guests[id].last_day >= Int(game.resort.today))
    stories = group.flat_map(id => @guests[id].known.keys())
    for id in group { @guests[id].known.extend(stories) }
  }

  rating = reviews.rating(game.resort)
  game.move_on()
  expect game.tickets_used == 7 - @tickets and reviews.rating(game.resort) == rating

  // A guest was told each favor that they know of, once, apart from their own.
  tellings = game.resort.tellings
  expect tellings.all(told => @guests[told.listener].known.has(told.ruling))
  expect tellings.size + @favors.size == @guests.sum(guest => guest.known.size)
}

// ## Challenges

fn Account.hear(edit self, edit game: Game, story: TellingId, reply: Reply) {
  (told, today) = (game.resort.tellings[story], Int(game.resort.today))
  (guest, cited) = (@guests[told.listener], @favors[told.ruling])
  expect guest.known.has(told.ruling) and guest.last_day >= today

  // They only lose if no favor that they know of would have won them as much.
  wins = guest.wins_with(cited)
  expect wins == @winning_favors(guest).any(favor => favor.price == cited.price)

  game.reply(reply)
  expect game.scene is :verdict(hearing) and (hearing.verdict is not :dismissed) == wins
  if wins and cited.price <= @funds {
    @pay(told.listener, cited.price)
  } else if wins {
    @guests[told.listener].last_day = today - 1
  }
}

// Nobody who was here that day is left with a challenge that they could win.
fn Account.expect_peace(self, day: Int) {
  for guest in @guests {
    expect guest.last_day < day or @winning_favors(guest).is_empty()
  }
}

fn Account.winning_favors(self, guest: Visitor) -> List<Favor> {
  guest.known.map(at => @favors[at]).filter(favor => guest.wins_with(favor))
}

fn Visitor.wins_with(self, cited: Favor) -> Bool {
  Int(@case.inconvenience) >= Int(cited.case.inconvenience)
    and @case.nights >= cited.case.nights
    and Int(@case.loyalty) >= Int(cited.case.loyalty)
    and @best_price < cited.price
}
