// An afternoon at the pool, where guests fall into small groups and swap every story they know.
import random
import ./ledger { GuestId, RulingId }
import ./resort { Resort, Telling }

const group_size = 3

// Who is with whom, before any story has passed. A guest who's aboard the boat keeps their place in
// `groups`, so that taking them off again leaves no trace.
pub data Afternoon { groups: List<List<GuestId>>, aboard: List<GuestId> = [] }

// Who will really talk: what's left of each group ashore, and the boat's passengers, if any.
pub data Parties { ashore: List<List<GuestId>>, boat: List<GuestId> = [] }

// `best_news` is the most generous ruling that was news to anyone in the party.
pub data Chat { guests: List<GuestId>, best_news: Telling? }

// What an afternoon comes to: a chat for each party, and the books once the stories have passed.
pub data Outcome { ashore: List<Chat>, boat: Chat, evening: Resort }

// Everyone who's staying is at the pool, and nobody else is.
pub spec fn Afternoon.has_everyone(self, resort: Resort) -> Bool {
  every id: GuestId {
    resort.is_staying_by_rule(id) == any group in @groups { group.has(id) }
  }
}

pub fn gather(resort: Resort, edit rng: random.Rng) -> Afternoon {
  claim result.has_everyone(resort)

  var bathers = resort.guest_ids().filter(id => resort.is_staying(id))
  rng.shuffle(edit bathers)
  Afternoon { groups: deal(bathers) }
}

// Everyone at the pool, in the order listed.
pub fn Afternoon.guests(self) -> List<GuestId> { @groups.flat_map(group => group) }

// Those who are aboard, in the order listed.
pub fn Afternoon.passengers(self) -> List<GuestId> { @guests().filter(id => @aboard.has(id)) }

pub fn Afternoon.parties(self) -> Parties {
  claim result.ashore.size == @groups.size
  claim every at, group in @groups {
    every id: GuestId {
      result.ashore[at].has(id) == (group.has(id) and not @aboard.has(id))
    }
  }

  claim every id: GuestId {
    result.boat.has(id) == (@aboard.has(id) and any group in @groups { group.has(id) })
  }

  Parties {
    ashore: @groups.map(group => group.filter(id => not @aboard.has(id))),
    boat: @passengers(),
  }
}

// Each guest now knows all that anyone in their party knew before, and no story passed between
// guests who weren't together.
pub spec fn have_mingled(parties: Parties, before: Resort, now: Resort) -> Bool {
  now.only_gossiped_since(before)
    and (every party in parties.ashore { have_shared(party, before, now) })
    and have_shared(parties.boat, before, now)
    and every at in before.tellings.size..now.tellings.size {
      is_within(now.tellings[at], parties.boat)
        or any party in parties.ashore { is_within(now.tellings[at], party) }
    }
}

spec fn is_within(told: Telling, party: [GuestId]) -> Bool {
  party.has(told.teller) and party.has(told.listener)
}

// This works on a copy of the books, so that the player can see the outcome before it happens.
pub fn mingle(resort: Resort, parties: Parties) -> Outcome {
  proved require every party in parties.ashore {
    every id in party { resort.is_staying_by_rule(id) }
  }

  proved require every id in parties.boat { resort.is_staying_by_rule(id) }
  claim have_mingled(parties, resort, result.evening)
  claim result.ashore.size == parties.ashore.size
  claim every at, chat in result.ashore { chat.guests == parties.ashore[at] }
  claim result.boat.guests == parties.boat

  var evening = resort, ashore = List<Chat>()
  for at, party in parties.ashore {
    invariant ashore.size == at
      and every done, chat in ashore { chat.guests == parties.ashore[done] }
    invariant every done in parties.ashore[..at] { have_shared(done, resort, evening) }

    ashore.push(swap_stories(edit evening, party))
  }

  // The boat talks last. The order decides whose challenge is heard first, so seeds depend on it.
  boat = swap_stories(edit evening, parties.boat)
  Outcome { ashore, boat, evening }
}

// Dealing the guests out like cards leaves nobody alone.
fn deal(bathers: [GuestId]) -> List<List<GuestId>> {
  claim every id in bathers {
    any group in result { group.has(id) }
  }

  claim every group in result {
    every id in group { bathers.has(id) }
  }

  var groups = List.filled(bathers.size.ceil_div(group_size), List<GuestId>())
  for at, id in bathers { groups[at % groups.size].push(id) }
  groups
}

spec fn have_shared(party: [GuestId], before: Resort, now: Resort) -> Bool {
  every teller in party {
    every listener in party { has_told_all(teller, listener, before, now) }
  }
}

spec fn has_told_all(teller: GuestId, listener: GuestId, before: Resort, now: Resort) -> Bool {
  every ruling: RulingId {
    if before.knows_by_rule(teller, ruling) { now.knows_by_rule(listener, ruling) }
  }
}

fn swap_stories(edit resort: Resort, party: [GuestId]) -> Chat {
  proved require every id in party { resort.is_staying_by_rule(id) }
  claim resort.only_gossiped_since(old resort)
  claim result.guests == party and have_shared(party, old resort, resort)
  claim every new in (old resort).tellings.size..resort.tellings.size {
    is_within(resort.tellings[new], party)
  }

  first_new = resort.tellings.size
  for at, teller in party {
    invariant every done in party[..at] {
      every other in party { has_told_all(done, other, old resort, resort) }
    }

    for listener in party {
      invariant resort.only_gossiped_since(old resort)

      tell_all(edit resort, teller, listener)
    }
  }

  news = resort.tellings[first_new..]
  Chat { guests: party, best_news: news.max_by(told => resort.ruling(told.ruling).remedy.price) }
}

fn tell_all(edit resort: Resort, teller: GuestId, listener: GuestId) {
  proved require resort.is_staying_by_rule(teller) and resort.is_staying_by_rule(listener)
  claim resort.only_gossiped_since(old resort)
  claim has_told_all(teller, listener, old resort, resort)
  claim every new in (old resort).tellings.size..resort.tellings.size {
    resort.tellings[new].teller == teller and resort.tellings[new].listener == listener
  }

  for ruling in 0..resort.ledger.rulings.size {
    invariant every done in 0..ruling {
      if (old resort).knows_by_rule(teller, done) { resort.knows_by_rule(listener, done) }
    }

    _ = resort.tell(teller, listener, ruling)
  }
}
