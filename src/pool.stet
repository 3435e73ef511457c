// An afternoon at the pool, where guests fall into small groups and swap every story they know.
import random
import ./ledger { GuestId, RulingId }
import ./resort { Resort, Telling }

const group_size = 3

// Who is with whom, before any story has passed. A guest who's aboard the boat keeps their place in
// `groups`, so that taking them off again leaves no trace.
pub data Afternoon { groups: List<List<GuestId>>, aboard: List<GuestId> = [] }

// `best_story` is the most generous ruling that was news to anyone in the group.
pub data Chat { guests: List<GuestId>, best_story: Telling? }

// What an afternoon comes to: a chat for each group, and the books once the stories have passed.
pub data Outcome { chats: List<Chat>, evening: Resort }

// Everyone who's staying is at the pool, and nobody else is.
pub spec fn Afternoon.has_everyone(self, resort: Resort) -> Bool {
  every id: GuestId {
    resort.is_staying_by_rule(id) == any group in @groups { group.has(id) }
  }
}

pub fn gather(resort: Resort, edit rng: random.Rng) -> Afternoon {
  claim result.has_everyone(resort)

  var bathers = resort.guest_ids().filter(id => resort.is_staying(id))
  rng.shuffle(edit bathers)
  Afternoon { groups: deal(bathers) }
}

// Everyone at the pool, in the order listed.
pub fn Afternoon.guests(self) -> List<GuestId> { @groups.flat_map(group => group) }

// Those who are aboard, in the order listed.
pub fn Afternoon.passengers(self) -> List<GuestId> { @guests().filter(id => @aboard.has(id)) }

// Who will really talk: what's left of each group ashore, and last the boat, even if it's empty.
pub fn Afternoon.parties(self) -> List<List<GuestId>> {
  claim result.size == @groups.size + 1
  claim every at, group in @groups {
    every id: GuestId {
      result[at].has(id) == (group.has(id) and not @aboard.has(id))
    }
  }

  claim every id: GuestId {
    result[@groups.size].has(id) == (@aboard.has(id) and any group in @groups { group.has(id) })
  }

  @groups.map(group => group.filter(id => not @aboard.has(id))) + [@passengers()]
}

// Each guest now knows all that anyone in their group knew before, and no story passed between
// guests who weren't together.
pub spec fn have_mingled(groups: [List<GuestId>], before: Resort, now: Resort) -> Bool {
  now.only_gossiped_since(before)
    and (every group in groups { have_shared(group, before, now) })
    and every at in before.tellings.size..now.tellings.size {
      any group in groups { is_within(now.tellings[at], group) }
    }
}

spec fn is_within(told: Telling, group: [GuestId]) -> Bool {
  group.has(told.teller) and group.has(told.listener)
}

// This works on a copy of the books, so that the player can see the outcome before it happens.
pub fn mingle(resort: Resort, groups: [List<GuestId>]) -> Outcome {
  proved require every group in groups {
    every id in group { resort.is_staying_by_rule(id) }
  }

  claim have_mingled(groups, resort, result.evening)
  claim result.chats.size == groups.size
  claim every at, chat in result.chats { chat.guests == groups[at] }

  var evening = resort, chats = List<Chat>()
  for at, group in groups {
    invariant chats.size == at and every done, chat in chats { chat.guests == groups[done] }
    invariant every done in groups[..at] { have_shared(done, resort, evening) }

    chats.push(swap_stories(edit evening, group))
  }

  Outcome { chats, evening }
}

// Dealing the guests out like cards leaves nobody alone.
fn deal(bathers: [GuestId]) -> List<List<GuestId>> {
  claim every id in bathers {
    any group in result { group.has(id) }
  }

  claim every group in result {
    every id in group { bathers.has(id) }
  }

  var groups = List.filled(bathers.size.ceil_div(group_size), List<GuestId>())
  for at, id in bathers { groups[at % groups.size].push(id) }
  groups
}

spec fn have_shared(group: [GuestId], before: Resort, now: Resort) -> Bool {
  every teller in group {
    every listener in group { has_told_all(teller, listener, before, now) }
  }
}

spec fn has_told_all(teller: GuestId, listener: GuestId, before: Resort, now: Resort) -> Bool {
  every ruling: RulingId {
    if before.knows_by_rule(teller, ruling) { now.knows_by_rule(listener, ruling) }
  }
}

fn swap_stories(edit resort: Resort, group: [GuestId]) -> Chat {
  proved require every id in group { resort.is_staying_by_rule(id) }
  claim resort.only_gossiped_since(old resort)
  claim result.guests == group and have_shared(group, old resort, resort)
  claim every new in (old resort).tellings.size..resort.tellings.size {
    is_within(resort.tellings[new], group)
  }

  first_new = resort.tellings.size
  for at, teller in group {
    invariant every done in group[..at] {
      every other in group { has_told_all(done, other, old resort, resort) }
    }

    for listener in group {
      invariant resort.only_gossiped_since(old resort)

      tell_all(edit resort, teller, listener)
    }
  }

  news = resort.tellings[first_new..]
  Chat { guests: group, best_story: news.max_by(told => resort.ruling(told.ruling).remedy.price) }
}

fn tell_all(edit resort: Resort, teller: GuestId, listener: GuestId) {
  proved require resort.is_staying_by_rule(teller) and resort.is_staying_by_rule(listener)
  claim resort.only_gossiped_since(old resort)
  claim has_told_all(teller, listener, old resort, resort)
  claim every new in (old resort).tellings.size..resort.tellings.size {
    resort.tellings[new].teller == teller and resort.tellings[new].listener == listener
  }

  for ruling in 0..resort.ledger.rulings.size {
    invariant every done in 0..ruling {
      if (old resort).knows_by_rule(teller, done) { resort.knows_by_rule(listener, done) }
    }

    _ = resort.tell(teller, listener, ruling)
  }
}
