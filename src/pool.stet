// An afternoon at the pool, where guests fall into small groups and swap every story they know.
import random
import ./ledger { GuestId, RulingId }
import ./resort { Resort, Telling }

const group_size = 3

// `best_story` is the most generous ruling that was news to anyone in the group.
pub data Chat { guests: List<GuestId>, best_story: Telling? }

// Everyone who's staying was at the pool, and nobody else was. Each of them now knows all that
// anyone in their group knew before, and no story passed between guests who weren't together.
pub spec fn have_mingled(chats: [Chat], before: Resort, now: Resort) -> Bool {
  now.only_gossiped_since(before)
    and (every id: GuestId {
      now.is_here(id) == any chat in chats { chat.guests.has(id) }
    })
    and (every chat in chats { have_shared(chat.guests, before, now) })
    and every at in before.tellings.size..now.tellings.size {
      any chat in chats { is_within(now.tellings[at], chat.guests) }
    }
}

spec fn is_within(told: Telling, group: [GuestId]) -> Bool {
  group.has(told.teller) and group.has(told.listener)
}

pub fn mingle(edit resort: Resort, edit rng: random.Rng) -> List<Chat> {
  claim have_mingled(result, old resort, resort)

  var bathers = resort.guest_ids().filter(id => resort.is_staying(id))
  rng.shuffle(edit bathers)
  prove every id: GuestId { resort.is_here(id) == bathers.has(id) }
  groups = deal(bathers)
  var chats = List<Chat>()
  for at, group in groups {
    invariant resort.only_gossiped_since(old resort)
    invariant chats.size == at and every done, chat in chats { chat.guests == groups[done] }
    invariant every chat in chats { have_shared(chat.guests, old resort, resort) }
    invariant every new in (old resort).tellings.size..resort.tellings.size {
      any chat in chats { is_within(resort.tellings[new], chat.guests) }
    }

    chats.push(swap_stories(edit resort, group))
  }

  chats
}

// Dealing the guests out like cards leaves nobody alone.
fn deal(bathers: [GuestId]) -> List<List<GuestId>> {
  claim every id in bathers {
    any group in result { group.has(id) }
  }

  claim every group in result {
    every id in group { bathers.has(id) }
  }

  var groups = List.filled(bathers.size.ceil_div(group_size), List<GuestId>())
  for at, id in bathers { groups[at % groups.size].push(id) }
  groups
}

spec fn have_shared(group: [GuestId], before: Resort, now: Resort) -> Bool {
  every teller in group {
    every listener in group { has_told_all(teller, listener, before, now) }
  }
}

spec fn has_told_all(teller: GuestId, listener: GuestId, before: Resort, now: Resort) -> Bool {
  every ruling: RulingId {
    if before.knows(teller, ruling) { now.knows(listener, ruling) }
  }
}

fn swap_stories(edit resort: Resort, group: [GuestId]) -> Chat {
  proved require every id in group { resort.is_here(id) }
  claim resort.only_gossiped_since(old resort)
  claim result.guests == group and have_shared(group, old resort, resort)
  claim every new in (old resort).tellings.size..resort.tellings.size {
    is_within(resort.tellings[new], group)
  }

  first_new = resort.tellings.size
  for at, teller in group {
    invariant every done in group[..at] {
      every other in group { has_told_all(done, other, old resort, resort) }
    }

    for listener in group {
      invariant resort.only_gossiped_since(old resort)

      tell_all(edit resort, teller, listener)
    }
  }

  news = resort.tellings[first_new..]
  Chat { guests: group, best_story: news.max_by(told => resort.ruling(told.ruling).remedy.price) }
}

fn tell_all(edit resort: Resort, teller: GuestId, listener: GuestId) {
  proved require resort.is_here(teller) and resort.is_here(listener)
  claim resort.only_gossiped_since(old resort)
  claim has_told_all(teller, listener, old resort, resort)
  claim every new in (old resort).tellings.size..resort.tellings.size {
    resort.tellings[new].teller == teller and resort.tellings[new].listener == listener
  }

  for ruling in 0..resort.ledger.rulings.size {
    invariant every done in 0..ruling {
      if (old resort).knows(teller, done) { resort.knows(listener, done) }
    }

    _ = resort.tell(teller, listener, ruling)
  }
}
