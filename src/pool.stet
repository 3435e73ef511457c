// An afternoon at the pool, where guests fall into small groups and swap every story they know.
import random
import ./ledger { GuestId }
import ./resort { Resort, Telling }

const group_size = 3

// `best_story` is the most generous ruling that was news to anyone in the group.
pub data Chat { guests: List<GuestId>, best_story: Telling? }

pub fn mingle(edit resort: Resort, edit rng: random.Rng) -> List<Chat> {
  var bathers = resort.guest_ids().filter(id => resort.is_staying(id))
  rng.shuffle(edit bathers)

  // Dealing the guests out like cards leaves nobody alone.
  var groups = List.filled(bathers.size.ceil_div(group_size), List<GuestId>())
  for at, id in bathers { groups[at % groups.size].push(id) }
  groups.map(group => swap_stories(edit resort, group))
}

fn swap_stories(edit resort: Resort, group: [GuestId]) -> Chat {
  first_new = resort.tellings.size
  for teller in group {
    for listener in group {
      for ruling in 0..resort.ledger.rulings.size { _ = resort.tell(teller, listener, ruling) }
    }
  }

  news = resort.tellings[first_new..]
  Chat { guests: group, best_story: news.max_by(told => resort.ruling(told.ruling).remedy.price) }
}
