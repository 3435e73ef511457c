import ./cases { Remedy }
import ./fixtures { visitor }
import ./guests { Guest }

fn knows(resort: Resort, id: GuestId, ruling: Size) -> Bool {
  resort.ruling(ruling).guest == id
    or resort.tellings.any(told => told.listener == id and told.ruling == ruling)
}

test "a group's best news is its most generous one" {
  var resort = Resort.new(500)
  for remedy in [Remedy.breakfast, :upgrade, :apology] {
    expect resort.settle(visitor("Ann"), remedy)
  }

  parties = Parties { ashore: [[0, 1, 2]] }
  outcome = mingle(resort, parties)
  expect outcome.ashore.map(chat => chat.best_news?.ruling) == [1]
  expect mingle(outcome.evening, parties).ashore.all(chat => chat.best_news is none)
}

test "guests learn what their group knew, and nothing else" (arrivals: [Guest; 10], seed: u32) {
  var resort = Resort.new(0), rng = random.new(seed)
  for pair in arrivals.chunks(2) {
    for guest in pair { expect resort.settle(guest, :apology) }
    before = resort
    outcome = mingle(resort, gather(resort, edit rng).parties())
    chats = outcome.ashore
    resort = outcome.evening
    expect chats.all(chat => 2 <= chat.guests.size <= 3)
    for id in resort.guest_ids() {
      expect chats.count(chat => chat.guests.has(id)) == if resort.is_staying(id) { 1 } else { 0 }
      company: List<GuestId> = chats.first_where(chat => chat.guests.has(id))?.guests else [id]
      for ruling in 0..resort.ledger.rulings.size {
        expect knows(resort, id, ruling) == company.any(other => knows(before, other, ruling))
      }
    }

    expect resort.start_next_day()
  }
}

test "however many guests there are, each is in one group of two or three" {
  bathers: List<GuestId> = List.filled_by(each(2..=35), id => id)
  groups = deal(bathers)
  expect groups.all(group => 2 <= group.size <= 3)
  expect groups.flat_map(group => group).sorted() == bathers
}

test "passengers are in the order listed, whoever boarded first, and nobody is regrouped" {
  groups: List<List<GuestId>> = [[4, 0, 2], [3, 1]]
  expect Afternoon { groups, aboard: [1, 2] }.parties()
    == Parties { ashore: [[4, 0], [3]], boat: [2, 1] }
  expect Afternoon { groups, aboard: [1, 3] }.parties()
    == Parties { ashore: [[4, 0, 2], []], boat: [3, 1] }
}
