import ./cases { Case, Remedy }
import ./fixtures { middling, visitor }
import ./resort { Reply }

test "an influencer's review counts three times" {
  var resort = Resort.new(500)
  expect rating(resort) is none
  expect resort.settle(visitor("Ann"), :dinner)
  expect rating(resort) == Rating { tenths: 50 }
  expect resort.settle(visitor("Bob", temper: :influencer), :breakfast)
  expect rating(resort) == Rating { tenths: 28 }  // (5 + 3 * 2) / 4 is 2.75.
}

expect "{Rating { tenths: 40 }}" == "4.0"

// Bob had breakfast, hopes for dinner, and cites Ann's.
fn stars_after(case: Case, reply: Reply, budget: Size = 500) -> Stars {
  var resort = Resort.new(budget)
  expect resort.settle(visitor("Ann"), :dinner) and resort.settle(visitor("Bob", case), :breakfast)
  expect resort.tell(0, 1, 0) and stars(resort, 1) == 3
  _ = resort.hear(0, reply)
  stars(resort, 1)
}

test "having to ask costs a star, and so does a false excuse" {
  expect stars_after(middling, :concede) == 4
  expect stars_after(middling, :distinguish(:stay)) == 3
}

test "a bluff costs nothing if it's called on the right count" {
  shorter = Case { ..middling, nights: 2 }
  expect stars_after(shorter, :distinguish(:stay)) == 3
  expect stars_after(shorter, :distinguish(:loyalty)) == 2
  expect stars_after(shorter, :concede) == 2
}

test "a guest who walks out leaves no stars" {
  expect stars_after(middling, :concede, budget: 85) == 0
}

test "stars come off for each challenge, down to one, and only from the guest who made it" {
  (reply, expected) = each((Reply.concede, [4, 3, 2]), (Reply.distinguish(:stay), [3, 1, 1]))
  var resort = Resort.new(1000)
  expect resort.settle(visitor("Bob"), :apology)
  for story, remedy in [Remedy.dinner, :upgrade, :free_night] {
    (rival, ruling) = (resort.stays.size, resort.ledger.rulings.size)
    expect resort.settle(visitor("Ann"), remedy) and resort.tell(rival, 0, ruling)
    expect resort.hear(story, reply).verdict is :upheld
    expect stars(resort, 0) == expected[story] and stars(resort, rival) == 5
  }
}

test "a star that the minimum hid still counts when the guest wins something better" {
  // With the smaller budget, Bob walks out instead.
  (budget, reply, expected) =
    each((170 + 110, Reply.concede, 3), (170, Reply.distinguish(:stay), 0))
  var resort = Resort.new(budget)
  expect resort.settle(visitor("Bob", temper: :pushy), :apology) and stars(resort, 0) == 1
  expect resort.settle(visitor("Cat", Case { ..middling, nights: 4 }), :dinner)
  expect resort.tell(1, 0, 1)
  bluff = resort.hear(0, :concede)
  expect stars(resort, 0) == 1 and hides_lost_star(resort, bluff)
  expect resort.settle(visitor("Ann"), :upgrade) and resort.tell(2, 0, 2)
  win = resort.hear(1, reply)
  expect stars(resort, 0) == expected and not hides_lost_star(resort, win)
}

test "a guest who walked out still counts in the rating" {
  var resort = Resort.new(60)
  expect resort.settle(visitor("Ann"), :dinner) and resort.settle(visitor("Bob"), :apology)
  expect resort.tell(0, 1, 0) and resort.hear(0, :concede).verdict is :unpaid
  expect rating(resort) == Rating { tenths: 25 }
}
