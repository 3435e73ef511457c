import ../cases { all_cases }
import ../fixtures { middling, visitor }
import ../guests { Temper }

test "a guest comes back only once the story has reached them" {
  var resort = three_guests()
  expect resort.next_challenge() is none
  expect resort.tell(ann, bob, 0) and resort.next_challenge() == 0
  expect resort.hear(0, :concede).verdict is :upheld
  expect resort.received(bob) == :dinner and resort.received(cat) == :apology
  expect resort.ledger.funds == 500 - 60 - 25 - 60
  expect resort.next_challenge() is none
}

test "Monday's guest may cite Tuesday's ruling" {
  var resort = Resort.new(500)
  expect resort.settle(visitor("Ann"), :apology) and resort.start_next_day()
  expect resort.settle(visitor("Bob"), :dinner) and resort.tell(bob, ann, 1)
  expect resort.next_challenge() == 0 and resort.hear(0, :concede).verdict is :upheld
}

test "a guest cites the best that they've heard of" {
  var resort = three_guests()
  expect resort.tell(bob, cat, 1) and resort.tell(ann, cat, 0)
  expect resort.next_challenge() == 1
  expect resort.hear(1, :concede).verdict is :upheld and resort.next_challenge() is none
}

test "a guest who's one night short loses, however strong otherwise, and tries only once" {
  temper = each(Temper.all)
  var resort = Resort.new(500)
  expect resort.settle(visitor("Ann"), :dinner)
  nearly = Case { inconvenience: :ruinous, nights: 2, loyalty: :platinum }
  expect resort.settle(visitor("Bob", nearly, temper), :apology) and resort.tell(ann, bob, 0)
  expect (resort.next_challenge() is none) == (temper is :mild)
  expect resort.hear(0, :concede).verdict is :dismissed and resort.next_challenge() is none
}

test "a pushy guest bluffs from two levels short, a mild one never, and the rest from one" {
  (temper, reach) =
    each((Temper.mild, 0), (Temper.fair, 1), (Temper.influencer, 1), (Temper.pushy, 2))
  had = each(Remedy.breakfast, :dinner)
  for own in all_cases {
    var resort = Resort.new(500)
    expect resort.settle(visitor("Ann"), :dinner)
      and resort.settle(visitor("Bob", own, temper), had)
    expect resort.tell(ann, bob, 0)

    // Ann's case is serious, for 3 nights, and silver.
    levels_short = [2, 1, 0, 0, 0][Int(own.inconvenience)]
      + [2, 1, 0, 0, 0, 0, 0][own.nights - 1]
      + [1, 0, 0, 0][Int(own.loyalty)]
    expect (resort.next_challenge() is not none) == (had is :breakfast and levels_short <= reach)
  }
}

test "losing a bluff ends that guest's bluffs, but not their real claims or anyone else's bluffs" {
  longer = Case { ..middling, nights: 4 }
  var resort = three_guests(budget: 1000)
  dee = resort.stays.size
  expect resort.settle(visitor("Dee", longer), :free_night)
  expect resort.settle(visitor("Eve", longer), :upgrade)
  expect resort.tell(dee, bob, 3) and resort.tell(dee + 1, bob, 4)
  expect resort.next_challenge() == 0 and resort.hear(0, :concede).verdict is :dismissed
  expect resort.next_challenge() is none
  expect resort.tell(ann, bob, 0) and resort.next_challenge() == 2
  expect resort.tell(dee, cat, 3) and resort.next_challenge() == 3
}

test "a guest who has won a challenge may still bluff" {
  var resort = three_guests()
  expect resort.tell(ann, bob, 0) and resort.hear(0, :concede).verdict is :upheld
  dee = resort.stays.size
  expect resort.settle(visitor("Dee", Case { ..middling, nights: 4 }), :upgrade)
  expect resort.tell(dee, bob, 4) and resort.next_challenge() == 1
}

test "a guest who could win dinner only bluffs for something dearer" {
  (coveted, first) = each((Remedy.breakfast, 1), (Remedy.dinner, 1), (Remedy.upgrade, 0))
  var resort = three_guests()
  dee = resort.stays.size
  expect resort.settle(visitor("Dee", Case { ..middling, nights: 4 }), coveted)
  expect resort.tell(dee, cat, 3) and resort.next_challenge() == 0
  expect resort.tell(ann, cat, 0) and resort.next_challenge() == first
}

test "a winning story keeps its own place in line, and doesn't take that of the bluff" {
  var resort = three_guests()
  dee = resort.stays.size
  expect resort.settle(visitor("Dee", Case { ..middling, nights: 4 }), :dinner)
  expect resort.tell(dee, bob, 3) and resort.tell(ann, cat, 0) and resort.next_challenge() == 0
  expect resort.tell(ann, bob, 0)
  for story in [1, 2] {
    expect resort.next_challenge() == story and resort.hear(story, :concede).verdict is :upheld
  }

  expect resort.next_challenge() is none
}
