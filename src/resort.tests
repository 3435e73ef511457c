import ./cases { Case, all_cases }
import ./fixtures { middling, visitor }
import ./guests { Temper }

const ann = 0
const bob = 1
const cat = 2

// The three have the same case, but only Ann got dinner. Hers is ruling 0.
fn three_guests(budget: Size = 500) -> Resort {
  var resort = Resort.new(budget)
  expect resort.settle(visitor("Ann"), :dinner)
  expect resort.settle(visitor("Bob"), :breakfast)
  expect resort.settle(visitor("Cat"), :apology)
  resort
}

test "a story can only be passed on by someone who knows it" {
  var resort = three_guests()
  expect not resort.tell(bob, cat, 0)
  expect resort.tell(ann, bob, 0) and resort.tell(bob, cat, 0)
  expect resort.route(1) == [ann, bob, cat]
}

test "nobody is told their own story, or the same one twice" {
  var resort = three_guests()
  expect resort.tell(ann, bob, 0)
  expect not resort.tell(ann, bob, 0) and not resort.tell(bob, bob, 0)
  expect not resort.tell(bob, ann, 0) and not resort.tell(ann, ann, 0)
}

test "a guest is here on as many days as they have nights" {
  (nights, expected) = each((1, "Tue"), (2, "Tue Wed"), (7, "Tue Wed Thu Fri Sat Sun"))
  var resort = Resort.new(0), days = List<Text>()
  expect resort.start_next_day()
  expect resort.settle(visitor("Ann", Case { ..middling, nights }), :apology)
  loop {
    if resort.is_staying(ann) { days.push(resort.today.title.first_bytes(3)) }
    if not resort.start_next_day() { break }
  }

  expect days.join(" ") == expected
}

test "a story outlives its guest's stay only if someone heard it" {
  var resort = Resort.new(500)
  expect resort.settle(visitor("Ann", Case { ..middling, nights: 1 }), :dinner)
  expect resort.settle(visitor("Bob"), :apology)
  expect resort.tell(ann, bob, 0)
  expect resort.start_next_day() and resort.settle(visitor("Cat"), :apology)
  expect not resort.tell(ann, cat, 0) and not resort.tell(bob, ann, 1)
  expect resort.tell(bob, cat, 0)
}

test "a guest comes back only once the story has reached them" {
  var resort = three_guests()
  expect resort.next_challenge() is none
  expect resort.tell(ann, bob, 0) and resort.next_challenge() == 0
  expect resort.hear(0, :concede).verdict is :upheld
  expect resort.received(bob) == :dinner and resort.received(cat) == :apology
  expect resort.ledger.funds == 500 - 60 - 25 - 60
  expect resort.next_challenge() is none
}

test "Monday's guest may cite Tuesday's ruling" {
  var resort = Resort.new(500)
  expect resort.settle(visitor("Ann"), :apology) and resort.start_next_day()
  expect resort.settle(visitor("Bob"), :dinner) and resort.tell(bob, ann, 1)
  expect resort.next_challenge() == 0 and resort.hear(0, :concede).verdict is :upheld
}

test "a guest cites the best that they've heard of" {
  var resort = three_guests()
  expect resort.tell(bob, cat, 1) and resort.tell(ann, cat, 0)
  expect resort.next_challenge() == 1
  expect resort.hear(1, :concede).verdict is :upheld and resort.next_challenge() is none
}

test "a challenge that's upheld is a precedent too" {
  var resort = three_guests()
  expect resort.tell(ann, bob, 0) and resort.hear(0, :concede).verdict is :upheld
  expect resort.tell(bob, cat, 3) and resort.hear(1, :concede).verdict is :upheld
}

test "a winner who can't be paid walks out" {
  var resort = three_guests(budget: 60 + 25 + 59)
  expect resort.tell(ann, bob, 0) and resort.hear(0, :concede).verdict is :unpaid
  expect resort.ledger.funds == 59 and resort.received(bob) == :breakfast
  expect resort.next_challenge() is none and not resort.tell(bob, cat, 0)
}

test "a guest who's one night short loses, however strong otherwise, and tries only once" {
  temper = each(Temper.all)
  var resort = Resort.new(500)
  expect resort.settle(visitor("Ann"), :dinner)
  nearly = Case { inconvenience: :ruinous, nights: 2, loyalty: :platinum }
  expect resort.settle(visitor("Bob", nearly, temper), :apology) and resort.tell(ann, bob, 0)
  expect (resort.next_challenge() is none) == (temper is :mild)
  expect resort.hear(0, :concede).verdict is :dismissed and resort.next_challenge() is none
}

test "a pushy guest bluffs from two levels short, a mild one never, and the rest from one" {
  (temper, reach) =
    each((Temper.mild, 0), (Temper.fair, 1), (Temper.influencer, 1), (Temper.pushy, 2))
  had = each(Remedy.breakfast, :dinner)
  for own in all_cases {
    var resort = Resort.new(500)
    expect resort.settle(visitor("Ann"), :dinner)
      and resort.settle(visitor("Bob", own, temper), had)
    expect resort.tell(ann, bob, 0)

    // Ann's case is serious, for 3 nights, and silver.
    levels_short = [2, 1, 0, 0, 0][Int(own.inconvenience)]
      + [2, 1, 0, 0, 0, 0, 0][own.nights - 1]
      + [1, 0, 0, 0][Int(own.loyalty)]
    expect (resort.next_challenge() is not none) == (had is :breakfast and levels_short <= reach)
  }
}

test "losing a bluff ends that guest's bluffs, but not their real claims or anyone else's bluffs" {
  longer = Case { ..middling, nights: 4 }
  var resort = three_guests(budget: 1000)
  dee = resort.stays.size
  expect resort.settle(visitor("Dee", longer), :free_night)
  expect resort.settle(visitor("Eve", longer), :upgrade)
  expect resort.tell(dee, bob, 3) and resort.tell(dee + 1, bob, 4)
  expect resort.next_challenge() == 0 and resort.hear(0, :concede).verdict is :dismissed
  expect resort.next_challenge() is none
  expect resort.tell(ann, bob, 0) and resort.next_challenge() == 2
  expect resort.tell(dee, cat, 3) and resort.next_challenge() == 3
}

test "a guest who has won a challenge may still bluff" {
  var resort = three_guests()
  expect resort.tell(ann, bob, 0) and resort.hear(0, :concede).verdict is :upheld
  dee = resort.stays.size
  expect resort.settle(visitor("Dee", Case { ..middling, nights: 4 }), :upgrade)
  expect resort.tell(dee, bob, 4) and resort.next_challenge() == 1
}

test "a guest who could win dinner only bluffs for something dearer" {
  (coveted, first) = each((Remedy.breakfast, 1), (Remedy.dinner, 1), (Remedy.upgrade, 0))
  var resort = three_guests()
  dee = resort.stays.size
  expect resort.settle(visitor("Dee", Case { ..middling, nights: 4 }), coveted)
  expect resort.tell(dee, cat, 3) and resort.next_challenge() == 0
  expect resort.tell(ann, cat, 0) and resort.next_challenge() == first
}

test "a winning story keeps its own place in line, and doesn't take that of the bluff" {
  var resort = three_guests()
  dee = resort.stays.size
  expect resort.settle(visitor("Dee", Case { ..middling, nights: 4 }), :dinner)
  expect resort.tell(dee, bob, 3) and resort.tell(ann, cat, 0) and resort.next_challenge() == 0
  expect resort.tell(ann, bob, 0)
  for story in [1, 2] {
    expect resort.next_challenge() == story and resort.hear(story, :concede).verdict is :upheld
  }

  expect resort.next_challenge() is none
}

test "the verdict follows the rule, whatever the reply" (
  own: Case,
  had: Remedy,
  cited: Remedy,
  reply: Reply,
) {
  var resort = Resort.new(600)
  expect resort.settle(visitor("Ann"), cited) and resort.settle(visitor("Bob", own), had)
  expect resort.tell(ann, bob, 0)
  is_as_strong = (own.inconvenience is :serious | :dreadful | :ruinous)
    and own.nights >= 3
    and own.loyalty != :basic
  expect (resort.hear(0, reply).verdict is :upheld) == (is_as_strong and had.price < cited.price)
}

test "an offer could be cited by those who are here, as strong and worse off" {
  var resort = three_guests()
  expect resort.could_cite(middling, :dinner) == [bob, cat]
  expect resort.could_cite(Case { ..middling, nights: 4 }, :dinner).is_empty()
  for _ in 0..middling.nights { expect resort.start_next_day() }
  expect resort.could_cite(middling, :dinner).is_empty()
}
