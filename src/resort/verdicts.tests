import ../fixtures { middling, visitor }

test "a challenge that's upheld is a precedent too" {
  var resort = three_guests()
  expect resort.tell(ann, bob, 0) and resort.hear(0, :concede).verdict is :upheld
  expect resort.tell(bob, cat, 3) and resort.hear(1, :concede).verdict is :upheld
}

test "a winner who can't be paid walks out" {
  var resort = three_guests(budget: 60 + 25 + 59)
  expect resort.tell(ann, bob, 0) and resort.hear(0, :concede).verdict is :unpaid
  expect resort.ledger.funds == 59 and resort.received(bob) == :breakfast
  expect resort.next_challenge() is none and not resort.tell(bob, cat, 0)
}

test "the verdict follows the rule, whatever the reply" (
  own: Case,
  had: Remedy,
  cited: Remedy,
  reply: Reply,
) {
  var resort = Resort.new(600)
  expect resort.settle(visitor("Ann"), cited) and resort.settle(visitor("Bob", own), had)
  expect resort.tell(ann, bob, 0)
  is_as_strong = (own.inconvenience is :serious | :dreadful | :ruinous)
    and own.nights >= 3
    and own.loyalty != :basic
  expect (resort.hear(0, reply).verdict is :upheld) == (is_as_strong and had.price < cited.price)
}

test "an offer could be cited by those who are here, as strong and worse off" {
  var resort = three_guests()
  expect resort.could_cite(middling, :dinner) == [bob, cat]
  expect resort.could_cite(Case { ..middling, nights: 4 }, :dinner).is_empty()
  for _ in 0..middling.nights { expect resort.start_next_day() }
  expect resort.could_cite(middling, :dinner).is_empty()
}
