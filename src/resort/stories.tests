import ../fixtures { middling, visitor }

test "a story can only be passed on by someone who knows it" {
  var resort = three_guests()
  expect not resort.tell(bob, cat, 0)
  expect resort.tell(ann, bob, 0) and resort.tell(bob, cat, 0)
  expect resort.route(1) == [ann, bob, cat]
}

test "nobody is told their own story, or the same one twice" {
  var resort = three_guests()
  expect resort.tell(ann, bob, 0)
  expect not resort.tell(ann, bob, 0) and not resort.tell(bob, bob, 0)
  expect not resort.tell(bob, ann, 0) and not resort.tell(ann, ann, 0)
}

test "a story outlives its guest's stay only if someone heard it" {
  var resort = Resort.new(500)
  expect resort.settle(visitor("Ann", Case { ..middling, nights: 1 }), :dinner)
  expect resort.settle(visitor("Bob"), :apology)
  expect resort.tell(ann, bob, 0)
  expect resort.start_next_day() and resort.settle(visitor("Cat"), :apology)
  expect not resort.tell(ann, cat, 0) and not resort.tell(bob, ann, 1)
  expect resort.tell(bob, cat, 0)
}
