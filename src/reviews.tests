import ./fixtures { visitor }

test "an influencer's review counts three times" {
  var resort = Resort.new(500)
  expect rating(resort) is none
  expect resort.settle(visitor("Ann"), :dinner)
  expect rating(resort) == Rating { tenths: 50 }
  expect resort.settle(visitor("Bob", temper: :influencer), :breakfast)
  expect rating(resort) == Rating { tenths: 28 }  // (5 + 3 * 2) / 4 is 2.75.
}

expect "{Rating { tenths: 40 }}" == "4.0"
