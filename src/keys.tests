import ./driver { Driver, escape, screen_after }

test "Esc puts the opening page away, just as Enter does" {
  expect Driver.at_opening_page(9).press(escape) == Driver.at_opening_page(9).press("\r")
  expect Driver.at_opening_page(9).press(escape).contains("complaint 1 of 5")
}

test "Esc closes the policy, the rules and the question about resigning" {
  var driver = Driver.new(9)
  desk = driver.press("5")
  expect driver.press(each("p", "?", "q")) != desk
  expect driver.press(escape) == desk
}

test "Esc changes nothing at the pool or at a verdict" {
  var driver = Driver.new(9)
  pool = driver.press("51111")
  expect pool.contains("at the pool") and driver.press(escape) == pool
  verdict = driver.press("\rg")
  expect verdict.contains("The manager rules") and driver.press(escape) == verdict
}

test "the policy and the rules don't open each other" {
  (open, other) = each(("p", "?"), ("?", "p"))
  expect screen_after(9, "5{open}{other}") == screen_after(9, "5{open}")
}

test "deciding not to resign comes back to the page that was open" {
  expect screen_after(9, "5pq").contains("Hand in your name tag?")
  expect screen_after(9, "5pqn") == screen_after(9, "5p")
}

test "Enter neither resigns nor closes the question" {
  var driver = Driver.new(9)
  question = driver.press("5q")
  expect question.contains("Hand in your name tag?")
  expect driver.press("\r") == question and not driver.session.has_quit()
}

test "Enter, Esc, p and ? change nothing once the week is over" {
  var driver = Driver.new(9)
  policy = driver.press("22222\r".repeat(7))
  expect driver.app.game.scene is :closed
  for key in ["\r", escape, "p", "?"] { expect driver.press(key) == policy }
  expect not driver.session.has_quit()
}
