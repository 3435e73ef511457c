import ./driver { Driver, ctrl_c, escape, play_weeks, screen_after }

test "Enter, and no other key, leaves the pool or a verdict" {
  for turn in play_weeks(2) {
    if turn.game.scene is :pool(_) | :verdict(_) {
      expect (turn.after.scene != turn.game.scene) == (turn.key == "\r")
    }
  }
}

test "Esc puts the opening page away, just as Enter does" {
  expect Driver.at_opening_page(9).press(escape) == Driver.at_opening_page(9).press("\r")
  expect Driver.at_opening_page(9).press(escape).contains("complaint 1 of 5")
}

test "Esc closes the policy, the rules and the question about resigning" {
  var driver = Driver.new(9)
  desk = driver.press("5")
  expect driver.press(each("p", "?", "q")) != desk
  expect driver.press(escape) == desk
}

test "Esc changes nothing at the pool or at a verdict" {
  var driver = Driver.new(9)
  pool = driver.press("51111")
  expect pool.contains("at the pool") and driver.press(escape) == pool
  verdict = driver.press("\rg")
  expect verdict.contains("The manager rules") and driver.press(escape) == verdict
}

test "the rules and the policy so far can be read without making a ruling" {
  expect screen_after(1, "?").contains("Welcome to the front desk")
  expect screen_after(1, "3p").contains("§1  Dinner for ")
  expect screen_after(1, "3p5\r?5\r") == screen_after(1, "3")
}

test "the policy and the rules don't open each other" {
  (open, other) = each(("p", "?"), ("?", "p"))
  expect screen_after(9, "5{open}{other}") == screen_after(9, "5{open}")
}

test "a challenge can't be answered from behind the rules, the policy or a resignation" {
  keys = "13121\r"
  expect screen_after(1, keys).contains("is back")
  expect screen_after(1, keys + each("?gisl\r", "pgisl\r", "qgisln")) == screen_after(1, keys)
}

test "resigning has to be confirmed" {
  var driver = Driver.new(1)
  expect driver.press("q5n") == screen_after(1, "") and not driver.session.has_quit()
  _ = driver.press("qy")
  expect driver.session.has_quit()
}

test "deciding not to resign comes back to the page that was open" {
  expect screen_after(9, "5pq").contains("Hand in your name tag?")
  expect screen_after(9, "5pqn") == screen_after(9, "5p")
}

test "Enter neither resigns nor closes the question" {
  var driver = Driver.new(9)
  question = driver.press("5q")
  expect question.contains("Hand in your name tag?")
  expect driver.press("\r") == question and not driver.session.has_quit()
}

test "Enter, Esc, p and ? change nothing once the week is over" {
  var driver = Driver.new(9)
  policy = driver.press("22222\r".repeat(7))
  expect driver.app.game.scene is :closed
  for key in ["\r", escape, "p", "?"] { expect driver.press(key) == policy }
  expect not driver.session.has_quit()
}

test "any keys work on a screen of any size" (columns: u8, rows: u8, seed: u32, choices: List<u8>) {
  var driver = Driver.new(seed, (Int(columns), Int(rows)))
  for choice in choices {
    // Ctrl-C would end most runs after a few keys.
    events = driver.session.active_events().filter(event => event is not :key(:char('c'), :ctrl))
    driver.session.send_event(events[choice % events.size])
    _ = driver.screen()
  }

  had_quit = driver.session.has_quit()
  _ = driver.press(ctrl_c)
  expect driver.session.has_quit() and (had_quit or driver.app.has_quit_by_ctrl_c)
}
