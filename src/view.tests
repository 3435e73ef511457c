import ./cases { Remedy }
import ./driver { Driver, ctrl_c, down, end, play_weeks, screen_after }

test "the screen shows the budget and the keys" {
  expect screen_after(1, "").contains("$2,500 left")
  expect screen_after(1, "").contains("resign")
}

test "every scene shows the day, the funds and the rating" {
  days = ["Monday", "Tuesday", "Wednesday", "Thursday", "Friday", "Saturday", "Sunday"]
  for turn in play_weeks(2) {
    resort = turn.game.resort
    (day, funds) = (days[Int(resort.today)], resort.ledger.funds.with_commas())
    rating = if reviews.rating(resort) is some(stars) { "{stars} ★" } else { "no reviews" }
    expect turn.status == "BUT YOU GAVE THEM ONE {day} ${funds} left {rating}"
  }
}

test "Enter, and no other key, leaves the pool or a verdict" {
  for turn in play_weeks(2) {
    if turn.game.scene is :pool(_) | :verdict(_) {
      expect (turn.after.scene != turn.game.scene) == (turn.key == "\r")
    }
  }
}

test "a number pays for its remedy" { expect screen_after(1, "23").contains("$2,415 left") }

test "a complaint shows its three counts and the price list" {
  screen = screen_after(1, "")
  for text in ["Inconvenience", "Length of stay", "Loyalty", "[3] Dinner      $60"] {
    expect screen.contains(text)
  }
}

test "the day's rulings are talked over at the pool" {
  expect screen_after(1, "11511").contains("A whole free night for")
  expect screen_after(1, "11111\r").contains("Tuesday")
}

// Returns keys that play an uneven week until the screen shows this text.
fn keys_until(text: Str) -> Text {
  var driver = Driver.new(1), keys = ""
  for key in "13121\rg\r".repeat(20).chars {
    keys.push_char(key)
    if driver.press("{key}").contains(text) { return keys }
  }

  panic("the screen never showed {text}")
}

test "a challenger quotes the ruling, and says how they heard of it" {
  keys = keys_until("is back")
  expect screen_after(1, keys).contains("“But you gave ") and screen_after(1, keys).contains(" → ")
  expect screen_after(1, keys + "1\r") == screen_after(1, keys)
  for key in ["g", "i", "s", "l"] {
    expect screen_after(1, keys + key).contains("The manager rules")
  }
}

test "the manager explains each verdict" {
  expect screen_after(1, keys_until("UPHELD.")).contains("shouldn't have had to ask")
  expect screen_after(1, keys_until("DISMISSED.")).contains("take back your promise")
}

test "the desk warns of gaps, and of offers that could be challenged" {
  expect screen_after(1, "3").contains("Your rulings leave a gap here.")
  expect screen_after(1, keys_until("below precedent")).contains("with no better a case")
  expect screen_after(1, keys_until("could cite this")).contains("Front desk")
}

test "the rules and the policy so far can be read without making a ruling" {
  expect screen_after(1, "?").contains("Welcome to the front desk")
  expect screen_after(1, "3p").contains("§1  Dinner for ")
  expect screen_after(1, "3p5\r?5\r") == screen_after(1, "3")
}

test "a challenge can't be answered from behind the rules, the policy or a resignation" {
  keys = keys_until("is back")
  expect screen_after(1, keys + each("?gisl\r", "pgisl\r", "qgisln")) == screen_after(1, keys)
}

test "resigning has to be confirmed" {
  var driver = Driver.new(1)
  expect driver.press("q5n") == screen_after(1, "") and not driver.session.has_quit()
  _ = driver.press("qy")
  expect driver.session.has_quit()
}

test "a short terminal scrolls to the offers" {
  var driver = Driver.new(1, (50, 12))
  expect not driver.screen().contains("Free night")
  expect driver.press(down.repeat(20)).contains("Free night")
}

test "the guest who follows a verdict is in view, though the verdict was scrolled to its end" {
  var driver = Driver.new(1, (80, 14))
  expect driver.press("13121\rg{end}").contains("The manager rules")
  expect driver.press("\r").contains("Front desk: complaint 1 of 5")
}

// A new session has never been scrolled, so it shows how a scene or a page should open.
fn unscrolled_screen(app: App, size: (Int, Int)) -> Text {
  var driver = Driver { app, session: ui.Session.new(size) }
  driver.screen()
}

test "every scene and page opens at its top, wherever the last was left" (
  seed: u32,
  offers: [Remedy; 20],
) {
  size = (each(40, 80), 7)
  var driver = Driver.new(seed, size)
  for remedy in offers {
    key: Text = match driver.app.game.scene {
      :complaint(_) if driver.app.game.resort.ledger.can_afford(remedy) => "{Int(remedy) + 1}"
      :complaint(_) => "1"
      :challenge(_) => "g"
      else => "\r"
    }

    for typed in ["p", "\r", "?", "\r", key] {
      _ = driver.press(end)
      screen = driver.press(typed)
      expect screen == unscrolled_screen(driver.app, size)
    }
  }
}

test "any keys work on a screen of any size" (columns: u8, rows: u8, seed: u32, choices: List<u8>) {
  var driver = Driver.new(seed, (Int(columns), Int(rows)))
  for choice in choices {
    // Ctrl-C would end most runs after a few keys.
    events = driver.session.active_events().filter(event => event is not :key(:char('c'), :ctrl))
    driver.session.send_event(events[choice % events.size])
    _ = driver.screen()
  }

  had_quit = driver.session.has_quit()
  _ = driver.press(ctrl_c)
  expect driver.session.has_quit() and (had_quit or driver.app.has_quit_by_ctrl_c)
}

test "the week ends on the policy, which scrolls" {
  week = "11111\r".repeat(7)
  expect screen_after(1, week).contains("You're fired. You receive an apology.")
  expect screen_after(1, week).contains("↑ ↓ scroll")
  uneven = "g\r231".repeat(100)
  expect not screen_after(1, uneven).contains("NOT TO BE MENTIONED")
  expect screen_after(1, uneven + end).contains(", is owed ")
}

test "head office's verdict is on the screen on Sunday night, and not on Monday morning" {
  expect screen_after(1, "1p")
    .contains("Rating so far: 1.0 stars. Head office decides on Sunday night.")
  expect not screen_after(1, "1p").contains("You're fired")
  expect screen_after(1, "33333\r".repeat(7))
    .contains("Rating: 3.8 stars. You may keep your job, and your name tag.")
}

test "with no favors granted, the only clause is sorry to everyone" {
  expect screen_after(1, "1p").contains("§1  To everyone, we are very sorry.")
}
