import ./cases { Remedy }
import ./screens { play_weeks, press }

// Returns the text on the screen after the rules are put away and these keys are typed.
fn screen_after(keys: Str) -> Text {
  var app = App.new(1), session = ui.Session.new((80, 24))
  press(edit session, edit app, "\r{keys}")
}

test "the screen shows the budget and the keys" {
  expect screen_after("").contains("$2,500 left")
  expect screen_after("").contains("resign")
}

test "every scene shows the day, the funds and the rating" {
  days = ["Monday", "Tuesday", "Wednesday", "Thursday", "Friday", "Saturday", "Sunday"]
  for turn in play_weeks(2) {
    resort = turn.game.resort
    (day, funds) = (days[Int(resort.today)], resort.ledger.funds.with_commas())
    rating = if reviews.rating(resort) is some(stars) { "{stars} ★" } else { "no reviews" }
    expect turn.status == "BUT YOU GAVE THEM ONE {day} ${funds} left {rating}"
  }
}

test "Enter, and no other key, leaves the pool or a verdict" {
  for turn in play_weeks(2) {
    if turn.game.scene is :pool(_) | :verdict(_) {
      expect (turn.after.scene != turn.game.scene) == (turn.key == '\r')
    }
  }
}

test "a number pays for its remedy" { expect screen_after("23").contains("$2,415 left") }

test "a complaint shows its three counts and the price list" {
  screen = screen_after("")
  for text in ["Inconvenience", "Length of stay", "Loyalty", "[3] Dinner      $60"] {
    expect screen.contains(text)
  }
}

test "the day's rulings are talked over at the pool" {
  expect screen_after("11511").contains("A whole free night for")
  expect screen_after("11111\r").contains("Tuesday")
}

// Returns keys that play an uneven week until the screen shows this text.
fn keys_until(text: Str) -> Text {
  var app = App.new(1), session = ui.Session.new((80, 24)), keys = ""
  _ = press(edit session, edit app, "\r")
  for key in "13121\rg\r".repeat(20).chars {
    keys.push_char(key)
    if press(edit session, edit app, "{key}").contains(text) { return keys }
  }

  panic("the screen never showed {text}")
}

test "a challenger quotes the ruling, and says how they heard of it" {
  keys = keys_until("is back")
  expect screen_after(keys).contains("“But you gave ") and screen_after(keys).contains(" → ")
  expect screen_after(keys + "1\r") == screen_after(keys)
  for key in ["g", "i", "s", "l"] {
    expect screen_after(keys + key).contains("The manager rules")
  }
}

test "the manager explains each verdict" {
  expect screen_after(keys_until("UPHELD.")).contains("shouldn't have had to ask")
  expect screen_after(keys_until("DISMISSED.")).contains("take back your promise")
}

test "the desk warns of gaps, and of offers that could be challenged" {
  expect screen_after("3").contains("Your rulings leave a gap here.")
  expect screen_after(keys_until("below precedent")).contains("with no better a case")
  expect screen_after(keys_until("could cite this")).contains("Front desk")
}

test "the rules and the policy so far can be read without making a ruling" {
  expect screen_after("?").contains("Welcome to the front desk")
  expect screen_after("3p").contains("§1  Dinner for ")
  expect screen_after("3p5\r?5\r") == screen_after("3")
}

test "a challenge can't be answered from behind the rules, the policy or a resignation" {
  keys = keys_until("is back")
  expect screen_after(keys + each("?gisl\r", "pgisl\r", "qgisln")) == screen_after(keys)
}

test "resigning has to be confirmed" {
  var app = App.new(1), session = ui.Session.new((80, 24))
  expect press(edit session, edit app, "\rq5n") == screen_after("") and not session.has_quit()
  _ = press(edit session, edit app, "qy")
  expect session.has_quit()
}

test "a short terminal scrolls to the offers" {
  var app = App.new(1), session = ui.Session.new((50, 12))
  expect not press(edit session, edit app, "\r").contains("Free night")
  expect press(edit session, edit app, "\x1b[B".repeat(20)).contains("Free night")
}

test "the guest who follows a verdict is in view, though the verdict was scrolled to its end" {
  var app = App.new(1), session = ui.Session.new((80, 14))
  expect press(edit session, edit app, "\r13121\rg\x1b[F").contains("The manager rules")
  expect press(edit session, edit app, "\r").contains("Front desk: complaint 1 of 5")
}

// A new session has never been scrolled, so it shows how a scene or a page should open.
test "every scene and page opens at its top, wherever the last was left" (
  seed: u32,
  offers: [Remedy; 20],
) {
  size = (each(40, 80), 7)
  var app = App.new(seed), session = ui.Session.new(size)
  _ = press(edit session, edit app, "\r")
  for remedy in offers {
    key: Text = match app.game.scene {
      :complaint(_) if app.game.resort.ledger.can_afford(remedy) => "{Int(remedy) + 1}"
      :complaint(_) => "1"
      :challenge(_) => "g"
      else => "\r"
    }

    for typed in ["p", "\r", "?", "\r", key] {
      _ = press(edit session, edit app, "\x1b[F")
      var unscrolled = ui.Session.new(size)
      expect press(edit session, edit app, typed) == press(edit unscrolled, edit app, "")
    }
  }
}

test "any keys work on a screen of any size" (columns: u8, rows: u8, seed: u32, choices: List<u8>) {
  var app = App.new(seed), session = ui.Session.new((Int(columns), Int(rows)))
  _ = press(edit session, edit app, "\r")
  for choice in choices {
    // Ctrl-C would end most runs after a few keys.
    events = session.active_events().filter(event => event is not :key(:char('c'), :ctrl))
    session.send_event(events[choice % events.size])
    _ = press(edit session, edit app, "")
  }

  had_quit = session.has_quit()
  _ = press(edit session, edit app, "\x03")
  expect session.has_quit() and (had_quit or app.has_quit_by_ctrl_c)
}

test "the week ends on the policy, which scrolls" {
  week = "11111\r".repeat(7)
  expect screen_after(week).contains("You're fired. You receive an apology.")
  expect screen_after(week).contains("↑ ↓ scroll")
  uneven = "g\r231".repeat(100)
  expect not screen_after(uneven).contains("NOT TO BE MENTIONED")
  expect screen_after(uneven + "\x1b[F").contains(", is owed ")
}

test "head office's verdict is on the screen on Sunday night, and not on Monday morning" {
  expect screen_after("1p")
    .contains("Rating so far: 1.0 stars. Head office decides on Sunday night.")
  expect not screen_after("1p").contains("You're fired")
  expect screen_after("33333\r".repeat(7))
    .contains("Rating: 3.8 stars. You may keep your job, and your name tag.")
}

test "with no favors granted, the only clause is sorry to everyone" {
  expect screen_after("1p").contains("§1  To everyone, we are very sorry.")
}
