// A Session runs the view with no terminal.

// Returns the text on the screen after these keys are typed.
fn screen_after(keys: Str) -> Text {
  var game = Game.new(1), session = ui.Session.new((80, 24))
  session.send_keys(keys)
  frame = session.render((edit provider) => with ui.View = edit provider { show(edit game) })
  frame.text()
}

test "the screen shows the budget and the keys" {
  expect screen_after("").contains("$2,000 left")
  expect screen_after("").contains("quit")
}

test "a number pays for its remedy" { expect screen_after("23").contains("$1,915 left") }

test "a complaint shows its three counts and the price list" {
  screen = screen_after("")
  for text in ["Inconvenience", "Length of stay", "Loyalty", "[3] Dinner      $60"] {
    expect screen.contains(text)
  }
}

test "the day's rulings are talked over at the pool" {
  expect screen_after("11511").contains("A whole free night for")
  expect screen_after("11111\r").contains("Tuesday")
}

// Returns keys that play an uneven week until the screen shows this text.
fn keys_until(text: Str) -> Text {
  var keys = ""
  for key in "13121\rg\r".repeat(20).chars {
    keys.push_char(key)
    if screen_after(keys).contains(text) { return keys }
  }

  panic("the screen never showed {text}")
}

test "a challenger quotes the ruling, and says how they heard of it" {
  keys = keys_until("is back")
  expect screen_after(keys).contains("“But you gave ") and screen_after(keys).contains(" → ")
  expect screen_after(keys + "1\r") == screen_after(keys)
  for key in ["g", "i", "s", "l"] {
    expect screen_after(keys + key).contains("The manager rules")
  }
}

test "the manager explains each verdict" {
  expect screen_after(keys_until("UPHELD.")).contains("shouldn't have had to ask")
  expect screen_after(keys_until("DISMISSED.")).contains("take back your promise")
}

test "the desk warns of gaps, and of offers that could be challenged" {
  expect screen_after("").contains("Your rulings leave a gap here.")
  expect screen_after(keys_until("below precedent")).contains("with no better a case")
  expect screen_after(keys_until("could cite this")).contains("Front desk")
}
