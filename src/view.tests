// A Session runs the view with no terminal.

// Returns the text on the screen after these keys are typed.
fn screen_after(keys: Str) -> Text {
  var game = Game.new(1), session = ui.Session.new((80, 24))
  session.send_keys(keys)
  frame = session.render((edit provider) => with ui.View = edit provider { show(edit game) })
  frame.text()
}

test "the screen shows the budget and the keys" {
  expect screen_after("").contains("$2,000 left")
  expect screen_after("").contains("quit")
}

test "a number pays for its remedy" { expect screen_after("23").contains("$1,915 left") }

test "a complaint shows its three counts and the price list" {
  screen = screen_after("")
  for text in ["Inconvenience", "Length of stay", "Loyalty", "[3] Dinner      $60"] {
    expect screen.contains(text)
  }
}

test "the day's rulings are talked over at the pool" {
  expect screen_after("11511").contains("A whole free night for")
  expect screen_after("11111\r").contains("Tuesday")
}
