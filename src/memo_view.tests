import ./reviews
import ./screens { press }
import ./view { App }

// The terminal is tall enough that nothing scrolls.
test "the policy on the screen is the one that's printed, during the week and at its end" {
  (keys, is_over) = each(("g\r231".repeat(8) + "p", false), ("g\r231".repeat(100), true))
  var app = App.new(1), session = ui.Session.new((80, 120))
  shown = press(edit session, edit app, keys).lines().map(line => copy line.trim_end())
  var printed = memo.printout(app.game).lines().map(line => copy " {line}".trim_end())
  expect (app.game.scene is :closed) == is_over
  if not is_over {
    // Only the printed one is a resignation.
    rating = reviews.rating(app.game.resort) else panic("there have been guests")
    expect printed[3] == " Rating: {rating} stars. You resigned on {app.game.resort.today.title}."
    printed[3] = " Rating so far: {rating} stars. Head office decides on Sunday night."
  }

  expect shown[1..printed.size + 1] == printed
}
