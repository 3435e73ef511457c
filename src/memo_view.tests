import ./driver { Driver }
import ./reviews

// The terminal is tall enough that nothing scrolls.
test "the policy on the screen is the one that's printed, during the week and at its end" {
  (keys, is_over) = each(("g\r231".repeat(8) + "p", false), ("g\r231".repeat(100), true))
  var driver = Driver.at_opening_page(1, (80, 120))
  shown = driver.press(keys).lines().map(line => copy line.trim_end())
  var printed = memo.printout(driver.app.game).lines().map(line => copy " {line}".trim_end())
  expect (driver.app.game.scene is :closed) == is_over
  if not is_over {
    // Only the printed one is a resignation.
    rating = reviews.rating(driver.app.game.resort) else panic("there have been guests")
    expect printed[3]
      == " Rating: {rating} stars. You resigned on {driver.app.game.resort.today.title}."
    printed[3] = " Rating so far: {rating} stars. Head office decides on Sunday night."
  }

  expect shown[1..printed.size + 1] == printed
}
