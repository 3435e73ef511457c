import ./driver { Driver, end, screen_after }
import ./reviews

// The terminal is tall enough that nothing scrolls.
test "the policy on the screen is the one that's printed, during the week and at its end" {
  (keys, is_over) = each(("g\r231".repeat(8) + "p", false), ("g\r231".repeat(100), true))
  var driver = Driver.at_opening_page(1, (80, 120))
  shown = driver.press(keys).lines().map(line => copy line.trim_end())
  var printed = memo.printout(driver.app.game).lines().map(line => copy " {line}".trim_end())
  expect (driver.app.game.scene is :closed) == is_over
  if not is_over {
    // Only the printed one is a resignation.
    rating = reviews.rating(driver.app.game.resort) else panic("there have been guests")
    expect printed[3]
      == " Rating: {rating} stars. You resigned on {driver.app.game.resort.today.title}."
    printed[3] = " Rating so far: {rating} stars. Head office decides on Sunday night."
  }

  expect shown[1..printed.size + 1] == printed
}

test "the week ends on the policy, which scrolls" {
  week = "11111\r".repeat(7)
  expect screen_after(1, week).contains("You're fired. You receive an apology.")
  expect screen_after(1, week).contains("↑ ↓ scroll")
  uneven = "g\r231".repeat(100)
  expect not screen_after(1, uneven).contains("NOT TO BE MENTIONED")
  expect screen_after(1, uneven + end).contains(", is owed ")
}

test "head office's verdict is on the screen on Sunday night, and not on Monday morning" {
  expect screen_after(1, "1p")
    .contains("Rating so far: 1.0 stars. Head office decides on Sunday night.")
  expect not screen_after(1, "1p").contains("You're fired")
  expect screen_after(1, "33333\r".repeat(7))
    .contains("Rating: 3.8 stars. You may keep your job, and your name tag.")
}

test "with no favors granted, the only clause is sorry to everyone" {
  expect screen_after(1, "1p").contains("§1  To everyone, we are very sorry.")
}
