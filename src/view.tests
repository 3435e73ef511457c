import ./cases { Remedy }
import ./driver { Driver, down, end, play_weeks, screen_after }

test "the screen shows the budget and the keys" {
  expect screen_after(1, "").contains("$2,500 left")
  expect screen_after(1, "").contains("resign")
}

test "every scene shows the day, the funds and the rating" {
  days = ["Monday", "Tuesday", "Wednesday", "Thursday", "Friday", "Saturday", "Sunday"]
  for turn in play_weeks(2) {
    resort = turn.game.resort
    (day, funds) = (days[Int(resort.today)], resort.ledger.funds.with_commas())
    rating = if reviews.rating(resort) is some(stars) { "{stars} ★" } else { "no reviews" }
    expect turn.status == "BUT YOU GAVE THEM ONE {day} ${funds} left {rating}"
  }
}

test "a short terminal scrolls to the offers" {
  var driver = Driver.new(1, (50, 12))
  expect not driver.screen().contains("Free night")
  expect driver.press(down.repeat(20)).contains("Free night")
}

test "the guest who follows a verdict is in view, though the verdict was scrolled to its end" {
  var driver = Driver.new(1, (80, 14))
  expect driver.press("13121\rg{end}").contains("The manager rules")
  expect driver.press("\r").contains("Front desk: complaint 1 of 5")
}

// A new session has never been scrolled, so it shows how a scene or a page should open.
fn unscrolled_screen(app: App, size: (Int, Int)) -> Text {
  var driver = Driver { app, session: ui.Session.new(size) }
  driver.screen()
}

test "every scene and page opens at its top, wherever the last was left" (
  seed: u32,
  offers: [Remedy; 20],
) {
  size = (each(40, 80), 7)
  var driver = Driver.new(seed, size)
  for remedy in offers {
    key: Text = match driver.app.game.scene {
      :complaint(_) if driver.app.game.resort.ledger.can_afford(remedy) => "{Int(remedy) + 1}"
      :complaint(_) => "1"
      :challenge(_) => "g"
      else => "\r"
    }

    for typed in ["p", "\r", "?", "\r", key] {
      _ = driver.press(end)
      screen = driver.press(typed)
      expect screen == unscrolled_screen(driver.app, size)
    }
  }
}
