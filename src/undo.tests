// Taking back an offer, by the keys.
import random
import extra/term_ui as ui
import ./cases { Remedy }
import ./memo
import ./screens { between, boating_keys, left, listing, press, right, words_of }
import ./view { App }

// Returns the text on the screen after the rules are put away and these keys are typed.
fn screen_after(keys: Str) -> Text {
  var app = App.new(9), session = ui.Session.new((80, 24))
  press(edit session, edit app, "\r{keys}")
}

fn expect_on_screen(keys: Str, texts: [Str]) {
  screen = screen_after(keys)
  for text in texts { expect screen.contains(text) }
}

fn line_under_offers(keys: Str) -> Text {
  (_, some(rest)) = screen_after(keys).cut_text("[5] Free night") else panic("it isn't the desk")
  between(rest, "╯", "u undo")
}

test "u brings the guest back, with the funds, the rating, the advice and the policy as they were" {
  snatch = "You snatch back a free night from Mrs. Kowalski."
  expect_on_screen("5u", ["│ Mrs. Kowalski", "complaint 1 of 5", "$2,500 left", "no reviews"])
  expect line_under_offers("5u") == snatch
  expect words_of(screen_after("5u").replace(snatch, "")) == words_of(screen_after(""))
  expect screen_after("5up").contains("You made no rulings. It's the only safe policy.")
}

test "there's nothing to take back before the week's first offer" {
  expect_on_screen("u", ["Nothing to take back.", "│ Mrs. Kowalski"])
  expect_on_screen("u5", ["│ Mr. Eriksen", "$2,300 left"])
  expect line_under_offers("u5")
    == "Mrs. Kowalski accepts a free night and heads for the pool. ★★★★★"
}

test "u goes back one step only, and works again after another offer" {
  expect_on_screen(each("53u", "53uu"), ["│ Mr. Eriksen", "$2,300 left", "5.0 ★"])
  expect line_under_offers("53u") == "You snatch back dinner from Mr. Eriksen."
  expect line_under_offers("53uu") == "Nothing to take back."
  expect line_under_offers("53uu1u") == "You snatch back an apology from Mr. Eriksen."
}

fn printed_after(keys: Str) -> Text {
  var app = App.new(9), session = ui.Session.new((80, 24))
  _ = press(edit session, edit app, "\r{keys}")
  expect session.has_quit()
  memo.printout(app.game)
}

test "offers that were taken back leave no trace at the pool or in print" {
  expect screen_after("5u331u333") == screen_after("33333")
  expect_on_screen("5u331u333", ["$2,200 left", "4.8 ★", "Tonight: no winners."])
  expect printed_after("5u331u333qy") == printed_after("33333qy")
}

test "u at the pool empties the boat, and the pool opens again at its first guest" {
  keys = "51111{right}bu"
  expect_on_screen(keys, ["│ Mr. Quill", "complaint 5 of 5", "$2,300 left", "2.3 ★"])
  expect line_under_offers(keys) == "You snatch back an apology from Mr. Quill."
  expect_on_screen("{keys}5", [
    "$2,100 left",
    "[Mr. Eriksen]",
    "Boat tickets: 7",
    "Tonight: 2 winners, $400.",
  ])
  expect not screen_after("{keys}5").contains("(boat)")
}

test "u at the pool clears the boat's refusal, and returns no ticket of an earlier day" {
  tuesday = "33333b\r33333"
  refused = "{tuesday}b{left}b{left}b"
  expect_on_screen(refused, ["The boat is full.", "Boat tickets: 4"])
  expect screen_after("{refused}u3") == screen_after(tuesday)
}

const down_to_100_dollars = "55555\r55555\r55"

test "an offer that's over budget doesn't count as an offer" {
  keys = "{down_to_100_dollars}5"
  expect_on_screen(keys, ["│ Mrs. Delgado", "$100 left"])
  expect_on_screen("{keys}u", ["│ Ms. Nair", "complaint 2 of 5", "$300 left"])
  expect line_under_offers("{keys}3u5") == "You snatch back dinner from Mrs. Delgado."
  expect line_under_offers(keys + each("3u5u", "3uu5")) == "Nothing to take back."
}

test "u does nothing behind the policy, the rules or a resignation, and works afterward" {
  (open, close) = each(("p", "\r"), ("?", "\r"), ("q", "n"))
  expect screen_after("5{open}u") == screen_after("5{open}")
  expect screen_after("5{open}u").contains("$2,300 left")
  expect screen_after("5{open}u{close}u") == screen_after("5u")
  expect screen_after("5u{open}u{close}") == screen_after("5u")
  expect screen_after("51111{open}u{close}u") == screen_after("51111u")
}

test "u does nothing at a challenge, at a verdict or once the week is over" {
  keys: Text = each("51111\r", "51111\rg", "33333\r".repeat(7))
  expect screen_after("{keys}u") == screen_after(keys) and not screen_after(keys).contains("u undo")
  expect screen_after("51111\rugu\rugu\r") == screen_after("51111\rg\rg\r")
}

test "yesterday's last offer can't be taken back" {
  (monday, refusal) = (each("33333b\r", "51111\rg\rg\r"), "Nothing to take back.")
  expect_on_screen("{monday}u", ["Tuesday", "complaint 1 of 5", refusal])
  expect words_of(screen_after("{monday}u").replace(refusal, "")) == words_of(screen_after(monday))
}

test "the desk fits with three lines of advice, the notice and every key named" {
  keys = "51111{right}b\r5u"
  expect_on_screen(keys, ["complaint 1 of 5", "Nobody here remembers", "You snatch back"])
  expect screen_after(keys).lines()[23].trim_end() == "u undo  p policy so far  ? rules  q resign"
}

test "a crowded pool opens again at its top, though it was scrolled to its end" {
  var app = App.new(1078), session = ui.Session.new((80, 24))
  pool = press(edit session, edit app, "\r11111".repeat(7))
  expect press(edit session, edit app, "\x1b[F") != pool
  expect press(edit session, edit app, "u1") == pool
}

test "after any slip is taken back, the same keys give the same screens and the same policy" {
  seed = u32(each(0..4))
  var clumsy = App.new(seed), clumsy_session = ui.Session.new((80, 24))
  var careful = App.new(seed), careful_session = ui.Session.new((80, 24))
  var rng = random.new(seed), key = "\r", snatch = ""
  while careful.game.scene is not :closed {
    settled = careful.game.resort.stays.size
    screen = press(edit clumsy_session, edit clumsy, key)
    expected = press(edit careful_session, edit careful, key)
    if careful.game.resort.stays.size > settled { snatch = "" }
    if snatch.is_empty() {
      expect screen == expected
    } else {
      expect screen.contains(snatch)
      expect screen.lines().filter(line => not expected.lines().has(line)).size == 1
    }

    slip = Remedy.all[rng.below(5)]
    if careful.game.scene is :complaint(guest) and careful.game.resort.ledger.can_afford(slip) {
      _ = press(edit clumsy_session, edit clumsy, "{Int(slip) + 1}b{right}bu")
      snatch = "You snatch back {listing(slip).phrase} from {guest.name}."
    }

    key = "{Char(boating_keys[rng.below(boating_keys.size)])}"
      .replace("<", left)
      .replace(">", right)
  }

  expect memo.printout(clumsy.game) == memo.printout(careful.game)
}
