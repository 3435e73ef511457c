// Taking back an offer, by the keys.
import random
import ./cases { Remedy }
import ./driver { Driver, boating_keys, crowded_keys, crowded_seed, end, left, right, screen_after }
import ./memo
import ./screens { between, listing, words_of }

fn expect_all(screen: Str, texts: [Str]) {
  for text in texts { expect screen.contains(text) }
}

fn line_under_offers(screen: Str) -> Text {
  (_, some(rest)) = screen.cut_text("[5] Free night") else panic("it isn't the desk")
  between(rest, "╯", "u undo")
}

test "u brings the guest back, with the funds, the rating, the advice and the policy as they were" {
  snatch = "You snatch back a free night from Mrs. Kowalski."
  expect_all(screen_after(9, "5u"), [
    "│ Mrs. Kowalski", "complaint 1 of 5", "$2,500 left", "no reviews",
  ])
  expect line_under_offers(screen_after(9, "5u")) == snatch
  expect words_of(screen_after(9, "5u").replace(snatch, "")) == words_of(screen_after(9, ""))
  expect screen_after(9, "5up").contains("You made no rulings. It's the only safe policy.")
}

test "there's nothing to take back before the week's first offer" {
  expect_all(screen_after(9, "u"), ["Nothing to take back.", "│ Mrs. Kowalski"])
  expect_all(screen_after(9, "u5"), ["│ Mr. Eriksen", "$2,300 left"])
  expect line_under_offers(screen_after(9, "u5"))
    == "Mrs. Kowalski accepts a free night and heads for the pool. ★★★★★"
}

test "u goes back one step only, and works again after another offer" {
  expect_all(screen_after(9, each("53u", "53uu")), ["│ Mr. Eriksen", "$2,300 left", "5.0 ★"])
  expect line_under_offers(screen_after(9, "53u")) == "You snatch back dinner from Mr. Eriksen."
  expect line_under_offers(screen_after(9, "53uu")) == "Nothing to take back."
  expect line_under_offers(screen_after(9, "53uu1u"))
    == "You snatch back an apology from Mr. Eriksen."
}

test "offers that were taken back leave no trace at the pool" {
  expect screen_after(9, "5u331u333") == screen_after(9, "33333")
  expect_all(screen_after(9, "5u331u333"), ["$2,200 left", "4.8 ★", "Tonight: no winners."])
}

test "u at the pool empties the boat, and the pool opens again at its first guest" {
  keys = "51111{right}bu"
  expect_all(screen_after(9, keys), ["│ Mr. Quill", "complaint 5 of 5", "$2,300 left", "2.3 ★"])
  expect line_under_offers(screen_after(9, keys)) == "You snatch back an apology from Mr. Quill."
  expect_all(screen_after(9, "{keys}5"), [
    "$2,100 left",
    "[Mr. Eriksen]",
    "Boat tickets: 7",
    "Tonight: 2 winners, $400.",
  ])
  expect not screen_after(9, "{keys}5").contains("(boat)")
}

test "u at the pool clears the boat's refusal, and returns no ticket of an earlier day" {
  tuesday = "33333b\r33333"
  refused = "{tuesday}b{left}b{left}b"
  expect_all(screen_after(9, refused), ["The boat is full.", "Boat tickets: 4"])
  expect screen_after(9, "{refused}u3") == screen_after(9, tuesday)
}

const down_to_100_dollars = "55555\r55555\r55"

test "an offer that's over budget doesn't count as an offer" {
  keys = "{down_to_100_dollars}5"
  expect_all(screen_after(9, keys), ["│ Mrs. Delgado", "$100 left"])
  expect_all(screen_after(9, "{keys}u"), ["│ Ms. Nair", "complaint 2 of 5", "$300 left"])
  expect line_under_offers(screen_after(9, "{keys}3u5"))
    == "You snatch back dinner from Mrs. Delgado."
  expect line_under_offers(screen_after(9, keys + each("3u5u", "3uu5"))) == "Nothing to take back."
}

test "u does nothing behind the policy, the rules or a resignation, and works afterward" {
  (open, close) = each(("p", "\r"), ("?", "\r"), ("q", "n"))
  expect screen_after(9, "5{open}u") == screen_after(9, "5{open}")
  expect screen_after(9, "5{open}u").contains("$2,300 left")
  expect screen_after(9, "5{open}u{close}u") == screen_after(9, "5u")
  expect screen_after(9, "5u{open}u{close}") == screen_after(9, "5u")
  expect screen_after(9, "51111{open}u{close}u") == screen_after(9, "51111u")
}

test "u does nothing at a challenge, at a verdict or once the week is over" {
  keys: Text = each("51111\r", "51111\rg", "33333\r".repeat(7))
  expect screen_after(9, "{keys}u") == screen_after(9, keys)
    and not screen_after(9, keys).contains("u undo")
  expect screen_after(9, "51111\rugu\rugu\r") == screen_after(9, "51111\rg\rg\r")
}

test "yesterday's last offer can't be taken back" {
  (monday, refusal) = (each("33333b\r", "51111\rg\rg\r"), "Nothing to take back.")
  expect_all(screen_after(9, "{monday}u"), ["Tuesday", "complaint 1 of 5", refusal])
  expect words_of(screen_after(9, "{monday}u").replace(refusal, ""))
    == words_of(screen_after(9, monday))
}

test "the desk fits with three lines of advice, the notice and every key named" {
  keys = "51111{right}b\r5u"
  expect_all(screen_after(9, keys), [
    "complaint 1 of 5",
    "Nobody here remembers",
    "You snatch back",
  ])
  expect screen_after(9, keys).lines()[23].trim_end()
    == "u undo  p policy so far  ? rules  q resign"
}

test "a crowded pool opens again at its top, though it was scrolled to its end" {
  var driver = Driver.new(crowded_seed)
  pool = driver.press(crowded_keys)
  expect driver.press(end) != pool
  expect driver.press("u1") == pool
}

test "after any slip is taken back, the same keys give the same screens and the same policy" {
  seed = u32(each(0..4))
  var clumsy = Driver.at_opening_page(seed), careful = Driver.at_opening_page(seed)
  var rng = random.new(seed), key = "\r", snatch = ""
  while careful.app.game.scene is not :closed {
    settled = careful.app.game.resort.stays.size
    screen = clumsy.press(key)
    expected = careful.press(key)
    if careful.app.game.resort.stays.size > settled { snatch = "" }
    if snatch.is_empty() {
      expect screen == expected
    } else {
      expect screen.contains(snatch)
      expect screen.lines().filter(line => not expected.lines().has(line)).size == 1
    }

    slip = Remedy.all[rng.below(5)]
    if careful.app.game.scene is :complaint(guest)
        and careful.app.game.resort.ledger.can_afford(slip) {
      _ = clumsy.press("{Int(slip) + 1}b{right}bu")
      snatch = "You snatch back {listing(slip).phrase} from {guest.name}."
    }

    key = boating_keys[rng.below(boating_keys.size)]
  }

  expect memo.printout(clumsy.app.game) == memo.printout(careful.app.game)
}
