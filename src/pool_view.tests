import ./screens { listing, play_weeks, press, words_of }
import ./view { App }

fn expected_gossip(resort: Resort, chat: Chat) -> Text {
  told = chat.best_story else return "Nothing new. They discuss the weather."
  ruling = resort.ledger.rulings[told.ruling]
  name = resort.stays[ruling.guest].guest.name
  match ruling.remedy {
    :apology => "“All {name} got was an apology.”"
    :breakfast => "“So {name} got breakfast out of them?”"
    :dinner => "“They gave {name} dinner? With dessert?”"
    :upgrade => "“An upgrade? For {name}? Go on.”"
    :free_night => "“A whole free night for {name}! Where are my shoes?”"
  }
}

test "the pool shows each group, talking about a ruling that was made" {
  // A crowded pool scrolls at 24 rows.
  for turn in play_weeks(4, rows: 32) {
    if turn.game.scene is not :pool(_) { continue }
    resort = turn.game.resort
    for chat in turn.game.forecast().chats {
      names = chat.guests.map(id => resort.stays[id].guest.name).join(", ")
      expect turn.body.contains("{names} {expected_gossip(resort, chat)}")
    }
  }
}

// Only Mrs. Kowalski has had a favor, and it's her last day.
const monday = "51111"

// Returns the text on the screen after the rules are put away and these keys are typed.
fn screen_after(keys: Str, seed: u32 = 9) -> Text {
  var app = App.new(seed), session = ui.Session.new((80, 24))
  press(edit session, edit app, "\r{keys}")
}

test "the hot tub's two winners are forecast, and cost what was said" {
  screen = words_of(screen_after(monday))
  expect screen.contains("Tonight: 2 winners, $400.")
  expect screen.contains(words_of("""
    Mr. Eriksen will win a free night, citing Mrs. Kowalski.
    Ms. Farouk will win a free night, citing Mrs. Kowalski.
    Swim-up bar
    """))
  expect screen_after("{monday}\rg\rg").contains("$1,900 left")
}

test "a winner who'll walk out is counted" {
  keys = "55555\r55555\r11111"
  screen = screen_after(keys)
  expect screen.contains("$500 left")
  expect screen.contains("Tonight: 3 winners, $600. That's more than you have.")
  both_ends = screen + screen_after("{keys}\x1b[F")
  expect both_ends.contains("Mr. Boateng will win a free night, citing Capt. Silva.")
  expect both_ends.contains("Mrs. Delgado will win a free night, citing Mrs. Kowalski.")
  expect both_ends.contains("Ms. Dubois will win a free night, citing Mrs. Kowalski.")
  verdict = screen_after("{keys}\rg\rg\rg")
  expect verdict.contains("Ms. Dubois is back") and verdict.contains("They check out at once")
}

test "a bluff isn't forecast" {
  expect screen_after("13555", seed: 1).contains("Tonight: no winners.")
  challenge = screen_after("13555\r", seed: 1)
  expect challenge.contains("Mr. Underhill is back") and challenge.contains("Mrs. Finch dinner")
}

fn expected_total(prices: [Int], funds: Int) -> Text {
  if prices.is_empty() { return "Tonight: no winners." }
  winners: Text = if prices.size == 1 { "1 winner" } else { "{prices.size} winners" }
  warning = if prices.sum() > funds { " That's more than you have." } else { "" }
  "Tonight: {winners}, ${prices.sum().with_commas()}.{warning}"
}

test "the forecast that's on the screen at Enter is just what that evening's verdicts bring" {
  turns = play_weeks(8, rows: 60)
  var verdicts = Set<Text>()
  for at, turn in turns {
    if turn.game.scene is not :pool(_) or turn.key != '\r' { continue }
    last = turns[at..].first_where(later => later.after.scene is :complaint(_) | :closed)
      else panic("the evening didn't end")
    (noon, night) = (turn.game.resort, last.after.resort)
    var prices = List<Int>()
    for hearing in night.hearings[noon.hearings.size..] {
      verdicts.add(hearing.verdict.name)
      if hearing.verdict is :dismissed { continue }
      cited = night.cited(hearing.story)
      (winner, rival) = (night.guest(hearing.guest).name, night.guest(cited.guest).name)
      expect turn.body.contains("{winner} will win {listing(cited.remedy).phrase}, citing {rival}.")
      prices.push(listing(cited.remedy).price)
    }

    expect turn.body.count(" will win ") == prices.size
    expect turn.body.contains(expected_total(prices, noon.ledger.funds))
    expect turn.body.contains("more than you have") == (prices.sum() > noon.ledger.funds)
  }

  expect verdicts.size == 3
}
