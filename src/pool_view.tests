import ./driver {
  Driver, boating_keys, crowded_keys, crowded_seed, down, end, home, left, play_weeks, right,
  screen_after,
}
import ./screens { between, listing, meters, words_of }

// Only Mrs. Kowalski has had a favor, and it's her last day.
const monday = "51111"

// ## The groups

fn expected_gossip(resort: Resort, chat: Chat) -> Text {
  if chat.guests.size < 2 { return "Nobody to talk to." }
  told = chat.best_news else return "Nothing new. They discuss the weather."
  ruling = resort.ledger.rulings[told.ruling]
  name = resort.stays[ruling.guest].guest.name
  match ruling.remedy {
    :apology => "“All {name} got was an apology.”"
    :breakfast => "“So {name} got breakfast out of them?”"
    :dinner => "“They gave {name} dinner? With dessert?”"
    :upgrade => "“An upgrade? For {name}? Go on.”"
    :free_night => "“A whole free night for {name}! Where are my shoes?”"
  }
}

test "the pool shows each group, talking about a ruling that was made" {
  var moves = 0

  // A crowded pool scrolls at 24 rows.
  for turn in play_weeks(4, rows: 60) + play_weeks(4, rows: 60, keys: boating_keys) {
    :pool(afternoon) = turn.game.scene else continue
    (resort, forecast) = (turn.game.resort, turn.game.forecast())
    listed = afternoon.groups.flat_map(group => group)
    for at, group in afternoon.groups {
      names = group.map(id => {
        var name = copy resort.stays[id].guest.name
        if id == listed[moves.floor_mod(listed.size)] { name = "[{name}]" }
        if afternoon.aboard.has(id) { "{name} (boat)" } else { name }
      })

      expect turn.body.contains("{names.join(", ")} {expected_gossip(resort, forecast.ashore[at])}")
    }

    afloat = listed.filter(id => afternoon.aboard.has(id)).map(id => resort.stays[id].guest.name)
    boat = words_of("Boat {afloat.join(", ")} {expected_gossip(resort, forecast.boat)}")
    expect turn.body.contains(boat) == not afloat.is_empty()
    if turn.key == left { moves -= 1 }
    if turn.key == right { moves += 1 }
    if turn.key == "\r" { moves = 0 }
  }
}

test "the day's rulings are talked over at the pool" {
  expect screen_after(1, "11511").contains("A whole free night for")
  expect screen_after(1, "11111\r").contains("Tuesday")
}

// ## The forecast

test "the hot tub's two winners are forecast, and cost what was said" {
  screen = words_of(screen_after(9, monday))
  expect screen.contains("Tonight: 2 winners, $400.")
  expect screen.contains(words_of("""
    Mr. Eriksen will win a free night, citing Mrs. Kowalski.
    Ms. Farouk will win a free night, citing Mrs. Kowalski.
    Swim-up bar
    """))
  expect screen_after(9, "{monday}\rg\rg").contains("$1,900 left")
}

test "a winner who'll walk out is counted" {
  keys = "55555\r55555\r11111"
  screen = screen_after(9, keys)
  expect screen.contains("$500 left")
  expect screen.contains("Tonight: 3 winners, $600. That's more than you have.")
  both_ends = screen + screen_after(9, "{keys}{end}")
  expect both_ends.contains("Mr. Boateng will win a free night, citing Capt. Silva.")
  expect both_ends.contains("Mrs. Delgado will win a free night, citing Mrs. Kowalski.")
  expect both_ends.contains("Ms. Dubois will win a free night, citing Mrs. Kowalski.")
  verdict = screen_after(9, "{keys}\rg\rg\rg")
  expect verdict.contains("Ms. Dubois is back") and verdict.contains("They check out at once")
}

test "a bluff isn't forecast" {
  expect screen_after(1, "13555").contains("Tonight: no winners.")
  challenge = screen_after(1, "13555\r")
  expect challenge.contains("Mr. Underhill is back") and challenge.contains("Mrs. Finch dinner")
}

fn expected_total(prices: [Int], funds: Int) -> Text {
  if prices.is_empty() { return "Tonight: no winners." }
  winners: Text = if prices.size == 1 { "1 winner" } else { "{prices.size} winners" }
  warning = if prices.sum() > funds { " That's more than you have." } else { "" }
  "Tonight: {winners}, ${prices.sum().with_commas()}.{warning}"
}

test "the forecast that's on the screen at Enter is just what that evening's verdicts bring" {
  turns = play_weeks(8, rows: 60) + play_weeks(8, rows: 60, keys: boating_keys)
  var verdicts = Set<Text>()
  for at, turn in turns {
    if turn.game.scene is not :pool(_) or turn.key != "\r" { continue }
    last = turns[at..].first_where(later => later.after.scene is :complaint(_) | :closed)
      else panic("the evening didn't end")
    (noon, night) = (turn.game.resort, last.after.resort)
    var prices = List<Int>()
    for hearing in night.hearings[noon.hearings.size..] {
      verdicts.add(hearing.verdict.name)
      if hearing.verdict is :dismissed { continue }
      cited = night.cited(hearing.story)
      (winner, rival) = (night.guest(hearing.guest).name, night.guest(cited.guest).name)
      expect turn.body.contains("{winner} will win {listing(cited.remedy).phrase}, citing {rival}.")
      prices.push(listing(cited.remedy).price)
    }

    expect turn.body.count(" will win ") == prices.size
    expect turn.body.contains(expected_total(prices, noon.ledger.funds))
    expect turn.body.contains("more than you have") == (prices.sum() > noon.ledger.funds)
  }

  expect verdicts.size == 3
}

// ## The selection and the card

fn selected_name(screen: Str) -> Text { between(screen, "[", "]") }

test "the arrows select each guest in the order listed, and wrap round" {
  names = ["Mr. Eriksen", "Mrs. Kowalski", "Ms. Farouk", "Mr. Quill", "Capt. Silva", "Mr. Eriksen"]
  for steps, name in names {
    expect selected_name(screen_after(9, monday + right.repeat(steps))) == name
    expect selected_name(screen_after(9, monday + left.repeat(5 - steps))) == name
  }
}

test "the card gives what the guest knows so far, and not what they're about to hear" {
  (first, second) = (words_of(screen_after(9, monday)), words_of(screen_after(9, monday + right)))
  expect first.contains("Last day Friday") and first.contains("Best story: none.")
  expect second.contains("Last day Monday")
  expect second.contains("Best story: a free night for Mrs. Kowalski.")
}

fn expected_card(resort: Resort, id: GuestId) -> Text {
  var story = "none", story_price = 0, had = listing(:apology)
  for at, ruling in resort.ledger.rulings {
    remedy = listing(ruling.remedy)
    is_known =
      ruling.guest == id or resort.tellings.any(told => told.listener == id and told.ruling == at)
    if is_known and remedy.price > story_price {
      story = "{remedy.phrase} for {resort.stays[ruling.guest].guest.name}"
      story_price = remedy.price
    }

    if ruling.guest == id and remedy.price > had.price { had = remedy }
  }

  guest = resort.stays[id].guest
  var last_day = resort.stays[id].arrived
  for _ in 1..guest.case.nights { last_day = last_day.next() else :sunday }
  own = meters(guest.case)
  words_of("""
    {guest.name}
    Inconvenience   {own.inconvenience}  Was given  {had.title}
    Length of stay  {own.stay}           Last day   {last_day.title}
    Loyalty         {own.loyalty}
    Best story: {story}.
    """)
}

test "each day starts at the first guest, and every guest's card agrees with the books" {
  var driver = Driver.at_opening_page(u32(each(0..3)))
  for key in "g\r2413".repeat(80).chars {
    var screen = driver.press("{key}")
    :pool(afternoon) = copy driver.app.game.scene else continue
    for at, id in afternoon.groups.flat_map(group => group) {
      if at > 0 { screen = driver.press(right) }
      expect selected_name(screen) == driver.app.game.resort.guest(id).name
      expect words_of(screen).contains(expected_card(driver.app.game.resort, id))
    }

    _ = driver.press("\r")
  }

  expect driver.app.game.scene is :closed
}

test "in a pool of 30, the selected guest, their card and the total are always in view" {
  (key, step) = each((right, 1), (left, 29))
  var driver = Driver.new(crowded_seed)
  _ = driver.press(crowded_keys)
  :pool(afternoon) = copy driver.app.game.scene else panic("it's the afternoon")
  guests = afternoon.guests()
  expect guests.size == 30
  for moves in 1..=30 {
    // Some moves follow a scroll to either end, and some are followed by another page.
    typed = ["{key}", "{end}{key}", "{home}{key}", "{key}p\r"][moves % 4]
    screen = driver.press(typed)
    id = guests[moves * step % 30]
    expect selected_name(screen) == driver.app.game.resort.guest(id).name
    expect words_of(screen).contains(expected_card(driver.app.game.resort, id))
    expect screen.contains("Tonight: no winners.")
  }
}

test "the pool's frames are as wide as the desk's, and its key help fits" {
  (desk, lines) = (screen_after(9, "").lines(), screen_after(9, monday).lines())
  expect lines[1..23].all(line => line.trim_end().char_count() == desk[1].trim_end().char_count())
  expect lines[23].trim_end()
    == "← → select  b boat  enter go on  u undo  p policy so far  ? rules  q resign"
}

// ## The water

// The heads of each group in the water, from left to right.
fn heads(screen: Str) -> List<Text> {
  water = screen.lines().first_where(line => line.contains("~~~")) else panic("there's no water")
  words_of(water)
    .replace("~~", " ")
    .words()
    .map(group => copy group.trim_chars("~"))
    .filter(group => not group.is_empty())
}

test "the water has a head for each guest ashore, and ?! above each group that has news" {
  screen = screen_after(9, monday)
  expect heads(screen) == ["o~o~o", "o~o"]
  (above, water) = (screen.lines()[2], screen.lines()[3])
  expect words_of(above) == "?! ?!"
  for column, char in above.char_list() {
    if char == '?' {
      expect water.char_list()[column - 1..=column + 1] == ['o', '~', 'o']
    }
  }

  expect heads(screen_after(9, "{monday}b")) == ["o~o", "o~o"]
}

test "on a shorter terminal, the water makes way for the list, the total and the card" {
  var driver = Driver.new(9, (80, 23))
  screen = driver.press(monday)
  lines = screen.lines()
  expect not screen.contains("~")
  expect lines[1].contains("Meanwhile, at the pool") and lines[2].starts_with("│ Hot tub")
  expect screen.contains("Tonight: 2 winners, $400.")
  card = expected_card(driver.app.game.resort, 1)
  expect card.starts_with("Mr. Eriksen") and words_of(screen).contains(card)
}

// ## The boat

test "a guest who's alone on the boat tells nobody, and getting off undoes it all" {
  screen = words_of(screen_after(9, "{monday}{right}b"))
  expect screen.contains("Mr. Eriksen, [Mrs. Kowalski] (boat), Ms. Farouk “All ")
  expect screen.contains(
    "Boat Mrs. Kowalski Nobody to talk to. Tonight: no winners. Boat tickets: 6"
  )
  expect screen_after(9, "{monday}{right}bb") == screen_after(9, monday + right)
  expect screen_after(9, monday).contains("Boat tickets: 7")
}

test "two passengers talk, and a third is refused" {
  keys = "{monday}{right}b{right}{right}b"
  expect words_of(screen_after(9, keys)).contains(words_of("""
    Swim-up bar  [Mr. Quill] (boat), Capt. Silva
                 Nobody to talk to.
    Boat         Mrs. Kowalski, Mr. Quill
                 “A whole free night for Mrs. Kowalski! Where are my shoes?”
                 Mr. Quill will win a free night, citing Mrs. Kowalski.
    Tonight: 1 winner, $200.
    """))
  refused = screen_after(9, "{keys}{right}b")
  expect refused.contains("The boat is full.") and refused.contains("Boat tickets: 5")
  expect words_of(refused.replace("The boat is full.", ""))
    == words_of(screen_after(9, keys + right))
  expect screen_after(9, "{keys}{right}b{left}") == screen_after(9, keys)
  challenge = screen_after(9, "{keys}{right}b\r")
  expect challenge.contains("Mr. Quill is back")
  expect challenge.contains("Word got around: Mrs. Kowalski → Mr. Quill")
}

test "a passenger misses the story that's told ashore" {
  keys = "{monday}{left}{right}b"
  screen = screen_after(9, keys)
  expect screen.contains("[Mr. Eriksen] (boat)")
  expect screen.count(" will win ") == 1 and screen.contains("Ms. Farouk will win")
  expect words_of(screen_after(9, "{keys}\rg\r")).contains("Tuesday $2,100 left")
}

test "there's no eighth ticket" {
  screen = screen_after(9, "33333b{right}b\r".repeat(3) + "33333b{right}b")
  expect screen.contains("No tickets left.") and screen.contains("Boat tickets: 0")
  expect screen.count("(boat)") == 1
}

test "a full boat is the reason given, though the tickets have run out too" {
  screen = screen_after(9, "33333b\r" + "33333b{right}b\r".repeat(2) + "33333b{right}b{right}b")
  expect screen.contains("The boat is full.") and screen.contains("Boat tickets: 0")
}

test "the rules, the policy and a resignation leave the pool as it was" {
  (keys, stray) = ("{monday}{right}b{right}", "b{right}")
  expect screen_after(9, keys + each("?{stray}\r", "p{stray}\r", "q{stray}n"))
    == screen_after(9, keys)
}

test "in a pool of 30, the list scrolls to the boat" {
  keys = "{crowded_keys}b{right}b"
  expect not screen_after(crowded_seed, keys).contains("│ Boat  ")
  expect screen_after(crowded_seed, keys + down.repeat(20)).contains("│ Boat  ")
}
