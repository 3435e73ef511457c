import ./driver { Driver, Turn, end, play_weeks, screen_after }
import ./guests { Guest }
import ./ledger { GuestId, Ruling }
import ./resort { Reply, Verdict }
import ./screens { between, listing, meters, star_row, words_of }

// ## The challenge

// What a challenger should say and show, going by the books as they were before the verdict.
fn expected_challenge(resort: Resort, story: TellingId) -> Text {
  told = resort.tellings[story]
  cited = resort.ledger.rulings[told.ruling]
  (guest, rival) = (resort.stays[told.listener].guest, resort.stays[cited.guest].guest)
  (own, theirs) = (meters(guest.case), meters(rival.case))
  """
    {guest.name} is back
    “But you gave {rival.name} {listing(cited.remedy).phrase} on {cited.day.title}!”
    “And for what? ‘{rival.complaint}’”
    “What about me? {guest.complaint}”
                    {guest.name}         {rival.name}
    Inconvenience   {own.inconvenience}  {theirs.inconvenience}
    Length of stay  {own.stay}           {theirs.stay}
    Loyalty         {own.loyalty}        {theirs.loyalty}
    Was given       {listing(resort.received(told.listener)).title} {listing(cited.remedy).title}
    Word got around: {expected_route(resort, told.ruling, told.listener)}
    """
}

// This finds each teller by a search, where the program follows `source`.
fn expected_route(resort: Resort, ruling: Size, id: Size) -> Text {
  name = resort.stays[id].guest.name
  if resort.ledger.rulings[ruling].guest == id { return name }
  [told] = resort.tellings.filter(each => each.ruling == ruling and each.listener == id)
    else panic("a guest is told a story once")
  "{expected_route(resort, ruling, told.teller)} → {name}"
}

test "a challenge shows the ruling that was made, each guest's own case, and the full price" {
  var cites_earlier_day = false, is_secondhand = false
  for turn in play_weeks(8) {
    :challenge(story) = turn.game.scene else continue
    resort = turn.game.resort
    cited = resort.ledger.rulings[resort.tellings[story].ruling]
    remedy = listing(cited.remedy)
    expect turn.body == words_of("""
      {expected_challenge(resort, story)}
      Your reply (the manager is listening)
      [g] “You're quite right. Have {remedy.phrase}.” ${remedy.price}
      [i] “Ah, but their inconvenience was worse.”
      [s] “Ah, but their stay is longer.”
      [l] “Ah, but their loyalty level is higher.”
      p policy so far  ? rules  q resign
      """)
    if cited.day != resort.today { cites_earlier_day = true }
    if resort.tellings[story].source is not none { is_secondhand = true }
  }

  expect cites_earlier_day and is_secondhand
}

test "a challenger quotes the ruling, and says how they heard of it" {
  keys = "13121\r"
  expect screen_after(1, keys).contains("is back")
  expect screen_after(1, keys).contains("“But you gave ") and screen_after(1, keys).contains(" → ")
  expect screen_after(1, keys + "1\r") == screen_after(1, keys)
  for key in ["g", "i", "s", "l"] {
    expect screen_after(1, keys + key).contains("The manager rules")
  }
}

test "Prof. Ito cites the upgrade that wins, and not the one that was heard of first" {
  var driver = Driver.new(135)
  challenge = driver.press("42443\r23254\r")
  expect challenge.contains("Prof. Ito is back")
  expect challenge.contains("But you gave Rev. Mbeki an upgrade on Monday!")
  verdict = driver.press("g")
  expect verdict.contains("UPHELD.") and verdict.contains("$1,555 left")
  expect verdict.contains("Their review now: ★★★★☆")
}

table reply_for(key: Str) -> Reply? {
  "g"  => :concede
  "i"  => :distinguish(:inconvenience)
  "s"  => :distinguish(:stay)
  "l"  => :distinguish(:loyalty)
  else => none
}

test "each key gives the reply that's beside it, and other keys give none" {
  var pressed = Set<Text>()
  for turn in play_weeks(3) {
    :challenge(story) = turn.game.scene else continue
    pressed.add(turn.key)
    if reply_for(turn.key) is some(reply) {
      expect turn.after.scene is :verdict(hearing)
        and hearing.story == story
        and hearing.reply == reply
    } else {
      expect turn.after.scene == turn.game.scene and turn.after.resort == turn.game.resort
    }
  }

  expect "gisl12345\r".chars.all(key => pressed.has("{key}"))
}

// ## The verdict

// The keys of the excuses that are true, each with the manager's word for it.
fn true_excuses(own: Case, cited: Case) -> List<(Text, Text)> {
  var excuses = List<(Text, Text)>()
  if Int(own.inconvenience) < Int(cited.inconvenience) { excuses.push(("i", "inconvenience")) }
  if own.nights < cited.nights { excuses.push(("s", "length of stay")) }
  if Int(own.loyalty) < Int(cited.loyalty) { excuses.push(("l", "loyalty")) }
  excuses
}

table expected_aftermath(verdict: Verdict, key: Str, is_true_excuse: Bool, is_owed: Bool) -> Str {
  :upheld    | "g" | _     | _     => "They shouldn't have had to ask, and they take off a star."
  :upheld    | _   | _     | _     => "Your excuse wasn't true. That's a star off, and another for having to ask."
  :unpaid    | _   | _     | _     => "They check out at once, with the robe."
  :dismissed | "g" | _     | true  => "They're owed it, but cited the wrong ruling. No payout, and no star off."
  :dismissed | "g" | _     | false => "You have to take back your promise, and they take off a star."
  :dismissed | _   | true  | _     => "They can't argue with that. It was worth a try."
  :dismissed | _   | false | _     => "That isn't the excuse you gave, and they take off a star."
}

// What the manager should decide, charge and say.
data Decision { verdict: Verdict, charge: Int = 0, words: Text }

fn expected_decision(guest: Guest, cited: Ruling, funds: Int) -> Decision {
  remedy = listing(cited.remedy)
  weak_counts = true_excuses(guest.case, cited.case).map(each => each.1).join(" and ")
  if not weak_counts.is_empty() {
    Decision { verdict: :dismissed, words: "DISMISSED. The case is weaker on {weak_counts}." }
  } else if remedy.price > funds {
    Decision { verdict: :unpaid, words: "UPHELD, and you haven't got ${remedy.price}." }
  } else {
    words = "UPHELD. {guest.name} gets {remedy.phrase}, for ${remedy.price}."
    Decision { verdict: :upheld, charge: remedy.price, words }
  }
}

// A reply that was given, and what should come of it. `screen` is the verdict that was shown.
data Trial {
  before: Resort,
  after: Resort,
  story: TellingId,
  guest: GuestId,
  decision: Decision,
  aftermath: Text,
  screen: Text,
}

fn trial_of(turn: Turn, next: Turn) -> Trial? {
  (:challenge(story), :verdict(_)) = (turn.game.scene, turn.after.scene) else return none
  before = turn.game.resort
  told = before.tellings[story]
  (guest, cited) = (before.stays[told.listener].guest, before.ledger.rulings[told.ruling])
  decision = expected_decision(guest, cited, before.ledger.funds)
  is_true_excuse = true_excuses(guest.case, cited.case).any(each => each.0 == turn.key)
  is_owed = before.ledger.rulings.any(ruling => {
    true_excuses(guest.case, ruling.case).is_empty()
      and listing(ruling.remedy).price >= listing(cited.remedy).price
  })

  Trial {
    before,
    after: turn.after.resort,
    story,
    guest: told.listener,
    aftermath: expected_aftermath(decision.verdict, turn.key, is_true_excuse, is_owed),
    decision,
    screen: next.body,
  }
}

// Every challenge of eight weeks, in order.
fn play_trials() -> List<Trial> {
  turns = play_weeks(8)
  var trials = List<Trial>()
  for at in 1..turns.size {
    if trial_of(turns[at - 1], turns[at]) is some(trial) { trials.push(trial) }
  }

  trials
}

test "a verdict follows from the cases that the player read, and charges the price that it names" {
  trials = play_trials()
  for trial in trials {
    expect trial.after.ledger.funds == trial.before.ledger.funds - trial.decision.charge
    expect trial.screen.cut_text(" Their review now: ").0 == words_of("""
      {expected_challenge(trial.before, trial.story)}
      The manager rules
      {trial.decision.words}
      {trial.aftermath}
      """)
  }

  expect Set.of(trials.map(trial => trial.aftermath)).size == 7
}

// How many stars the manager's words say are taken.
fn Trial.stars_said_to_go(self) -> Int {
  @aftermath.count("a star") + @aftermath.count("and another")
}

// What this guest's review would be now, had this trial taken nothing. `earlier` ends with the
// other trials of its week.
fn Trial.stars_at_stake(self, earlier: [Trial]) -> Int {
  own = earlier.last_items(@before.hearings.size).filter(trial => trial.guest == @guest)
  earned = @after.guest(@guest).stars_for(@after.received(@guest))
  max(earned - own.sum(trial => trial.stars_said_to_go()), 1)
}

test "a verdict says that they'll remember just if the review falls by less than the manager says" {
  trials = play_trials()
  var at_one_star = Set<(Int, Int)>()
  for at, trial in trials {
    (said, stars) = (trial.stars_said_to_go(), reviews.stars(trial.after, trial.guest))
    fall = trial.stars_at_stake(trials[..at]) - stars
    remark = if fall < said { " (as low as it goes, but they'll remember)" } else { "" }
    expect trial.screen.cut_text(" Their review now: ").1
      == words_of("{star_row(stars)}{remark} enter next  p policy so far  ? rules  q resign")
    if stars == 1 { at_one_star.add((said, fall)) }
  }

  expect at_one_star.has_all(Set.of([(0, 0), (1, 0), (1, 1), (2, 0), (2, 1), (2, 2)]))
}

test "Mr. Underhill will remember a star that his one-star review can't show" {
  (key, review) = each(("g", "★☆☆☆☆ (as low as it goes, but they'll remember)"), ("i", "★☆☆☆☆"))
  var driver = Driver.new(1)
  challenge = driver.press("13555\r")
  expect challenge.contains("Mr. Underhill is back") and challenge.contains("Mrs. Finch dinner")
  verdict = driver.press(key)
  expect verdict.contains("DISMISSED.") and between(verdict, "Their review now: ", "│") == review
}

// ## Giving in

const wrong_ruling = "They're owed it, but cited the wrong ruling. No payout, and no star off."

test "giving in to Mr. Underhill takes no star, since the policy owes him the free night" {
  keys = "54435\r35154\rs\r"
  expect words_of(screen_after(1236, keys))
    .contains("Mr. Underhill is back “But you gave Mrs. Zamora a free night")
  expect between(words_of(screen_after(1236, "{keys}p{end}")), "Mr. Underhill got", ".")
    .contains("is owed a free night")
  verdict = words_of(screen_after(1236, "{keys}g"))
  expect between(verdict, "The manager rules", "enter next")
    == "DISMISSED. The case is weaker on loyalty. {wrong_ruling} Their review now: ★★★☆☆"
  expect verdict.contains("$1,250 left 4.3 ★")
}

test "an untrue excuse to Mr. Underhill takes a star, whatever he's owed" {
  verdict = words_of(screen_after(1236, "54435\r35154\rs\rs"))
  expect verdict.contains("Their review now: ★★☆☆☆") and verdict.contains("$1,250 left 4.1 ★")
}

test "giving in to Mr. Kaplan takes no star, since he's owed more than he asks for" {
  verdict = words_of(screen_after(99, "44252\rg"))
  expect verdict.contains("Mr. Kaplan is back") and verdict.contains("an upgrade on Monday!")
  expect verdict.contains("DISMISSED.") and verdict.contains("$2,030 left 4.0 ★")
  expect verdict.contains("{wrong_ruling} Their review now: ★★☆☆☆")
}

test "Mrs. Zamora asks for more than she's owed, and a later ruling doesn't give her star back" {
  keys = "54333\rg"
  verdict = words_of(screen_after(17, keys))
  expect verdict.contains("3.9 ★ Mrs. Zamora is back")
  expect verdict.contains("You have to take back your promise, and they take off a star.")
  page = words_of(screen_after(17, "{keys}\r5p{end}"))
  expect between(page, "Mrs. Zamora got", ".").contains("is owed a free night")
  expect page.contains("left 4.1 ★")
}

test "a one-star guest who's owed what they ask for has no lost star to remember" {
  verdict = words_of(screen_after(14, "15523\rg"))
  expect verdict.contains("Mrs. Zamora is back") and verdict.contains("DISMISSED.")
  expect verdict.contains("{wrong_ruling} Their review now: ★☆☆☆☆ enter next")
}
