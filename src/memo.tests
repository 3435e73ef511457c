import ./driver { Driver, play_weeks, right }
import ./fixtures { middling, strongest, visitor, weakest }
import ./guests { Guest }
import ./screens { between, listing, words_of }

// The memo for a week that ended with these books.
fn text(resort: Resort) -> Text { as_text(write_up(resort, 0, :finished)) }

test "the memo for a short week" {
  var resort = Resort.new(500)
  expect resort.settle(visitor("Ann"), :dinner)
  expect resort.settle(visitor("Bob", strongest), :breakfast)
  expect resort.settle(visitor("Cat", Case { ..weakest, loyalty: :platinum }), :upgrade)
  expect text(resort) == """
    THE POLICY YOU ACCIDENTALLY CREATED

    You spent $195 of $500 on 3 guests, and lost 0 of 0 challenges.
    Rating: 3.7 stars. You may keep your job, and your name tag.

    ENTITLEMENTS (the first that fits applies)
    §1  Upgrade for Platinum members, over any complaint at all.
          See Cat, Monday: “It rained.”
    §2  Dinner for Silver members and up staying 3+ nights, over anything
        serious or worse.
          See Ann, Monday: “It rained.”
    §3  To everyone else, we are very sorry.

    WHO IS OWED WHAT
              Basic           Silver          Gold            Platinum
    Nights    1 2 3 4 5 6 7   1 2 3 4 5 6 7   1 2 3 4 5 6 7   1 2 3 4 5 6 7
    Ruinous   . . . . . . .   . . D D D D D   . . D D D D D   U U U U U U U
    Dreadful  . . . . . . .   . . D D D D D   . . D D D D D   U U U U U U U
    Serious   . . . . . . .   . . D D D D D   . . D D D D D   U U U U U U U
    Annoying  . . . . . . .   . . . . . . .   . . . . . . .   U U U U U U U
    Trifling  . . . . . . .   . . . . . . .   . . . . . . .   U U U U U U U
              . apology   B breakfast   D dinner   U upgrade   F free night
    Your rulings leave 75 of these 140 cases open to argument.

    NOT TO BE MENTIONED AT THE POOL
    Bob got breakfast, is owed an upgrade, and hasn't collected.
    """
}

test "a favor for the weakest case is owed to everyone" {
  var resort = Resort.new(500)
  expect text(resort) == "You made no rulings. It's the only safe policy."
  expect resort.settle(visitor("Ann", weakest), :free_night)
  expect text(resort).contains("§1  Free night for anyone, over any complaint at all.")
  expect text(resort).contains("§2  An apology is no longer enough for anyone.")
}

test "the challenges lost are those that were upheld, whether or not they were paid" {
  var resort = Resort.new(130)
  expect resort.settle(visitor("Ann"), :dinner)
  for name in ["Bob", "Cat"] { expect resort.settle(visitor(name), :apology) }
  for name in ["Dee", "Eve", "Fay"] {
    expect resort.settle(visitor(name, Case { ..middling, nights: 2 }), :apology)
  }

  for id in 1..=5 { expect resort.tell(0, id, 0) }
  for story in 0..5 { _ = resort.hear(story, :concede) }
  expect resort.hearings.map(hearing => hearing.verdict)
    == [:upheld, :unpaid, :dismissed, :dismissed, :dismissed]
  expect text(resort).contains("You spent $120 of $130 on 6 guests, and lost 2 of 5 challenges.")
  expect text(resort)
    .ends_with("AT THE POOL\nCat got an apology, is owed dinner, and has a lawyer.")
}

test "in every scene of a week, the rating is only so far, and to leave is to resign" {
  for turn in play_weeks(2) {
    // Each scene is checked once, at the key that leaves it.
    if turn.after.scene == turn.game.scene { continue }
    (shown, printed) = (as_text(lines(turn.game)), printout(turn.game))
    if reviews.rating(turn.game.resort) is some(rating) {
      day = turn.game.resort.today.title
      expect shown.lines()[3]
        == "Rating so far: {rating} stars. Head office decides on Sunday night."
      expect printed.lines()[3] == "Rating: {rating} stars. You resigned on {day}."
    } else {
      expect shown == "You made no rulings. It's the only safe policy." and printed == shown
    }
  }
}

test "the line under the rating counts the tickets of boats that have sailed" {
  last_ticket = "33333b{right}b\r".repeat(3) + "33333b{right}b"
  (keys, spent, line) = each(
    ("51111{right}b", "$200", ""),
    ("51111{right}bb\r", "$200", ""),
    ("51111{right}b\r", "$200", "You used 1 of 7 boat tickets."),
    (last_ticket, "$1,200", "You used 6 of 7 boat tickets."),
    ("{last_ticket}\r", "$1,200", "You used 7 of 7 boat tickets."),
  )
  var driver = Driver.new(9)
  shown = driver.press("{keys}p").lines()
  expect shown[4].contains("Rating so far") and shown[5].replace("┃", "").trim() == line
  printed = printout(driver.app.game).lines()
  expect printed[2].starts_with("You spent {spent} of") and printed[4] == line
}

test fate {
  45 => "Head office is adopting your policy worldwide."
  44 => "You're promoted to a desk with a chair."
  40 => "You're promoted to a desk with a chair."
  39 => "You may keep your job, and your name tag."
  33 => "You may keep your job, and your name tag."
  32 => "You've been moved to towels."
  25 => "You've been moved to towels."
  24 => "You're fired. You receive an apology."
}

// A printed clause, as someone who has only the memo would understand it.
data Promise {
  remedy: Remedy,
  members: List<Loyalty>,
  min_nights: Int,
  troubles: List<Inconvenience>,
  source: Text,
}

fn Promise.fits(self, case: Case) -> Bool {
  @members.has(case.loyalty) and case.nights >= @min_nights and @troubles.has(case.inconvenience)
}

fn read_members(words: Str) -> List<Loyalty> {
  match words {
    "anyone" => [:basic, :silver, :gold, :platinum]
    "Silver members and up" => [:silver, :gold, :platinum]
    "Gold members and up" => [:gold, :platinum]
    "Platinum members" => [:platinum]
    else => panic("can't tell who is meant by {words}")
  }
}

fn read_troubles(words: Str) -> List<Inconvenience> {
  match words {
    "any complaint at all" => [:trifling, :annoying, :serious, :dreadful, :ruinous]
    "anything annoying or worse" => [:annoying, :serious, :dreadful, :ruinous]
    "anything serious or worse" => [:serious, :dreadful, :ruinous]
    "anything dreadful or worse" => [:dreadful, :ruinous]
    "anything ruinous" => [:ruinous]
    else => panic("can't tell which complaints are meant by {words}")
  }
}

// Reads "1 Dinner for anyone staying 2+ nights, over anything ruinous. See …".
fn read_clause(clause: Str) -> Promise? {
  (rule, source) = clause.trim().cut_text(". See ")
  (numbered_title, terms) = rule.cut_text(" for ")
  (who, trouble) = (try terms).cut_text(", over ")
  (members, stay) = who.cut_text(" staying ")
  title = try numbered_title.cut(' ').1
  Promise {
    remedy: try Remedy.all.first_where(remedy => listing(remedy).title == title),
    members: read_members(members),
    min_nights: if stay is some(words) {
      try (try words.strip_suffix("+ nights")).to_int()
    } else {
      1
    },
    troubles: read_troubles(try trouble),
    source: try source,
  }
}

// The chart has a row for each inconvenience, with seven nights for each loyalty level in turn.
fn read_chart(memo: Str, case: Case) -> Text {
  row = between(memo, "\n{case.inconvenience.title} ", "\n")
  row.words().list()[7 * Int(case.loyalty) + case.nights - 1]
}

fn dearest_citable(resort: Resort, case: Case) -> Remedy {
  citable = resort.ledger.rulings.filter(ruling => case.is_at_least(ruling.case))
  Remedy.all[citable.map(ruling => Int(ruling.remedy)).max() else 0]
}

table closing_clause(is_anyone_favored: Bool, is_anyone_left_out: Bool) -> Str {
  _     | false => "An apology is no longer enough for anyone."
  true  | true  => "To everyone else, we are very sorry."
  false | true  => "To everyone, we are very sorry."
}

// Reads the memo back, and compares what it promises each case with what the rulings do.
fn expect_faithful_memo(resort: Resort) {
  memo = text(resort)
  clauses = between(words_of(memo), "§", "WHO IS OWED WHAT").split_text("§")
  promises =
    clauses[..clauses.size - 1].map(clause => read_clause(clause) else panic("can't read {clause}"))
  var is_anyone_left_out = false
  for case in all_cases {
    due = dearest_citable(resort, case)
    expect (promises.first_where(promise => promise.fits(case))?.remedy else :apology) == due
    expect read_chart(memo, case) == [".", "B", "D", "U", "F"][Int(due)]
    if due is :apology { is_anyone_left_out = true }
  }

  closing = closing_clause(not promises.is_empty(), is_anyone_left_out)
  expect clauses[clauses.size - 1] == "{clauses.size} {closing}"
  for promise in promises {
    expect resort.ledger.rulings.any(ruling => {
      guest = resort.stays[ruling.guest].guest
      promise.source == "{guest.name}, {ruling.day.title}: “{guest.complaint}”"
        and promise.remedy == ruling.remedy
        and promise.fits(guest.case)
    })
  }
}

test "the memo for any one ruling promises just what that ruling does" {
  var resort = Resort.new(200)
  expect resort.settle(visitor("Ann", each(all_cases)), each(Remedy.all))
  expect_faithful_memo(resort)
}

test "the memo for a week promises just what its rulings do" (grants: [(Case, Remedy); 12]) {
  var resort = Resort.new(2400)
  for at, (case, remedy) in grants {
    guest = Guest { ..visitor("Guest {at}", case), complaint: "It rained {at} times." }
    expect resort.settle(guest, remedy)
    if at % 2 == 1 { expect resort.start_next_day() }
  }

  expect_faithful_memo(resort)
}

test "the memo lists everyone who got less, even after they've left" (grants: [(Case, Remedy); 6]) {
  var resort = Resort.new(1200), debts = List<Text>()
  for at, (case, remedy) in grants {
    expect resort.settle(visitor("Guest {at}", case), remedy) and resort.start_next_day()
  }

  for at, (case, remedy) in grants {
    (had, due) = (listing(remedy), listing(dearest_citable(resort, case)))
    if had.price < due.price {
      debts.push("Guest {at} got {had.phrase}, is owed {due.phrase}, and hasn't collected.")
    }
  }

  if debts.is_empty() { debts.push("Nothing. Everyone got what they're owed.") }
  expect text(resort).ends_with("AT THE POOL\n{debts.join("\n")}")
}

test "no two cases are worded alike" {
  expect Set.of(all_cases.map(case => beneficiary(case))).size == all_cases.size
}

test "every line fits" (grants: [(Case, Remedy); 12]) {
  var resort = Resort.new(2400)
  for (case, remedy) in grants { expect resort.settle(visitor("Mrs. Kowalski", case), remedy) }
  expect text(resort).lines().all(line => line.char_count() <= width)
}
