import ./fixtures { strongest, visitor, weakest }

test "the memo for a short week" {
  var resort = Resort.new(500)
  expect resort.settle(visitor("Ann"), :dinner)
  expect resort.settle(visitor("Bob", strongest), :breakfast)
  expect resort.settle(visitor("Cat", Case { ..weakest, loyalty: :platinum }), :upgrade)
  expect text(resort) == """
    THE POLICY YOU ACCIDENTALLY CREATED

    You spent $195 of $500 on 3 guests, and lost 0 of 0 challenges.
    Rating: 3.7 stars. You may keep your job, and your name tag.

    ENTITLEMENTS (the first that fits applies)
    §1  Upgrade for Platinum members, over any complaint at all.
          See Cat, Monday: “It rained.”
    §2  Dinner for Silver members and up staying 3+ nights, over anything
        serious or worse.
          See Ann, Monday: “It rained.”
    §3  To everyone else, we are very sorry.

    WHO IS OWED WHAT
              Basic           Silver          Gold            Platinum
    Nights    1 2 3 4 5 6 7   1 2 3 4 5 6 7   1 2 3 4 5 6 7   1 2 3 4 5 6 7
    Ruinous   . . . . . . .   . . D D D D D   . . D D D D D   U U U U U U U
    Dreadful  . . . . . . .   . . D D D D D   . . D D D D D   U U U U U U U
    Serious   . . . . . . .   . . D D D D D   . . D D D D D   U U U U U U U
    Annoying  . . . . . . .   . . . . . . .   . . . . . . .   U U U U U U U
    Trifling  . . . . . . .   . . . . . . .   . . . . . . .   U U U U U U U
              . apology   B breakfast   D dinner   U upgrade   F free night
    Your rulings leave 75 of these 140 cases open to argument.

    NOT TO BE MENTIONED AT THE POOL
    Bob got breakfast, is owed an upgrade, and hasn't collected.
    """
}

test "a favor for the weakest case is owed to everyone" {
  var resort = Resort.new(500)
  expect text(resort) == "You made no rulings. It's the only safe policy."
  expect resort.settle(visitor("Ann", weakest), :free_night)
  expect text(resort).contains("§1  Free night for anyone, over any complaint at all.")
  expect text(resort).contains("§2  An apology is no longer enough for anyone.")
}

test "no two cases are worded alike" {
  expect Set.of(all_cases.map(case => beneficiary(case))).size == all_cases.size
}

test "every line fits" (grants: [(Case, Remedy); 12]) {
  var resort = Resort.new(2400)
  for (case, remedy) in grants { expect resort.settle(visitor("Mrs. Kowalski", case), remedy) }
  expect text(resort).lines().all(line => line.char_count() <= width)
}
