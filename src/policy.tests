import ./fixtures { middling, strongest, weakest }

fn rulings_of(grants: [(Case, Remedy)]) -> List<Ruling> {
  List.filled_by(grants.size, guest => Ruling {
    guest,
    case: grants[guest].0,
    remedy: grants[guest].1,
    day: :monday,
  })
}

test "a ruling binds stronger cases, and caps weaker ones" {
  rulings = rulings_of([(middling, :dinner)])
  expect owed(rulings, strongest) == :dinner and ceiling(rulings, strongest) == :free_night
  expect owed(rulings, weakest) == :apology and ceiling(rulings, weakest) == :dinner
  expect gap(rulings, middling) == 0
}

test "the widest gaps are the cases that no ruling can be compared with" (case: Case) {
  expect widest_gaps([]).has(case)
  is_comparable = case.is_at_least(middling) or middling.is_at_least(case)
  expect widest_gaps(rulings_of([(middling, :dinner)])).has(case) == not is_comparable
}

test "the same remedy at both extremes leaves no gap, and nor does a contradiction" {
  expect widest_gaps(rulings_of([(weakest, :dinner), (strongest, :dinner)])).is_empty()
  expect widest_gaps(rulings_of([(weakest, :dinner), (strongest, :apology)])).is_empty()
}

test "a ruling that was overturned no longer caps anything" {
  rulings = rulings_of([(weakest, :dinner), (strongest, :apology)])
  expect gap(rulings, middling) == -2
  expect gap(rulings + [Ruling { ..rulings[1], remedy: :dinner }], middling) == 0
}

// Each guest has a case, a first remedy, and another that they go on to win if it's dearer.
test "gaps agree with a plain account of what each guest has" (
  guests: [(Case, Remedy, Remedy); 5],
) {
  var rulings = rulings_of(guests.map(((case, first, _)) => (case, first)))
  for id, (_, first, won) in guests {
    if Int(won) > Int(first) { rulings.push(Ruling { ..rulings[id], remedy: won }) }
  }

  expected = all_cases.map(case => {
    var least = 0, most = 4
    for (theirs, first, won) in guests {
      best = max(Int(first), Int(won))
      if case.is_at_least(theirs) { least = max(least, best) }
      if theirs.is_at_least(case) { most = min(most, best) }
    }

    most - least
  })

  widest = widest_gaps(rulings)
  for at, case in all_cases {
    expect gap(rulings, case) == expected[at]
    expect widest.has(case) == (expected[at] > 0 and expected[at] == expected.max())
  }
}

test "a clause is credited to the first ruling that made it, until a broader one replaces it" {
  rulings = rulings_of([
    (middling, :dinner),
    (middling, :dinner),
    (strongest, :upgrade),
    (weakest, :dinner),
  ])
  expect clauses(rulings[..3]).map(clause => clause.guest) == [0, 2]
  expect clauses(rulings).map(clause => clause.guest) == [2, 3]
}
