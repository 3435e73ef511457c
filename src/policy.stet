// What the rulings add up to: what each case is owed, and where they still leave a choice.
import ./cases { Case, Remedy, all_cases }
import ./ledger { Ruling }

// The best remedy that a guest with this case could claim, if they heard of every ruling.
pub fn owed(rulings: [Ruling], case: Case) -> Remedy {
  claim every ruling in rulings {
    if case.is_at_least(ruling.case) { ruling.remedy.price <= result.price }
  }

  claim result is :apology
    or any ruling in rulings { case.is_at_least(ruling.case) and ruling.remedy == result }

  best_precedent(rulings, case)?.remedy else :apology
}

// The most generous ruling on a case that's no stronger than this one.
pub fn best_precedent(rulings: [Ruling], case: Case) -> Ruling? {
  rulings.filter(ruling => case.is_at_least(ruling.case)).max_by(ruling => ruling.remedy.price)
}

// The most that this case can get without doing better than a guest whose case was as strong.
fn ceiling(rulings: [Ruling], case: Case) -> Remedy {
  rivals =
    rulings.filter(ruling => ruling.case.is_at_least(case) and not is_overturned(rulings, ruling))
  rivals.min_by(ruling => ruling.remedy.price)?.remedy else :free_night
}

fn is_overturned(rulings: [Ruling], ruling: Ruling) -> Bool {
  rulings.any(other => other.guest == ruling.guest and other.remedy.is_more_than(ruling.remedy))
}

// How many steps lie between the least and the most that the rulings allow for this case. It's 0
// where they settle the case, and negative where they contradict each other.
pub fn gap(rulings: [Ruling], case: Case) -> Int {
  Int(ceiling(rulings, case)) - Int(owed(rulings, case))
}

// The cases that the rulings leave most open. It's empty once they leave none open.
pub fn widest_gaps(rulings: [Ruling]) -> List<Case> {
  widest = all_cases.map(case => gap(rulings, case)).max() else panic("there are cases")
  if widest <= 0 { [] } else { all_cases.filter(case => gap(rulings, case) == widest) }
}

// Whether `broad` already promises all that `narrow` does.
fn covers(broad: Ruling, narrow: Ruling) -> Bool {
  narrow.case.is_at_least(broad.case) and not narrow.remedy.is_more_than(broad.remedy)
}

// The rulings that make up the policy, without those that follow from another.
pub fn clauses(rulings: [Ruling]) -> List<Ruling> {
  claim every clause in result { rulings.has(clause) }
  claim every ruling in rulings {
    any clause in result { covers(clause, ruling) }
  }

  claim every a in result {
    every b in result {
      if covers(a, b) { a == b }
    }
  }

  var kept = List<Ruling>()
  for ruling in rulings {
    if kept.any(clause => covers(clause, ruling)) { continue }
    kept.retain(clause => not covers(ruling, clause))
    kept.push(ruling)
  }

  kept
}

// No guest is promised more or less by the clauses than by the rulings themselves.
pub proof fn clauses_are_faithful(rulings: [Ruling], case: Case) {
  claim owed(clauses(rulings), case) == owed(rulings, case)
}
