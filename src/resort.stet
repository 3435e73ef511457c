// The books: all that has happened at the resort. Nothing here is random, and nothing is ever
// erased, so guests and rulings are known by their positions. To take back an offer, the game
// returns to an earlier copy, and its claims say what that can't undo.
//
// The parts say who's staying, who knows what, who comes back and who wins.
//
// A `spec fn` states a rule for the claims, and never runs. Where code does the same job, the two
// share a name, as `knows` and `knows_by_rule` do, and the code is proved to agree with the rule.
// They're written separately on purpose, so that one slip can't change both.
import ./cases { Case, Count, Remedy }
import ./guests { Guest }
import ./ledger { GuestId, Ledger, Ruling, RulingId }
import ./policy
import ./week { Day }

part resort/stays, resort/stories, resort/challenges, resort/verdicts

pub data Stay { guest: Guest, arrived: Day }

pub type TellingId = Size

// One guest tells another about a ruling. `source` is how the teller heard of it, or none if the
// ruling was their own.
pub data Telling { ruling: RulingId, teller: GuestId, listener: GuestId, source: TellingId? }

// The player gives in to a challenge, or says on which count the cited case was stronger.
pub type Reply = concede | distinguish(Count)

pub type Verdict =
  | upheld  // The challenge succeeded, and the guest got the remedy that they cited.
  | unpaid  // It succeeded, but the funds fell short and the guest walked out.
  | dismissed

// `had` is the best remedy that the guest had been given before, and `owed` is what the policy owed
// their case when the player replied.
pub data Hearing {
  guest: GuestId,
  story: TellingId,
  had: Remedy,
  owed: Remedy,
  reply: Reply,
  verdict: Verdict,
}

pub type Resort {
  pub readonly today: Day = :monday,
  pub readonly ledger: Ledger,
  pub readonly stays: List<Stay> = [],
  pub readonly tellings: List<Telling> = [],
  pub readonly hearings: List<Hearing> = [],
}
  // Every ruling is on the real case of a real guest.
  claim every ruling in @ledger.rulings {
    ruling.guest < @stays.size and ruling.case == @stays[ruling.guest].guest.case
  }
  // Every guest has had a ruling.
  claim every id in 0..@stays.size {
    any ruling in @ledger.rulings { ruling.guest == id }
  }
  // Every story is about a real ruling on someone else, and was heard from another guest.
  claim every told in @tellings {
    told.ruling < @ledger.rulings.size
      and told.listener < @stays.size
      and told.listener != told.teller
      and told.listener != @ledger.rulings[told.ruling].guest
      and if told.source is none { told.teller == @ledger.rulings[told.ruling].guest }
  }
  // Whoever passes a story on was told that same story before, so each leads back to its ruling.
  claim every at, told in @tellings {
    if told.source is some(source) {
      source < at
        and @tellings[source].listener == told.teller
        and @tellings[source].ruling == told.ruling
    }
  }
  // A guest only ever cites a story that they were told.
  claim every hearing in @hearings {
    hearing.story < @tellings.size and @tellings[hearing.story].listener == hearing.guest
  }
  // Nobody is on the books before they arrive.
  claim every stay in @stays { Int(stay.arrived) <= Int(@today) }
  // A guest only walks out over a remedy that the desk can't pay for.
  claim every hearing in @hearings {
    if hearing.verdict is :unpaid {
      @ledger.funds < @ledger.rulings[@tellings[hearing.story].ruling].remedy.price
    }
  }
  // The budget is fixed, and no ruling is ever changed or withdrawn.
  claim every method {
    @ledger.budget == old @ledger.budget and extends(@ledger.rulings, old @ledger.rulings)
  }
  // A story that's been heard is never lost.
  claim every method { extends(@tellings, old @tellings) }
  // No stay is shortened, no verdict is undone, and no day is skipped or lived twice.
  claim every method {
    extends(@stays, old @stays)
      and extends(@hearings, old @hearings)
      and 0 <= Int(@today) - Int(old @today) <= 1
  }

pub spec fn extends<T: Exact>(now: [T], before: [T]) -> Bool {
  before.size <= now.size and every at, item in before { identical(now[at], item) }
}

pub fn Resort.new(budget: Size) -> Resort { Resort { ledger: Ledger.new(budget) } }

// ## Looking things up

pub fn Resort.guest(self, id: GuestId) -> read Guest { @stays[id].guest }

pub fn Resort.guest_ids(self) -> List<GuestId> { List.filled_by(@stays.size, id => id) }

fn Resort.ruling_ids(self) -> List<RulingId> { List.filled_by(@ledger.rulings.size, id => id) }

pub fn Resort.ruling(self, id: RulingId) -> Ruling { @ledger.rulings[id] }

// The ruling that a story is about.
pub fn Resort.cited(self, story: TellingId) -> Ruling {
  claim result == @ledger.rulings[@tellings[story].ruling]

  @ruling(@tellings[story].ruling)
}

// The best remedy that a guest has been given.
pub fn Resort.received(self, id: GuestId) -> Remedy {
  claim any ruling in @ledger.rulings { ruling.guest == id and ruling.remedy == result }
  claim every ruling in @ledger.rulings {
    ruling.guest != id or ruling.remedy.price <= result.price
  }

  best = @ledger.rulings.filter(ruling => ruling.guest == id).max_by(ruling => Int(ruling.remedy))
  best?.remedy else panic("every guest has had a ruling")
}

// ## Settling a complaint, and ending the day

// Since `before`, the books have gained just this guest and this ruling on their case.
pub spec fn Resort.has_settled(self, before: Resort, guest: Guest, remedy: Remedy) -> Bool {
  ruling = Ruling { guest: before.stays.size, case: guest.case, remedy, day: before.today }
  @stays == before.stays + [Stay { guest, arrived: before.today }]
    and @ledger.rulings == before.ledger.rulings + [ruling]
    and @ledger.funds == before.ledger.funds - remedy.price
    and @today == before.today
    and @hearings == before.hearings
}

// Rules on a new guest's complaint. Returns false if the funds don't cover the remedy.
pub fn Resort.settle(edit self, guest: Guest, remedy: Remedy) -> Bool {
  claim result == (remedy.price <= old @ledger.funds)
  claim if result { @has_settled(old self, guest, remedy) } else { self == old self }
  claim @tellings == old @tellings

  is_paid = @ledger.grant(Ruling { guest: @stays.size, case: guest.case, remedy, day: @today })
  if is_paid { @stays.push(Stay { guest, arrived: @today }) }
  is_paid
}

// Nothing but the day has changed.
pub spec fn Resort.has_same_records(self, before: Resort) -> Bool {
  @ledger == before.ledger
    and @stays == before.stays
    and @tellings == before.tellings
    and @hearings == before.hearings
}

// Returns false if the week is over.
pub fn Resort.start_next_day(edit self) -> Bool {
  claim result == (old @today is not :sunday)
  claim @has_same_records(old self)
  claim Int(@today) == Int(old @today) + if result { 1 } else { 0 }

  @today = @today.next() else return false
  true
}
