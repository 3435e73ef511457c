// All that has happened at the resort, and the rules for what may happen next. Nothing here is
// random, and nothing is ever erased, so guests and rulings are known by their positions.
import ./cases { Remedy }
import ./guests { Guest }
import ./ledger { GuestId, Ledger, Ruling }
import ./week { Day }

pub data Stay { guest: Guest, arrived: Day }

pub type Resort {
  pub readonly today: Day = :monday,
  pub readonly ledger: Ledger,
  pub readonly stays: List<Stay> = [],
}
  // Every ruling is on the real case of a real guest.
  claim every ruling in @ledger.rulings {
    ruling.guest < @stays.size and ruling.case == @stays[ruling.guest].guest.case
  }
  // The budget is fixed, and no ruling is ever changed or withdrawn.
  claim every method {
    @ledger.budget == old @ledger.budget and extends(@ledger.rulings, old @ledger.rulings)
  }

spec fn extends(now: [Ruling], before: [Ruling]) -> Bool {
  before.size <= now.size and every at, ruling in before { now[at] == ruling }
}

pub fn Resort.new(budget: Size) -> Resort { Resort { ledger: Ledger.new(budget) } }

pub fn Resort.guest(self, id: GuestId) -> read Guest { @stays[id].guest }

pub fn Resort.guest_ids(self) -> List<GuestId> { List.filled_by(@stays.size, id => id) }

// The best remedy that a guest has been given.
pub fn Resort.received(self, id: GuestId) -> Remedy {
  best = @ledger.rulings.filter(ruling => ruling.guest == id).max_by(ruling => Int(ruling.remedy))
  best?.remedy else panic("every guest has had a ruling")
}

// Rules on a new guest's complaint. Returns false if the funds don't cover the remedy.
pub fn Resort.settle(edit self, guest: Guest, remedy: Remedy) -> Bool {
  claim result == (remedy.price <= old @ledger.funds)
  claim @ledger.funds == old @ledger.funds - if result { remedy.price } else { 0 }

  is_paid = @ledger.grant(Ruling { guest: @stays.size, case: guest.case, remedy, day: @today })
  if is_paid { @stays.push(Stay { guest, arrived: @today }) }
  is_paid
}

// Returns false if the week is over.
pub fn Resort.start_next_day(edit self) -> Bool {
  @today = @today.next() else return false
  true
}
