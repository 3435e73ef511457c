// The budget and the rulings that were paid from it. Only this module can spend money.
import ./cases { Case, Remedy }
import ./week { Day }

// Guests and rulings are numbered from 0, in order.
pub type GuestId = Size
pub type RulingId = Size

pub data Ruling { guest: GuestId, case: Case, remedy: Remedy, day: Day }

pub type Ledger {
  pub readonly budget: Size,
  pub readonly funds: Int,
  pub readonly rulings: List<Ruling> = [],
}
  // Each remedy costs exactly its listed price, and nothing else costs anything.
  claim @funds == @budget - @rulings.sum(ruling => ruling.remedy.price)
  // The desk is never overdrawn, and never makes money from a complaint.
  claim 0 <= @funds <= @budget

pub fn Ledger.new(budget: Size) -> Ledger { Ledger { budget, funds: budget } }

pub fn Ledger.can_afford(self, remedy: Remedy) -> Bool { remedy.price <= @funds }

// Pays for a ruling and records it. Returns false if the funds don't cover it.
pub fn Ledger.grant(edit self, ruling: Ruling) -> Bool {
  claim result == (ruling.remedy.price <= old @funds)
  claim @rulings == if result { old @rulings + [ruling] } else { old @rulings }
  claim @budget == old @budget

  if not @can_afford(ruling.remedy) { return false }
  @funds -= ruling.remedy.price
  @rulings.push(ruling)
  true
}
