// All that has happened at the resort, and the rules for what may happen next. Nothing here is
// random, and nothing is ever erased, so guests and rulings are known by their positions.
import ./cases { Remedy }
import ./guests { Guest }
import ./ledger { GuestId, Ledger, Ruling, RulingId }
import ./week { Day }

pub data Stay { guest: Guest, arrived: Day }

pub type TellingId = Size

// One guest tells another about a ruling. `source` is how the teller heard of it, or none if the
// ruling was their own.
pub data Telling { ruling: RulingId, teller: GuestId, listener: GuestId, source: TellingId? }

pub type Resort {
  pub readonly today: Day = :monday,
  pub readonly ledger: Ledger,
  pub readonly stays: List<Stay> = [],
  pub readonly tellings: List<Telling> = [],
}
  // Every ruling is on the real case of a real guest.
  claim every ruling in @ledger.rulings {
    ruling.guest < @stays.size and ruling.case == @stays[ruling.guest].guest.case
  }
  // Every story is about a real ruling on someone else, and was heard from another guest.
  claim every told in @tellings {
    told.ruling < @ledger.rulings.size
      and told.listener < @stays.size
      and told.listener != told.teller
      and told.listener != @ledger.rulings[told.ruling].guest
      and if told.source is none { told.teller == @ledger.rulings[told.ruling].guest }
  }
  // Whoever passes a story on was told that same story before, so each leads back to its ruling.
  claim every at, told in @tellings {
    if told.source is some(source) {
      source < at
        and @tellings[source].listener == told.teller
        and @tellings[source].ruling == told.ruling
    }
  }
  // The budget is fixed, and no ruling is ever changed or withdrawn.
  claim every method {
    @ledger.budget == old @ledger.budget and extends(@ledger.rulings, old @ledger.rulings)
  }

spec fn extends(now: [Ruling], before: [Ruling]) -> Bool {
  before.size <= now.size and every at, ruling in before { now[at] == ruling }
}

pub fn Resort.new(budget: Size) -> Resort { Resort { ledger: Ledger.new(budget) } }

pub fn Resort.guest(self, id: GuestId) -> read Guest { @stays[id].guest }

pub fn Resort.guest_ids(self) -> List<GuestId> { List.filled_by(@stays.size, id => id) }

pub fn Resort.ruling(self, id: RulingId) -> Ruling { @ledger.rulings[id] }

// A guest complains on their first day, and checks out on the morning after their last night.
pub fn Resort.is_staying(self, id: GuestId) -> Bool {
  stay = @stays[id]
  Int(@today) < Int(stay.arrived) + stay.guest.case.nights
}

// The best remedy that a guest has been given.
pub fn Resort.received(self, id: GuestId) -> Remedy {
  best = @ledger.rulings.filter(ruling => ruling.guest == id).max_by(ruling => Int(ruling.remedy))
  best?.remedy else panic("every guest has had a ruling")
}

// Rules on a new guest's complaint. Returns false if the funds don't cover the remedy.
pub fn Resort.settle(edit self, guest: Guest, remedy: Remedy) -> Bool {
  claim result == (remedy.price <= old @ledger.funds)
  claim @ledger.funds == old @ledger.funds - if result { remedy.price } else { 0 }

  is_paid = @ledger.grant(Ruling { guest: @stays.size, case: guest.case, remedy, day: @today })
  if is_paid { @stays.push(Stay { guest, arrived: @today }) }
  is_paid
}

// Passes on a story, if both guests are here, the teller knows it and the listener doesn't.
pub fn Resort.tell(edit self, teller: GuestId, listener: GuestId, ruling: RulingId) -> Bool {
  claim @ledger == old @ledger

  if not @is_staying(teller) or not @is_staying(listener) { return false }
  subject = @ruling(ruling).guest
  if listener == subject or @how_heard(listener, ruling) is not none { return false }
  source = @how_heard(teller, ruling)
  if source is none and teller != subject { return false }
  @tellings.push(Telling { ruling, teller, listener, source })
  true
}

fn Resort.how_heard(self, id: GuestId, ruling: RulingId) -> TellingId? {
  @tellings.find_where(told => told.listener == id and told.ruling == ruling)
}

// The guests that a story went through, from the one it's about to the one who heard it.
pub fn Resort.route(self, id: TellingId) -> List<GuestId> {
  told = @tellings[id]
  earlier: List<GuestId> = if told.source is some(source) { @route(source) } else { [told.teller] }
  earlier + [told.listener]
}

// Returns false if the week is over.
pub fn Resort.start_next_day(edit self) -> Bool {
  @today = @today.next() else return false
  true
}
