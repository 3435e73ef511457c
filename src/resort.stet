// All that has happened at the resort, and the rules for what may happen next. Nothing here is
// random, and nothing is ever erased, so guests and rulings are known by their positions. To take
// back an offer, the game returns to an earlier copy, and its claims say what that can't undo.
//
// A `spec fn` states a rule for the claims, and never runs. Where code does the same job, the two
// share a name, as `knows` and `knows_by_rule` do, and the code is proved to agree with the rule.
// They're written separately on purpose, so that one slip can't change both.
import ./cases { Case, Count, Remedy }
import ./guests { Guest }
import ./ledger { GuestId, Ledger, Ruling, RulingId }
import ./policy
import ./week { Day }

pub data Stay { guest: Guest, arrived: Day }

pub type TellingId = Size

// One guest tells another about a ruling. `source` is how the teller heard of it, or none if the
// ruling was their own.
pub data Telling { ruling: RulingId, teller: GuestId, listener: GuestId, source: TellingId? }

// The player gives in to a challenge, or says on which count the cited case was stronger.
pub type Reply = concede | distinguish(Count)

pub type Verdict =
  | upheld  // The challenge succeeded, and the guest got the remedy that they cited.
  | unpaid  // It succeeded, but the funds fell short and the guest walked out.
  | dismissed

// `had` is the best remedy that the guest had been given before, and `owed` is what the policy owed
// their case when the player replied.
pub data Hearing {
  guest: GuestId,
  story: TellingId,
  had: Remedy,
  owed: Remedy,
  reply: Reply,
  verdict: Verdict,
}

pub type Resort {
  pub readonly today: Day = :monday,
  pub readonly ledger: Ledger,
  pub readonly stays: List<Stay> = [],
  pub readonly tellings: List<Telling> = [],
  pub readonly hearings: List<Hearing> = [],
}
  // Every ruling is on the real case of a real guest.
  claim every ruling in @ledger.rulings {
    ruling.guest < @stays.size and ruling.case == @stays[ruling.guest].guest.case
  }
  // Every guest has had a ruling.
  claim every id in 0..@stays.size {
    any ruling in @ledger.rulings { ruling.guest == id }
  }
  // Every story is about a real ruling on someone else, and was heard from another guest.
  claim every told in @tellings {
    told.ruling < @ledger.rulings.size
      and told.listener < @stays.size
      and told.listener != told.teller
      and told.listener != @ledger.rulings[told.ruling].guest
      and if told.source is none { told.teller == @ledger.rulings[told.ruling].guest }
  }
  // Whoever passes a story on was told that same story before, so each leads back to its ruling.
  claim every at, told in @tellings {
    if told.source is some(source) {
      source < at
        and @tellings[source].listener == told.teller
        and @tellings[source].ruling == told.ruling
    }
  }
  // A guest only ever cites a story that they were told.
  claim every hearing in @hearings {
    hearing.story < @tellings.size and @tellings[hearing.story].listener == hearing.guest
  }
  // Nobody is on the books before they arrive.
  claim every stay in @stays { Int(stay.arrived) <= Int(@today) }
  // A guest only walks out over a remedy that the desk can't pay for.
  claim every hearing in @hearings {
    if hearing.verdict is :unpaid {
      @ledger.funds < @ledger.rulings[@tellings[hearing.story].ruling].remedy.price
    }
  }
  // The budget is fixed, and no ruling is ever changed or withdrawn.
  claim every method {
    @ledger.budget == old @ledger.budget and extends(@ledger.rulings, old @ledger.rulings)
  }
  // A story that's been heard is never lost.
  claim every method { extends(@tellings, old @tellings) }
  // No stay is shortened, no verdict is undone, and no day is skipped or lived twice.
  claim every method {
    extends(@stays, old @stays)
      and extends(@hearings, old @hearings)
      and 0 <= Int(@today) - Int(old @today) <= 1
  }

pub spec fn extends<T: Exact>(now: [T], before: [T]) -> Bool {
  before.size <= now.size and every at, item in before { identical(now[at], item) }
}

pub fn Resort.new(budget: Size) -> Resort { Resort { ledger: Ledger.new(budget) } }

pub fn Resort.guest(self, id: GuestId) -> read Guest { @stays[id].guest }

pub fn Resort.guest_ids(self) -> List<GuestId> { List.filled_by(@stays.size, id => id) }

fn Resort.ruling_ids(self) -> List<RulingId> { List.filled_by(@ledger.rulings.size, id => id) }

pub fn Resort.ruling(self, id: RulingId) -> Ruling { @ledger.rulings[id] }

// The ruling that a story is about.
pub fn Resort.cited(self, story: TellingId) -> Ruling {
  claim result == @ledger.rulings[@tellings[story].ruling]

  @ruling(@tellings[story].ruling)
}

// The rule in NOTES.md: from the day of their complaint, a guest is here on as many days as they
// have nights, unless a challenge that they won went unpaid.
pub spec fn Resort.is_staying_by_rule(self, id: GuestId) -> Bool {
  @stays.get(id) is some(stay)
    and 0 <= Int(@today) - Int(stay.arrived) < stay.guest.case.nights
    and every hearing in @hearings { hearing.guest != id or hearing.verdict is not :unpaid }
}

// A guest complains on their first day, and checks out on the morning after their last night.
pub fn Resort.is_staying(self, id: GuestId) -> Bool {
  claim result == @is_staying_by_rule(id)

  stay = @stays[id]
  Int(@today) < Int(stay.arrived) + stay.guest.case.nights and not @has_walked_out(id)
}

// The last day on which a guest is due at the pool. A longer stay is cut short by the week's end.
pub fn Resort.last_day(self, id: GuestId) -> Day {
  stay = @stays[id]
  Day.all[min(Int(stay.arrived) + stay.guest.case.nights - 1, Int(Day.sunday))]
}

pub fn Resort.has_walked_out(self, id: GuestId) -> Bool {
  @hearings.any(hearing => hearing.guest == id and hearing.verdict is :unpaid)
}

// The best remedy that a guest has been given.
pub fn Resort.received(self, id: GuestId) -> Remedy {
  claim any ruling in @ledger.rulings { ruling.guest == id and ruling.remedy == result }
  claim every ruling in @ledger.rulings {
    ruling.guest != id or ruling.remedy.price <= result.price
  }

  best = @ledger.rulings.filter(ruling => ruling.guest == id).max_by(ruling => Int(ruling.remedy))
  best?.remedy else panic("every guest has had a ruling")
}

// The guests here who could cite this ruling, if it were made and they heard of it.
pub fn Resort.could_cite(self, case: Case, remedy: Remedy) -> List<GuestId> {
  @guest_ids().filter(id => {
    @is_staying(id) and @guest(id).case.is_at_least(case) and remedy.is_more_than(@received(id))
  })
}

// Since `before`, the books have gained just this guest and this ruling on their case.
pub spec fn Resort.has_settled(self, before: Resort, guest: Guest, remedy: Remedy) -> Bool {
  ruling = Ruling { guest: before.stays.size, case: guest.case, remedy, day: before.today }
  @stays == before.stays + [Stay { guest, arrived: before.today }]
    and @ledger.rulings == before.ledger.rulings + [ruling]
    and @ledger.funds == before.ledger.funds - remedy.price
    and @today == before.today
    and @hearings == before.hearings
}

// Rules on a new guest's complaint. Returns false if the funds don't cover the remedy.
pub fn Resort.settle(edit self, guest: Guest, remedy: Remedy) -> Bool {
  claim result == (remedy.price <= old @ledger.funds)
  claim if result { @has_settled(old self, guest, remedy) } else { self == old self }
  claim @tellings == old @tellings

  is_paid = @ledger.grant(Ruling { guest: @stays.size, case: guest.case, remedy, day: @today })
  if is_paid { @stays.push(Stay { guest, arrived: @today }) }
  is_paid
}

// A guest knows of their own rulings, and of those that they've been told about.
pub spec fn Resort.knows_by_rule(self, id: GuestId, ruling: RulingId) -> Bool {
  (@ledger.rulings.get(ruling) is some(made) and made.guest == id)
    or any told in @tellings { told.listener == id and told.ruling == ruling }
}

fn Resort.knows(self, id: GuestId, ruling: RulingId) -> Bool {
  claim result == @knows_by_rule(id, ruling)

  @ruling(ruling).guest == id or @how_heard(id, ruling) is not none
}

// A ruling is forgotten once nobody who's staying knows it.
fn Resort.is_remembered(self, ruling: RulingId) -> Bool {
  claim result == any id: GuestId { @is_staying_by_rule(id) and @knows_by_rule(id, ruling) }

  @is_staying(@ruling(ruling).guest)
    or @tellings.any(told => told.ruling == ruling and @is_staying(told.listener))
}

pub fn Resort.remembered_rulings(self) -> List<Ruling> {
  @ruling_ids().filter(ruling => @is_remembered(ruling)).map(ruling => @ruling(ruling))
}

// The dearest favor that a guest knows of, and among equals the earliest made.
pub fn Resort.best_story(self, id: GuestId) -> Ruling? {
  known = @ruling_ids().filter(ruling => @knows(id, ruling)).map(ruling => @ruling(ruling))
  known.filter(ruling => ruling.remedy is not :apology).max_by(ruling => ruling.remedy.price)
}

// All that has happened since `before` is that guests have told each other stories.
pub spec fn Resort.only_gossiped_since(self, before: Resort) -> Bool {
  extends(@tellings, before.tellings)
    and @today == before.today
    and @ledger == before.ledger
    and @stays == before.stays
    and @hearings == before.hearings
}

// Passes on a story, if both guests are here, the teller knows it and the listener doesn't.
pub fn Resort.tell(edit self, teller: GuestId, listener: GuestId, ruling: RulingId) -> Bool {
  claim result
    == old (@is_staying_by_rule(teller)
      and @is_staying_by_rule(listener)
      and @knows_by_rule(teller, ruling)
      and not @knows_by_rule(listener, ruling))
  claim @only_gossiped_since(old self)
  claim @tellings.size == old @tellings.size + if result { 1 } else { 0 }
  claim if result {
    @tellings.last() is some(told)
      and told.ruling == ruling
      and told.teller == teller
      and told.listener == listener
  }

  if not @is_staying(teller) or not @is_staying(listener) { return false }
  subject = @ruling(ruling).guest
  if listener == subject or @how_heard(listener, ruling) is not none { return false }
  source = @how_heard(teller, ruling)
  if source is none and teller != subject { return false }
  @tellings.push(Telling { ruling, teller, listener, source })
  true
}

fn Resort.how_heard(self, id: GuestId, ruling: RulingId) -> TellingId? {
  @tellings.find_where(told => told.listener == id and told.ruling == ruling)
}

// The guests that a story went through, from the one it's about to the one who heard it.
pub fn Resort.route(self, id: TellingId) -> List<GuestId> {
  told = @tellings[id]
  earlier: List<GuestId> = if told.source is some(source) { @route(source) } else { [told.teller] }
  earlier + [told.listener]
}

// The rule in SPEC.md: the listener's case is at least as strong on every count, and all that they
// have received is less.
spec fn Resort.would_win_by_rule(self, told: Telling) -> Bool {
  cited = @ledger.rulings[told.ruling]
  own = @stays[told.listener].guest.case
  Int(own.inconvenience) >= Int(cited.case.inconvenience)
    and own.nights >= cited.case.nights
    and Int(own.loyalty) >= Int(cited.case.loyalty)
    and every ruling in @ledger.rulings {
      if ruling.guest == told.listener { ruling.remedy.price < cited.remedy.price }
    }
}

// Nobody who's here knows that they were treated worse.
pub spec fn Resort.is_at_peace(self) -> Bool {
  every told in @tellings {
    not (@is_staying_by_rule(told.listener) and @would_win_by_rule(told))
  }
}

// The rule in NOTES.md: a guest cites the dearest remedy, and among equals the first they heard of.
spec fn Resort.is_cited_before(self, story: TellingId, other: TellingId) -> Bool {
  (some(told), some(other_told)) = (@tellings.get(story), @tellings.get(other)) else return false
  price = @ledger.rulings[told.ruling].remedy.price
  other_price = @ledger.rulings[other_told.ruling].remedy.price
  price > other_price or (price == other_price and story <= other)
}

// Of the stories that would win for a guest who's here, this is the one that they'll cite.
pub spec fn Resort.is_due(self, story: TellingId) -> Bool {
  told = @tellings.get(story) else return false
  @is_staying_by_rule(told.listener) and @would_win_by_rule(told) and every at, other in @tellings {
    if other.listener == told.listener and @would_win_by_rule(other) { @is_cited_before(story, at) }
  }
}

// A challenge with this story would lose, or is the very one that its guest is due to win.
pub spec fn Resort.is_bluff_or_due(self, story: TellingId) -> Bool {
  @tellings.get(story) is some(told) and (not @would_win_by_rule(told) or @is_due(story))
}

// Some ruling that the guest has heard of would win them this remedy.
pub spec fn Resort.could_win(self, id: GuestId, remedy: Remedy) -> Bool {
  any told in @tellings {
    told.listener == id
      and @ledger.rulings[told.ruling].remedy == remedy
      and @would_win_by_rule(told)
  }
}

// The listener would lose with this story, though they could win the remedy that it tells of.
pub spec fn Resort.is_needless_bluff(self, told: Telling) -> Bool {
  not @would_win_by_rule(told) and @could_win(told.listener, @ledger.rulings[told.ruling].remedy)
}

// The listener got less than the story tells of, and either would win or has never lost.
spec fn Resort.may_come_back(self, told: Telling) -> Bool {
  price = @ledger.rulings[told.ruling].remedy.price
  got_less = every ruling in @ledger.rulings {
    ruling.guest != told.listener or ruling.remedy.price < price
  }

  has_lost = any hearing in @hearings {
    hearing.guest == told.listener and hearing.verdict is :dismissed
  }

  got_less and (@would_win_by_rule(told) or not has_lost)
}

fn Resort.is_envious(self, told: Telling) -> Bool {
  coveted = @ruling(told.ruling).remedy
  @ledger.rulings.all(
    ruling => ruling.guest != told.listener or coveted.is_more_than(ruling.remedy)
  )
}

fn Resort.would_win(self, told: Telling) -> Bool {
  claim result == @would_win_by_rule(told)

  @guest(told.listener).case.is_at_least(@ruling(told.ruling).case) and @is_envious(told)
}

fn Resort.has_winning_story(self, id: GuestId, remedy: Remedy) -> Bool {
  @tellings.any(
    told => told.listener == id and @ruling(told.ruling).remedy == remedy and @would_win(told)
  )
}

// The story that a guest will win with this evening: the dearest that they can, and among equals
// the first that they heard. Bluffs and the desk's funds make no difference to it.
pub fn Resort.coming_win(self, id: GuestId) -> TellingId? {
  claim if result is some(story) { @is_due(story) and @tellings[story].listener == id }
  claim every story, told in @tellings {
    if told.listener == id and @is_due(story) { result == story }
  }

  if not @is_staying(id) { return none }
  var best: TellingId? = none
  for story, told in @tellings {
    invariant if best is some(found) {
      found < story and @tellings[found].listener == id and @would_win_by_rule(@tellings[found])
    }

    invariant every at in 0..story {
      if @tellings[at].listener == id and @would_win_by_rule(@tellings[at]) {
        best is some(found) and @is_cited_before(found, at)
      }
    }

    if told.listener != id or not @would_win(told) { continue }
    if best is some(other) and not @cited(story).remedy.is_more_than(@cited(other).remedy) {
      continue
    }

    best = story
  }

  best
}

// A guest whose case is nearly as strong tries their luck, until they've lost once, but not for a
// remedy that they could win.
fn Resort.would_bluff(self, told: Telling) -> Bool {
  guest = @guest(told.listener)
  guest.case.shortfall(@ruling(told.ruling).case) <= guest.temper.nerve
    and @is_envious(told)
    and not @hearings.any(
      hearing => hearing.guest == told.listener and hearing.verdict is :dismissed
    )
    and not @has_winning_story(told.listener, @ruling(told.ruling).remedy)
}

// The story that next brings a guest back to the desk. The dearest remedy goes first, so that a
// guest doesn't collect each cheaper one on the way up to it.
pub fn Resort.next_challenge(self) -> TellingId? {
  claim if result is none { @is_at_peace() }
  claim if result is some(story) {
    story < @tellings.size and @is_staying_by_rule(@tellings[story].listener)
  }

  // Whoever comes got less than they cite, and once they've lost they only come back to win.
  claim if result is some(story) { @may_come_back(@tellings[story]) }

  // Nobody bluffs for a remedy that they could win.
  claim if result is some(story) { not @is_needless_bluff(@tellings[story]) }

  // Nobody wins with any story but the one that was forecast.
  claim if result is some(story) { @is_bluff_or_due(story) }

  // Nobody is heard ahead of a guest who's owed something dearer.
  claim if result is some(story) {
    every told in @tellings {
      if @is_staying_by_rule(told.listener) and @would_win_by_rule(told) {
        @ledger.rulings[told.ruling].remedy.price <= @cited(story).remedy.price
      }
    }
  }

  var best: TellingId? = none
  for story, told in @tellings {
    if not @is_staying(told.listener) or not (@would_win(told) or @would_bluff(told)) { continue }
    if best is some(other) and not @cited(story).remedy.is_more_than(@cited(other).remedy) {
      continue
    }

    best = story
  }

  best
}

// Since `before`, all that has happened is this hearing, and it was decided by the rule.
pub spec fn Resort.has_decided(self, before: Resort, hearing: Hearing) -> Bool {
  told = before.tellings.get(hearing.story) else return false
  remedy = before.ledger.rulings[told.ruling].remedy
  case = before.stays[told.listener].guest.case
  award = Ruling { guest: told.listener, case, remedy, day: before.today }
  is_fair = match hearing.verdict {
    :upheld => before.would_win_by_rule(told)
      and @ledger.rulings == before.ledger.rulings + [award]
      and @ledger.funds == before.ledger.funds - remedy.price
    :unpaid => before.would_win_by_rule(told)
      and before.ledger.funds < remedy.price
      and @ledger == before.ledger
    :dismissed => not before.would_win_by_rule(told) and @ledger == before.ledger
  }

  is_fair
    and hearing.guest == told.listener
    and hearing.owed == policy.owed(before.ledger.rulings, case)
    and @hearings == before.hearings + [hearing]
    and @today == before.today
    and @stays == before.stays
    and @tellings == before.tellings
}

// Decides the challenge of the guest who heard this story. The reply is only recorded: it can spoil
// a review, but the verdict depends on the facts alone.
pub fn Resort.hear(edit self, story: TellingId, reply: Reply) -> Hearing {
  require story < @tellings.size
  claim result.story == story and result.reply == reply
  claim result.had == (old self).received(result.guest)
  claim @has_decided(old self, result)

  // Nobody can collect twice on one story.
  claim if result.verdict is :upheld { not @would_win_by_rule(@tellings[story]) }

  told = @tellings[story]
  guest = told.listener
  had = @received(guest)
  owed = policy.owed(@ledger.rulings, @guest(guest).case)
  award = Ruling { guest, case: @guest(guest).case, remedy: @cited(story).remedy, day: @today }
  verdict: Verdict = if not @would_win(told) {
    :dismissed
  } else if @ledger.grant(award) {
    :upheld
  } else {
    :unpaid
  }

  hearing = Hearing { guest, story, had, owed, reply, verdict }
  @hearings.push(hearing)
  hearing
}

// Nothing but the day has changed.
pub spec fn Resort.has_same_records(self, before: Resort) -> Bool {
  @ledger == before.ledger
    and @stays == before.stays
    and @tellings == before.tellings
    and @hearings == before.hearings
}

// Returns false if the week is over.
pub fn Resort.start_next_day(edit self) -> Bool {
  claim result == (old @today is not :sunday)
  claim @has_same_records(old self)
  claim Int(@today) == Int(old @today) + if result { 1 } else { 0 }

  @today = @today.next() else return false
  true
}
