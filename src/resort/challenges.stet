// Who comes back to the desk, with which story, and in what order.
part of resort

// ## The rules

// Nobody who's here knows that they were treated worse.
pub spec fn Resort.is_at_peace(self) -> Bool {
  every told in @tellings {
    not (@is_staying_by_rule(told.listener) and @would_win_by_rule(told))
  }
}

// The rule in NOTES.md: a guest cites the dearest remedy, and among equals the first they heard of.
spec fn Resort.is_cited_before(self, story: TellingId, other: TellingId) -> Bool {
  (some(told), some(other_told)) = (@tellings.get(story), @tellings.get(other)) else return false
  price = @ledger.rulings[told.ruling].remedy.price
  other_price = @ledger.rulings[other_told.ruling].remedy.price
  price > other_price or (price == other_price and story <= other)
}

// Of the stories that would win for a guest who's here, this is the one that they'll cite.
pub spec fn Resort.is_due(self, story: TellingId) -> Bool {
  told = @tellings.get(story) else return false
  @is_staying_by_rule(told.listener) and @would_win_by_rule(told) and every at, other in @tellings {
    if other.listener == told.listener and @would_win_by_rule(other) { @is_cited_before(story, at) }
  }
}

// A challenge with this story would lose, or is the very one that its guest is due to win.
pub spec fn Resort.is_bluff_or_due(self, story: TellingId) -> Bool {
  @tellings.get(story) is some(told) and (not @would_win_by_rule(told) or @is_due(story))
}

// Some ruling that the guest has heard of would win them this remedy.
pub spec fn Resort.could_win(self, id: GuestId, remedy: Remedy) -> Bool {
  any told in @tellings {
    told.listener == id
      and @ledger.rulings[told.ruling].remedy == remedy
      and @would_win_by_rule(told)
  }
}

// The listener would lose with this story, though they could win the remedy that it tells of.
pub spec fn Resort.is_needless_bluff(self, told: Telling) -> Bool {
  not @would_win_by_rule(told) and @could_win(told.listener, @ledger.rulings[told.ruling].remedy)
}

// The listener got less than the story tells of, and either would win or has never lost.
spec fn Resort.may_come_back(self, told: Telling) -> Bool {
  price = @ledger.rulings[told.ruling].remedy.price
  got_less = every ruling in @ledger.rulings {
    ruling.guest != told.listener or ruling.remedy.price < price
  }

  has_lost = any hearing in @hearings {
    hearing.guest == told.listener and hearing.verdict is :dismissed
  }

  got_less and (@would_win_by_rule(told) or not has_lost)
}

// ## The code

// The story that a guest will win with this evening: the dearest that they can, and among equals
// the first that they heard. Bluffs and the desk's funds make no difference to it.
pub fn Resort.coming_win(self, id: GuestId) -> TellingId? {
  claim if result is some(story) { @is_due(story) and @tellings[story].listener == id }
  claim every story, told in @tellings {
    if told.listener == id and @is_due(story) { result == story }
  }

  if not @is_staying(id) { return none }
  @dearest_story(told => told.listener == id and @would_win(told))
}

// The story that next brings a guest back to the desk. The dearest remedy goes first, so that a
// guest doesn't collect each cheaper one on the way up to it.
pub fn Resort.next_challenge(self) -> TellingId? {
  claim if result is none { @is_at_peace() }
  claim if result is some(story) {
    story < @tellings.size and @is_staying_by_rule(@tellings[story].listener)
  }

  // Whoever comes got less than they cite, and once they've lost they only come back to win.
  claim if result is some(story) { @may_come_back(@tellings[story]) }

  // Nobody bluffs for a remedy that they could win.
  claim if result is some(story) { not @is_needless_bluff(@tellings[story]) }

  // Nobody wins with any story but the one that was forecast.
  claim if result is some(story) { @is_bluff_or_due(story) }

  // Nobody is heard ahead of a guest who's owed something dearer.
  claim if result is some(story) {
    every told in @tellings {
      if @is_staying_by_rule(told.listener) and @would_win_by_rule(told) {
        @ledger.rulings[told.ruling].remedy.price <= @cited(story).remedy.price
      }
    }
  }

  @dearest_story(told => @is_staying(told.listener) and (@would_win(told) or @would_bluff(told)))
}

// Of the stories that qualify, the one with the dearest remedy, and among equals the first told.
inline fn Resort.dearest_story(self, qualifies: pure fn(Telling) -> Bool) -> TellingId? {
  var best: TellingId? = none
  for story, told in @tellings {
    invariant if best is some(found) { found < story and qualifies(@tellings[found]) }
    invariant every at in 0..story {
      if qualifies(@tellings[at]) { best is some(found) and @is_cited_before(found, at) }
    }

    if not qualifies(told) { continue }
    if best is some(other) and not @cited(story).remedy.is_more_than(@cited(other).remedy) {
      continue
    }

    best = story
  }

  best
}

// A guest whose case is nearly as strong tries their luck, until they've lost once, but not for a
// remedy that they could win.
fn Resort.would_bluff(self, told: Telling) -> Bool {
  guest = @guest(told.listener)
  guest.case.shortfall(@ruling(told.ruling).case) <= guest.temper.nerve
    and @is_envious(told)
    and not @hearings.any(
      hearing => hearing.guest == told.listener and hearing.verdict is :dismissed
    )
    and not @has_winning_story(told.listener, @ruling(told.ruling).remedy)
}

fn Resort.has_winning_story(self, id: GuestId, remedy: Remedy) -> Bool {
  @tellings.any(
    told => told.listener == id and @ruling(told.ruling).remedy == remedy and @would_win(told)
  )
}
