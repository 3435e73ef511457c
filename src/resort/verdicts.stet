// Who wins a challenge, and what they get.
part of resort

// The rule in SPEC.md: the listener's case is at least as strong on every count, and all that they
// have received is less.
spec fn Resort.would_win_by_rule(self, told: Telling) -> Bool {
  cited = @ledger.rulings[told.ruling]
  own = @stays[told.listener].guest.case
  Int(own.inconvenience) >= Int(cited.case.inconvenience)
    and own.nights >= cited.case.nights
    and Int(own.loyalty) >= Int(cited.case.loyalty)
    and every ruling in @ledger.rulings {
      if ruling.guest == told.listener { ruling.remedy.price < cited.remedy.price }
    }
}

fn Resort.would_win(self, told: Telling) -> Bool {
  claim result == @would_win_by_rule(told)

  @guest(told.listener).case.is_at_least(@ruling(told.ruling).case) and @is_envious(told)
}

fn Resort.is_envious(self, told: Telling) -> Bool {
  coveted = @ruling(told.ruling).remedy
  @ledger.rulings.all(
    ruling => ruling.guest != told.listener or coveted.is_more_than(ruling.remedy)
  )
}

// The guests here who could cite this ruling, if it were made and they heard of it.
pub fn Resort.could_cite(self, case: Case, remedy: Remedy) -> List<GuestId> {
  @guest_ids().filter(id => {
    @is_staying(id) and @guest(id).case.is_at_least(case) and remedy.is_more_than(@received(id))
  })
}

// Since `before`, all that has happened is this hearing, and it was decided by the rule.
pub spec fn Resort.has_decided(self, before: Resort, hearing: Hearing) -> Bool {
  told = before.tellings.get(hearing.story) else return false
  remedy = before.ledger.rulings[told.ruling].remedy
  case = before.stays[told.listener].guest.case
  award = Ruling { guest: told.listener, case, remedy, day: before.today }
  is_fair = match hearing.verdict {
    :upheld => before.would_win_by_rule(told)
      and @ledger.rulings == before.ledger.rulings + [award]
      and @ledger.funds == before.ledger.funds - remedy.price
    :unpaid => before.would_win_by_rule(told)
      and before.ledger.funds < remedy.price
      and @ledger == before.ledger
    :dismissed => not before.would_win_by_rule(told) and @ledger == before.ledger
  }

  is_fair
    and hearing.guest == told.listener
    and hearing.owed == policy.owed(before.ledger.rulings, case)
    and @hearings == before.hearings + [hearing]
    and @today == before.today
    and @stays == before.stays
    and @tellings == before.tellings
}

// Decides the challenge of the guest who heard this story. The reply is only recorded: it can spoil
// a review, but the verdict depends on the facts alone.
pub fn Resort.hear(edit self, story: TellingId, reply: Reply) -> Hearing {
  require story < @tellings.size
  claim result.story == story and result.reply == reply
  claim result.had == (old self).received(result.guest)
  claim @has_decided(old self, result)

  // Nobody can collect twice on one story.
  claim if result.verdict is :upheld { not @would_win_by_rule(@tellings[story]) }

  told = @tellings[story]
  guest = told.listener
  had = @received(guest)
  owed = policy.owed(@ledger.rulings, @guest(guest).case)
  award = Ruling { guest, case: @guest(guest).case, remedy: @cited(story).remedy, day: @today }
  verdict: Verdict = if not @would_win(told) {
    :dismissed
  } else if @ledger.grant(award) {
    :upheld
  } else {
    :unpaid
  }

  hearing = Hearing { guest, story, had, owed, reply, verdict }
  @hearings.push(hearing)
  hearing
}
