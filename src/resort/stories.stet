// Who knows what, and how they heard of it.
part of resort

// A guest knows of their own rulings, and of those that they've been told about.
pub spec fn Resort.knows_by_rule(self, id: GuestId, ruling: RulingId) -> Bool {
  (@ledger.rulings.get(ruling) is some(made) and made.guest == id)
    or any told in @tellings { told.listener == id and told.ruling == ruling }
}

fn Resort.knows(self, id: GuestId, ruling: RulingId) -> Bool {
  claim result == @knows_by_rule(id, ruling)

  @ruling(ruling).guest == id or @how_heard(id, ruling) is not none
}

fn Resort.how_heard(self, id: GuestId, ruling: RulingId) -> TellingId? {
  @tellings.find_where(told => told.listener == id and told.ruling == ruling)
}

// The guests that a story went through, from the one it's about to the one who heard it.
pub fn Resort.route(self, id: TellingId) -> List<GuestId> {
  told = @tellings[id]
  earlier: List<GuestId> = if told.source is some(source) { @route(source) } else { [told.teller] }
  earlier + [told.listener]
}

// A ruling is forgotten once nobody who's staying knows it.
fn Resort.is_remembered(self, ruling: RulingId) -> Bool {
  claim result == any id: GuestId { @is_staying_by_rule(id) and @knows_by_rule(id, ruling) }

  @is_staying(@ruling(ruling).guest)
    or @tellings.any(told => told.ruling == ruling and @is_staying(told.listener))
}

pub fn Resort.remembered_rulings(self) -> List<Ruling> {
  @ruling_ids().filter(ruling => @is_remembered(ruling)).map(ruling => @ruling(ruling))
}

// The dearest favor that a guest knows of, and among equals the earliest made.
pub fn Resort.best_story(self, id: GuestId) -> Ruling? {
  known = @ruling_ids().filter(ruling => @knows(id, ruling)).map(ruling => @ruling(ruling))
  known.filter(ruling => ruling.remedy is not :apology).max_by(ruling => ruling.remedy.price)
}

// All that has happened since `before` is that guests have told each other stories.
pub spec fn Resort.only_gossiped_since(self, before: Resort) -> Bool {
  extends(@tellings, before.tellings)
    and @today == before.today
    and @ledger == before.ledger
    and @stays == before.stays
    and @hearings == before.hearings
}

// Passes on a story, if both guests are here, the teller knows it and the listener doesn't.
pub fn Resort.tell(edit self, teller: GuestId, listener: GuestId, ruling: RulingId) -> Bool {
  claim result
    == old (@is_staying_by_rule(teller)
      and @is_staying_by_rule(listener)
      and @knows_by_rule(teller, ruling)
      and not @knows_by_rule(listener, ruling))
  claim @only_gossiped_since(old self)
  claim @tellings.size == old @tellings.size + if result { 1 } else { 0 }
  claim if result {
    @tellings.last() is some(told)
      and told.ruling == ruling
      and told.teller == teller
      and told.listener == listener
  }

  if not @is_staying(teller) or not @is_staying(listener) { return false }
  subject = @ruling(ruling).guest
  if listener == subject or @how_heard(listener, ruling) is not none { return false }
  source = @how_heard(teller, ruling)
  if source is none and teller != subject { return false }
  @tellings.push(Telling { ruling, teller, listener, source })
  true
}
