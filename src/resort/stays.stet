// Who's staying.
part of resort

// The rule in NOTES.md: from the day of their complaint, a guest is here on as many days as they
// have nights, unless a challenge that they won went unpaid.
pub spec fn Resort.is_staying_by_rule(self, id: GuestId) -> Bool {
  @stays.get(id) is some(stay)
    and 0 <= Int(@today) - Int(stay.arrived) < stay.guest.case.nights
    and every hearing in @hearings { hearing.guest != id or hearing.verdict is not :unpaid }
}

// A guest complains on their first day, and checks out on the morning after their last night.
pub fn Resort.is_staying(self, id: GuestId) -> Bool {
  claim result == @is_staying_by_rule(id)

  stay = @stays[id]
  Int(@today) < Int(stay.arrived) + stay.guest.case.nights and not @has_walked_out(id)
}

// The last day on which a guest is due at the pool. A longer stay is cut short by the week's end.
pub fn Resort.last_day(self, id: GuestId) -> Day {
  stay = @stays[id]
  Day.all[min(Int(stay.arrived) + stay.guest.case.nights - 1, Int(Day.sunday))]
}

pub fn Resort.has_walked_out(self, id: GuestId) -> Bool {
  @hearings.any(hearing => hearing.guest == id and hearing.verdict is :unpaid)
}
