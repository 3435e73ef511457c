// A game lasts one week.

pub table Day | title: Str {
  monday      | "Monday"
  tuesday     | "Tuesday"
  wednesday   | "Wednesday"
  thursday    | "Thursday"
  friday      | "Friday"
  saturday    | "Saturday"
  sunday      | "Sunday"
}

pub fn Day.next(self) -> Day? { Day.all.get(Int(self) + 1) }

expect Day.monday.next() == :tuesday and Day.sunday.next() is none
