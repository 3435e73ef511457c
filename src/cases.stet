// The three counts on which a complaint is judged, and the remedies that the desk can offer.
// Each table runs from least to most.

pub table Inconvenience | title: Str {
  trifling              | "Trifling"
  annoying              | "Annoying"
  serious               | "Serious"
  dreadful              | "Dreadful"
  ruinous               | "Ruinous"
}

pub const max_nights = 7

pub type Nights = Int where 1 <= it <= max_nights

pub table Loyalty | title: Str {
  basic           | "Basic"
  silver          | "Silver"
  gold            | "Gold"
  platinum        | "Platinum"
}

pub data Case { inconvenience: Inconvenience, nights: Nights, loyalty: Loyalty }

pub table Count | title: Str       | levels: Int {
  inconvenience | "Inconvenience"  | 5
  stay          | "Length of stay" | max_nights
  loyalty       | "Loyalty"        | 4
}

// How strong a case is on one count.
pub fn Case.level(self, count: Count) -> Int {
  claim 1 <= result <= count.levels

  match count {
    :inconvenience => Int(@inconvenience) + 1
    :stay => @nights
    :loyalty => Int(@loyalty) + 1
  }
}

// Whether this case is at least as strong on every count. Strength on one never makes up for
// another.
pub fn Case.is_at_least(self, other: Case) -> Bool {
  claim result == every count: Count { @level(count) >= other.level(count) }

  Int(@inconvenience) >= Int(other.inconvenience)
    and @nights >= other.nights
    and Int(@loyalty) >= Int(other.loyalty)
}

pub fn Case.is_weaker_on(self, count: Count, other: Case) -> Bool {
  @level(count) < other.level(count)
}

// How many levels this case would have to gain, over all counts, to be as strong as the other.
pub fn Case.shortfall(self, other: Case) -> Int {
  Count.all.sum(count => max(other.level(count) - @level(count), 0))
}

pub fn Case.describe(self, count: Count) -> Text {
  match count {
    :inconvenience => @inconvenience.title
    :stay => @nights.with_noun("night")
    :loyalty => @loyalty.title
  }
}

// Prices are in dollars.
pub table Remedy | title: Str   | phrase: Str    | price: Int {
  apology        | "Apology"    | "an apology"   | 0
  breakfast      | "Breakfast"  | "breakfast"    | 25
  dinner         | "Dinner"     | "dinner"       | 60
  upgrade        | "Upgrade"    | "an upgrade"   | 110
  free_night     | "Free night" | "a free night" | 200
}

pub fn Remedy.is_more_than(self, other: Remedy) -> Bool {
  claim result == (@price > other.price)

  Int(self) > Int(other)
}

pub const all_cases: List<Case> = list_cases()

fn list_cases() -> List<Case> {
  var cases = List<Case>()
  for inconvenience in Inconvenience.all {
    for nights in 1..=max_nights {
      for loyalty in Loyalty.all { cases.push(Case { inconvenience, nights, loyalty }) }
    }
  }

  cases
}

test "every case is listed once" (case: Case) { expect all_cases.count(each => each == case) == 1 }
