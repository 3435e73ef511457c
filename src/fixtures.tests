// Guests and cases that several modules' tests use.
import ./cases { Case }
import ./guests { Guest, Temper }

// A fair guest with this case hopes for dinner.
pub const middling = Case { inconvenience: :serious, nights: 3, loyalty: :silver }
pub const weakest = Case { inconvenience: :trifling, nights: 1, loyalty: :basic }
pub const strongest = Case { inconvenience: :ruinous, nights: 7, loyalty: :platinum }

pub fn visitor(name: Str, case: Case = middling, temper: Temper = :fair) -> Guest {
  Guest { name, complaint: "It rained.", case, temper }
}
