// Reads screens, and says what they should show. The words are spelled out again here, since a slip
// in the program's own would be on both sides.
import ./cases { Case, Remedy }

// Leaves out borders and spacing, so that it doesn't matter where a line wraps.
pub fn words_of(screen: Str) -> Text {
  var text = ""
  for char in screen.chars {
    if char is not '│' | '─' | '╭' | '╮' | '╰' | '╯' { text.push_char(char) }
  }

  text.words().list().join(" ")
}

// The part of a screen from the end of `start` up to `end`.
pub fn between(screen: Str, start: Str, end: Str) -> Text {
  (_, some(rest)) = screen.cut_text(start) else panic("the screen lacks {start}")
  (part, some(_)) = rest.cut_text(end) else panic("the screen lacks {end}")
  part.trim()
}

pub data Listing { title: Text, phrase: Text, price: Int }

pub fn listing(remedy: Remedy) -> Listing {
  match remedy {
    :apology => Listing { title: "Apology", phrase: "an apology", price: 0 }
    :breakfast => Listing { title: "Breakfast", phrase: "breakfast", price: 25 }
    :dinner => Listing { title: "Dinner", phrase: "dinner", price: 60 }
    :upgrade => Listing { title: "Upgrade", phrase: "an upgrade", price: 110 }
    :free_night => Listing { title: "Free night", phrase: "a free night", price: 200 }
  }
}

pub data Meters { inconvenience: Text, stay: Text, loyalty: Text }

pub fn meters(case: Case) -> Meters {
  Meters {
    inconvenience: match case.inconvenience {
      :trifling => "●○○○○ Trifling"
      :annoying => "●●○○○ Annoying"
      :serious => "●●●○○ Serious"
      :dreadful => "●●●●○ Dreadful"
      :ruinous => "●●●●● Ruinous"
    },
    stay: match case.nights {
      1 => "●○○○○○○ 1 night"
      else => "{"●".repeat(case.nights)}{"○".repeat(7 - case.nights)} {case.nights} nights"
    },
    loyalty: match case.loyalty {
      :basic => "●○○○ Basic"
      :silver => "●●○○ Silver"
      :gold => "●●●○ Gold"
      :platinum => "●●●● Platinum"
    },
  }
}

pub fn star_row(stars: Int) -> Str {
  ["☆☆☆☆☆", "★☆☆☆☆", "★★☆☆☆", "★★★☆☆", "★★★★☆", "★★★★★"][stars]
}
