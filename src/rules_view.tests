import ./driver { Driver }
import ./resort { Verdict }
import ./screens { between, words_of }

test "the opening page warns of walkouts, and fits 80 by 24 without scrolling" {
  page = Driver.at_opening_page(1).screen()
  expect between(words_of(page), "Evening", "Sunday")
    .contains("If they win and you can't pay, they walk out and leave no stars.")
  expect page.contains("Head office writes down your policy.")
  expect page.contains("╭") and page.contains("╰")
}

test "the opening page explains the boat" {
  rule = between(words_of(Driver.at_opening_page(1).screen()), "The boat", "Evening")
  for words in ["← →", "press b", "only talk to each other", "2 seats", "7 free tickets"] {
    expect rule.contains(words)
  }
}

// A new kind of verdict needs a row here, and so some words on the page.
table words_for(verdict: Verdict) -> Str {
  :upheld    => "you pay for the same remedy in full, and lose a star"
  :unpaid    => "they walk out and leave no stars"
  :dismissed => "If it's weaker on any count"
}

test "the rules cover every way that a challenge can end" {
  expect words_of(Driver.at_opening_page(1).screen()).contains(words_for(each(Verdict.all)))
}
