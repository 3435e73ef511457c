// How to play.
import extra/term_ui as ui
import ./game { boat_seats, boat_tickets, budget, complaints_per_day }
import ./widgets { speech, strong }

pub fn show() {
  ui.panel("Welcome to the front desk of the Last Resort", gap: 1, padding: (1, 0), () => {
    ui.text(
      "“You have one week and ${budget.with_commas()}. Get me four stars. And whatever you do for one of them, remember that they talk.” (The manager)",
      style: speech,
    )
    rule(
      "Morning",
      "{complaints_per_day} guests complain. Each case has three counts: inconvenience, length of stay and loyalty. Being loud isn't one of them. Whatever you offer becomes a precedent.",
    )
    rule(
      "Afternoon",
      "Guests swap stories at the pool, their own and any they've heard, until they check out.",
    )
    rule(
      "The boat",
      "The pool forecasts tonight's winners. Before they talk, pick a guest with ← → and press b to ship them out. Passengers only talk to each other. {boat_seats} seats a day, {boat_tickets} free tickets a week.",
    )
    rule(
      "Evening",
      "They come back, quoting you. If their case is at least as strong on every count and they got less, you pay for the same remedy in full, and lose a star. If it's weaker on any count, say which. If they win and you can't pay, they walk out and leave no stars.",
    )
    rule("Sunday", "Head office writes down your policy.")
  })
}

fn rule(time: Str, words: Str) {
  ui.row(() => {
    ui.label(time, style: strong, width: :fixed(11))
    ui.text(words, width: :fill)
  })
}
