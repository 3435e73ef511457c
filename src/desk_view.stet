// A new complaint, and the remedies on offer.
import extra/term_ui as ui
import extra/tui { Run }
import ./app { Notice }
import ./cases { Case, Remedy }
import ./game { Game, complaints_per_day }
import ./guests { Guest }
import ./keys
import ./policy
import ./resort { Resort }
import ./reviews
import ./widgets { bad, case_rows, faint, gold, run, speech, star_run, strong }

pub fn show(game: Game, guest: Guest, notice: Notice?) {
  title = "Front desk: complaint {game.settled_today() + 1} of {complaints_per_day}"
  ui.panel(title, gap: 1, padding: (1, 0), () => {
    ui.column(() => {
      ui.styled_text([run(guest.name, strong), run(" {guest.temper.description}.")])
      ui.text("“{guest.complaint}”", style: speech)
    })

    ui.column(() => case_rows(guest.case))
  })

  ui.panel("Precedent", padding: (1, 0), () => show_advice(game.resort, guest.case))
  ui.panel(
    "Your offer, and their review",
    padding: (1, 0),
    () => for remedy in Remedy.all { offer_row(game.resort, guest, remedy) },
  )
  if notice is some(last) { ui.text("  {describe_notice(last)}") } else { last_ruling(game.resort) }
}

fn offer_row(resort: Resort, guest: Guest, remedy: Remedy) {
  key = "[{keys.for_offer(remedy)}] "
  listing = remedy.title.pad_end(11) + "${remedy.price}".pad_start(4) + "  "
  if not resort.ledger.can_afford(remedy) {
    return ui.label("{key}{listing}over budget", style: faint)
  }

  ui.styled_text([
    run(key, strong),
    run(listing),
    star_run(guest.stars_for(remedy)),
    risk(resort, guest.case, remedy),
  ])
}

fn risk(resort: Resort, case: Case, remedy: Remedy) -> Run {
  is_stingy = policy.owed(resort.remembered_rulings(), case).is_more_than(remedy)
  var warnings = List<Text>()
  if is_stingy { warnings.push("below precedent") }
  match resort.could_cite(case, remedy) {
    [] => {}
    [id] => warnings.push("{resort.guest(id).name} could cite this")
    several => warnings.push("{several.size} guests could cite this")
  }

  run("  " + warnings.join("; "), if is_stingy { gold } else { bad })
}

fn show_advice(resort: Resort, case: Case) {
  rulings = resort.ledger.rulings
  if rulings.is_empty() {
    ui.text("You've made no rulings yet.")
  } else {
    ui.text(describe_gap(policy.gap(rulings, case)))
  }

  remembered = resort.remembered_rulings()
  if policy.best_precedent(remembered, case) is some(ruling) and ruling.remedy is not :apology {
    ui.text("{resort.guest(ruling.guest).name} got {ruling.remedy.phrase} with no better a case.")
  } else {
    ui.text("This guest has nothing to cite, yet.")
  }

  // A precedent that beats all the remembered ones has to be a forgotten one.
  if policy.best_precedent(rulings, case) is some(ruling)
      and ruling.remedy.is_more_than(policy.owed(remembered, case)) {
    name = resort.guest(ruling.guest).name
    ui.text("Nobody here remembers that {name} got {ruling.remedy.phrase}.")
  }
}

table describe_gap(gap: Int) -> Str {
  ..=-1 => "Your rulings contradict each other here."
  0     => "Your rulings leave just one consistent answer."
  1..   => "Your rulings leave a gap here."
}

fn describe_notice(notice: Notice) -> Text {
  match notice {
    :taken_back(offer) => "You snatch back {offer.remedy.phrase} from {offer.guest.name}."
    :nothing_to_take_back => "Nothing to take back."
  }
}

fn last_ruling(resort: Resort) {
  ruling = resort.ledger.rulings.last() else return
  if ruling.day != resort.today { return }
  ui.styled_text([
    run(
      "  {resort.guest(ruling.guest).name} accepts {ruling.remedy.phrase} and heads for the pool. ",
      faint,
    ),
    star_run(reviews.stars(resort, ruling.guest)),
  ])
}
