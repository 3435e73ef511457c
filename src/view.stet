// What the screen shows, and what each key does.
import extra/term_ui as ui
import ./cases { Remedy }
import ./game { Game }

pub fn show(edit game: Game) {
  ui.panel("Front desk", height: :fill, () => {
    case = game.waiting
    ui.label("${game.ledger.funds.with_commas()} left")
    ui.label("{case.inconvenience.title}, {case.nights} nights, {case.loyalty.title}")
  })

  for at, key in "12345".char_list() {
    remedy = Remedy.all[at]
    if ui.is_pressed(:char(key), help: remedy.title) { game.offer(remedy) }
  }

  if ui.is_pressed(:char('q'), help: "quit") { ui.quit() }
  ui.key_help()
}
