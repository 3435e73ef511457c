// The frame around every scene, and the keys that always work.
import extra/term_ui as ui
import extra/tui { Style }
import ./challenge_view
import ./desk_view
import ./game { Game }
import ./memo_view
import ./pool_view
import ./resort { Resort }
import ./reviews

pub fn show(edit game: Game) {
  status_bar(game.resort)
  ui.column(height: :fill, () => match game.scene {
    :complaint(guest) => desk_view.show(edit game, guest)
    :pool(chats) => pool_view.show(edit game, chats)
    :challenge(story) => challenge_view.show_challenge(edit game, story)
    :verdict(hearing) => challenge_view.show_verdict(edit game, hearing)
    :closed => memo_view.show(game.resort)
  })

  if ui.is_pressed(:char('q'), help: "quit") { ui.quit() }
  ui.key_help()
}

fn status_bar(resort: Resort) {
  style = Style { reverse: true, bold: true }
  rating = if reviews.rating(resort) is some(stars) { "{stars} ★" } else { "no reviews" }
  ui.row(gap: 3, padding: (1, 0), style: style, () => {
    ui.label("BUT YOU GAVE THEM ONE", style: style, width: :fill)
    ui.label(resort.today.title, style: style)
    ui.label("${resort.ledger.funds.with_commas()} left", style: style)
    ui.label(rating, style: style)
  })
}
