// The frame around every scene. The other views only draw, and keys.stet has every key.
import extra/term_ui as ui
import extra/tui { Style }
import ./app { App }
import ./challenge_view
import ./desk_view
import ./keys
import ./memo_view
import ./pool_view
import ./resort { Resort }
import ./reviews
import ./rules_view

pub fn show(edit app: App) {
  status_bar(app.game.resort)
  match app.page {
    :rules => ui.scroll("rules", () => rules_view.show())
    :scene => show_scene(app)
    :draft_policy => memo_view.show(app.game)
  }

  keys.handle(edit app)
  keys.show_help(app)
  if app.is_resigning { keys.confirm_resignation(edit app) }
}

// The desk's scenes scroll only on a terminal that's smaller than 80 by 24. A scroll position is
// kept by name, so each scene has its own, and starts at the top.
fn show_scene(app: App) {
  game = app.game
  (complaints, hearings) = (game.resort.stays.size, game.resort.hearings.size)
  match game.scene {
    :complaint(guest) =>
      ui.scroll("complaint {complaints}", () => desk_view.show(game, guest, app.notice))
    :pool(afternoon) => pool_view.show(game, afternoon, app.selection)
    :challenge(story) =>
      ui.scroll("challenge {hearings}", () => challenge_view.show_challenge(game.resort, story))
    :verdict(hearing) =>
      ui.scroll("verdict {hearings}", () => challenge_view.show_verdict(game.resort, hearing))
    :closed => memo_view.show(game)
  }
}

fn status_bar(resort: Resort) {
  style = Style { reverse: true, bold: true }
  rating = if reviews.rating(resort) is some(stars) { "{stars} ★" } else { "no reviews" }
  ui.row(gap: 3, padding: (1, 0), style: style, () => {
    ui.label("BUT YOU GAVE THEM ONE", style: style, width: :fill)
    ui.label(resort.today.title, style: style)
    ui.label("${resort.ledger.funds.with_commas()} left", style: style)
    ui.label(rating, style: style)
  })
}
