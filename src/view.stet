// The frame around every scene, and the keys that always work.
import extra/term_ui as ui
import extra/tui { Style }
import ./challenge_view
import ./desk_view
import ./game { Game }
import ./memo_view
import ./pool_view { Selection }
import ./resort { Resort }
import ./reviews
import ./rules_view

type Page = rules | scene | draft_policy

pub type App {
  pub readonly game: Game,
  page: Page = :rules,
  selection: Selection = Selection.new(),
  notice: Text? = none,  // what the desk says of the last u, until the next offer
  is_resigning: Bool = false,
  pub readonly has_quit_by_ctrl_c: Bool = false,
}

pub fn App.new(seed: u32) -> App { App { game: Game.new(seed) } }

pub fn show(edit app: App) {
  quit_on_ctrl_c(edit app)
  status_bar(app.game.resort)
  match app.page {
    :rules => ui.scroll("rules", () => rules_view.show())
    :scene => show_scene(edit app.game, edit app.selection, edit app.notice)
    :draft_policy => memo_view.show(app.game)
  }

  page_keys(edit app)
  ui.row(gap: 2, () => {
    if app.page is :scene and app.game.scene is :pool(_) and not app.is_resigning {
      pool_view.arrow_help()
    }

    ui.column(width: :fill, () => ui.key_help())
  })

  if app.is_resigning { confirm_resignation(edit app) }
}

// The desk's scenes scroll only on a terminal that's smaller than 80 by 24. A scroll position is
// kept by name, so each scene has its own, and starts at the top.
fn show_scene(edit game: Game, edit selection: Selection, edit notice: Text?) {
  (complaints, hearings) = (game.resort.stays.size, game.resort.hearings.size)
  match copy game.scene {
    :complaint(guest) =>
      ui.scroll("complaint {complaints}", () => desk_view.show(edit game, guest, edit notice))
    :pool(afternoon) => pool_view.show(edit game, afternoon, edit selection)
    :challenge(story) =>
      ui.scroll("challenge {hearings}", () => challenge_view.show_challenge(edit game, story))
    :verdict(hearing) =>
      ui.scroll("verdict {hearings}", () => challenge_view.show_verdict(edit game, hearing))
    :closed => memo_view.show(game)
  }
}

// Left to `ui.run`, Ctrl-C would look like a signal or the end of the input, which print nothing.
fn quit_on_ctrl_c(edit app: App) {
  if ui.is_pressed(:char('c'), mods: :ctrl) {
    app.has_quit_by_ctrl_c = true
    ui.quit()
  }
}

fn page_keys(edit app: App) {
  if app.game.scene is :closed {
    if ui.is_pressed(:char('q'), help: "print it and quit") { ui.quit() }
    return
  }

  if app.page is :scene {
    if app.game.scene is :complaint(_) | :pool(_) and ui.is_pressed(:char('u'), help: "undo") {
      undo(edit app)
    }

    if ui.is_pressed(:char('p'), help: "policy so far") { app.page = :draft_policy }
    if ui.is_pressed(:char('?'), help: "rules") { app.page = :rules }
  } else if ui.is_pressed(:enter, help: "get to work") or ui.is_pressed(:escape) {
    app.page = :scene
  }

  if ui.is_pressed(:char('q'), help: "resign") { app.is_resigning = true }
}

fn undo(edit app: App) {
  if app.game.take_back() is some(offer) {
    app.notice = "You snatch back {offer.remedy.phrase} from {offer.guest.name}."
    app.selection = Selection.new()
  } else {
    app.notice = "Nothing to take back."
  }
}

// The q key is next to 1 and 2, and a slip shouldn't end the week.
fn confirm_resignation(edit app: App) {
  ui.dialog("resign", "Hand in your name tag?", () => {
    quit_on_ctrl_c(edit app)  // A dialog shuts out the shortcuts behind it.
    if ui.is_pressed(:char('y'), help: "resign and print the policy") { ui.quit() }
    if ui.is_pressed(:char('n'), help: "stay") or ui.is_pressed(:escape) {
      app.is_resigning = false
    }

    ui.key_help()
  })
}

fn status_bar(resort: Resort) {
  style = Style { reverse: true, bold: true }
  rating = if reviews.rating(resort) is some(stars) { "{stars} ★" } else { "no reviews" }
  ui.row(gap: 3, padding: (1, 0), style: style, () => {
    ui.label("BUT YOU GAVE THEM ONE", style: style, width: :fill)
    ui.label(resort.today.title, style: style)
    ui.label("${resort.ledger.funds.with_commas()} left", style: style)
    ui.label(rating, style: style)
  })
}
