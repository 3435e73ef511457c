// What every key does, and the line that lists the keys. They're listed in the order that they're
// asked about here. Scrolling is left to the widgets.
import extra/term_ui as ui
import ./app { App }
import ./cases { Count, Remedy }
import ./widgets { faint, run }

pub table for_offer(remedy: Remedy) -> Char {
  :apology    => '1'
  :breakfast  => '2'
  :dinner     => '3'
  :upgrade    => '4'
  :free_night => '5'
}

pub const for_giving_in: Char = 'g'

pub table for_excuse(count: Count) -> Char {
  :inconvenience => 'i'
  :stay          => 's'
  :loyalty       => 'l'
}

pub fn handle(edit app: App) {
  quit_on_ctrl_c(edit app)
  if app.game.scene is :closed {
    if ui.is_pressed(:char('q'), help: "print it and quit") { ui.quit() }
    return
  }

  if app.page is :scene {
    scene_keys(edit app)
    if ui.is_pressed(:char('p'), help: "policy so far") { app.page = :draft_policy }
    if ui.is_pressed(:char('?'), help: "rules") { app.page = :rules }
  } else if ui.is_pressed(:enter, help: "get to work") or ui.is_pressed(:escape) {
    app.page = :scene
  }

  if ui.is_pressed(:char('q'), help: "resign") { app.is_resigning = true }
}

fn scene_keys(edit app: App) {
  match app.game.scene {
    :complaint(_) => desk_keys(edit app)
    :pool(_) => pool_keys(edit app)
    :challenge(_) => challenge_keys(edit app)
    :verdict(_) => if ui.is_pressed(:enter, help: "next") { app.move_on() }
    :closed => {}
  }
}

fn desk_keys(edit app: App) {
  for remedy in Remedy.all {
    if ui.is_pressed(:char(for_offer(remedy))) { app.offer(remedy) }
  }

  undo_key(edit app)
}

fn pool_keys(edit app: App) {
  if ui.is_pressed(:left) { app.move_selection(-1) }
  if ui.is_pressed(:right) { app.move_selection(1) }
  if ui.is_pressed(:char('b'), help: "boat") { app.toggle_boat() }
  if ui.is_pressed(:enter, help: "go on") { app.move_on() }
  undo_key(edit app)
}

fn undo_key(edit app: App) {
  if ui.is_pressed(:char('u'), help: "undo") { app.take_back() }
}

fn challenge_keys(edit app: App) {
  if ui.is_pressed(:char(for_giving_in)) { app.reply(:concede) }
  for count in Count.all {
    if ui.is_pressed(:char(for_excuse(count))) { app.reply(:distinguish(count)) }
  }
}

// Left to `ui.run`, Ctrl-C would look like a signal or the end of the input, which print nothing.
// `ui.intercept_keys` would reach into dialogs too, but it makes every other key slower.
fn quit_on_ctrl_c(edit app: App) {
  if ui.is_pressed(:char('c'), mods: :ctrl) {
    app.has_quit_by_ctrl_c = true
    ui.quit()
  }
}

// ## The line of help

pub fn show_help(app: App) {
  ui.row(gap: 2, () => {
    // `ui.key_help` would spell out "left" and "right", and then wouldn't fit in 80 columns.
    if arrows_work(app) {
      ui.styled_text([run("← →"), run(" select", faint)], wraps: false)
    }

    ui.column(width: :fill, () => ui.key_help())
  })
}

fn arrows_work(app: App) -> Bool {
  app.page is :scene and app.game.scene is :pool(_) and not app.is_resigning
}

// ## Dialogs

// A dialog shuts out the shortcuts behind it, so this one takes Ctrl-C again. A claim in main.stet
// refuses any dialog that's opened another way.
pub fn dialog(edit app: App, name: Str, title: Str, contents: fn(edit App)) {
  ui.dialog(name, title, () => {
    quit_on_ctrl_c(edit app)
    contents(edit app)
    ui.key_help()
  })
}

// The q key is next to 1 and 2, and a slip shouldn't end the week.
pub fn confirm_resignation(edit app: App) {
  dialog(edit app, "resign", "Hand in your name tag?", (edit asked) => {
    if ui.is_pressed(:char('y'), help: "resign and print the policy") { ui.quit() }
    if ui.is_pressed(:char('n'), help: "stay") or ui.is_pressed(:escape) {
      asked.is_resigning = false
    }
  })
}
