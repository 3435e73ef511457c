// The one way that tests press keys and see the screen, with no terminal.
import random
import extra/term_ui as ui
import ./app { App }
import ./game { Game }
import ./screens { words_of }
import ./view

// Keys are typed as a terminal sends them, so Enter is "\r".
pub const left = "\x1b[D"
pub const right = "\x1b[C"
pub const down = "\x1b[B"
pub const home = "\x1b[H"
pub const end = "\x1b[F"
pub const escape = "\x1b"  // This has to be typed last, since before another key it means Alt.
pub const ctrl_c = "\x03"

// With this seed and these keys, Sunday's pool has 30 guests.
pub const crowded_seed = 1078
pub const crowded_keys = "11111" + "\r11111".repeat(6)

// The program, running on a screen of its own.
pub data Driver { app: App, session: ui.Session }

// Starts at the opening page, as the program does.
pub fn Driver.at_opening_page(seed: u32, size: (Int, Int) = (80, 24)) -> Driver {
  Driver { app: App.new(seed), session: ui.Session.new(size) }
}

// Starts at the first complaint, with the opening page put away.
pub fn Driver.new(seed: u32, size: (Int, Int) = (80, 24)) -> Driver {
  var driver = Driver.at_opening_page(seed, size)
  _ = driver.press("\r")
  driver
}

// Types these keys, and returns the text that's then on the screen.
pub fn Driver.press(edit self, keys: Str) -> Text {
  @session.send_keys(keys)
  @screen()
}

pub fn Driver.screen(edit self) -> Text {
  @session.render((edit provider) => with ui.View = edit provider { view.show(edit @app) }).text()
}

// The screen after these keys are typed at the first complaint.
pub fn screen_after(seed: u32, keys: Str, size: (Int, Int) = (80, 24)) -> Text {
  var driver = Driver.new(seed, size)
  driver.press(keys)
}

// Every scene gets every scene's keys. The offers are dear enough that the money often runs out.
const desk_keys: List<Text> = ["1", "1", "2", "3", "4", "5", "g", "i", "s", "l", "\r", "\r"]
const shore_keys: List<Text> = desk_keys + ["\r"]
pub const boating_keys: List<Text> = desk_keys + [left, right, right, right, "b", "b", "b", "b"]

// The player sees `game` on the screen, and presses `key`, which leads to `after`. `status` is the
// screen's top line and `body` is the rest, each as one line of words.
pub data Turn { game: Game, status: Text, body: Text, key: Text, after: Game }

// Plays weeks by random keys, so that each view's tests can compare what it shows with the books.
pub fn play_weeks(count: u32, rows: Int = 24, keys: [Text] = shore_keys) -> List<Turn> {
  var turns = List<Turn>()
  for seed in 0..count {
    var driver = Driver.new(seed, (80, rows)), rng = random.new(seed)
    var screen = driver.screen()
    while driver.app.game.scene is not :closed {
      game = driver.app.game
      key = keys[rng.below(keys.size)]
      next = driver.press(key)
      (status, some(body)) = screen.cut('\n') else panic("the screen has only one line")
      turns.push(Turn {
        game,
        status: words_of(status),
        body: words_of(body),
        key,
        after: driver.app.game,
      })

      screen = next
    }
  }

  turns
}
