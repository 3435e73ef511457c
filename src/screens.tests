// Plays weeks by the keys, so that each view's tests can compare what it shows with the books.
// The words are spelled out again here, since a slip in the program's own would be on both sides.
import random
import extra/term_ui as ui
import ./cases { Case, Remedy }
import ./game { Game }
import ./view { App }

// The player sees `game` on the screen, and presses `key`, which leads to `after`. `status` is the
// screen's top line and `body` is the rest, each as one line of words.
pub data Turn { game: Game, status: Text, body: Text, key: Char, after: Game }

pub const left = "\x1b[D"
pub const right = "\x1b[C"

// Every scene gets every scene's keys. The offers are dear enough that the money often runs out.
const shore_keys = "112345gisl\r\r\r"

// These use the boat too. < and > stand for the arrows.
pub const boating_keys = "112345gisl\r\r<>>>bbbb"

pub fn play_weeks(count: u32, rows: Int = 24, keys: Str = shore_keys) -> List<Turn> {
  var turns = List<Turn>()
  for seed in 0..count {
    var app = App.new(seed), session = ui.Session.new((80, rows)), rng = random.new(seed)
    var screen = press(edit session, edit app, "\r")
    while app.game.scene is not :closed {
      game = app.game
      key = Char(keys[rng.below(keys.size)])
      next = press(edit session, edit app, "{key}".replace("<", left).replace(">", right))
      (status, some(body)) = screen.cut('\n') else panic("the screen has only one line")
      turns.push(Turn {
        game,
        status: words_of(status),
        body: words_of(body),
        key,
        after: app.game,
      })

      screen = next
    }
  }

  turns
}

// A Session runs the view with no terminal.
pub fn press(edit session: ui.Session, edit app: App, typed: Str) -> Text {
  session.send_keys(typed)
  session.render((edit provider) => with ui.View = edit provider { view.show(edit app) }).text()
}

// Leaves out borders and spacing, so that it doesn't matter where a line wraps.
pub fn words_of(screen: Str) -> Text {
  var text = ""
  for char in screen.chars {
    if char is not '│' | '─' | '╭' | '╮' | '╰' | '╯' { text.push_char(char) }
  }

  text.words().list().join(" ")
}

// The part of a screen from the end of `start` up to `end`.
pub fn between(screen: Str, start: Str, end: Str) -> Text {
  (_, some(rest)) = screen.cut_text(start) else panic("the screen lacks {start}")
  (part, some(_)) = rest.cut_text(end) else panic("the screen lacks {end}")
  part.trim()
}

pub data Listing { title: Text, phrase: Text, price: Int }

pub fn listing(remedy: Remedy) -> Listing {
  match remedy {
    :apology => Listing { title: "Apology", phrase: "an apology", price: 0 }
    :breakfast => Listing { title: "Breakfast", phrase: "breakfast", price: 25 }
    :dinner => Listing { title: "Dinner", phrase: "dinner", price: 60 }
    :upgrade => Listing { title: "Upgrade", phrase: "an upgrade", price: 110 }
    :free_night => Listing { title: "Free night", phrase: "a free night", price: 200 }
  }
}

pub data Meters { inconvenience: Text, stay: Text, loyalty: Text }

pub fn meters(case: Case) -> Meters {
  Meters {
    inconvenience: match case.inconvenience {
      :trifling => "●○○○○ Trifling"
      :annoying => "●●○○○ Annoying"
      :serious => "●●●○○ Serious"
      :dreadful => "●●●●○ Dreadful"
      :ruinous => "●●●●● Ruinous"
    },
    stay: match case.nights {
      1 => "●○○○○○○ 1 night"
      else => "{"●".repeat(case.nights)}{"○".repeat(7 - case.nights)} {case.nights} nights"
    },
    loyalty: match case.loyalty {
      :basic => "●○○○ Basic"
      :silver => "●●○○ Silver"
      :gold => "●●●○ Gold"
      :platinum => "●●●● Platinum"
    },
  }
}

pub fn star_row(stars: Int) -> Str {
  ["☆☆☆☆☆", "★☆☆☆☆", "★★☆☆☆", "★★★☆☆", "★★★★☆", "★★★★★"][stars]
}
