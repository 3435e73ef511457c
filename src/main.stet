// but-you-gave-them-one [--seed N]
//
// Runs the game on the terminal, and then prints the policy.
import cli
import io
import screen_io { ScreenIo }
import terminal
import extra/term_ui as ui
import ./app { App }
import ./keys
import ./memo
import ./view

// Head office's verdict is only reached through these two, which keep it for a week that's over.
claim never uses memo.fate except [memo.lines, memo.printout]

// Open a dialog with `keys.dialog`. In any other, Ctrl-C would end the game and print nothing.
claim never uses ui.dialog except [keys.dialog]

// A guest services game in which every favor becomes a precedent.
data Options {
  seed: u32?,  // the same seed and the same keys replay the same week
}

Options is cli.Cli { seed as "--seed N" }

// Seeds that the game picks are short enough to pass on to a friend.
const fresh_seeds = 1_000_000

// How long the program has to finish after a signal such as SIGTERM.
const time_to_stop = 5s

// The exit code that a shell reports for Ctrl-C.
const interrupted_code: u8 = 130

// Takes over the terminal, runs the view until it ends, and then puts the terminal back.
fn run_on_screen(edit app: App) -> ui.Ending {
  // For redirected input, `full_screen` would only say that something is invalid.
  if not Terminal.is_terminal(:input) { fail terminal.NoTerminal {} }

  (ending, received) = terminal.full_screen(time_to_stop, screen => with ScreenIo = screen.io() {
    ui.run(edit app, (edit draft, edit provider) => with ui.View = edit provider {
      view.show(edit draft)
    })
  })

  // If a signal stopped the program, it exits by that signal once main has returned.
  if received is some(signal) { Signals.exit_with_signal(signal) }
  ending
}

fn main() -> u8 {
  options = cli.read<Options>("but-you-gave-them-one") catch e { return cli.report(e) }
  seed = options.seed else u32(Random.below(fresh_seeds))
  var app = App.new(seed)
  ending = run_on_screen(edit app) catch e {
    return io.report(1, "but-you-gave-them-one: can't use the terminal: {e}")
  }

  match ending {
    :quit => {
      Console.print("{memo.printout(app.game)}\n\nTo try this week again, pass --seed {seed}.")
      if app.has_quit_by_ctrl_c { interrupted_code } else { 0 }
    }
    :interrupted => interrupted_code  // by a signal, or the end of the input
  }
}
