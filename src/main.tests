// These tests run the real main on a fake terminal. Time is simulated, so waiting takes no time.
import sockets { FakeSignals }
import system { FakeEnv, FakeLog, FakeStdin, FakeStdout }
import tasks { Exit }
import unix { FakeTerminal, SignalKind }
import ./driver { ctrl_c, right, screen_after }
import ./screens { between }

with Env = FakeEnv.new(),
  Log = FakeLog.new(),
  Signals = FakeSignals.new(),
  Stdin = FakeStdin { input: [], stays_open: true },
  Stdout, Console = FakeStdout.new(),
  Terminal = FakeTerminal.new()

// What's printed once these keys, typed at the opening page, have ended the game.
fn printed_after(seed: u32, keys: Str, exit_code: u8 = 0) -> Text {
  run_as_written()
  Env.arguments = ["--seed", "{seed}"]
  Stdout.out = []
  Stdin.after(1s, keys)
  expect main() == exit_code
  text_after_screen()
}

const leave_full_screen = "\x1b[?1049l"

fn text_after_screen() -> Text {
  Stdout.out.utf8_lossy().cut_text(leave_full_screen).1 else panic("the screen wasn't put away")
}

// ## Quitting

test "resigning puts the terminal back and prints the policy" {
  // If the q were lost, the program would rightly keep running.
  run_as_written()
  Stdin.after(1s, "\r2")
  Stdin.after(2s, "qy")
  expect main() == 0 and Terminal.mode is :normal
  expect Stdout.out.contains("Front desk")
  expect Stdout.out.contains("§1  Breakfast for ")
}

test "resigning after one happy guest earns no ending" {
  printed = printed_after(1, "\r5qy")
  expect printed.contains("\nRating: 5.0 stars. You resigned on Monday.\n\n")
  expect not printed.contains("Head office")
  expect printed.contains("§2  To everyone else, we are very sorry.")
}

test "the week isn't over until Sunday's pool has been left" {
  (keys, ending) =
    each(("qy", "You resigned on Sunday."), ("\rq", "You may keep your job, and your name tag."))
  expect printed_after(1, "\r33333".repeat(7) + keys).contains("\nRating: 3.8 stars. {ending}\n\n")
}

test "a week of breakfasts ends in towels" {
  printed = printed_after(9, "\r" + "22222\r".repeat(7) + "q")
  expect printed.contains("You spent $875 of $2,500 on 35 guests, and lost 0 of 0 challenges.")
  expect printed.contains("Rating: 2.5 stars. You've been moved to towels.")
}

test "offers that were taken back leave no trace in print" {
  expect printed_after(9, "\r5u331u333qy") == printed_after(9, "\r33333qy")
}

test "the first day in README.md runs as shown" {
  expect screen_after(9, "51111").contains("Tonight: 2 winners, $400.")
  expect screen_after(9, "51111{right}b").contains("Tonight: no winners.")
  expect printed_after(9, "\r51111{right}b\rqy").contains("""
    §1  Free night for anyone, over any complaint at all.
          See Mrs. Kowalski, Monday: “The ocean is louder than it was in the
          brochure.”
    §2  An apology is no longer enough for anyone.
    """)
}

// ## Ctrl-C

test "Ctrl-C on the final policy prints it, with head office's verdict and the seed" {
  week = "\r" + "33333\r".repeat(7)
  printed = printed_after(1, "{week}{ctrl_c}", exit_code: 130)
  expect printed.contains("Rating: 3.8 stars. You may keep your job, and your name tag.")
  expect printed.ends_with("To try this week again, pass --seed 1.\n")
  expect printed == printed_after(1, "{week}q")
}

test "Ctrl-C before the week has closed resigns without asking" {
  printed = printed_after(9, each("\r333{ctrl_c}", "\r333q{ctrl_c}"), exit_code: 130)
  expect printed.contains("Rating: 4.6 stars. You resigned on Monday.")
  expect printed == printed_after(9, "\r333qy")
}

test "Ctrl-C on the opening page prints the empty policy and the seed" {
  expect printed_after(9, ctrl_c, exit_code: 130).ends_with(
    "You made no rulings. It's the only safe policy.\n\nTo try this week again, pass --seed 9.\n"
  )
}

// q and then y quit from any screen. The keys that follow Ctrl-C would carry on from any scene.
fn expect_ctrl_c_to_quit(seed: u32, keys: Str) {
  expect printed_after(seed, "{keys}{ctrl_c}n\rg\r1", exit_code: 130)
    == printed_after(seed, "{keys}qy")
}

test "Ctrl-C stops at once and prints what quitting does, at every scene and on every page" {
  (pool, sunday) = ("\r51111", "\r33333".repeat(7))
  scene: Text = each("", "\r5", "\r5u", "{pool}b", "{pool}\r", "{pool}\rg", sunday)
  expect_ctrl_c_to_quit(9, scene + each("", "p", "?", "q", "pq"))
}

test "Ctrl-C stops at once on the final policy too" {
  expect_ctrl_c_to_quit(9, "\r33333".repeat(7) + each("\r", "\rp", "\r?"))
}

// Forty keys are too few to close the week, after which a q would quit before Ctrl-C was pressed.
test "Ctrl-C prints what quitting does, after any keys" (seed: u32, choices: [u8; 40]) {
  keys = "12345gislbup?qn\r\r\r"
  expect_ctrl_c_to_quit(seed, choices.map(choice => "{Char(keys[choice % keys.size])}").join(""))
}

test "Ctrl-C at the pool sails no boat" {
  printed = printed_after(1, "\r51111b{ctrl_c}", exit_code: 130)
  expect printed.contains("You resigned on Monday.") and not printed.contains("boat tickets")
}

test "the seed that Ctrl-C prints replays a week that was given none" {
  run_as_written()
  Stdin.after(1s, "\r135{ctrl_c}")
  expect main() == 130
  printed = text_after_screen()
  seed = between(printed, "pass --seed ", ".").to_int() else panic("the seed isn't a number")
  expect printed_after(u32(seed), "\r135qy") == printed
}

// ## Signals, and the end of the input

test "a signal from outside prints nothing" {
  run_as_written()
  signal: SignalKind = each(:int, :term, :hup, :quit)
  Stdin.after(1s, "\r333")
  Signals.after(2s, signal)
  _ = main()
  expect Signals.exit_signal == signal and text_after_screen() == ""
}

test "the terminal is put back after SIGTERM" {
  run_as_written()  // If the signal were lost, the program would rightly keep running.
  Signals.after(1s, :term)
  _ = main()
  expect Terminal.mode is :normal and Signals.exit_signal == :term
}

test "the end of the input prints nothing" {
  Stdin.stays_open = false
  expect printed_after(1, "\r333", exit_code: 130) == ""
}

// ## Starting

test "it says so if there's no terminal, for its input, its output or both" {
  run_as_written()
  Terminal.attached = each(true, false)
  (piped_input, piped_output) = (each(true, false), each(true, false))
  Terminal.has_piped_input = piped_input
  Terminal.has_piped_output = piped_output
  Stdin.after(1s, "qy")
  if Terminal.attached and not piped_input and not piped_output {
    expect main() == 0
  } else {
    expect main() == 1 and Stdout.out.is_empty()
    expect Log.lines == [
      "but-you-gave-them-one: can't use the terminal: there's no terminal to read keys from or to draw on",
    ]
  }
}

test "--seed chooses the week" {
  run_as_written()
  Env.arguments = ["--seed", "4294967295"]
  Stdin.after(1s, "\r5qy")
  expect main() == 0
  var same_week = copy App.new(4294967295).game
  same_week.offer(:free_night)
  expect Stdout.out.contains(memo.printout(same_week))
  expect Stdout.out.contains("pass --seed 4294967295.")
}

test "a bad seed is refused" {
  Env.arguments = ["--seed", each("-1", "4294967296", "pool")]
  expect main() == 2
}

test "--help prints the usage, and needs no terminal" {
  Terminal.attached = false
  Env.arguments = ["--help"]

  // It quits without returning, which would end the test too if main had no task of its own.
  tasks.each_index(1, _ => { _ = main() })
  expect Exit.quit.calls.map(call => call.args.code) == [0]
  expect Stdout.out.contains("--seed N")
}
