// Plays a whole week in the built program, PROGRAM, on a terminal of its own.
import exec
import net
import settings
import tasks
import extra/tui

const left = "\x1b[D"

// Plays the program's output on `screen`, which is a terminal emulator, until that shows `text`.
fn wait_for(terminal: net.Conn, edit screen: tui.Pane, text: Str) {
  while not screen.frame(0).text().contains(text) {
    output = tasks.limit_waits(10s, () => terminal.next()) catch _ { none }
    _ = screen.push(output else panic("it didn't show {text}, but {screen.frame(0).text()}"))
  }
}

fn main() {
  program = settings.program("PROGRAM") else panic("PROGRAM isn't set")
  options = exec.Start {
    input: :terminal,
    output: :terminal,
    rows: 24,
    columns: 80,
    input_permit: exec.any_input(),
  }

  :started(child) = exec.start(program, options) else panic("it didn't start")
  terminal = Exec.stream(child, :input) else panic("it has no terminal")
  var screen = tui.Pane.new(80, 24, 0)
  wait_for(terminal, edit screen, "Welcome to the front desk")
  terminal.add("\r2".bytes)
  wait_for(terminal, edit screen, "$2,475 left")

  // A slip of the finger is taken back.
  terminal.add("5u".bytes)
  wait_for(terminal, edit screen, "You snatch back a free night from ")
  wait_for(terminal, edit screen, "$2,475 left")

  // Monday's last guest at the pool takes the boat.
  terminal.add("2222{left}b".bytes)
  wait_for(terminal, edit screen, "] (boat)")

  // Each scene ignores the others' keys, so every round of these gets the week further on.
  terminal.add("g\r231".repeat(250).bytes)
  wait_for(terminal, edit screen, "on 35 guests")
  wait_for(terminal, edit screen, "You used 1 of 7 boat tickets.")
  terminal.add("q".bytes)
  wait_for(terminal, edit screen, "To try this week again, pass --seed ")

  // Read to the end, since it can't end while the terminal's buffer is full.
  while tasks.limit_waits(10s, () => terminal.next()) is not none {}
  if not exec.wait_for_end(child) is :exited(0) { panic("it didn't end cleanly") }
}
