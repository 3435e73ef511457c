// Starts the built program, PROGRAM, on a terminal of its own, as `echo x | PROGRAM` would.
import exec
import settings
import tasks

fn main() {
  program = settings.program("PROGRAM") else panic("PROGRAM isn't set")
  options = exec.Start {
    input: :pipe,
    output: :terminal,
    error: :pipe,
    rows: 24,
    columns: 80,
    input_permit: exec.any_input(),
  }

  :started(child) = exec.start(program, options) else panic("it didn't start")
  input = Exec.stream(child, :input) else panic("it has no standard input")
  errors = Exec.stream(child, :error) else panic("it has no standard error")
  input.add("x\n".bytes) catch _ {}  // It may have ended already.
  var said = List<u8>()
  while tasks.limit_waits(10s, () => errors.next()) is some(piece) { said.extend(piece) }
  if not said.contains("there's no terminal to read keys from or to draw on") {
    panic("it said {said.utf8_lossy()}")
  }

  if not exec.wait_for_end(child) is :exited(1) { panic("it didn't exit with 1") }
}
