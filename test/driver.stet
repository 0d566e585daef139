// Runs the built program, PROGRAM, on a terminal of its own, and watches what it draws.
import exec
import net
import settings
import tasks
import extra/tui

pub type Session { connection: net.ConnId, screen: tui.Pane }

// Starts the program on the folder `site`, and quits it once `play` has returned.
pub fn drive<E>(play: fn(edit Session) fails E) {
  program = settings.program("PROGRAM") else panic("PROGRAM isn't set")
  options = exec.Start {
    input: :terminal,
    output: :terminal,
    rows: 30,
    columns: 100,
    input_permit: exec.any_input(),
  }

  :started(child) = exec.start("{program} site", options) else panic("it didn't start")
  connection = Exec.stream(child, :input) else panic("it has no terminal")
  var terminal = Session { connection, screen: tui.Pane.new(100, 30, 0) }
  play(edit terminal)
  terminal.connection.add("q".bytes)

  // Read to the end, since it can't end while the terminal's buffer is full.
  while tasks.limit_waits(30s, () => terminal.connection.next()) is not none {}
  if not exec.wait_for_end(child) is :exited(0) { panic("it didn't end cleanly") }
}

// Types the keys, and waits until the screen shows `text`.
pub fn Session.press(edit self, keys: Str, text: Str) {
  start = Clock.monotonic()
  @connection.add(keys.bytes)
  while not @screen.frame(0).text().contains(text) {
    output = tasks.limit_waits(30s, () => @connection.next()) catch _ { none }
    _ = @screen.push(output else panic("it didn't show {text}, but {@screen.frame(0).text()}"))
  }

  Console.print("{(Clock.monotonic() - start).ms()} ms: {text}")
}
