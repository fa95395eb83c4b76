// Plays one job to its end in the built program, PROGRAM, on a terminal of its own.
import exec
import net
import settings
import tasks
import extra/tui

// This is for the whole game. A limit on each read would never be reached while a tap runs, since
// the ripples keep the output coming.
const time_limit = 10s

// Plays the program's output on `screen`, which is a terminal emulator, until that shows `text`.
fn wait_for(terminal: net.Conn, edit screen: tui.Pane, text: Str) {
  while not screen.frame(0).text().contains(text) {
    output = terminal.next() catch _ { none }
    _ = screen.push(output else panic("it didn't show {text}, but {screen.frame(0).text()}"))
  }
}

fn play() {
  program = settings.program("PROGRAM") else panic("PROGRAM isn't set")
  options = exec.Start {
    input: :terminal,
    output: :terminal,
    rows: 24,
    columns: 80,
    input_permit: exec.any_input(),
  }

  :started(child) = exec.start("{program} 3", options) else panic("it didn't start")
  terminal = Exec.stream(child, :input) else panic("it has no terminal")
  var screen = tui.Pane.new(80, 24, 0)
  wait_for(terminal, edit screen, "Pencil on cover 1")

  // Job 3's fault is in the bathroom's drain: from cover 2, north 1 m, right 5 m, left 1 m.
  (up, right, left) = ("\x1b[A", "\x1b[C", "\x1b[D")
  terminal.add("b2{up}{right}{up.repeat(4)}{left}".bytes)
  wait_for(terminal, edit screen, " 7 m of 18")
  wait_for(terminal, edit screen, "Water gurgles behind it!")
  terminal.add("WDDDDDWx\r".bytes)
  wait_for(terminal, edit screen, "FIXED")
  wait_for(terminal, edit screen, "╠═══╝")
  terminal.add("q".bytes)

  // Read to the end, since it can't end while the terminal's buffer is full.
  while terminal.next() is not none {}
  if not exec.wait_for_end(child) is :exited(0) { panic("it didn't end cleanly") }
}

fn main() { tasks.limit_waits(time_limit, () => play()) }
