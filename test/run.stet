// Types into the built program, PROGRAM, on a terminal of its own, and checks what it draws.
//
// It crosses a random island by following the nudges, so it meets the largest forks.
import exec
import net
import settings
import tasks
import extra/tui

fn shows(screen: tui.Pane, text: Str) -> Bool { screen.frame(0).text().contains(text) }

// Plays the program's output on `screen`, which is a terminal emulator, until that shows one of
// `texts`.
fn wait_for(terminal: net.Conn, edit screen: tui.Pane, texts: [Str]) {
  while screen.is_updating() or not texts.any(text => shows(screen, text)) {
    output = tasks.limit_waits(10s, () => terminal.next()) catch _ { none }
    _ = screen.push(output else panic("it didn't show {texts}, but {screen.frame(0).text()}"))
  }
}

fn pass_fork(terminal: net.Conn, edit screen: tui.Pane) {
  loop {
    terminal.add("n".bytes)
    wait_for(terminal, edit screen, ["Enter ask", "Enter walk"])
    is_walking = shows(screen, "Enter walk")
    terminal.add("\r".bytes)
    if is_walking {
      return wait_for(terminal, edit screen, ["Your answers proved it"])
    }

    wait_for(terminal, edit screen, ["choose a path"])
  }
}

fn main() {
  program = settings.program("PROGRAM") else panic("PROGRAM isn't set")
  options = exec.Start {
    input: :terminal,
    output: :terminal,
    rows: 24,
    columns: 80,
    input_permit: exec.any_input(),
  }

  :started(child) = exec.start(program, options) else panic("it didn't start")
  terminal = Exec.stream(child, :input) else panic("it has no terminal")
  var screen = tui.Pane.new(80, 24, 0)
  wait_for(terminal, edit screen, ["ISLAND OF LYING GUIDES"])
  for fork in 1..=9 {
    terminal.add(" ".bytes)
    wait_for(terminal, edit screen, ["fork {fork} of 9"])
    pass_fork(terminal, edit screen)
  }

  terminal.add(" ".bytes)
  wait_for(terminal, edit screen, ["You've crossed the island"])
  terminal.add("q".bytes)

  // Read to the end, since it can't end while the terminal's buffer is full.
  while tasks.limit_waits(10s, () => terminal.next()) is not none {}
  if not exec.wait_for_end(child) is :exited(0) { panic("it didn't end cleanly") }
}
