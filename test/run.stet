// Types into the built program, PROGRAM, on a terminal of its own, and checks what it draws.
//
// It crosses a random island by following the nudges, so it meets the largest forks. The game is
// killed after each fork, and goes on from its save.
import exec
import io
import net
import settings
import system
import tasks
import extra/tui

fn shows(screen: tui.Pane, text: Str) -> Bool { screen.frame(0).text().contains(text) }

// Plays the program's output on `screen`, which is a terminal emulator, until that shows one of
// `texts`.
fn wait_for(terminal: net.Conn, edit screen: tui.Pane, texts: [Str], limit: Duration = 10s) {
  while screen.is_updating() or not texts.any(text => shows(screen, text)) {
    output = tasks.limit_waits(limit, () => terminal.next()) catch _ { none }
    _ = screen.push(output else panic("it didn't show {texts}, but {screen.frame(0).text()}"))
  }
}

fn pass_fork(terminal: net.Conn, edit screen: tui.Pane) {
  loop {
    terminal.add("n".bytes)
    wait_for(terminal, edit screen, ["Enter ask", "Enter walk"])
    is_walking = shows(screen, "Enter walk")
    terminal.add("\r".bytes)
    if is_walking {
      return wait_for(terminal, edit screen, ["Your answers proved it"])
    }

    wait_for(terminal, edit screen, ["choose a path"])
  }
}

fn start(program: system.Setting, save: Path) -> exec.Child {
  options = exec.Start {
    input: :terminal,
    output: :terminal,
    rows: 24,
    columns: 80,
    input_permit: exec.any_input(),
  }

  command: Command = "{program} --save {exec.any_argument(save)}"
  :started(child) = exec.start(command, options) else panic("it didn't start")
  child
}

fn expect_in_use(program: system.Setting, save: Path) {
  second = exec.run("{program} --save {exec.any_argument(save)}", timeout: 10s)
  if second.status is not :exited(1) or not second.error.contains("is in use") {
    panic("a second game wasn't kept out")
  }
}

// Passes one fork, and kills the game as soon as the explanation shows.
fn play_one_fork(program: system.Setting, save: Path, fork: Int) {
  child = start(program, save)
  terminal = Exec.stream(child, :input) else panic("it has no terminal")
  var screen = tui.Pane.new(80, 24, 0)
  if fork == 1 {
    wait_for(terminal, edit screen, ["ISLAND OF LYING GUIDES"])
  } else {
    wait_for(terminal, edit screen, ["fork {fork - 1} of 9, with 0 stars and 3 lanterns"])
    terminal.add(" ".bytes)
    wait_for(terminal, edit screen, ["You had a nudge"])
  }

  terminal.add(" ".bytes)
  wait_for(terminal, edit screen, ["fork {fork} of 9"])
  expect_in_use(program, save)
  pass_fork(terminal, edit screen)
  _ = Exec.signal(child, :kill, false)
  _ = exec.wait_for_end(child)
}

fn finish(program: system.Setting, save: Path) {
  child = start(program, save)
  terminal = Exec.stream(child, :input) else panic("it has no terminal")
  var screen = tui.Pane.new(80, 24, 0)
  wait_for(terminal, edit screen, ["Best journey  0 stars and 3 lanterns"])
  terminal.add("9".bytes)
  wait_for(terminal, edit screen, ["Parrot   Repeats"])

  // Of all picks, this one has the most unfair cases to search past: 22 of 28, at worst.
  terminal.add("\ty9".bytes)
  wait_for(terminal, edit screen, ["Yeasayer Always says Yes"], limit: 30s)
  terminal.add("\tp5".bytes)
  wait_for(terminal, edit screen, ["Fork 5 has no case with the Parrot"])
  terminal.add("\t  ".bytes)
  wait_for(terminal, edit screen, ["You've crossed the island"])
  terminal.add("q".bytes)

  // Read to the end, since it can't end while the terminal's buffer is full.
  while tasks.limit_waits(10s, () => terminal.next()) is not none {}
  if not exec.wait_for_end(child) is :exited(0) { panic("it didn't end cleanly") }
}

fn main() {
  program = settings.text("PROGRAM") else panic("PROGRAM isn't set")
  io.with_temp_folder(folder => {
    save: Path = "{folder}/not/made/yet/save"
    for fork in 1..=9 { play_one_fork(program, save, fork) }
    finish(program, save)
  })
}
