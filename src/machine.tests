// Plays the real main on a simulated machine, where a test can also kill it or change its files.
import file_details
import io
import extra/tui
import server/scenarios { HostProcess, becomes_true, main_host, read_file_bytes, start_command }
import ./app { App }
import ./journey { Journey }
import ./main
import ./save
import ./save_file

pub fn on_a_machine(scene: fn()) { scenarios.run(main.main, autostart: false, scene) }

// The same, for a user whose home folder is /h.
pub fn at_home(scene: fn()) {
  scenarios.run(main.main, autostart: false, settings: ["HOME=/h"], scene)
}

pub fn screen(game: HostProcess) -> Text {
  var pane = tui.Pane.new(80, 24, 0)
  _ = pane.push(game.terminal_output().bytes)
  pane.frame(0).text()
}

// Returns as soon as the screen has all of the texts.
pub fn expect_shown(game: HostProcess, texts: [Str]) {
  _ = becomes_true(2s, () => texts.all(text => screen(game).contains(text)))
  for text in texts { expect screen(game).contains(text) }
}

pub fn type_until(game: HostProcess, keys: Str, texts: [Str]) {
  game.type_text(keys)
  expect_shown(game, texts)
}

// The first question's row ends in its answer.
pub fn heard_yes(game: HostProcess) -> Bool {
  screen(game).lines().any(line => line.contains("#1") and line.contains("  Yes  "))
}

pub fn start(arguments: Str, opening: Str) -> HostProcess {
  game = start_command(arguments, has_terminal: true)
  expect_shown(game, [opening])
  game
}

pub fn start_afresh() -> HostProcess { start("--seed 1 --save S", "ISLAND OF LYING GUIDES") }

pub fn restart() -> HostProcess { start("--save S", "THE CAMP") }

pub fn reach_the_second_fork(options: Str = "--save S") -> HostProcess {
  game = start("--seed 1 {options}", "ISLAND OF LYING GUIDES")
  type_until(game, " ab1\rg2\r ", ["fork 2 of 9"])
  game
}

pub const camp_at_the_second_fork = "fork 2 of 9, with 1 star and 3 lanterns"

pub fn quit(game: HostProcess) {
  game.type_text("q")
  expect game.wait_for_exit(2s) == 0
}

pub fn kill(game: HostProcess) {
  game.signal(:kill)
  expect game.wait_for_exit(2s) is not none
}

// The game says this and exits with 1, and no file changes.
pub fn expect_refused(arguments: Str, complaint: Str) {
  before = main_host().edit_disk(disk => disk.files)
  game = start_command(arguments, has_terminal: true)
  expect game.wait_for_exit(2s) == 1 and main_host().edit_disk(disk => disk.files) == before
  expect "{game.stderr()}{game.terminal_output()}".contains(complaint)
}

pub fn save_bytes() -> List<u8> { read_file_bytes("S") else panic("there's no save") }

pub fn saved_journey() -> Journey {
  App.resumed(save.decode(save_bytes()) else panic("it can't be read")).journey
}

// Does something to the machine's files, as the player might in another terminal.
pub fn in_a_shell(command: fn() fails io.Error) {
  main_host().run_function(() => command() catch e { panic("the command failed: {e}") })
}

pub fn overwrite_save(contents: [u8]) { in_a_shell(() => save_file.overwrite("S", contents)) }

pub fn set_mode(path: Path, mode: Int) { in_a_shell(() => file_details.chmod(path, mode)) }
