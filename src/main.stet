// island [--seed N] [--save FILE]
//
// Island of Lying Guides: a game of deduction for the terminal.
import cli
import io
import screen_io { ScreenIo }
import settings
import terminal
import extra/term_ui as ui
import ./app { App }
import ./keeper { Location, Refusal, Saves, Shelf }
import ./view

// Cross an island by questioning guides who lie in hidden patterns.
data Options {
  seed: Int?,       // play the island with this number
  save: cli.File?,  // keep the game in this file
}

Options is cli.Cli { save as "--save FILE" }

// How long the program has to finish after a signal such as SIGTERM.
const time_to_stop = 5s

fn save_location(given: cli.File?) -> Location? {
  if given is some(file) {
    return Location { file: file.path(), folder: "{file.setting().parent_folder()}" }
  }

  folder = try (settings.path("XDG_DATA_HOME/island-of-lying-guides")
    else settings.path("LOCALAPPDATA/island-of-lying-guides")
    else settings.path("HOME/.local/share/island-of-lying-guides"))
  Location { file: "{folder}/save", folder }
}

// Runs the view until it ends. The game saves at these three moments, and at no others.
fn run_game(edit app: App) -> ui.Ending {
  keeper.save_at_start(edit app)
  options = ui.Options { uses_mouse: false, uses_alt: false }
  ui.run(edit app, options, (edit draft, edit provider) => with ui.View = edit provider {
    ui.intercept_keys(_ => {
      keeper.save_before_key(edit draft)
      false
    })

    view.show(edit draft)

    // A key may be handled in any pass, and a frame is painted only after the last. So a move is
    // saved before it's seen.
    keeper.save_changes(edit draft)
  })
}

// Takes over the terminal, runs the game, and then puts the terminal back.
fn run_on_screen(edit app: App) -> ui.Ending {
  (ending, received) =
    terminal.full_screen(time_to_stop, screen => with ScreenIo = screen.io() { run_game(edit app) })

  // If a signal stopped the program, it exits by that signal once main has returned.
  if received is some(signal) { Signals.exit_with_signal(signal) }
  ending
}

fn report(refusal: Refusal) -> u8 {
  match refusal {
    :in_use(file) => io.report(1, "island: {file} is in use by another game")
    :unreadable(file, none) => io.report(1, "island: {file} can't be read as a save")
    :unreadable(file, some(why)) => io.report(1, "island: {file} can't be read as a save: {why}")
  }
}

fn main() -> u8 {
  options = cli.read<Options>("island") catch e { return cli.report(e) }
  location = save_location(options.save)
  var (saves, app) = keeper.load(location, options.seed) catch refusal { return report(refusal) }
  ending = with Saves = Shelf { keeper: saves } { run_on_screen(edit app) } catch e {
    if e is Refusal(refusal) { return report(refusal) }
    return io.report(1, "island: can't use the terminal: {e}")
  }

  match ending {
    :quit => 0
    :interrupted => 130  // as a shell reports Ctrl-C
  }
}
