// Which screen is shown, and what each key does.
part proofs/view

import extra/term_ui as ui
import extra/tui { Event }
import ./app { App, random_seed }
import ./board
import ./case
import ./ink
import ./journey
import ./story

// This runs again after every key, so the state changes only inside a handler.
pub fn show(edit app: App) {
  // A question is put, a path tried or a nudge given only in answer to a key that was pressed.
  claim never uses case.Case.ask except [take_fork_keys]
  claim never uses case.Case.walk except [take_fork_keys]
  claim never uses journey.Journey.nudge except [take_fork_keys]

  ui.with_size((columns, rows) => {
    if columns < board.min_columns or rows < board.min_rows {
      ui.text(
        "Make the window at least {board.min_columns} by {board.min_rows}, or press q to quit."
      )
    } else if app.is_reading_help {
      story.help().show("help", ink.key("Space", "play"))
      if ui.is_pressed(:char(' ')) or ui.is_pressed(:enter) or ui.is_pressed(:escape) {
        app.is_reading_help = false
      }
    } else {
      show_journey(edit app)
    }
  })

  if ui.is_pressed(:char('?')) { app.is_reading_help = not app.is_reading_help }
  if is_quit_pressed() {
    if app.journey.is_under_way() { app.is_confirming_quit = true } else { ui.quit() }
  }

  if app.is_confirming_quit { confirm_quit(edit app) }
}

fn is_quit_pressed(help: Str = "") -> Bool {
  ui.is_pressed(:char('q'), help: help) or ui.is_pressed(:char('Q'))
}

fn confirm_quit(edit app: App) {
  ui.dialog("quit", "Leave the island?", () => {
    ui.text("This journey won't be saved.")
    if is_quit_pressed(help: "quit") { ui.quit() }
    if ui.is_pressed(:escape, help: "stay") { app.is_confirming_quit = false }
    ui.key_help()
  })
}

fn show_journey(edit app: App) {
  match app.journey.phase {
    :questioning => {
      take_fork_keys(edit app)
      ui.canvas((edit frame) => board.draw(edit frame, app.sight()))
    }
    :walked(_, _) => {
      // It's Space and not Enter, so that one Enter too many doesn't skip the explanation.
      app.debrief.show("debrief", ink.key("Space", "go on"))
      if ui.is_pressed(:char(' ')) { app.move_on() }
    }
    :crossed | :stranded => {
      story.ending(app.journey).show("ending", ink.key("Enter", "another island"))
      if ui.is_pressed(:enter) { app = App.new(random_seed()) }
    }
  }
}

// The claims in `show` allow no other way to the handler, so nothing can make up keys for it.
fn take_fork_keys(edit app: App) { ui.on_event(event => handle_fork_key(edit app, event)) }

// Returns false for a key that's left to the rest of the view.
fn handle_fork_key(edit app: App, event: Event) -> Bool uses nothing {
  :key(key, :plain | :shift) = event else return false
  app.notice = none
  visit = app.journey.case.visit
  match key {
    :char('q' | 'Q' | '?') => return false
    :char('n' | 'N') => app.nudge()
    :char(' ') => app.notebook.cycle(visit)
    :char('x' | 'X') => app.notebook.cross_out(visit)
    :up => app.notebook.move(visit, -1, 0)
    :down => app.notebook.move(visit, 1, 0)
    :left => app.notebook.move(visit, 0, -1)
    :right => app.notebook.move(visit, 0, 1)
    :char(letter) => app.choose(letter.lower_ascii())
    :enter => app.confirm()
    :backspace => app.undo()
    :escape => app.clear()
    else => return false
  }

  true
}
