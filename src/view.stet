// Which screen is shown, and what each key does.
part proofs/view

import extra/term_ui as ui
import extra/tui { Event, Key, Run }
import ./app { App }
import ./board
import ./case
import ./climb { Stage }
import ./guides { Pattern }
import ./ink
import ./journey
import ./play { Action, Play }
import ./practice { Practice }
import ./story

// This runs again after every key, so the state changes only inside a handler.
pub fn show(edit app: App) {
  // A question is put, a path tried or a nudge given only in answer to a key that was pressed.
  claim never uses case.Case.ask except [take_journey_keys, take_practice_keys]
  claim never uses case.Case.walk except [take_journey_keys, take_practice_keys]
  claim never uses Play.act except [take_journey_keys, take_practice_keys]
  claim never uses journey.Journey.act except [take_journey_keys]
  claim never uses Practice.act except [take_practice_keys]

  ui.with_size((columns, rows) => {
    if columns < board.min_columns or rows < board.min_rows {
      ui.text(
        "Make the window at least {board.min_columns} by {board.min_rows}, or press q to quit."
      )
      if app.warning() is some(warning) { ui.text(warning) }
    } else {
      show_screen(edit app)
    }
  })

  if ui.is_pressed(:char('?')) { app.is_reading_help = not app.is_reading_help }
  take_quit_key(edit app)
  if app.quit_question != :closed { show_quit_question(edit app) }
}

fn show_screen(edit app: App) {
  if app.is_reading_help {
    show_help(edit app)
  } else if app.screen == :journey {
    show_journey(edit app)
  } else if app.practice.play is none {
    show_camp(edit app)
  } else {
    show_practice(edit app.practice, app.warning())
  }

  if ui.is_pressed(:tab) { app.make_camp() }
}

// A capital counts too.
fn is_letter_pressed(letter: Char, help: Str = "") -> Bool {
  ui.is_pressed(:char(letter), help: help) or ui.is_pressed(:char(letter.upper_ascii()))
}

fn take_quit_key(edit app: App, help: Str = "") {
  if not is_letter_pressed('q', help) { return }
  if app.must_ask_to_quit() { app.ask_to_quit() } else { ui.quit() }
}

fn show_quit_question(edit app: App) {
  ui.dialog("quit", "Leave the island?", () => {
    subject = if app.journey.is_under_way() { "This journey" } else { "Your latest play" }
    ui.text(if app.is_at_risk() { "{subject} won't be saved." } else { "{subject} is now saved." })
    take_quit_key(edit app, help: "quit")
    if ui.is_pressed(:escape, help: "stay") { app.stay() }
    ui.key_help()
  })
}

// The keys below a page that Tab leaves for the camp.
fn keys_with_camp(name: Str, meaning: Str) -> List<Run> {
  ink.key(name, meaning) + ink.key("Tab", "camp")
}

fn show_help(edit app: App) {
  story.help().show(
    "help",
    keys_with_camp("Space", if app.screen == :journey { "play" } else { "back" }),
    app.warning(),
  )
  if ui.is_pressed(:char(' ')) or ui.is_pressed(:enter) or ui.is_pressed(:escape) {
    app.is_reading_help = false
  }
}

fn show_camp(edit app: App) {
  keys = ink.key("Space", "journey")
    + ink.key("j", "new journey")
    + ink.key("1-9", "practice")
    + ink.key("?", "help")
  app.camp().page().show("camp", keys, app.warning())
  if ui.is_pressed(:char(' ')) { app.screen = :journey }
  for pattern in Pattern.all {
    if is_letter_pressed(pattern.key) { app.practice.toggle_pick(pattern) }
  }

  for at, digit in "123456789".char_list() {
    if ui.is_pressed(:char(digit)) { app.practice.deal(Stage.all[at]) }
  }

  if is_letter_pressed('j') {
    if app.journey.is_under_way() {
      app.screen = :new_journey_question
    } else {
      app.start_journey()
    }
  }

  if app.screen == :new_journey_question { show_new_journey_question(edit app) }
}

fn show_new_journey_question(edit app: App) {
  ui.dialog("new journey", "Start a new journey?", () => {
    ui.text("The one that's under way will be lost.")
    if is_letter_pressed('j', help: "start anew") { app.start_journey() }
    if ui.is_pressed(:escape, help: "keep it") { app.screen = :camp }
    take_quit_key(edit app)
    ui.key_help()
  })
}

fn show_journey(edit app: App) {
  if app.journey.has_ended() {
    story.ending(app.journey)
      .show("ending", keys_with_camp("Enter", "another island"), app.warning())
    if ui.is_pressed(:enter) { app.start_journey() }
  } else if app.journey.play.explanation is some(page) {
    // It's Space and not Enter, so that one Enter too many doesn't skip the explanation.
    page.show("debrief", keys_with_camp("Space", "go on"), app.warning())
    if ui.is_pressed(:char(' ')) { app.move_on() }
  } else {
    take_journey_keys(edit app)
    ui.canvas((edit frame) => board.draw(edit frame, app.sight()))
  }
}

// This is given no journey, so it can neither change one nor show anything of one.
fn show_practice(edit practice: Practice, warning: Text?) {
  play = practice.play else panic("a case has been dealt")
  if play.explanation is some(page) {
    page.show("practice debrief", keys_with_camp("Space", "another case"), warning)
    if ui.is_pressed(:char(' ')) { practice.deal(play.names.stage) }
  } else {
    ui.canvas((edit frame) => board.draw(edit frame, play.sight(:practice, warning)))
    take_practice_keys(edit practice)
  }
}

// The claims in `show` allow no way to act but these two, so nothing can make up keys.
fn take_journey_keys(edit app: App) { on_action(action => app.act(action)) }

fn take_practice_keys(edit practice: Practice) { on_action(action => practice.act(action)) }

// Calls `act` for each key that's pressed at a fork.
fn on_action(act: fn(Action)) {
  ui.on_event(event => {
    key = pressed_key(event) else return false
    action = action_for(key)
    act(action)
    action != :at_desk(:other_key)  // That key is left to the rest of the view.
  })
}

fn pressed_key(event: Event) -> Key? {
  match event {
    :key(key, :plain | :shift) => key
    :key(:char('h'), :ctrl) => :backspace  // Some terminals send it that way.
    else => none
  }
}

fn action_for(key: Key) -> Action {
  match key {
    :char('n' | 'N') => :nudge
    :enter => :confirm
    :char(' ') => :at_desk(:cycle_mark)
    :char('x' | 'X') => :at_desk(:cross_out)
    :up => :at_desk(:move_cursor(-1, 0))
    :down => :at_desk(:move_cursor(1, 0))
    :left => :at_desk(:move_cursor(0, -1))
    :right => :at_desk(:move_cursor(0, 1))
    :backspace => :at_desk(:undo)
    :escape => :at_desk(:clear)
    :char(letter) if letter is not 'q' | 'Q' | '?' => :at_desk(:choose(letter.lower_ascii()))
    else => :at_desk(:other_key)
  }
}
