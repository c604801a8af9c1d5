// Plays the game with no terminal.
import extra/term_ui as ui
import extra/tui { Frame, Run }
import ./app { App }
import ./case { Case, secret_of }
import ./guides { Question }
import ./solver
import ./view

pub const escape = "\x1b[27u"
pub const up = "\x1b[A"
pub const down = "\x1b[B"
pub const right = "\x1b[C"
pub const left = "\x1b[D"

fn run_session(edit app: App, keys: Str, size: (Int, Int)) -> (Frame, Bool) {
  var session = ui.Session.new(size)
  session.send_keys(keys)
  frame = session.render((edit provider) => with ui.View = edit provider { view.show(edit app) })
  (frame, session.has_quit())
}

// The text on the screen after these keys.
pub fn press(edit app: App, keys: Str, size: (Int, Int) = (80, 24)) -> Text {
  run_session(edit app, keys, size).0.text()
}

// All that the player can tell: each cell's text and style, and whether the game has quit.
pub data Response { cells: List<List<Run>>, has_quit: Bool }

pub fn response(edit app: App, keys: Str, size: (Int, Int) = (80, 24)) -> Response {
  (frame, has_quit) = run_session(edit app, keys, size)
  Response { cells: frame.runs(), has_quit }
}

// The keys that ask a question, as the help page gives them.
pub fn keys_for(question: Question) -> Text {
  match question.topic {
    :is_safe(route) => "{question.to.name}{route + 1}\r"
    :follows(other, pattern) => "{question.to.name}{other.name}{pattern.key}\r"
    :would_call_safe(other, route) => "{question.to.name}{other.name}{route + 1}\r"
  }
}

// The keys that walk a path that's safe, or one that isn't.
pub fn keys_to_guess(case: Case, is_right: Bool) -> Text {
  routes = case.visit.fork.routes().filter(route => (route == secret_of(case).safe) == is_right)
  "g{routes[0] + 1}\r"
}

// The keys that prove which path is safe, and walk it.
pub fn keys_to_prove(case: Case) -> Text {
  var played = case, keys = ""
  visit = case.visit
  var plan = solver.best_plan(visit.fork, visit.heard, visit.questions_left()) else panic("no plan")
  while copy plan is :ask(question, if_yes, if_no) {
    played.ask(question)
    keys.add(keys_for(question))
    plan = if played.visit.heard.last()?.said == true { if_yes } else { if_no }
  }

  keys + keys_to_guess(case, true)
}
