// Plays the game with no terminal.
import extra/term_ui as ui
import extra/tui { Frame }
import ./app { App }
import ./case { Case, secret_of }
import ./guides { Question }
import ./solver
import ./view

// The screen after these keys.
pub fn press(edit app: App, keys: Str, size: (Int, Int) = (80, 24)) -> Frame {
  var session = ui.Session.new(size)
  session.send_keys(keys)
  session.render((edit provider) => with ui.View = edit provider { view.show(edit app) })
}

// The keys that ask a question, as the help page gives them.
pub fn keys_for(question: Question) -> Text {
  match question.topic {
    :is_safe(route) => "{question.to.name}{route + 1}\r"
    :follows(other, pattern) => "{question.to.name}{other.name}{pattern.key}\r"
    :would_call_safe(other, route) => "{question.to.name}{other.name}{route + 1}\r"
  }
}

pub const escape = "\x1b[27u"

// The keys that walk a path that's safe, or one that isn't.
pub fn keys_to_guess(case: Case, is_right: Bool) -> Text {
  routes = case.visit.fork.routes().filter(route => (route == secret_of(case).safe) == is_right)
  "g{routes[0] + 1}\r"
}

// The keys that prove which path is safe, and walk it.
pub fn keys_to_prove(case: Case) -> Text {
  var played = case, keys = ""
  visit = case.visit
  var plan = solver.best_plan(visit.fork, visit.heard, visit.questions_left()) else panic("no plan")
  while copy plan is :ask(question, if_yes, if_no) {
    played.ask(question)
    keys.add(keys_for(question))
    plan = if played.visit.heard.last()?.said == true { if_yes } else { if_no }
  }

  keys + keys_to_guess(case, true)
}
