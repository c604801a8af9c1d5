// Plays the game with no terminal.
import extra/term_ui as ui
import extra/tui { Frame }
import ./app { App }
import ./guides { Question }
import ./view

// The screen after these keys.
pub fn press(edit app: App, keys: Str, size: (Int, Int) = (80, 24)) -> Frame {
  var session = ui.Session.new(size)
  session.send_keys(keys)
  session.render((edit provider) => with ui.View = edit provider { view.show(edit app) })
}

// The keys that ask a question, as the help page gives them.
pub fn keys_for(question: Question) -> Text {
  match question.topic {
    :is_safe(route) => "{question.to.name}{route + 1}\r"
    :follows(other, pattern) => "{question.to.name}{other.name}{pattern.key}\r"
    :would_call_safe(other, route) => "{question.to.name}{other.name}{route + 1}\r"
  }
}
