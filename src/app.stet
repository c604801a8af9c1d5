// The state of the interface, and what the player can do to it.
import ./draft { Draft }
import ./journey { Journey }
import ./notebook { Notebook }

pub type App {
  pub readonly journey: Journey,
  pub readonly draft: Draft = :empty,
  pub notebook: Notebook = Notebook.new(),
}

pub fn App.new(seed: Int) -> App { App { journey: Journey.new(seed) } }

// A key that isn't on offer does nothing.
pub fn App.choose(edit self, key: Char) {
  for (choice, next) in @draft.options(@journey.case.visit) {
    if choice.key() == key { @draft = next }
  }
}

pub fn App.undo(edit self) { @draft = @draft.undone() }

pub fn App.clear(edit self) { @draft = :empty }

pub fn App.confirm(edit self) {
  match @draft {
    :ready(question) => @journey.ask(question) catch _ { panic("a draft can always be asked") }
    :facing(route) => @journey.walk(route)
    :empty | :addressed(_) | :about(_, _) | :leaving => return
  }

  @draft = :empty
}

pub fn App.move_on(edit self) {
  @journey.move_on()
  @notebook = Notebook.new()
}
