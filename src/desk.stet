// What the player has in hand at one case. Nothing that's done here is a move.
import ./draft { Draft }
import ./fork { Visit }
import ./notebook { Notebook }
import ./solver { Plan }
import ./stakes { Stakes }
import ./words { Names }

pub type Desk {
  pub readonly draft: Draft = :empty,
  // A message that replaces the prompt until the next key.
  pub notice: Text? = none,
  pub notebook: Notebook = Notebook.new(),
}

pub fn Desk.new() -> Desk { Desk {} }

pub fn Desk.choose(edit self, key: Char, visit: Visit) { @draft = @draft.after(key, visit) }

pub fn Desk.undo(edit self) { @draft = @draft.undone() }

pub fn Desk.clear(edit self) { @draft = :empty }

// Puts the first step of a nudge's plan in the draft, for the player to take or leave.
pub fn Desk.suggest(edit self, plan: Plan?) {
  match plan {
    some(:ask(question, _, _)) => @draft = :ready(question)
    some(:go(route)) => @draft = :facing(route)
    none => @notice = "From here, no questioning is sure to settle it. You may have to guess."
  }
}

// All that a fork's screen is drawn from. It leaves out the case and the seed, since either would
// lead to the secret.
pub data Sight { visit: Visit, names: Names, stakes: Stakes, desk: Desk, warning: Text? }
