// What the player has in hand at one case. Nothing that's done here is a move.
import ./draft { Draft }
import ./fork { Visit }
import ./notebook { Notebook }
import ./solver { Plan }

pub type Desk {
  pub readonly draft: Draft = :empty,
  // A message that replaces the prompt until the next key.
  pub readonly notice: Text? = none,
  pub notebook: Notebook = Notebook.new(),
}

pub fn Desk.new() -> Desk { Desk {} }

pub type DeskAction =
  | choose(Char)
  | undo
  | clear
  | cycle_mark
  | cross_out
  | move_cursor(down: Int, right: Int)
  | other_key  // It means nothing here, but like any key it ends a notice.

pub fn Desk.act(edit self, action: DeskAction, visit: Visit) {
  match action {
    :choose(key) => @draft = @draft.after(key, visit)
    :undo => @draft = @draft.undone()
    :clear => @clear()
    :cycle_mark => @notebook.cycle(visit)
    :cross_out => @notebook.cross_out(visit)
    :move_cursor(down, right) => @notebook.move(visit, down, right)
    :other_key => {}
  }
}

pub fn Desk.clear(edit self) { @draft = :empty }

// Puts the first step of a nudge's plan in the draft, for the player to take or leave.
pub fn Desk.suggest(edit self, plan: Plan?) {
  match plan {
    some(:ask(question, _, _)) => @draft = :ready(question)
    some(:go(route)) => @draft = :facing(route)
    none => @notice = "From here, no questioning is sure to settle it. You may have to guess."
  }
}

pub fn Desk.dismiss_notice(edit self) { @notice = none }
