// When `q` asks first, and when it just quits.
part of app

pub type QuitQuestion =
  | closed
  | warning     // It says that the game won't be saved.
  | taken_back  // It's still open, but a save has worked since, and it has said so.

// Whether the game isn't being saved, and has been played.
pub fn App.is_at_risk(self) -> Bool {
  has_journeyed = @journey.is_under_way() or @journey.has_ended()
  has_records = @best is not none or @practice.tallies.any(tally => tally.tried > 0)
  @save_problem is not none and (has_journeyed or has_records)
}

// Play is lost only by a `q` that answers a warning. One that was taken back doesn't count, since
// the player was last told that all is saved.
pub fn App.must_ask_to_quit(self) -> Bool { @is_at_risk() and @quit_question != :warning }

pub fn App.ask_to_quit(edit self) { @quit_question = :warning }

pub fn App.stay(edit self) { @quit_question = :closed }

// Takes note of each try at saving, and of why it failed, if it did. There's a try before every key
// while saving fails, so one may work while the question is open.
pub fn App.note_save(edit self, take problem: Text?) {
  if problem is none and @quit_question == :warning { @quit_question = :taken_back }
  @save_problem = problem
}
