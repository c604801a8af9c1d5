// That no key gives the secret away. The game never calls these, and each is proved to return true.
part of view

// Two games at a fork that differ at most in their secrets, their seeds and the luck to come.
spec fn are_twins(one: App, other: App) -> Bool {
  one.journey.phase is :questioning
    and other.journey.phase is :questioning
    and one.journey.play.case.visit == other.journey.play.case.visit
    and one.journey.play.names == other.journey.play.names
    and one.journey.lanterns == other.journey.lanterns
    and one.journey.crossings == other.journey.crossings
    and one.journey.play.was_nudged == other.journey.play.was_nudged
    and one.is_reading_help == other.is_reading_help
    and one.quit_question == other.quit_question
    and one.save_problem == other.save_problem
    and identical(one.journey.play.desk, other.journey.play.desk)
}

pub proof fn twins_look_alike(one: App, other: App) {
  require are_twins(one, other)
  claim identical(one.sight(), other.sight())
}

// Twins stay twins after any key, unless it walks a path or gets two different answers.
pub fn keys_keep_the_secret(edit one: App, edit other: App, key: Key) -> ProofOnly<Bool> {
  proved require are_twins(one, other)
  claim result

  is_walking = one.journey.play.desk.draft is :facing(_) and key is :enter
  asked = one.journey.play.case.visit.heard.size
  one.act(action_for(key))
  other.act(action_for(key))
  answers_differ = one.journey.play.case.visit.heard.get(asked) is some(first)
    and other.journey.play.case.visit.heard.get(asked) is some(second)
    and first.said != second.said
  proof_only(is_walking or answers_differ or are_twins(one, other))
}
