// That no key gives the secret away. The game never calls these, and each is proved to return true.
part of view

// Two games at a fork that differ at most in their secrets, their seeds and the luck to come.
spec fn are_twins(one: App, other: App) -> Bool {
  one.journey.phase is :questioning
    and other.journey.phase is :questioning
    and one.journey.case.visit == other.journey.case.visit
    and one.journey.names == other.journey.names
    and one.journey.lanterns == other.journey.lanterns
    and one.journey.crossings == other.journey.crossings
    and one.journey.was_nudged == other.journey.was_nudged
    and one.is_reading_help == other.is_reading_help
    and one.is_confirming_quit == other.is_confirming_quit
    and one.save_problem == other.save_problem
    and identical(one.desk, other.desk)
}

pub proof fn twins_look_alike(one: App, other: App) {
  require are_twins(one, other)
  claim identical(one.sight(), other.sight())
}

// Twins stay twins after any key, unless it walks a path or gets two different answers.
pub fn keys_keep_the_secret(edit one: App, edit other: App, event: Event) -> ProofOnly<Bool> {
  proved require are_twins(one, other)
  claim result

  is_walking = one.desk.draft is :facing(_) and event is :key(:enter, _)
  asked = one.journey.case.visit.heard.size
  is_handled_alike = handle_fork_key(edit one, event) == handle_fork_key(edit other, event)
  answers_differ = one.journey.case.visit.heard.get(asked) is some(first)
    and other.journey.case.visit.heard.get(asked) is some(second)
    and first.said != second.said
  proof_only(is_handled_alike and (is_walking or answers_differ or are_twins(one, other)))
}
