part of guides

// What the posted wording means. This looks only at the words that the player reads and at the
// transcript, and never at which pattern has those words, or at a Memory.

// The answer that `rule` calls for, or none if it leaves the answer open or these aren't words that
// it knows. Read each sentence as strictly as a logician would, and never for what it suggests.
// `ordinal` is 1 for the guide's own first answer, and `previous` is the answer just before,
// whoever gave it.
spec fn called_for(
  rule: Str,
  question: Question,
  truth: Bool,
  ordinal: Int,
  previous: LastAnswer?,
) -> Bool? {
  after_self = previous is some(last) and last.speaker == question.to
  after_another = previous is some(last) and last.speaker != question.to
  after_lie = previous is some(last) and last.was_lie
  is_about_guide = question.topic is :follows(_, _) | :would_call_safe(_, _)
  lie = not truth
  match rule {
    "Never lies." => truth
    "Always lies." => lie
    "Always lies in their own 2nd answer, 4th and so on." if ordinal % 2 == 0 => lie
    "Always lies in their own first answer." if ordinal == 1 => lie
    "Always lies right after another guide was truthful." if after_another and not after_lie => lie
    "Always says Yes, true or not." => true
    "Always lies if they also gave the previous answer." if after_self => lie
    "Always lies unless asked about another guide." if not is_about_guide => lie
    "Always lies right after another guide told a lie." if after_another and after_lie => lie
    "Repeats the last Yes or No. Truthful if none yet." => previous?.said else truth
    else => none
  }
}

// The answer that's called for by all the words that are posted for `pattern`.
spec fn posted_answer(
  pattern: Pattern,
  question: Question,
  truth: Bool,
  ordinal: Int,
  previous: LastAnswer?,
) -> Bool? {
  if called_for(pattern.rule, question, truth, ordinal, previous) is some(said) { return said }
  if pattern.has_other_times() and other_times == "Tells the truth at all other times." {
    truth
  } else {
    none
  }
}

spec fn answer_count(heard: [Exchange], guide: Guide) -> Int {
  heard.count(exchange => exchange.question.to == guide)
}

// The true answer, after `heard`, of which `previous` is the last.
spec fn true_answer(world: World, heard: [Exchange], previous: LastAnswer?, topic: Topic) -> Bool {
  match topic {
    :is_safe(route) => route == world.safe
    :follows(guide, pattern) => world.cast[Int(guide)] == pattern
    :would_call_safe(guide, route) => {
      imagined = Question { to: guide, topic: :is_safe(route) }
      ordinal = 1 + answer_count(heard, guide)
      posted_answer(world.cast[Int(guide)], imagined, route == world.safe, ordinal, previous)
        == true
    }
  }
}

spec fn previous_answer(world: World, heard: [Exchange]) -> LastAnswer? {
  last = try heard.last()
  earlier = heard[..heard.size - 1]
  truth = true_answer(world, earlier, previous_answer(world, earlier), last.question.topic)
  LastAnswer { speaker: last.question.to, said: last.said, was_lie: last.said != truth }
}

// What the words posted for the guide's pattern say that they answer, after `heard`.
spec fn worded_answer(world: World, heard: [Exchange], question: Question) -> Bool? {
  previous = previous_answer(world, heard)
  truth = true_answer(world, heard, previous, question.topic)
  ordinal = 1 + answer_count(heard, question.to)
  posted_answer(world.cast[Int(question.to)], question, truth, ordinal, previous)
}

spec fn turn_after(count: Int) -> Turn {
  if count == 0 { :first } else if count % 2 == 1 { :even } else { :later_odd }
}

proof fn turns_are_counted(world: World, heard: [Exchange], guide: Guide) {
  claim world.recall(heard).turns[Int(guide)] == turn_after(answer_count(heard, guide))
}

proof fn last_is_remembered(world: World, heard: [Exchange]) {
  claim world.recall(heard).last == previous_answer(world, heard)

  if heard.size > 0 {
    earlier = heard[..heard.size - 1]
    last_is_remembered(world, earlier)
    prove every guide: Guide {
      world.recall(earlier).turns[Int(guide)] == turn_after(answer_count(earlier, guide))
    } by {
      turns_are_counted(world, earlier, guide)
    }
  }
}

// No pattern's words leave an answer open, whatever is asked and whatever has been said.
pub proof fn words_settle_every_answer(world: World, heard: [Exchange], question: Question) {
  claim worded_answer(world, heard, question) is not none
}

// Whatever has been said, each guide's next answer is the one that their posted wording calls for.
pub proof fn answers_are_as_worded(world: World, heard: [Exchange], question: Question) {
  claim worded_answer(world, heard, question) == world.reply(world.recall(heard), question)

  last_is_remembered(world, heard)
  prove every guide: Guide {
    world.recall(heard).turns[Int(guide)] == turn_after(answer_count(heard, guide))
  } by {
    turns_are_counted(world, heard, guide)
  }
}

// The claims about cases and explanations speak of `fits`, so this carries them over to the words.
pub proof fn fitting_is_as_worded(world: World, heard: [Exchange]) {
  claim world.fits(heard) == every at in 0..heard.size {
    worded_answer(world, heard[..at], heard[at].question) == heard[at].said
  }

  prove every at in 0..heard.size {
    world.agrees(heard, at)
      == (worded_answer(world, heard[..at], heard[at].question) == heard[at].said)
  } by {
    answers_are_as_worded(world, heard[..at], heard[at].question)
  }
}
