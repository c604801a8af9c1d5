// Terms and lemmas for the claims of the search.
part of solver

spec fn Plan.wins(self, fork: Fork, suspects: [Suspect], allowance: Size) -> Bool {
  every suspect in suspects { @succeeds_in(fork, suspect.world, suspect.memory, allowance) }
}

// The suspects that would give this answer, as they are once they have.
spec fn narrowed(suspects: [Suspect], question: Question, said: Bool) -> [Suspect] {
  suspects.filter(it => it.world.reply(it.memory, question) == said).map(it => {
    Suspect { world: it.world, memory: it.world.remember(it.memory, Exchange { question, said }) }
  })
}

spec fn is_hopeless(fork: Fork, suspects: [Suspect], allowance: Size) -> Bool {
  every plan: Plan { not plan.wins(fork, suspects, allowance) }
}

// No plan that begins with this question wins.
spec fn is_dead_end(fork: Fork, suspects: [Suspect], question: Question, allowance: Size) -> Bool {
  every if_yes: Plan {
    every if_no: Plan {
      not Plan.ask(question, if_yes, if_no).wins(fork, suspects, allowance)
    }
  }
}

spec fn stays_open(suspects: [Suspect], question: Question, said: Bool, route: Route) -> Bool {
  any it in suspects {
    it.world.safe == route and it.world.reply(it.memory, question) == said
  }
}

spec fn open_count(suspects: [Suspect], question: Question, said: Bool) -> Int {
  (if stays_open(suspects, question, said, 0) { 1 } else { 0 })
    + (if stays_open(suspects, question, said, 1) { 1 } else { 0 })
    + (if stays_open(suspects, question, said, 2) { 1 } else { 0 })
    + (if stays_open(suspects, question, said, 3) { 1 } else { 0 })
}

// Each path whose bit is set stays open after this answer.
spec fn are_open(bits: u8, suspects: [Suspect], question: Question, said: Bool) -> Bool {
  ((bits & 1) == 0 or stays_open(suspects, question, said, 0))
    and ((bits & 2) == 0 or stays_open(suspects, question, said, 1))
    and ((bits & 4) == 0 or stays_open(suspects, question, said, 2))
    and ((bits & 8) == 0 or stays_open(suspects, question, said, 3))
}

proof fn spare_questions_do_no_harm(
  plan: Plan,
  fork: Fork,
  world: World,
  memory: Memory,
  fewer: Size,
  more: Size,
) {
  require fewer <= more
  claim if plan.succeeds_in(fork, world, memory, fewer) {
    plan.succeeds_in(fork, world, memory, more)
  }

  if plan is :ask(question, if_yes, if_no) and fewer > 0 {
    said = world.reply(memory, question)
    after = world.remember(memory, Exchange { question, said })
    spare_questions_do_no_harm(
      if said { if_yes } else { if_no },
      fork,
      world,
      after,
      fewer - 1,
      more - 1,
    )
  }
}

// A question is a dead end if either answer leaves no way to win.
proof fn answers_decide(fork: Fork, suspects: [Suspect], question: Question, depth: Size) {
  require depth > 0
  claim if is_hopeless(fork, narrowed(suspects, question, true), depth - 1)
      or is_hopeless(fork, narrowed(suspects, question, false), depth - 1) {
    is_dead_end(fork, suspects, question, depth)
  }

  prove every if_yes: Plan {
    every if_no: Plan {
      if Plan.ask(question, if_yes, if_no).wins(fork, suspects, depth) {
        if_yes.wins(fork, narrowed(suspects, question, true), depth - 1)
          and if_no.wins(fork, narrowed(suspects, question, false), depth - 1)
      }
    }
  }
}

// With no questions left a plan can reach one path, and with one it can reach two.
proof fn too_many_paths(fork: Fork, suspects: [Suspect], question: Question, depth: Size) {
  require depth > 0
  claim if depth <= 2
      and (open_count(suspects, question, true) > depth
        or open_count(suspects, question, false) > depth) {
    is_dead_end(fork, suspects, question, depth)
  }
}
