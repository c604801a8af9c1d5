// Lemmas for the claims of the search.
part of solver

proof fn spare_questions_do_no_harm(
  plan: Plan,
  fork: Fork,
  world: World,
  memory: Memory,
  fewer: Size,
  more: Size,
) {
  require fewer <= more
  claim if plan.succeeds_in(fork, world, memory, fewer) {
    plan.succeeds_in(fork, world, memory, more)
  }

  if plan is :ask(question, if_yes, if_no) and fewer > 0 {
    said = world.reply(memory, question)
    after = world.remember(memory, Exchange { question, said })
    spare_questions_do_no_harm(
      if said { if_yes } else { if_no },
      fork,
      world,
      after,
      fewer - 1,
      more - 1,
    )
  }
}
