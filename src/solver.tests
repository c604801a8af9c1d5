import ./fork { Count, classic, plain, roundabout }
import ./guides { Pattern }
import ./model

test "the classic fork takes one roundabout question" {
  expect best_plan(classic, [], 3) == :ask(roundabout, :go(1), :go(0))
  expect best_plan(classic, [], 0) is none
}

test "a plan starts from what has been heard" {
  expect best_plan(classic, [Exchange { question: roundabout, said: false }], 3) == :go(0)
}

test "a Yeasayer and a Parrot can keep their secret" {
  expect best_plan(Fork { ..classic, posted: [:yeasayer, :parrot] }, [], 4) is none
}

test "the check refuses a guess, a gullible plan, a long one and a forbidden question" {
  sound = Plan.ask(roundabout, :go(1), :go(0))
  expect sound.never_fails(classic, 1)
  expect not sound.never_fails(classic, 0)
  expect not Plan.go(0).never_fails(classic, 1)
  expect not Plan.ask(plain, :go(0), :go(1)).never_fails(classic, 1)

  about_self = Question { to: :a, topic: :would_call_safe(:a, 0) }
  expect not Plan.ask(about_self, :go(0), :go(1)).never_fails(classic, 1)
}

// Tries every question on the model, with no shortcuts.
fn can_settle(fork: Fork, worlds: [World], asked: [Question], depth: Size) -> Bool {
  if worlds.all(world => world.safe == worlds[0].safe) { return true }
  depth > 0 and fork.questions().any(question => {
    next = asked + [question]
    [true, false].all(said => {
      left = worlds.filter(world => model.transcript(world, next)[asked.size].said == said)
      can_settle(fork, left, next, depth - 1)
    })
  })
}

test "the search finds a sound plan exactly when brute force does" {
  route_count: Count = each(2, 3)
  for i, first in Pattern.all {
    for second in Pattern.all[..i] {
      fork = Fork { guide_count: 2, route_count, posted: [first, second] }
      for depth in 0..=3 {
        plan = best_plan(fork, [], depth)
        expect (plan is not none) == can_settle(fork, fork.worlds(), [], depth)
        if plan is some(found) { expect found.never_fails(fork, depth) }
      }
    }
  }
}
