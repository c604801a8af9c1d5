import ./model

// The old riddle, with the question that settles it and one that doesn't.
pub const classic = Fork { guide_count: 2, route_count: 2, posted: [:honest, :liar] }
pub const roundabout = Question { to: :b, topic: :would_call_safe(:a, 0) }
pub const plain = Question { to: :a, topic: :is_safe(0) }

const spare = Fork { guide_count: 3, route_count: 3, posted: [:liar, :seesaw, :rival, :fox] }

fn yes(to: Guide, topic: Topic) -> Exchange {
  Exchange { question: Question { to, topic }, said: true }
}

test "each guide takes a different posted pattern" {
  expect classic.worlds().size == 2 * 2
  expect spare.worlds().size == 3 * (4 * 3 * 2)
}

test "the worlds are those of the model, each just once" {
  fork = Fork { ..spare, guide_count: each(2, 3, 4), route_count: each(2, 3, 4) }
  expected = model.worlds(fork)
  expect fork.worlds().size == expected.size and expected.all(world => fork.worlds().has(world))
}

test "the list of questions is exactly those that can be asked" (question: Question) {
  expect spare.questions().has(question) == spare.can_ask(question)
  expect spare.questions().size == 3 * (3 + 2 * (4 + 3))
}

test "nobody can be asked about themselves, an empty seat, or what isn't at this fork" {
  topic: Topic = each(
    :follows(:a, :liar),
    :would_call_safe(:a, 0),
    :follows(:c, :liar),
    :follows(:b, :fox),
    :is_safe(2),
    :would_call_safe(:b, 2),
  )
  expect not classic.can_ask(Question { to: :a, topic })
  expect not classic.can_ask(Question { to: :c, topic: :is_safe(0) })
}

test "a plain question leaves the classic fork open, and the roundabout one settles it" {
  expect classic.open_routes([]) == [0, 1]
  expect classic.open_routes([yes(:a, :is_safe(0))]) == [0, 1]
  expect classic.open_routes([yes(:a, :would_call_safe(:b, 0))]) == [1]
}
