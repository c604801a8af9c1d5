import ./fork { Fork, classic }

// The drafts that can be typed from `draft`, checking on the way that each key can be undone.
fn reachable(draft: Draft, visit: Visit) -> List<Draft> {
  options = draft.options(visit)
  expect Set.of(options.map(((choice, _)) => choice.key())).size == options.size
  var found: List<Draft> = [draft]
  for (_, next) in options {
    expect next.undone() == draft
    found += reachable(next, visit)
  }

  found
}

// If one were missing, a fork could be fair to the solver and not to the player.
test "the keys make exactly the questions that the solver may use, and every path" {
  fork = Fork { guide_count: each(2, 3, 4), route_count: each(2, 3, 4), posted: Pattern.all[..] }
  drafts = reachable(:empty, Visit { fork, allowance: 1, heard: [] })
  expect fork.questions().all(question => drafts.has(:ready(question)))
  expect drafts.count(draft => draft is :ready(_)) == fork.questions().size
  expect fork.routes().all(route => drafts.has(:facing(route)))
  expect drafts.count(draft => draft is :facing(_)) == fork.route_count
}

test "with no questions left, the only thing to do is leave" {
  expect reachable(:empty, Visit { fork: classic, allowance: 0, heard: [] })
    == [:empty, :leaving, :facing(0), :facing(1)]
}
