// What the answers showed about each path. This works from a Visit, which doesn't hold the secret,
// so it can only use what the traveler was told.
import ./fork { Visit }
import ./guides { Exchange, Guide, Pattern, Question, Route, World }
import ./solver

// That the guide follows one of these patterns.
pub data Supposition { guide: Guide, patterns: List<Pattern> }

// If all of `supposing` held, the answer at `at` would have been the opposite of what was heard.
// `would_lie` is whether that other answer would have been a lie.
pub data Objection { supposing: List<Supposition>, at: Size, would_lie: Bool }

pub type Finding =
  | could_be_safe(example: World)
  | ruled_out(List<Objection>)  // Between them, these cover every way to assign the patterns.

pub fn finding(visit: Visit, route: Route) -> Finding {
  claim if result is :could_be_safe(example) {
    example.safe == route and visit.fork.allows(example) and example.fits(visit.heard)
  }

  claim if result is :ruled_out(_) {
    every world: World {
      if visit.fork.allows(world) and world.fits(visit.heard) { world.safe != route }
    }
  }

  worlds = visit.fork.worlds().filter(world => world.safe == route)
  if worlds.first_where(world => world.fits(visit.heard)) is some(example) {
    return :could_be_safe(example)
  }

  :ruled_out(objections(worlds, visit.heard, visit.fork.guides()))
}

// An answer that none of the worlds would have given, and all for the same reason.
fn common_objection(worlds: [World], heard: [Exchange]) -> Objection? {
  for at, exchange in heard {
    if worlds.any(world => world.agrees(heard, at)) { continue }
    lie_count = worlds.count(world => {
      world.truth(world.recall(heard[..at]), exchange.question.topic) == exchange.said
    })

    if lie_count == 0 or lie_count == worlds.size {
      return Objection { supposing: [], at, would_lie: lie_count > 0 }
    }
  }

  none
}

// Argues by cases that none of the worlds fits, splitting on whichever guide makes that shortest.
fn objections(worlds: [World], heard: [Exchange], undecided: [Guide]) -> List<Objection> {
  if common_objection(worlds, heard) is some(objection) { return [objection] }
  arguments = undecided.map(guide => split_on(guide, worlds, heard, undecided))
  arguments.min_by(argument => argument.size)
    else panic("one world that doesn't fit has an objection")
}

fn split_on(
  guide: Guide,
  worlds: [World],
  heard: [Exchange],
  undecided: [Guide],
) -> List<Objection> {
  others = undecided.filter(other => other != guide)

  // Patterns that fail in the same way share their lines.
  var patterns_by_argument = Map<List<Objection>, List<Pattern>>()
  for pattern in Pattern.all {
    matching = worlds.filter(world => world.pattern(guide) == pattern)
    if matching.is_empty() { continue }
    patterns_by_argument.get_or_insert(objections(matching, heard, others), []).push(pattern)
  }

  var found = List<Objection>()
  for argument, patterns in patterns_by_argument {
    for objection in argument {
      supposing = [Supposition { guide, patterns }] + objection.supposing
      found.push(Objection { ..objection, supposing })
    }
  }

  found
}

// The latest point from which careful questioning was still sure to settle the fork, as the number
// of answers heard by then, and the question to ask there. It's none if the answers did settle it.
pub fn last_sure_chance(visit: Visit) -> (Size, Question)? {
  for count in reverse 0..=visit.heard.size {
    plan = solver.best_plan(visit.fork, visit.heard[..count], visit.allowance - count) else continue
    :ask(question, _, _) = plan else return none
    return (count, question)
  }

  panic("a case is fair before its first question")
}
