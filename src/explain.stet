// What the answers showed about each path. This works from a Visit, which doesn't hold the secret,
// so it can only use what the traveler was told.
part proofs/explain

import ./fork { Visit }
import ./guides { Exchange, Guide, Pattern, Question, Route, World }
import ./solver { Plan }

// That the guide follows one of these patterns.
pub data Supposition { guide: Guide, patterns: List<Pattern> }

// If all of `supposing` held, the answer at `at` would have been the opposite of what was heard.
// `would_lie` is whether that other answer would have been a lie.
pub data Objection { supposing: List<Supposition>, at: Size, would_lie: Bool }

pub type Finding =
  | could_be_safe(example: World)
  | ruled_out(List<Objection>)  // Between them, these cover every way to assign the patterns.

pub spec fn Objection.applies_to(self, world: World) -> Bool {
  every it in @supposing { it.patterns.has(world.cast[Int(it.guide)]) }
}

pub spec fn Objection.holds_in(self, world: World, heard: [Exchange]) -> Bool {
  if @at >= heard.size { return false }
  Exchange { question, said } = heard[@at]
  memory = world.recall(heard[..@at])
  would_say = world.reply(memory, question)
  would_say != said and @would_lie == (would_say != world.truth(memory, question.topic))
}

// The argument has a line for this world, and each line that applies to it is true of it.
pub spec fn refutes(argument: [Objection], world: World, heard: [Exchange]) -> Bool {
  (any objection in argument { objection.applies_to(world) }) and every objection in argument {
    if objection.applies_to(world) { objection.holds_in(world, heard) }
  }
}

pub fn finding(visit: Visit, route: Route) -> Finding {
  claim if result is :could_be_safe(example) {
    example.safe == route and visit.fork.allows(example) and example.fits(visit.heard)
  }

  claim if result is :ruled_out(_) {
    every world: World {
      if visit.fork.allows(world) and world.fits(visit.heard) { world.safe != route }
    }
  }

  claim if result is :ruled_out(argument) {
    every world: World {
      if visit.fork.allows(world) and world.safe == route { refutes(argument, world, visit.heard) }
    }
  }

  worlds = visit.fork.worlds().filter(world => world.safe == route)
  if worlds.first_where(world => world.fits(visit.heard)) is some(example) {
    return :could_be_safe(example)
  }

  :ruled_out(objections(worlds, visit.heard, visit.fork.guides()))
}

// An answer that none of the worlds would have given, and all for the same reason.
fn common_objection(worlds: [World], heard: [Exchange]) -> Objection? {
  claim if result is some(objection) {
    objection.supposing.is_empty() and every world in worlds { objection.holds_in(world, heard) }
  }

  for at, exchange in heard {
    if worlds.any(world => world.agrees(heard, at)) { continue }
    lie_count = worlds.count(world => {
      world.truth(world.recall(heard[..at]), exchange.question.topic) == exchange.said
    })

    if lie_count == 0 or lie_count == worlds.size {
      return Objection { supposing: [], at, would_lie: lie_count > 0 }
    }
  }

  none
}

// Argues by cases that none of the worlds fits, splitting on whichever guide makes that shortest.
fn objections(worlds: [World], heard: [Exchange], undecided: [Guide]) -> List<Objection> {
  claim every world in worlds { refutes(result, world, heard) }

  if common_objection(worlds, heard) is some(objection) { return [objection] }
  arguments = undecided.map(guide => split_on(guide, worlds, heard, undecided))
  arguments.min_by(argument => argument.size)
    else panic("one world that doesn't fit has an objection")
}

fn split_on(
  guide: Guide,
  worlds: [World],
  heard: [Exchange],
  undecided: [Guide],
) -> List<Objection> {
  claim every world in worlds { refutes(result, world, heard) }

  others = undecided.filter(other => other != guide)

  // Patterns that fail in the same way share their lines.
  var patterns_by_argument = Map<List<Objection>, List<Pattern>>()
  for at, pattern in Pattern.all {
    invariant every argument, patterns in patterns_by_argument {
      settles(argument, patterns, guide, worlds, heard)
    }

    invariant every world in worlds {
      if Int(world.pattern(guide)) < at {
        any _, patterns in patterns_by_argument { patterns.has(world.pattern(guide)) }
      }
    }

    matching = worlds.filter(world => world.pattern(guide) == pattern)
    if matching.is_empty() { continue }
    patterns_by_argument.get_or_insert(objections(matching, heard, others), []).push(pattern)
  }

  var found = List<Objection>()
  for argument, patterns in patterns_by_argument {
    invariant every world in worlds { is_sound(found, world, heard) }
    invariant every world in worlds {
      every done, covered in patterns_by_argument {
        if not _rest.has(done) and covered.has(world.pattern(guide)) {
          any it in found { it.applies_to(world) }
        }
      }
    }

    found += supposing(Supposition { guide, patterns }, argument)
  }

  found
}

// The argument, with `first` supposed at the start of each line.
fn supposing(first: Supposition, argument: [Objection]) -> List<Objection> {
  claim result.size == argument.size
  claim every at in 0..argument.size {
    result[at].at == argument[at].at
      and result[at].would_lie == argument[at].would_lie
      and every world: World {
        result[at].applies_to(world)
          == (first.patterns.has(world.pattern(first.guide)) and argument[at].applies_to(world))
      }
  }

  argument.map(objection => Objection { ..objection, supposing: [first] + objection.supposing })
}

// A sure plan began with this question, once `count` answers had been heard.
pub spec fn is_sure_to_ask(visit: Visit, count: Size, question: Question) -> Bool {
  count <= min(visit.heard.size, visit.allowance) and any plan: Plan {
    plan is :ask(first, _, _)
      and first == question
      and plan.is_sure(visit.fork, visit.heard[..count], visit.allowance - count)
  }
}

// No plan was sure, once `count` answers had been heard.
pub spec fn is_too_late(visit: Visit, count: Size) -> Bool {
  count <= min(visit.heard.size, visit.allowance) and every plan: Plan {
    not plan.is_sure(visit.fork, visit.heard[..count], visit.allowance - count)
  }
}

// The latest point from which careful questioning was still sure to settle the fork, as the number
// of answers heard by then, and the question to ask there. It's none if the answers did settle it.
pub fn last_sure_chance(visit: Visit) -> (Size, Question)? {
  claim if result is some((count, question)) {
    count <= visit.heard.size
      and is_sure_to_ask(visit, count, question)
      and every later in count + 1..=visit.heard.size { is_too_late(visit, later) }
  }

  claim if result is none {
    any route: Route { visit.leaves_only(route) }
  }

  for count in reverse 0..visit.heard.size + 1 {
    invariant every later in count..visit.heard.size + 1 { is_too_late(visit, later) }

    plan = solver.best_plan(visit.fork, visit.heard[..count], visit.allowance - count) else continue
    :ask(question, _, _) = plan else return none
    return (count, question)
  }

  panic("a case is fair before its first question")
}
