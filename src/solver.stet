// Finds the shortest line of questioning that's sure to single out the safe path. It works from
// what the traveler knows, and never sees the real world.
part proofs/solver

import ./fork { Fork }
import ./guides { Exchange, Memory, Question, Route, World }

// A way to question the guides. Each step depends only on the answers so far.
pub type Plan = go(Route) | ask(Question, if_yes: Plan, if_no: Plan)

// How many questions the plan takes at worst.
pub fn Plan.length(self) -> Int {
  match self {
    :go(_) => 0
    :ask(_, if_yes, if_no) => 1 + max(if_yes.length(), if_no.length())
  }
}

// Whether a traveler who follows the plan in `world` takes the safe path, after at most `allowance`
// questions that are all allowed at the fork.
pub fn Plan.succeeds_in(self, fork: Fork, world: World, memory: Memory, allowance: Size) -> Bool {
  match self {
    :go(route) => route == world.safe
    :ask(question, if_yes, if_no) => {
      if allowance == 0 or not fork.can_ask(question) { return false }
      said = world.reply(memory, question)
      next = if said { if_yes } else { if_no }
      next.succeeds_in(
        fork,
        world,
        world.remember(memory, Exchange { question, said }),
        allowance - 1,
      )
    }
  }
}

// The plan succeeds from here in every world that the traveler can't rule out. `Case.follow` proves
// what that means in play.
pub spec fn Plan.is_sure(self, fork: Fork, heard: [Exchange], questions_left: Size) -> Bool {
  every world: World {
    if fork.allows(world) and world.fits(heard) {
      @succeeds_in(fork, world, world.recall(heard), questions_left)
    }
  }
}

// Plays the plan in every world. This is the guarantee of fairness, so it shares nothing with the
// search below.
pub fn Plan.never_fails(self, fork: Fork, allowance: Size) -> Bool {
  claim result == @is_sure(fork, [], allowance)

  fork.worlds().all(world => @succeeds_in(fork, world, Memory {}, allowance))
}

// A world that hasn't been ruled out, and what its guides remember.
data Suspect { world: World, memory: Memory }

// Returns a plan with the fewest questions from here, or none if that's more than `limit`.
pub fn best_plan(fork: Fork, heard: [Exchange], limit: Size) -> Plan? {
  claim if result is some(plan) { plan.is_sure(fork, heard, limit) }
  claim if result is none {
    every plan: Plan { not plan.is_sure(fork, heard, limit) }
  }

  suspects = fork.worlds_fitting(heard).map(world => Suspect { world, memory: world.recall(heard) })
  questions = fork.questions()
  for depth in 0..limit + 1 {
    invariant depth == 0 or is_hopeless(fork, suspects, depth - 1)

    plan = search(fork, suspects, questions, depth) else continue
    prove every suspect in suspects {
      plan.succeeds_in(fork, suspect.world, suspect.memory, limit)
    } by {
      spare_questions_do_no_harm(plan, fork, suspect.world, suspect.memory, depth, limit)
    }

    return plan
  }

  none
}

fn after_answer(suspects: [Suspect], question: Question, said: Bool) -> List<Suspect> {
  claim result == narrowed(suspects, question, said)

  var left = List<Suspect>()
  for suspect in suspects {
    Suspect { world, memory } = suspect
    if world.reply(memory, question) == said {
      left.push(Suspect { world, memory: world.remember(memory, Exchange { question, said }) })
    }
  }

  left
}

// Whether either answer would leave more than `limit` paths open. Most questions fail this within a
// few suspects, which is what keeps the search quick.
fn leaves_more_than(limit: Int, suspects: [Suspect], question: Question) -> Bool {
  claim if result {
    open_count(suspects, question, true) > limit or open_count(suspects, question, false) > limit
  }

  var open_routes = [u8(0); 2]  // A bit for each path, after No and after Yes.
  for suspect in suspects {
    invariant open_routes[0] < 16 and open_routes[1] < 16
    invariant are_open(open_routes[0], suspects, question, false)
    invariant are_open(open_routes[1], suspects, question, true)

    edit open = open_routes[if suspect.world.reply(suspect.memory, question) { 1 } else { 0 }]
    open |= u8(1) << suspect.world.safe
    if open.count_ones() > limit { return true }
  }

  false
}

fn search(fork: Fork, suspects: [Suspect], questions: [Question], depth: Size) -> Plan? {
  proved require every question: Question { questions.has(question) == fork.can_ask(question) }
  claim if result is some(plan) { plan.wins(fork, suspects, depth) }
  claim if result is none { is_hopeless(fork, suspects, depth) }

  // No suspects means that this answer can't be given, so the step is never reached.
  some_route = suspects.first()?.world.safe else 0
  if suspects.all(suspect => suspect.world.safe == some_route) { return :go(some_route) }
  if depth == 0 { return none }

  // A question whose answer is known is still tried, since it can change who lies next.
  for at, question in questions {
    invariant every tried in questions[..at] { is_dead_end(fork, suspects, tried, depth) }

    proof answers_decide(fork, suspects, question, depth)
    proof too_many_paths(fork, suspects, question, depth)

    // The last question has to leave one path open, so the one before can leave two at most.
    if depth <= 2 and leaves_more_than(depth, suspects, question) { continue }
    yes = after_answer(suspects, question, true)
    no = after_answer(suspects, question, false)

    // The larger side is likelier to fail, and then the other needn't be searched.
    is_yes_first = yes.size >= no.size
    first = search(fork, if is_yes_first { yes } else { no }, questions, depth - 1) else continue
    second = search(fork, if is_yes_first { no } else { yes }, questions, depth - 1) else continue
    return if is_yes_first { :ask(question, first, second) } else { :ask(question, second, first) }
  }

  none
}
