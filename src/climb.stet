// The way across the island, and how a case is made for each stage of it.
import random { Rng }
import ./case { Case }
import ./fork { Count, Fork }
import ./guides { Pattern }
import ./solver { Plan }

// Each stage posts its `debut`, and draws the rest from the patterns before that one. `par` is the
// fewest questions that are sure to be enough, and `spare` is how many more the traveler gets.
pub table Stage | debut: Pattern | guides: Count | routes: Count | posted: Size | par: Size
    | spare: Size {
  landing   | :liar     | 2 | 2 | 2 | 1 | 2
  dunes     | :seesaw   | 2 | 3 | 2 | 2 | 2
  mangroves | :wary     | 3 | 2 | 3 | 2 | 2
  jungle    | :rival    | 3 | 3 | 3 | 3 | 2
  falls     | :yeasayer | 2 | 2 | 3 | 3 | 2
  ruins     | :touchy   | 3 | 4 | 3 | 3 | 1
  crater    | :fox      | 3 | 2 | 4 | 3 | 1
  ridge     | :mimic    | 3 | 3 | 4 | 4 | 1
  cliffs    | :parrot   | 4 | 3 | 4 | 4 | 0
}

pub fn Stage.next(self) -> Stage? { Stage.all.get(Int(self) + 1).map(stage => stage) }

pub fn Stage.allowance(self) -> Size { @par + @spare }

// The fork has this stage's guides and paths. It posts the debut and the `pick`, if there is one,
// and nothing else that a journey hasn't met by then.
pub spec fn Stage.matches_and_posts(self, fork: Fork, pick: Pattern?) -> Bool {
  fork.guide_count == @guides
    and fork.route_count == @routes
    and fork.posted.has(@debut)
    and (pick is none or (pick is some(picked) and fork.posted.has(picked)))
    and every pattern in fork.posted { pattern == pick or Int(pattern) <= Int(@debut) }
}

// Every way to pick `count` of the patterns, keeping their order.
fn selections(patterns: [Pattern], count: Size) -> List<List<Pattern>> {
  claim every selection in result {
    every pattern in selection { patterns.has(pattern) }
  }

  if count == 0 { return [[]] }
  var found = List<List<Pattern>>()
  for at, last in patterns {
    for earlier in selections(patterns[..at], count - 1) { found.push(earlier + [last]) }
  }

  found
}

// The forks that have this stage's shape, and post `pick` as well as its debut. Some are too easy
// for it, and some too hard.
fn Stage.candidates(self, pick: Pattern) -> List<Fork> {
  claim every fork in result { @matches_and_posts(fork, pick) }

  required: List<Pattern> = if pick == @debut { [pick] } else { [pick, @debut] }
  earlier = Pattern.all.filter(it => Int(it) < Int(@debut) and it != pick)
  selections(earlier, @posted - required.size).map(others => {
    Fork {
      guide_count: @guides,
      route_count: @routes,
      posted: in_order_met(others + copy required),
    }
  })
}

fn in_order_met(patterns: [Pattern]) -> List<Pattern> {
  claim every pattern: Pattern { result.has(pattern) == patterns.has(pattern) }

  Pattern.all.filter(pattern => patterns.has(pattern))
}

// The best plan for the fork, if it takes exactly this many questions.
fn plan_taking(questions: Size, fork: Fork) -> Plan? {
  plan = try solver.best_plan(fork, [], questions)
  if plan.length() == questions { plan } else { none }
}

// A case with nothing picked, as on a journey. It's always at par.
pub fn Stage.generate(self, edit rng: Rng) -> Case {
  claim result.visit.heard.is_empty() and result.visit.allowance == @par + @spare
  claim @matches_and_posts(result.visit.fork, none)

  @generate_posting(@debut, edit rng) else panic("each stage has a fork at its par")
}

// A case that posts `pick`. It's at par if it can be, and otherwise uses up as few of the spare
// questions as it can. It's none if the allowance isn't enough for any, as with the Parrot at the
// falls.
// The secret is drawn last, and evenly from every world, so the posted patterns are no clue to it.
pub fn Stage.generate_posting(self, pick: Pattern, edit rng: Rng) -> Case? {
  claim if result is some(case) {
    case.visit.heard.is_empty()
      and case.visit.allowance == @par + @spare
      and @matches_and_posts(case.visit.fork, pick)
  }

  var forks = @candidates(pick)
  rng.shuffle(edit forks)
  for questions in @par..=@allowance() {
    for fork in forks {
      plan = plan_taking(questions, fork) else continue
      secret = rng.choice(fork.worlds()) else panic("a fork has a pattern for each guide")
      case = Case.checked(fork, @allowance(), plan, secret) else panic("the solver's plan is sound")
      return case
    }
  }

  none
}
