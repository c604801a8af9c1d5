import ./case { secret_of }
import ./guides { World }
import ./model

pub fn candidates_of(stage: Stage, pick: Pattern) -> List<Fork> { stage.candidates(pick) }

pub fn takes_exactly(questions: Size, fork: Fork) -> Bool {
  plan_taking(questions, fork) is not none
}

// Follows the plan through the calls that the player's keys make.
fn play(edit case: Case, plan: Plan) -> Bool {
  match plan {
    :go(route) => {
      case.visit.fork.open_routes(case.visit.heard) == [route] and case.walk(route) is :safe(_)
    }
    :ask(question, if_yes, if_no) => {
      case.ask(question) catch _ { return false }
      said = case.visit.heard[case.visit.heard.size - 1].said
      play(edit case, if said { if_yes } else { if_no })
    }
  }
}

// Wins each fork that posts `pick` and takes this many questions, with every secret, and returns
// how many such forks there are.
pub fn win_every_case(stage: Stage, pick: Pattern, questions: Size) -> Int {
  var fork_count = 0
  for fork in stage.candidates(pick) {
    plan = plan_taking(questions, fork) else continue
    fork_count += 1
    expect solver.best_plan(fork, [], questions - 1) is none
    for secret in fork.worlds() {
      var case = Case.checked(fork, stage.allowance(), plan, secret) else panic("it's unfair")
      expect play(edit case, plan)
      heard = case.visit.heard
      expect heard == model.transcript(secret, heard.map(exchange => exchange.question))
    }
  }

  fork_count
}

// This covers every case that any journey can have, so `generate` can't give up.
test "every fork of every stage is won by reasoning, with every secret" {
  set_time_limit(300s)
  stage = each(Stage.all)
  expect win_every_case(stage, stage.debut, stage.par) >= if stage == :landing { 1 } else { 2 }
}

test "each stage brings a new pattern, takes no fewer questions, and has no more to spare" {
  for stage in Stage.all {
    next = stage.next() else continue
    expect Int(next.debut) == Int(stage.debut) + 1
    expect next.par >= stage.par and next.spare <= stage.spare
  }
}

test "a seed repeats its case, and seeds vary the patterns and the safe path" {
  var postings = Set<List<Pattern>>(), safe_routes = Set<Int>()
  for seed in 0..40 {
    var rng = random.new(seed), again = random.new(seed)
    case = Stage.ruins.generate(edit rng)
    repeat = Stage.ruins.generate(edit again)
    postings.add(case.visit.fork.posted)
    safe_routes.add(secret_of(case).safe)
    expect repeat == case
  }

  expect postings.size >= 4 and safe_routes.size == 4
}

// A secret that never came up could be ruled out without asking.
test "every secret of a fork is drawn about as often as any other" {
  set_time_limit(120s)
  var rng = random.new(1), counts = Map<World, Int>()
  for _ in 0..1200 {
    counts.increment(secret_of(Stage.mangroves.generate(edit rng)))
  }

  forks = Stage.mangroves.candidates(:wary).filter(fork => takes_exactly(Stage.mangroves.par, fork))
  worlds = forks.flat_map(fork => model.worlds(fork))
  mean = 1200 / worlds.size
  expect worlds.all(world => mean / 2 <= (counts.get(world) else 0) <= mean * 2)
}

// Every fork that a stage can post with any pick, and some that it passes over as too easy or too
// hard.
pub fn possible_forks(stage: Stage) -> List<Fork> {
  Set.of(Pattern.all.flat_map(pick => stage.candidates(pick))).keys()
}
