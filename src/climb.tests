import ./guides { World }
import ./model

// Follows the plan through the calls that the player's keys make.
fn play(edit case: Case, plan: Plan) -> Bool {
  match plan {
    :go(route) => {
      case.visit.fork.open_routes(case.visit.heard) == [route] and case.walk(route) is :safe(_)
    }
    :ask(question, if_yes, if_no) => {
      case.ask(question) catch _ { return false }
      said = case.visit.heard[case.visit.heard.size - 1].said
      play(edit case, if said { if_yes } else { if_no })
    }
  }
}

// This covers every case that any seed can produce, so `generate` can't give up.
test "every fork of every stage is won by reasoning, with every secret" {
  set_time_limit(300s)
  stage = each(Stage.all)
  var fork_count = 0
  for fork in stage.candidates() {
    plan = stage.plan_at_par(fork) else continue
    fork_count += 1
    expect solver.best_plan(fork, [], stage.par - 1) is none
    for secret in fork.worlds() {
      var case = Case.checked(fork, stage.allowance(), plan, secret) else panic("it's unfair")
      expect play(edit case, plan)
      heard = case.visit.heard
      expect heard == model.transcript(secret, heard.map(exchange => exchange.question))
    }
  }

  expect fork_count >= if stage == :landing { 1 } else { 2 }
}

test "each stage brings a new pattern, takes no fewer questions, and has no more to spare" {
  for stage in Stage.all {
    next = stage.next() else continue
    expect Int(next.debut) == Int(stage.debut) + 1
    expect next.par >= stage.par and next.spare <= stage.spare
  }
}

test "a seed repeats its case, and seeds vary the patterns and the safe path" {
  var postings = Set<List<Pattern>>(), safe_routes = Set<Int>()
  for seed in 0..40 {
    var rng = random.new(seed), again = random.new(seed)
    case = Stage.ruins.generate(edit rng)
    repeat = Stage.ruins.generate(edit again)
    postings.add(case.visit.fork.posted)
    expect repeat.visit == case.visit
    for route in case.visit.fork.routes() {
      expect repeat.walk(route) == case.walk(route)
      if case.walk(route) is :safe(_) { safe_routes.add(route) }
    }
  }

  expect postings.size >= 4 and safe_routes.size == 4
}

// A secret that never came up could be ruled out without asking.
test "every secret of a fork is drawn about as often as any other" {
  set_time_limit(120s)
  var rng = random.new(1), counts = Map<World, Int>()
  for _ in 0..1200 {
    case = Stage.mangroves.generate(edit rng)
    for safe in case.visit.fork.routes() {
      if case.walk(safe) is :safe(cast) { counts.increment(World { safe, cast }) }
    }
  }

  forks = Stage.mangroves.candidates().filter(fork => Stage.mangroves.plan_at_par(fork) is not none)
  worlds = forks.flat_map(fork => model.worlds(fork))
  mean = 1200 / worlds.size
  expect worlds.all(world => mean / 2 <= (counts.get(world) else 0) <= mean * 2)
}

// Every fork that a stage can post, and some that it passes over as too easy or too hard.
pub fn possible_forks(stage: Stage) -> List<Fork> { stage.candidates() }
