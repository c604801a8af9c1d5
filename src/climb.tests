import ./case { secret_of }
import ./guides { World }
import ./model

// Follows the plan through the calls that the player's keys make.
fn play(edit case: Case, plan: Plan) -> Bool {
  match plan {
    :go(route) => {
      case.visit.fork.open_routes(case.visit.heard) == [route] and case.walk(route) is :safe(_)
    }
    :ask(question, if_yes, if_no) => {
      case.ask(question) catch _ { return false }
      said = case.visit.heard[case.visit.heard.size - 1].said
      play(edit case, if said { if_yes } else { if_no })
    }
  }
}

// Wins each fork that posts `pick` and takes this many questions, with every secret, and returns
// how many such forks there are.
fn win_every_case(stage: Stage, pick: Pattern, questions: Size) -> Int {
  var fork_count = 0
  for fork in stage.candidates(pick) {
    plan = plan_taking(questions, fork) else continue
    fork_count += 1
    expect solver.best_plan(fork, [], questions - 1) is none
    for secret in fork.worlds() {
      var case = Case.checked(fork, stage.allowance(), plan, secret) else panic("it's unfair")
      expect play(edit case, plan)
      heard = case.visit.heard
      expect heard == model.transcript(secret, heard.map(exchange => exchange.question))
    }
  }

  fork_count
}

// This covers every case that any journey can have, so `generate` can't give up.
test "every fork of every stage is won by reasoning, with every secret" {
  set_time_limit(300s)
  stage = each(Stage.all)
  expect win_every_case(stage, stage.debut, stage.par) >= if stage == :landing { 1 } else { 2 }
}

// How many questions a pick's cases take, as NOTES.md lists them.
fn questions_needed(stage: Stage, pick: Pattern) -> Size? {
  match (stage, pick) {
    (:falls, :parrot) => none
    (:landing, :yeasayer) => 2
    (:dunes, :yeasayer | :fox | :parrot) => 3
    (:falls, :honest) => 4
    (:ruins, :rival | :yeasayer | :parrot) => 4
    else => stage.par
  }
}

// The seed only orders the forks, so every seed gives a case that takes as many questions.
test "a pick's cases are at par or else just above it, and every one is won by reasoning" {
  set_time_limit(300s)
  stage = each(Stage.all)
  pick = each(Pattern.all)
  var rng = random.new(1)
  dealt = stage.generate_posting(pick, edit rng)
  questions = questions_needed(stage, pick) else {
    expect dealt is none
    return
  }

  visit = dealt?.visit else panic("no case was made")
  expect stage.candidates(pick).has(visit.fork) and visit.allowance == stage.allowance()
  expect plan_taking(questions, visit.fork) is not none
  if questions == stage.par and Int(pick) <= Int(stage.debut) {
    // A journey has these too, so the test above has won them.
    expect stage.candidates(pick).all(fork => stage.candidates(stage.debut).has(fork))
  } else {
    expect win_every_case(stage, pick, questions) >= 1
  }
}

// It goes through every set of patterns, and keeps those that the ticket's words allow.
test "a pick takes the place of one pattern but the debut, and the rest come from earlier forks" {
  stage = each(Stage.all)
  pick = each(Pattern.all)
  met_before = Stage.all[..Int(stage)].map(it => it.debut) + [Pattern.honest]
  var expected = List<Fork>()
  for bits in 0..1 << Pattern.all.size {
    posted = Pattern.all.filter(it => (bits >> Int(it)) & 1 == 1)
    if posted.size != stage.posted or not posted.has(pick) or not posted.has(stage.debut) {
      continue
    }

    if posted.all(it => it == pick or it == stage.debut or met_before.has(it)) {
      expected.push(Fork { guide_count: stage.guides, route_count: stage.routes, posted })
    }
  }

  expect stage.candidates(pick) == expected
}

test "no questions tell the paths apart at the falls, if the Yeasayer speaks before the Parrot" (
  seed: Int,
) {
  var rng = random.new(seed)
  for fork in Stage.falls.candidates(:parrot) {
    questions = rng.sample(fork.questions(), Stage.falls.allowance())
    cast: [Pattern; 4] = if questions[0].to == :a {
      [:yeasayer, :parrot, :honest, :honest]
    } else {
      [:parrot, :yeasayer, :honest, :honest]
    }

    for safe in fork.routes() {
      world = World { safe, cast }
      expect fork.allows(world) and model.transcript(world, questions).all(line => line.said)
    }
  }
}

test "each stage brings a new pattern, takes no fewer questions, and has no more to spare" {
  for stage in Stage.all {
    next = stage.next() else continue
    expect Int(next.debut) == Int(stage.debut) + 1
    expect next.par >= stage.par and next.spare <= stage.spare
  }
}

test "a seed repeats its case, and seeds vary the patterns and the safe path" {
  var postings = Set<List<Pattern>>(), safe_routes = Set<Int>()
  for seed in 0..40 {
    var rng = random.new(seed), again = random.new(seed)
    case = Stage.ruins.generate(edit rng)
    repeat = Stage.ruins.generate(edit again)
    postings.add(case.visit.fork.posted)
    safe_routes.add(secret_of(case).safe)
    expect repeat == case
  }

  expect postings.size >= 4 and safe_routes.size == 4
}

// A secret that never came up could be ruled out without asking.
test "every secret of a fork is drawn about as often as any other" {
  set_time_limit(120s)
  var rng = random.new(1), counts = Map<World, Int>()
  for _ in 0..1200 {
    counts.increment(secret_of(Stage.mangroves.generate(edit rng)))
  }

  forks = Stage.mangroves.candidates(:wary)
    .filter(fork => plan_taking(Stage.mangroves.par, fork) is not none)
  worlds = forks.flat_map(fork => model.worlds(fork))
  mean = 1200 / worlds.size
  expect worlds.all(world => mean / 2 <= (counts.get(world) else 0) <= mean * 2)
}

// Every fork that a stage can post with any pick, and some that it passes over as too easy or too
// hard.
pub fn possible_forks(stage: Stage) -> List<Fork> {
  Set.of(Pattern.all.flat_map(pick => stage.candidates(pick))).keys()
}
