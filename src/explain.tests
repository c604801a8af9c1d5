import random
import ./fork { Count, Fork, classic, plain, roundabout }
import ./model

fn all_yes(allowance: Size, questions: [Question]) -> Visit {
  heard = questions.map(question => Exchange { question, said: true })
  Visit { fork: classic, allowance, heard }
}

test "a plain answer fits either path, and a roundabout one rules a path out by cases" {
  expect finding(all_yes(1, [plain]), 0) is :could_be_safe(_)
  expect finding(all_yes(1, [plain]), 1) is :could_be_safe(_)
  expect finding(all_yes(1, [roundabout]), 0) == :ruled_out([
    Objection {
      supposing: [Supposition { guide: :a, patterns: [:honest] }],
      at: 0,
      would_lie: true,
    },
    Objection {
      supposing: [Supposition { guide: :a, patterns: [:liar] }],
      at: 0,
      would_lie: false,
    },
  ])
}

test "the last sure chance is now, at the question that wasted it, or not needed" {
  expect last_sure_chance(all_yes(2, [plain])) is some((1, _))
  expect last_sure_chance(all_yes(1, [plain])) == (0, roundabout)
  expect last_sure_chance(all_yes(1, [roundabout])) is none
}

fn Objection.covers(self, world: World) -> Bool {
  @supposing.all(it => it.patterns.has(world.cast[Int(it.guide)]))
}

test "findings agree with the model, and an argument covers every case once" (
  seed: Int,
  guide_count: Count,
  route_count: Count,
) {
  var rng = random.new(seed)
  posted = rng.sample(Pattern.all, rng.between(guide_count, 4))
  fork = Fork { guide_count, route_count, posted }
  worlds = fork.worlds()
  questions = rng.sample(fork.questions(), rng.below(6))
  heard = model.transcript(worlds[rng.below(worlds.size)], questions)
  for route in fork.routes() {
    match finding(Visit { fork, allowance: 5, heard }, route) {
      :could_be_safe(example) => {
        expect example.safe == route and model.transcript(example, questions) == heard
      }
      :ruled_out(argument) => for world in worlds.filter(world => world.safe == route) {
        expect model.transcript(world, questions) != heard
        covering = argument.filter(objection => objection.covers(world))
        expect covering.size == 1
        at = covering[0].at
        (said, was_true) = model.next_answer(world, heard[..at], questions[at])
        expect said != heard[at].said and was_true != covering[0].would_lie
      }
    }
  }
}
