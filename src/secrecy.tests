// Nothing but the answers tells one secret from another.
import random { Rng }
import ./app { App }
import ./case { secret_of }
import ./climb { Stage }
import ./player { keys_for, keys_to_guess, press, response }

// The narrowest screen, and one that's wide and tall enough for all that can be drawn.
const sizes = [(80, 24), (120, 38)]

// For each open path, a copy of the game with some other secret in which that path is safe.
fn twins(game: App, edit rng: Rng) -> List<App> {
  visit = game.journey.play.case.visit
  var worlds = visit.fork.worlds_fitting(visit.heard), found = List<App>()
  rng.shuffle(edit worlds)
  for route in visit.fork.routes() {
    secret = worlds.first_where(world => world.safe == route) else continue
    found.push(app.with_secret(game, secret, rng.below(1_000_000)))
  }

  found
}

// Types the keys one at a time in both games, and compares every cell's text and style, until an
// answer differs.
fn expect_alike(take game: App, take twin: App, keys: Str) {
  var one = game, other = twin
  for at, key in keys.char_list() {
    size = sizes[at % sizes.size]
    screens = (response(edit one, "{key}", size), response(edit other, "{key}", size))
    if one.journey.play.case.visit != other.journey.play.case.visit { return }
    expect screens.0 == screens.1
  }
}

// Returns how many paths were wrong in both games.
fn expect_wrong_turns_alike(game: App, twin: App) -> Int {
  var count = 0
  for route in game.journey.play.case.visit.fork.routes() {
    if [game, twin].any(it => secret_of(it.journey.play.case).safe == route) { continue }
    var one = copy game, other = copy twin
    keys = "g{route + 1}\r"
    expect response(edit one, keys, (100, 120)) == response(edit other, keys, (100, 120))
    count += 1
  }

  count
}

test "at every fork, the screens and a wrong turn's explanation depend only on the answers" {
  set_time_limit(300s)
  stage = each(Stage.all)

  // This faces each path, drafts a question, marks the notebook, reads the help and takes a nudge.
  idling = "g1\x7f2\x7f3\x7f4\x7f\x7fab1\x7f\x7f\x7f x??n\x7f\x7f\x7f"
  var rng = random.new(Int(stage)), game = app.starting_at(stage, Int(stage)), wrong_turns = 0
  questions = rng.sample(game.journey.play.case.visit.fork.questions(), stage.allowance())
  for keys in questions.map(question => keys_for(question)) + [""] {
    for twin in twins(game, edit rng) {
      expect_alike(game, twin, "{idling}{keys}zz")
      wrong_turns += expect_wrong_turns_alike(game, twin)
    }

    _ = press(edit game, keys)
  }

  expect game.journey.play.case.visit.questions_left() == 0 and wrong_turns > 0
}

test "who has come to a fork is no clue to its secret, on arriving or after a wrong turn" {
  var seen = Set<Text>()
  for seed in 0..600 {
    var game = App.new(seed)
    for attempt in 0..2 {
      play = game.journey.play
      seen.add("{attempt} {play.names.guide(:a)} {play.names.guide(:b)} {secret_of(play.case)}")
      _ = press(edit game, "{keys_to_guess(play.case, false)} ")
    }
  }

  // Three people for each of two seats, and four secrets.
  expect seen.size == 2 * (3 * 3) * 4
}
