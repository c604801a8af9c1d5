import ./case
import ./guides { Question, World }
import ./play
import ./player { keys_for, keys_to_guess }
import ./solver
import ./view

// A journey that has reasoned its way to `stage`.
pub fn starting_at(stage: Stage, seed: Int) -> Journey {
  var rng = random.new(seed)
  play = deal(stage, edit rng)
  crossings = List.filled(Int(stage), Crossing.reasoned)
  Journey { seed, play, crossings, rng }
}

// The same journey with another secret, and other luck to come.
pub fn with_secret(journey: Journey, secret: World, seed: Int) -> Journey {
  Journey { ..journey, seed, play: play.with_secret(journey.play, secret), rng: random.new(seed) }
}

// A journey that has ended, on the far shore or with no lantern left.
pub fn ended(crossings: [Crossing], lanterns: Size) -> Journey {
  start = Journey.new(1)
  stage = Stage.all[min(crossings.size, Stage.all.size - 1)]
  Journey {
    ..start,
    play: Play.new(
      Names { ..start.play.names, stage },
      case.with_allowance(start.play.case, stage.allowance()),
    ),
    phase: if lanterns == 0 { :stranded } else { :crossed },
    lanterns,
    crossings,
  }
}

fn Journey.type_keys(edit self, keys: Str) {
  @act(:at_desk(:clear))  // A nudge leaves its suggestion in the draft.
  for action in view.actions_for(keys) { @act(action) }
}

fn Journey.ask(edit self, question: Question) { @type_keys(keys_for(question)) }

fn Journey.walk(edit self, route: Route) { @type_keys("g{route + 1}\r") }

fn Journey.guess(edit self, is_right: Bool) { @type_keys(keys_to_guess(@play.case, is_right)) }

fn Journey.reason_it_out(edit self) {
  loop {
    visit = copy @play.case.visit
    match solver.best_plan(visit.fork, visit.heard, visit.questions_left()) else panic("no plan") {
      :ask(question, _, _) => @ask(question)
      :go(route) => return @walk(route)
    }
  }
}

test "careful questioning crosses the island with every star and lantern" {
  set_time_limit(120s)
  var journey = Journey.new(1)
  for stage in Stage.all {
    expect journey.stage() == stage
    journey.reason_it_out()
    journey.move_on()
  }

  expect journey.phase == :crossed and journey.stars() == 9 and journey.lanterns == 3
}

test "a lucky guess passes the fork, but earns no star" {
  var journey = Journey.new(1)
  journey.guess(true)
  journey.move_on()
  expect journey.stage() == :dunes and journey.crossings == [:lucky] and journey.stars() == 0
}

test "each wrong turn costs a lantern and brings a fresh case, and the third ends the journey" {
  var journey = Journey.new(1)
  for lanterns in [3, 2, 1] {
    expect journey.phase == :questioning and journey.stage() == :landing
    expect journey.lanterns == lanterns and journey.play.case.visit.heard.is_empty()
    journey.ask(Question { to: :a, topic: :is_safe(0) })
    journey.guess(false)
    journey.move_on()
  }

  expect journey.phase == :stranded and journey.crossings.is_empty()
}

fn Journey.leave(edit self, is_safe: Bool) {
  @guess(is_safe)
  @move_on()
}

test "a wrong turn doesn't change the island's next fork" {
  var straight = Journey.new(1), astray = Journey.new(1)
  astray.leave(false)
  astray.leave(true)
  straight.leave(true)
  expect astray.stage() == :dunes and straight.stage() == :dunes
  expect astray.play.names == straight.play.names and astray.play.case == straight.play.case
}

type Move = ask(u8) | nudge | go_astray | go_on

// The journey of someone who asked nothing, and went wrong only at `stage`.
fn straight_to(seed: Int, stage: Stage, wrong_turns: Int) -> Journey {
  var journey = Journey.new(seed)
  while journey.stage() != stage { journey.leave(true) }
  for _ in 0..wrong_turns { journey.leave(false) }
  journey
}

// This stops after the sixth fork, since the last three are slow to generate.
test "each try at a fork has the same guides and case, whatever was done before" (
  seed: Int,
  moves: List<Move>,
) {
  set_time_limit(120s)
  var journey = Journey.new(seed), wrong_turns = 0
  for move in moves {
    visit = journey.play.case.visit
    match move {
      :ask(pick) if visit.questions_left() > 0 => {
        questions = visit.fork.questions()
        journey.ask(questions[pick % questions.size])
      }
      :nudge => journey.act(:nudge)
      :go_astray if journey.lanterns > 1 => {
        journey.leave(false)
        wrong_turns += 1
      }
      :go_on if journey.stage() != :ruins => {
        journey.leave(true)
        wrong_turns = 0
      }
      else => continue
    }

    if move is :go_astray | :go_on {
      straight = straight_to(seed, journey.stage(), wrong_turns)
      expect journey.play.names == straight.play.names and journey.play.case == straight.play.case
    }
  }
}

// Whether two journeys are alike in every way, down to their secrets and the luck to come.
pub fn is_same(one: Journey, other: Journey) -> Bool {
  (one.seed, one.play.names, one.play.case, one.phase)
      == (other.seed, other.play.names, other.play.case, other.phase)
    and (one.lanterns, one.play.was_nudged) == (other.lanterns, other.play.was_nudged)
    and one.crossings == other.crossings
    and one.rng.stand_in() == other.rng.stand_in()
}
