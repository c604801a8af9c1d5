import ./fork { classic, roundabout }
import ./model

const sound = Plan.ask(roundabout, :go(1), :go(0))
const secret = World { safe: 1, cast: [:liar, :honest, :honest, :honest] }

fn classic_case(allowance: Size) -> Case {
  Case.checked(classic, allowance, sound, secret) else panic("the classic case is fair")
}

test "a case that needs luck, or has an impossible secret, can't be made" {
  expect Case.checked(classic, 0, sound, secret) is none
  expect Case.checked(classic, 2, :go(1), secret) is none
  expect Case.checked(classic, 2, sound, World { ..secret, safe: 2 }) is none
  expect Case.checked(classic, 2, sound, secret.with_pattern(:b, :liar)) is none
}

test "a refused question costs nothing, and the allowance is exact" {
  var case = classic_case(2)
  expect case.ask(Question { to: :c, topic: :is_safe(0) }) fails :cannot_be_asked
  case.ask(roundabout)
  case.ask(roundabout)
  expect case.ask(roundabout) fails :no_questions_left
  expect case.visit.heard == model.transcript(secret, [roundabout, roundabout])
}

test "only the safe path reveals the guides" {
  expect classic_case(1).walk(1) == :safe(secret.cast)
  expect classic_case(1).walk(0) == :wrong
}

test "following a sure plan leaves one path open" {
  var case = classic_case(1)
  expect case.follow(sound) == 1 and classic.open_routes(case.visit.heard) == [1]
}

pub fn secret_of(case: Case) -> World { case.secret }

// The same case with another secret, which has to fit what has been heard.
pub fn with_secret(case: Case, other: World) -> Case {
  expect case.visit.fork.allows(other) and other.fits(case.visit.heard)
  Case { visit: case.visit, secret: other }
}

// The same case with more questions.
pub fn with_allowance(case: Case, allowance: Size) -> Case {
  expect allowance >= case.visit.allowance
  Case { ..case, visit: Visit { ..case.visit, allowance } }
}

test "a saved case is refused if it needs luck, or its answers don't follow from its secret" {
  var case = classic_case(1)
  case.ask(roundabout)
  saved = case.stand_in()
  expect Case.from_stand_in(saved) == case
  for (visit, world) in [
    (Visit { ..saved.visit, allowance: 0, heard: [] }, secret),
    (Visit { ..saved.visit, heard: model.transcript(secret, [roundabout, roundabout]) }, secret),
    (saved.visit, World { ..secret, safe: 0 }),
    (Visit { ..saved.visit, heard: [] }, World { ..secret, safe: 2 }),
  ] {
    expect Case.from_stand_in(SavedCase { visit, secret: world }) is none
  }
}
