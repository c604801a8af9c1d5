// The player knows only what's on the screen, so that has to be the fork that's being played.
import random
import extra/tui { Frame }
import ./app { App }
import ./board
import ./case { secret_of }
import ./climb { Stage }
import ./fork { Visit }
import ./guides { Exchange, Pattern }
import ./model
import ./places
import ./play { Sight }
import ./player { down, keys_for, keys_to_guess, press }

const scroll_bar = "┃"

fn squeezed(text: Str) -> Text { text.words().map(word => "{word}").join(" ") }

// The rows between the heading with this title and the next one, without the notebook.
fn section(screen: Str, title: Str) -> List<Text> {
  lines = screen.lines()
  start = lines.find_where(line => line.contains("─ {title}")) else panic("it has no {title}")
  below = lines[start + 1..]
  end = below.find_where(line => line.contains("───")) else panic("{title} has no end")
  below[..end].map(line => squeezed(line.cut_text("│").0)).filter(row => not row.is_empty())
}

// Each rule that has a second half is starred, and that half is given once below them all.
fn posted_rows(posted: [Pattern]) -> List<Text> {
  var rows = posted.map(it => {
    "{it.key} {it.title}{if it.has_other_times() { "*" } else { "" }} {it.rule}"
  })

  if posted.any(it => it.has_other_times()) { rows.push("* Tells the truth at all other times.") }
  rows
}

fn expect_posted(screen: Str, game: App) {
  fork = game.journey.play.case.visit.fork
  names = game.journey.play.names
  expect section(screen, "Patterns") == posted_rows(fork.posted)
  expect screen.contains("with one left over") == (fork.posted.size > fork.guide_count)
  for guide in fork.guides() { expect screen.contains("{guide.name} {names.guide(guide)}") }
  for route in fork.routes() {
    expect screen.contains("─ {route + 1} {places.route_name(names.stage, route)}")
  }
}

fn expect_transcript(screen: Str, game: App, heard: [Exchange]) {
  names = game.journey.play.names
  allowance = names.stage.par + names.stage.spare
  rows = section(screen, "Transcript")
  expect rows.size == allowance and screen.contains("Transcript: {allowance - heard.size} question")
  for at, row in rows {
    exchange = heard.get(at) else {
      expect row == "#{at + 1}"
      continue
    }

    answer = if exchange.said { "Yes" } else { "No" }
    expect row.starts_with("#{at + 1} {names.question(exchange.question)} {answer}")

    // A wide screen has the guide's own words, and every screen has them for the latest answer.
    phrase = names.party.person(exchange.question.to).phrase(exchange.said, at)
    expect row.ends_with("? {answer}") or row.ends_with("? {phrase}")
    if at == heard.size - 1 { expect screen.contains("“{phrase}”") }
  }
}

test "at every fork, the screen has what's posted, each answer and the questions left" {
  set_time_limit(120s)
  stage = each(Stage.all)
  size = each((80, 24), (120, 38))
  var game = app.starting_at(stage, size.0), rng = random.new(size.0)
  secret = secret_of(game.journey.play.case)
  questions = rng.sample(game.journey.play.case.visit.fork.questions(), stage.allowance())
  for count in 0..=questions.size {
    // None of these keys may use up a question, or disturb the guides.
    screen = press(edit game, "ab1\x7f\x7f\x7fg1\x7f\x7f\r x??", size)
    expect_posted(screen, game)
    expect_transcript(screen, game, model.transcript(secret, questions[..count]))
    _ = press(edit game, keys_for(questions[count % questions.size]))
  }

  expect game.journey.play.case.visit.heard.size == stage.allowance()
    and secret_of(game.journey.play.case) == secret
}

test "at 80 by 24, whatever is posted can be read whole, with each pattern's marks beside it" {
  set_time_limit(120s)
  stage = each(Stage.all)
  start = app.starting_at(stage, 1).sight()
  for fork in climb.possible_forks(stage) {
    secret = model.worlds(fork)[0]
    heard = model.transcript(secret, fork.questions()[..stage.allowance()])
    visit = Visit { fork, allowance: stage.allowance(), heard }
    var sight = Sight { ..start, visit }
    sight.desk.notebook.move(visit, fork.route_count, 0)
    for pattern in fork.posted {
      var frame = Frame.new((80, 24))
      board.draw(edit frame, sight)
      screen = frame.text()
      expect section(screen, "Patterns") == posted_rows(fork.posted)
      expect section(screen, "Transcript").size == stage.allowance()
      expect screen.contains("fork {Int(stage) + 1} of 9") and screen.contains("⌂")

      // The cursor is on this pattern's first mark, and there's a gap before the margin.
      marks = "[·]" + " ·".repeat(fork.guide_count - 1)
      expect screen.lines().any(line => squeezed(line).ends_with("{pattern.rule} │ {marks}"))
      sight.desk.notebook.move(visit, 1, 0)
    }
  }
}

test "a wrong turn's whole explanation is shown, by scrolling if the screen is small" {
  set_time_limit(120s)
  stage = each(Stage.ruins, Stage.cliffs)
  var game = app.starting_at(stage, 1), rng = random.new(1)
  for question in rng.sample(game.journey.play.case.visit.fork.questions(), stage.allowance()) {
    _ = press(edit game, keys_for(question))
  }

  tall = press(edit game, keys_to_guess(game.journey.play.case, false), (80, 200))
  explanation = (game.journey.play.explanation else panic("a path was walked")).text()
  expect squeezed(tall).starts_with(squeezed(explanation))

  rows = tall.lines().map(line => squeezed(line))
  var seen = Set<Text>()
  for presses in 0..200 by 10 {
    screen = press(edit game, down.repeat(presses))
    seen.extend(screen.lines().map(line => squeezed(line.trim_suffix(scroll_bar))))
  }

  expect explanation.lines().size > 24 and rows.all(row => seen.has(row))
}

test "the title and the ending count the stars and lanterns that were won and kept" {
  set_time_limit(120s)
  var game = app.starting_at(:ridge, 1)
  expect press(edit game, "").contains("Stars 7   Lanterns ●●●")
  wrong_turn = keys_to_guess(game.journey.play.case, false)
  expect press(edit game, "{wrong_turn} ").contains("Stars 7   Lanterns ●●○")
  right_turn = keys_to_guess(game.journey.play.case, true)
  expect press(edit game, right_turn).contains("That was luck")
  expect press(edit game, " ").contains("Stars 7   Lanterns ●●○")
  while game.journey.phase == :questioning { _ = press(edit game, "n\r") }
  expect press(edit game, "").contains("You had a nudge")
  ending = squeezed(press(edit game, " "))
  expect ending.starts_with("You've crossed the island") and ending.contains("7 of 9 stars")
  expect ending.contains("The Crater reasoned Cloud Ridge lucky The Harbor Cliffs nudged")
}
