import ./app { App }
import ./journey
import ./player { escape, keys_to_guess, keys_to_prove }

fn press(edit game: App, keys: Str) -> Text { player.press(edit game, keys).text() }

test "Tab leads to the camp from every screen, which says so, and Space leads back to it as it was" {
  (keys, summary) = each(
    ("", "The Landing, fork 1 of 9, with 0 stars and 3 lanterns"),
    ("ab1\rg2\r a1\rxba", "The Singing Dunes, fork 2 of 9, with 1 star and 3 lanterns"),
    ("g1\r", "The Landing, fork 1 of 9, with 0 stars and 2 lanterns"),
    ("ab1\rg2\r", "The Landing, fork 1 of 9, with 1 star and 3 lanterns"),
    ("g1\r ".repeat(3), "Your last lantern went out at fork 1 of 9, with 0 stars"),
  )
  var game = App.new(1)
  screen = press(edit game, keys)
  before = game.journey
  expect screen.contains("Tab camp")
  if each(false, true) { expect press(edit game, "?").contains("Go to the camp") }
  camp = press(edit game, "\t")
  expect camp.contains(summary) and camp.contains("None has reached the ship yet.")
  expect press(edit game, "\t\rabn? ") == camp
  expect press(edit game, " ") == screen and journey.is_same(game.journey, before)
}

test "a window that's too small takes no Tab or j" {
  var game = App.new(1)
  _ = player.press(edit game, "\t", (79, 24))
  expect not game.is_at_camp
  _ = press(edit game, "a1\r\tj")
  _ = player.press(edit game, "j", (79, 24))
  expect game.journey.is_under_way()
}

test "j asks first if a journey is under way, and only a second j gives that up" {
  var game = app.offering(App.new(1), 2)
  fork = press(edit game, "a1\rx")
  expect press(edit game, "\t").contains("j will start island 2.")
  expect press(edit game, "j \r\t1").contains("Start a new journey?")
  expect press(edit game, "{escape} ") == fork

  var fresh = App.new(2)
  expect press(edit game, "\tjj") == press(edit fresh, "")
    and journey.is_same(game.journey, fresh.journey)
  expect not press(edit game, "\t").contains("island 2")
}

test "j starts at once if no journey is under way, and only the first one is the offered island" {
  var game = app.offering(App.new(1), -2)
  expect press(edit game, "ab\tj").contains("Whom will you ask?") and game.journey.seed == -2
  expect press(edit game, "\tj").contains("fork 1 of 9") and game.journey.seed >= 0
}

test "a score is ranked by stars, and then by lanterns" {
  expect Score { stars: 7, lanterns: 1 }.beats(Score { stars: 6, lanterns: 3 })
  expect not Score { stars: 6, lanterns: 3 }.beats(Score { stars: 7, lanterns: 1 })
  expect Score { stars: 7, lanterns: 2 }.beats(Score { stars: 7, lanterns: 1 })
  expect not Score { stars: 7, lanterns: 1 }.beats(Score { stars: 7, lanterns: 2 })
}

test "a journey is the best one from its last step, and outlasts a new journey" {
  set_time_limit(120s)
  var game = app.starting_at(:cliffs, 1)
  _ = press(edit game, keys_to_guess(game.journey.case, false) + " ")
  expect game.best is none
  _ = press(edit game, keys_to_prove(game.journey.case))
  if each(false, true) {
    expect press(edit game, " \t").contains("You reached the ship with 9 stars and 2 lanterns")
    _ = press(edit game, each("j", " \r"))
  } else {
    _ = press(edit game, "\tjj")
  }

  camp = press(edit game, "\t")
  expect camp.contains("fork 1 of 9") and camp.contains("Best journey  9 stars and 2 lanterns")
}
