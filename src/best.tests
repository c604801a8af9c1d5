// The best journey, which the camp shows.
import server/scenarios
import ./app { App }
import ./journey { Score }
import ./machine { expect_shown, on_a_machine, quit, restart, start_afresh, type_until }
import ./player { keys_to_guess, keys_to_prove, press }

test "a score is ranked by stars, and then by lanterns" {
  expect Score { stars: 7, lanterns: 1 }.beats(Score { stars: 6, lanterns: 3 })
  expect not Score { stars: 6, lanterns: 3 }.beats(Score { stars: 7, lanterns: 1 })
  expect Score { stars: 7, lanterns: 2 }.beats(Score { stars: 7, lanterns: 1 })
  expect not Score { stars: 7, lanterns: 1 }.beats(Score { stars: 7, lanterns: 2 })
}

test "a journey is the best one from its last step, and outlasts a new journey" {
  set_time_limit(120s)
  var game = app.starting_at(:cliffs, 1)
  _ = press(edit game, keys_to_guess(game.journey.play.case, false) + " ")
  expect game.best is none
  _ = press(edit game, keys_to_prove(game.journey.play.case))
  if each(false, true) {
    expect press(edit game, " \t").contains("You reached the ship with 9 stars and 2 lanterns")
    _ = press(edit game, each("j", " \r"))
  } else {
    _ = press(edit game, "\tjj")
  }

  camp = press(edit game, "\t")
  expect camp.contains("fork 1 of 9") and camp.contains("Best journey  9 stars and 2 lanterns")
}

// The keys for a journey on island 1, where each letter proves, guesses or takes a wrong turn.
fn keys_to_travel(turns: Str) -> Text {
  var game = App.new(1), keys = ""
  for turn in turns.chars {
    case = game.journey.play.case
    step = if turn == 'p' { keys_to_prove(case) } else { keys_to_guess(case, turn == 'g') }
    _ = press(edit game, "{step} ")
    keys.add("{step} ")
  }

  keys
}

test "the best journey is the one that reached the ship with the most stars" with scenarios {
  set_time_limit(300s)
  on_a_machine(() => {
    for (turns, ending) in [
      ("ppppppggg", "6 of 9 stars"),
      ("wwpppppppgg", "7 of 9 stars"),
      ("wwppppppppw", "8 of 9 stars"),
      ("pppgggggg", "3 of 9 stars"),
    ] {
      game = start_afresh()
      type_until(game, " {keys_to_travel(turns)}", [ending])
      quit(game)
    }

    expect_shown(restart(), ["Best journey  7 stars and 1 lantern\n"])
  })
}
