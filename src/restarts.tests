// A game that's quit or killed goes on from where it was.
import server/scenarios
import ./machine {
  camp_at_the_second_fork, expect_shown, heard_yes, kill, on_a_machine, quit, reach_the_second_fork,
  restart, screen, start_afresh, type_until,
}

test "a journey goes on from where it was quit" with scenarios {
  on_a_machine(() => {
    first = reach_the_second_fork()
    type_until(first, "a1\rx", ["[✗]unsafe"])
    quit(first)
    game = restart()
    expect_shown(game, [camp_at_the_second_fork])
    type_until(game, " ", [
      "#1 Ada, is the Crest safe?                        No",
      "3 questions left",
    ])
    expect_shown(game, ["1 Crest       │ [✗]unsafe"])
    type_until(game, "b2\r", ["#2 Basil, is the Hollow safe?                     No"])
    type_until(game, "g3\r", ["earns a star"])
    type_until(game, " ", ["Stars 2"])
  })
}

test "a kill doesn't give back a nudge" with scenarios {
  on_a_machine(() => {
    game = start_afresh()
    type_until(game, " ab1\rn", ["Take the Cove?"])
    kill(game)
    type_until(restart(), " g2\r", ["You take the Cove, and it's safe.", "there's no star"])
  })
}

test "a kill doesn't give back a lantern, or change the case that follows" with scenarios {
  on_a_machine(() => {
    game = start_afresh()
    type_until(game, " g1\r", ["A wrong turn:"])
    explanation = screen(game)
    kill(game)
    again = restart()
    expect_shown(again, ["fork 1 of 9, with 0 stars and 2 lanterns"])
    type_until(again, " ", [explanation])
    type_until(again, " ", ["a Ada", "b Bram"])
  })
}

test "practice is tallied and saved, and leaves the journey alone" with scenarios {
  on_a_machine(() => {
    game = start_afresh()
    type_until(game, " ab1\r\t9", ["Practice", " A  B  C  D ", "p Parrot", "4 questions left"])
    type_until(game, "a1\r\t", ["Parrot     proved 0 of 1"])
    type_until(game, "1ab1\r", ["2 questions left"])
    type_until(game, if heard_yes(game) { "g2\r" } else { "g1\r" }, ["and it's safe"])
    type_until(game, " ", ["Practice", "3 questions left"])
    type_until(game, "\t", ["Liar       proved 1 of 1"])
    quit(game)

    again = restart()
    expect_shown(again, ["Liar       proved 1 of 1", "Parrot     proved 0 of 1"])
    type_until(again, " ", ["a Aria", "b Bea", "2 questions left", "Stars 0   Lanterns ●●●"])
  })
}
