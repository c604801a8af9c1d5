// The cases of the ticket for picking a pattern, played on the real main on a simulated machine.
import server/scenarios { HostProcess, read_file_bytes }
import ./guides { Pattern }
import ./machine {
  expect_shown, heard_yes, on_a_machine, quit, restart, screen, start_afresh, type_until,
}

// The patterns whose rules are on the screen.
fn posted(game: HostProcess) -> List<Pattern> {
  text = screen(game)
  Pattern.all.filter(it => text.contains(" {it.rule}") and text.contains("{it.key} {it.title}"))
}

fn expect_shape(game: HostProcess, guides: Int, paths: Int, questions: Int) {
  text = screen(game)
  expect ["A", "B", "C", "D"].count(initial => text.contains(" {initial} ")) == guides
  expect [1, 2, 3, 4].count(number => text.contains("─ {number} ")) == paths
  expect text.contains("Transcript: {questions} questions left")
}

test "the Fox comes to the first fork, case after case, and is tallied there" with scenarios {
  on_a_machine(() => {
    game = start_afresh()
    type_until(game, "\t", ["Picked: none"])
    type_until(game, "f", ["Picked: Fox"])
    type_until(game, "1", ["Whom will you ask?"])
    expect_shape(game, guides: 2, paths: 2, questions: 3)
    expect posted(game) == [:liar, :fox]
    type_until(game, "a1\r", ["2 questions left"])
    type_until(game, if heard_yes(game) { "g2\r" } else { "g1\r" }, [
      "and it's safe", "answers proved it",
    ])
    type_until(game, " ", ["3 questions left"])
    expect posted(game) == [:liar, :fox]
    type_until(game, "\t", ["Liar       proved 1 of 1", "Picked: Fox"])
  })
}

test "a capital replaces the pick" with scenarios {
  on_a_machine(() => {
    game = start_afresh()
    type_until(game, "\tfW", ["Picked: Wary"])
    type_until(game, "2", ["Whom will you ask?"])
    expect_shape(game, guides: 2, paths: 3, questions: 4)
    expect posted(game) == [:seesaw, :wary]
  })
}

test "the Touchy is at the Crater every time, in varied company" with scenarios {
  set_time_limit(120s)
  on_a_machine(() => {
    game = start_afresh()
    type_until(game, "\tt", ["Picked: Touchy"])
    var companies = Set<List<Pattern>>()
    for _ in 0..20 {
      type_until(game, "7", ["Whom will you ask?"])
      expect_shape(game, guides: 3, paths: 2, questions: 4)
      [one, other, :touchy, :fox] = posted(game) else panic("it posts {posted(game)}")
      companies.add([one, other])
      type_until(game, "\t", ["Fox        proved 0 of 0"])
    }

    expect companies.size > 1
  })
}

test "a cleared pick, or the fork's own pattern, deals the case that it always did" with scenarios {
  set_time_limit(120s)
  on_a_machine(() => {
    (keys, pick) = each(("\tfF", "none"), ("\tp", "Parrot"))
    game = start_afresh()
    type_until(game, keys, ["Picked: {pick}"])
    type_until(game, "9", ["a Ada", "b Basil", "c Cobb", "d Drum"])
    expect posted(game) == [:honest, :liar, :touchy, :parrot]
  })
}

test "a pick leaves the journey's case, and its next one, as they were" with scenarios {
  on_a_machine(() => {
    game = start_afresh()
    type_until(game, " ab1\r", ["2 questions left"])
    expect heard_yes(game)
    type_until(game, "\tm3", ["The Mangroves  fork 3 of 9"])
    expect posted(game) is [:honest | :liar | :seesaw, :wary, :mimic]
    type_until(game, "\t ", ["a Aria", "b Bea", "2 questions left"])
    expect posted(game) == [:honest, :liar]
    type_until(game, "g2\r", ["earns a star"])
    type_until(game, " ", ["a Ada", "b Basil"])
    expect posted(game) == [:honest, :seesaw]
  })
}

test "a pick outlasts a dialog and a new journey, but not the game" with scenarios {
  on_a_machine(() => {
    game = start_afresh()
    type_until(game, " ab1\r", ["2 questions left"])
    type_until(game, "\ttjfj", ["fork 1 of 9", "Stars 0", "3 questions left"])
    expect posted(game) == [:honest, :liar]
    type_until(game, "\t", ["Picked: Touchy"])
    quit(game)
    expect_shown(restart(), ["Picked: none"])
  })
}

test "neither a pick nor a refusal changes the save" with scenarios {
  on_a_machine(() => {
    game = start_afresh()
    type_until(game, "\t", ["Picked: none"])
    before = read_file_bytes("S")
    type_until(game, "p5", ["Picked: Parrot", "without luck"])
    quit(game)
    expect before is not none and read_file_bytes("S") == before
  })
}
