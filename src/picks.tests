// Picking a pattern to practice: the keys, the cases that are dealt, and how they're made.
import random
import server/scenarios { HostProcess, read_file_bytes }
import ./app { App }
import ./case { secret_of }
import ./climb { Stage, candidates_of, takes_exactly, win_every_case }
import ./fork { Fork }
import ./guides { Pattern, World }
import ./journey
import ./machine {
  expect_shown, heard_yes, on_a_machine, quit, restart, screen, start_afresh, type_until,
}
import ./model
import ./player { keys_to_prove, press }
import ./practice { Practice, Tally, case_of, type_keys }

test "a pattern's letter picks it, another replaces the pick, and the same one clears it" {
  pattern = each(Pattern.all)
  var game = App.new(1)
  camp = press(edit game, "\t")
  expect camp.contains("Picked: none") and camp.contains("{pattern.key} {pattern.title}")
  other = if pattern == :fox { "w" } else { "f" }
  for keys in ["{pattern.key}", "{other}{pattern.key.upper_ascii()}"] {
    expect press(edit game, keys).contains("Picked: {pattern.title} ")
    expect press(edit game, "{pattern.key}") == camp
  }
}

test "a letter picks nothing in a dialog, on another screen or in a window that's too small" {
  (keys, size) = each(
    ("\tj", (80, 24)),
    ("\tq", (80, 24)),
    ("\t?", (80, 24)),
    ("\t1", (80, 24)),
    ("\t1g1\r", (80, 24)),
    ("\t ", (80, 24)),
    ("\t", (79, 24)),
  )
  var game = App.new(1)
  game.note_save("the disk is full")
  _ = press(edit game, "a1\r\tt{keys}")
  for letter in "hlswrytfmpTF".chars {
    _ = press(edit game, "{letter}", size)
    expect game.practice.pick == :touchy
  }
}

test "the camp says why 5 deals nothing with the Parrot, until the player does something else" {
  refusal = "Fork 5 has no case with the Parrot that can be solved without luck."
  var game = App.new(1)
  camp = press(edit game, "\tp5")
  expect camp.contains("THE CAMP") and camp.contains("Picked: Parrot") and camp.contains(refusal)
  expect not press(edit game, each("p", "f", "1\t", " \t")).contains("without luck")
}

test "whatever keys are pressed, a practice case posts the pick, and no journey's case changes" (
  seed: Int,
  presses: List<u8>,
) {
  set_time_limit(120s)
  var game = App.new(seed), unpicked = copy game, pick: Pattern? = none
  keys = ["\t", "\t1", "\t2", "\t5", "\t ", "g1\r ", "g2\r "]
  for index in presses.first_items(30) {
    // Enter would start a random island.
    if game.journey.phase is :crossed | :stranded { break }
    if index % 3 == 0 {
      pattern = Pattern.all[index / 3 % Pattern.all.size]
      pick = if pick == pattern { none } else { pattern }
      _ = press(edit game, "\t{pattern.key}")
      _ = press(edit unpicked, "\t")
    } else {
      key = keys[index / 3 % keys.size]
      _ = press(edit game, key)

      // After a refusal, only one game would have a case for the next keys.
      _ = press(edit unpicked, if game.practice.refused is none { key } else { "\t" })
    }

    expect game.practice.pick == pick and journey.is_same(game.journey, unpicked.journey)
    if game.practice.play is some(play) and pick is some(picked) {
      expect play.case.visit.fork.posted.has(picked)
    }
  }
}

// Who has come, what's posted, the safe path and each guide's pattern.
fn summary(practice: Practice) -> Text {
  play = practice.play else panic("no case is dealt")
  fork = play.case.visit.fork
  secret = secret_of(play.case)
  guides = fork.guides().map(guide => "{play.names.guide(guide)}={secret.cast[Int(guide)].key}")
  "{fork.posted.map(it => "{it.key}").join("")} {secret.safe + 1} {guides.join(" ")}"
}

// What seed 1 has always dealt at each fork in turn, with nothing picked.
const usual_deals = [
  "hl 2 Ada=l Basil=h",
  "hs 1 Amos=s Bram=h",
  "hlw 2 Aria=h Basil=w Cato=l",
  "hlr 1 Amos=l Basil=r Cato=h",
  "lry 2 Ada=y Bea=l",
  "lst 3 Aria=s Basil=l Cobb=t",
  "wryf 1 Amos=y Bram=w Cato=r",
  "rtfm 1 Amos=r Basil=m Cobb=f",
  "srfp 2 Ada=r Bea=p Cato=s Drum=f",
]

test "with no pick, a cleared one or the fork's own pattern, practice deals what it always has" {
  set_time_limit(120s)
  way = each("none", "cleared", "own")
  var practice = Practice.new(1)
  for at, stage in Stage.all {
    if way != "none" { practice.toggle_pick(stage.debut) }
    if way == "cleared" { practice.toggle_pick(stage.debut) }
    practice.deal(stage)
    expect summary(practice) == usual_deals[at]
    practice.leave()
  }
}

test "a pick is posted beside the fork's own pattern in case after case, which are all tallied" {
  set_time_limit(120s)
  (stage, pick) = each(
    (Stage.landing, Pattern.yeasayer),
    (Stage.falls, Pattern.honest),
    (Stage.ruins, Pattern.parrot),
    (Stage.ridge, Pattern.seesaw),
  )
  var practice = Practice.new(1)
  practice.toggle_pick(pick)
  for count in 1..=5 {
    practice.deal(stage)
    posted = case_of(practice).visit.fork.posted
    expect posted.has(pick) and posted.has(stage.debut) and posted.size == stage.posted
    type_keys(edit practice, keys_to_prove(case_of(practice)))
    expect practice.tallies[Int(stage)] == Tally { tried: count, proved: count }
  }
}

test "the Parrot at the falls deals nothing, and changes no tally or later case" {
  var practice = Practice.new(1)
  practice.toggle_pick(:parrot)
  practice.deal(:falls)
  expect practice.play is none and practice.refused == :falls and practice.pick == :parrot
  expect practice.tallies == Practice.new(1).tallies

  practice.toggle_pick(:parrot)
  expect practice.refused is none
  practice.deal(:landing)
  expect summary(practice) == usual_deals[0]
}

// How many questions a pick's cases take, as NOTES.md lists them.
fn questions_needed(stage: Stage, pick: Pattern) -> Size? {
  match (stage, pick) {
    (:falls, :parrot) => none
    (:landing, :yeasayer) => 2
    (:dunes, :yeasayer | :fox | :parrot) => 3
    (:falls, :honest) => 4
    (:ruins, :rival | :yeasayer | :parrot) => 4
    else => stage.par
  }
}

// The seed only orders the forks, so every seed gives a case that takes as many questions.
test "a pick's cases are at par or else just above it, and every one is won by reasoning" {
  set_time_limit(300s)
  stage = each(Stage.all)
  pick = each(Pattern.all)
  var rng = random.new(1)
  dealt = stage.generate_posting(pick, edit rng)
  questions = questions_needed(stage, pick) else {
    expect dealt is none
    return
  }

  visit = dealt?.visit else panic("no case was made")
  expect candidates_of(stage, pick).has(visit.fork) and visit.allowance == stage.allowance()
  expect takes_exactly(questions, visit.fork)
  if questions == stage.par and Int(pick) <= Int(stage.debut) {
    // A journey has these too, so climb.tests has won them.
    expect candidates_of(stage, pick).all(fork => candidates_of(stage, stage.debut).has(fork))
  } else {
    expect win_every_case(stage, pick, questions) >= 1
  }
}

// It goes through every set of patterns, and keeps those that fit its title.
test "a pick takes the place of one pattern but the debut, and the rest come from earlier forks" {
  stage = each(Stage.all)
  pick = each(Pattern.all)
  met_before = Stage.all[..Int(stage)].map(it => it.debut) + [Pattern.honest]
  var expected = List<Fork>()
  for bits in 0..1 << Pattern.all.size {
    posted = Pattern.all.filter(it => (bits >> Int(it)) & 1 == 1)
    if posted.size != stage.posted or not posted.has(pick) or not posted.has(stage.debut) {
      continue
    }

    if posted.all(it => it == pick or it == stage.debut or met_before.has(it)) {
      expected.push(Fork { guide_count: stage.guides, route_count: stage.routes, posted })
    }
  }

  expect candidates_of(stage, pick) == expected
}

test "no questions tell the paths apart at the falls, if the Yeasayer speaks before the Parrot" (
  seed: Int,
) {
  var rng = random.new(seed)
  for fork in candidates_of(:falls, :parrot) {
    questions = rng.sample(fork.questions(), Stage.falls.allowance())
    cast: [Pattern; 4] = if questions[0].to == :a {
      [:yeasayer, :parrot, :honest, :honest]
    } else {
      [:parrot, :yeasayer, :honest, :honest]
    }

    for safe in fork.routes() {
      world = World { safe, cast }
      expect fork.allows(world) and model.transcript(world, questions).all(line => line.said)
    }
  }
}

// The patterns whose rules are on the screen.
fn posted(game: HostProcess) -> List<Pattern> {
  text = screen(game)
  Pattern.all.filter(it => text.contains(" {it.rule}") and text.contains("{it.key} {it.title}"))
}

fn expect_shape(game: HostProcess, guides: Int, paths: Int, questions: Int) {
  text = screen(game)
  expect ["A", "B", "C", "D"].count(initial => text.contains(" {initial} ")) == guides
  expect [1, 2, 3, 4].count(number => text.contains("─ {number} ")) == paths
  expect text.contains("Transcript: {questions} questions left")
}

test "the Fox comes to the first fork, case after case, and is tallied there" with scenarios {
  on_a_machine(() => {
    game = start_afresh()
    type_until(game, "\t", ["Picked: none"])
    type_until(game, "f", ["Picked: Fox"])
    type_until(game, "1", ["Whom will you ask?"])
    expect_shape(game, guides: 2, paths: 2, questions: 3)
    expect posted(game) == [:liar, :fox]
    type_until(game, "a1\r", ["2 questions left"])
    type_until(game, if heard_yes(game) { "g2\r" } else { "g1\r" }, [
      "and it's safe", "answers proved it",
    ])
    type_until(game, " ", ["3 questions left"])
    expect posted(game) == [:liar, :fox]
    type_until(game, "\t", ["Liar       proved 1 of 1", "Picked: Fox"])
  })
}

test "a capital replaces the pick" with scenarios {
  on_a_machine(() => {
    game = start_afresh()
    type_until(game, "\tfW", ["Picked: Wary"])
    type_until(game, "2", ["Whom will you ask?"])
    expect_shape(game, guides: 2, paths: 3, questions: 4)
    expect posted(game) == [:seesaw, :wary]
  })
}

test "the Touchy is at the Crater every time, in varied company" with scenarios {
  set_time_limit(120s)
  on_a_machine(() => {
    game = start_afresh()
    type_until(game, "\tt", ["Picked: Touchy"])
    var companies = Set<List<Pattern>>()
    for _ in 0..20 {
      type_until(game, "7", ["Whom will you ask?"])
      expect_shape(game, guides: 3, paths: 2, questions: 4)
      [one, other, :touchy, :fox] = posted(game) else panic("it posts {posted(game)}")
      companies.add([one, other])
      type_until(game, "\t", ["Fox        proved 0 of 0"])
    }

    expect companies.size > 1
  })
}

test "a cleared pick, or the fork's own pattern, deals the case that it always did" with scenarios {
  set_time_limit(120s)
  on_a_machine(() => {
    (keys, pick) = each(("\tfF", "none"), ("\tp", "Parrot"))
    game = start_afresh()
    type_until(game, keys, ["Picked: {pick}"])
    type_until(game, "9", ["a Ada", "b Basil", "c Cobb", "d Drum"])
    expect posted(game) == [:honest, :liar, :touchy, :parrot]
  })
}

test "a pick leaves the journey's case, and its next one, as they were" with scenarios {
  on_a_machine(() => {
    game = start_afresh()
    type_until(game, " ab1\r", ["2 questions left"])
    expect heard_yes(game)
    type_until(game, "\tm3", ["The Mangroves  fork 3 of 9"])
    expect posted(game) is [:honest | :liar | :seesaw, :wary, :mimic]
    type_until(game, "\t ", ["a Aria", "b Bea", "2 questions left"])
    expect posted(game) == [:honest, :liar]
    type_until(game, "g2\r", ["earns a star"])
    type_until(game, " ", ["a Ada", "b Basil"])
    expect posted(game) == [:honest, :seesaw]
  })
}

test "a pick outlasts a dialog and a new journey, but not the game" with scenarios {
  on_a_machine(() => {
    game = start_afresh()
    type_until(game, " ab1\r", ["2 questions left"])
    type_until(game, "\ttjfj", ["fork 1 of 9", "Stars 0", "3 questions left"])
    expect posted(game) == [:honest, :liar]
    type_until(game, "\t", ["Picked: Touchy"])
    quit(game)
    expect_shown(restart(), ["Picked: none"])
  })
}

test "neither a pick nor a refusal changes the save" with scenarios {
  on_a_machine(() => {
    game = start_afresh()
    type_until(game, "\t", ["Picked: none"])
    before = read_file_bytes("S")
    type_until(game, "p5", ["Picked: Parrot", "without luck"])
    quit(game)
    expect before is not none and read_file_bytes("S") == before
  })
}
