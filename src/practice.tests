import ./app { App }
import ./case { Case }
import ./journey { Journey }
import ./player { down, keys_to_guess, keys_to_prove, press, response }
import ./view

pub fn case_of(practice: Practice) -> Case { practice.play?.case else panic("no case is dealt") }

fn Practice.explanation(self) -> Text {
  (@play?.explanation else panic("no path was walked")).text()
}

pub fn type_keys(edit practice: Practice, keys: Str) {
  for action in view.actions_for(keys) { practice.act(action) }
}

fn dealt(stage: Stage, seed: Int) -> Practice {
  var practice = Practice.new(seed)
  practice.deal(stage)
  practice
}

fn speaks_of_stakes(screen: Str) -> Bool {
  ["star", "lantern", "★", "☆"].any(word => screen.lower_ascii().contains(word))
}

test "a case is tried once, from its first question, nudge or walk, and stays so when it's left" {
  (keys, tried) =
    each(("", 0), ("a\r", 0), ("g1", 0), ("a1\r", 1), ("n", 1), ("g1\r", 1), ("nn\ra1\rg1\r", 1))
  var practice = dealt(:dunes, 1)
  type_keys(edit practice, keys)
  practice.leave()
  practice.deal(:dunes)
  for stage in Stage.all {
    expect practice.tallies[Int(stage)] == Tally { tried: if stage == :dunes { tried } else { 0 } }
  }
}

test "only what would earn a star is proved, and no explanation speaks of stars or lanterns" {
  set_time_limit(120s)
  stage = each(Stage.all)
  start = dealt(stage, 1)
  proof_keys = keys_to_prove(case_of(start))
  questions = proof_keys[..proof_keys.size - "g1\r".size]
  endings: List<(Text, Size, Text)> = [
    (proof_keys, 1, "Your answers proved it, and that goes in your tally."),
    ("{questions}n\r", 0, "You had a nudge, so it doesn't count as proved."),
    (keys_to_guess(case_of(start), true), 0, "That was luck, so it doesn't count as proved."),
    ("{questions}{keys_to_guess(case_of(start), false)}", 0, "The answers had settled it"),
  ]
  for (keys, proved, remark) in endings {
    var practice = copy start
    type_keys(edit practice, keys)
    text = practice.explanation()
    expect practice.tallies[Int(stage)] == Tally { tried: 1, proved } and text.contains(remark)
    expect not speaks_of_stakes(text)
  }
}

test "a seed repeats its practice cases, and they match its journey's no more than chance would" {
  var matches = Map<Int, Int>()
  for seed in 0..400 {
    var practice = Practice.new(seed), again = Practice.new(seed)
    for deal in 0..3 {
      practice.deal(:landing)
      again.deal(:landing)
      expect case_of(practice) == case_of(again)
      if case_of(practice) == Journey.new(seed).play.case { matches.increment(deal) }
    }
  }

  // The first fork has four secrets. Avoiding the journey's would give it away as well.
  expect matches.size == 3 and matches.all((_, count) => 70 <= count <= 130)
}

test "each digit deals a case of its fork, with the journey's allowance and no word of stakes" {
  set_time_limit(120s)
  stage = each(Stage.all)
  number = Int(stage) + 1
  var game = App.new(1)
  screen = press(edit game, "ab1\rg2\r \t{number}")
  heading = screen.lines()[0].trim()
  expect heading.contains("fork {number} of 9") and heading.ends_with("Practice")
  expect screen.contains(stage.debut.rule) and screen.contains("{stage.allowance()} questions left")
  expect screen.contains("Tab camp") and screen.contains("q quit") and not speaks_of_stakes(screen)
  expect press(edit game, "x").contains("[✗]unsafe")

  proved = press(edit game, keys_to_prove(case_of(game.practice)))
  expect proved.contains("goes in your tally") and not speaks_of_stakes(proved)
  next = press(edit game, " ")
  expect next.contains("fork {number} of 9") and not next.contains("✗")
  expect press(edit game, "\t").contains("{stage.debut.title.pad_end(11)}proved 1 of 1")
}

test "wrong turns never end practice, and the help leads back to the case" {
  var game = App.new(1)
  _ = press(edit game, "\t1")
  for _ in 0..5 {
    expect press(edit game, keys_to_guess(case_of(game.practice), false)).contains("A wrong turn")
    screen = press(edit game, " ")
    expect screen.contains("Practice") and press(edit game, "? ") == screen
  }

  expect press(edit game, "?\t").contains("proved 0 of 5")
}

test "in practice too, a nudge admits it when there's no sure way left, until the next key" {
  no_way = "From here, no questioning is sure to settle it. You may have to guess."
  var game = App.new(1)
  expect press(edit game, "\t1a1\ra1\ra1\rn").contains(no_way)
  expect press(edit game, "z").contains("The guides will say no more. Time to choose.")
  expect press(edit game, "\t").contains("The Landing         Liar       proved 0 of 1")
}

test "practice leaves the journey alone, and looks the same whatever the journey's secret is" (
  presses: List<u8>,
) {
  set_time_limit(120s)
  var game = App.new(1)
  fork = press(edit game, "a1\rx{down}ab")
  before = game.journey
  visit = before.play.case.visit
  other = visit.fork.worlds_fitting(visit.heard).first_where(world => world.safe == 0)
  var twin = app.with_secret(game, other else panic("either path could be safe"), 2)

  // Space isn't pressed at the camp, where it would return to the journey.
  keys = [
    "\t1", "\t2", "\t3", "\tf1", "\ty2", "\tp53", "a1\r", "ab2\r", "n", "n\r", "g1\r", "g2\r", "x",
    " ", "??", "b",
  ]
  for key in ["\t1"] + presses.first_items(30).map(index => keys[index % keys.size]) {
    expect response(edit game, key) == response(edit twin, key)
  }

  expect press(edit game, "\t ") == fork and journey.is_same(game.journey, before)
}
