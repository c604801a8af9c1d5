import ./app { App }
import ./case { Case }
import ./guides { Pattern }
import ./journey
import ./player { down, escape, keys_to_guess, keys_to_prove, press, response }

test "Tab leads to the camp from every screen, which says so, and Space leads back to it as it was" {
  (keys, summary) = each(
    ("", "The Landing, fork 1 of 9, with 0 stars and 3 lanterns"),
    ("ab1\rg2\r a1\rxba", "The Singing Dunes, fork 2 of 9, with 1 star and 3 lanterns"),
    ("g1\r", "The Landing, fork 1 of 9, with 0 stars and 2 lanterns"),
    ("ab1\rg2\r", "The Landing, fork 1 of 9, with 1 star and 3 lanterns"),
    ("g1\r ".repeat(3), "Your last lantern went out at fork 1 of 9, with 0 stars"),
  )
  var game = App.new(1)
  screen = press(edit game, keys)
  before = game.journey
  expect screen.contains("Tab camp")
  if each(false, true) { expect press(edit game, "?").contains("Go to the camp") }
  camp = press(edit game, "\t")
  expect camp.contains(summary) and camp.contains("None has reached the ship yet.")
  expect press(edit game, "\t\rabn? ") == camp
  expect press(edit game, " ") == screen and journey.is_same(game.journey, before)
}

test "a window that's too small takes no Tab or j" {
  var game = App.new(1)
  _ = press(edit game, "\t", (79, 24))
  expect game.screen == :journey
  _ = press(edit game, "a1\r\tj")
  _ = press(edit game, "j", (79, 24))
  expect game.journey.is_under_way()
}

test "j asks first if a journey is under way, and only a second j gives that up" {
  var game = app.offering(App.new(1), 2)
  fork = press(edit game, "a1\rx")
  expect press(edit game, "\t").contains("j will start island 2.")
  expect press(edit game, "j \r\t1").contains("Start a new journey?")
  expect press(edit game, "{escape} ") == fork

  var fresh = App.new(2)
  expect press(edit game, "\tjj") == press(edit fresh, "")
    and journey.is_same(game.journey, fresh.journey)
  expect not press(edit game, "\t").contains("island 2")
}

test "j starts at once if no journey is under way, and only the first one is the offered island" {
  var game = app.offering(App.new(1), -2)
  expect press(edit game, "ab\tj").contains("Whom will you ask?") and game.journey.seed == -2
  expect press(edit game, "\tj").contains("fork 1 of 9") and game.journey.seed >= 0
}

fn practice_case(game: App) -> Case { game.practice.play?.case else panic("no case is dealt") }

fn speaks_of_stakes(screen: Str) -> Bool {
  ["star", "lantern", "★", "☆"].any(word => screen.lower_ascii().contains(word))
}

test "the camp lists each fork's place, new pattern and tally, and all of it fits" {
  var game = app.offering(App.new(1), Int.min_value())
  screen = press(edit game, "\t2a1\r\t2n\t")
  rows = screen.lines().map(line => line.words().map(word => "{word}").join(" "))
  expect rows.filter(row => row.contains("proved")) == [
    "1 The Landing Liar proved 0 of 0",
    "2 The Singing Dunes Seesaw proved 0 of 2",
    "3 The Mangroves Wary proved 0 of 0",
    "4 The Green Dark Rival proved 0 of 0",
    "5 Thunder Falls Yeasayer proved 0 of 0",
    "6 The Toppled City Touchy proved 0 of 0",
    "7 The Crater Fox proved 0 of 0",
    "8 Cloud Ridge Mimic proved 0 of 0",
    "9 The Harbor Cliffs Parrot proved 0 of 0",
  ]
  expect rows[23] == "Space journey j new journey 1-9 practice ? help ↑↓ scroll q quit"
}

test "each digit deals a case of its fork, with the journey's allowance and no word of stakes" {
  set_time_limit(120s)
  stage = each(Stage.all)
  number = Int(stage) + 1
  var game = App.new(1)
  screen = press(edit game, "ab1\rg2\r \t{number}")
  heading = screen.lines()[0].trim()
  expect heading.contains("fork {number} of 9") and heading.ends_with("Practice")
  expect screen.contains(stage.debut.rule) and screen.contains("{stage.allowance()} questions left")
  expect screen.contains("Tab camp") and screen.contains("q quit") and not speaks_of_stakes(screen)
  expect press(edit game, "x").contains("[✗]unsafe")

  proved = press(edit game, keys_to_prove(practice_case(game)))
  expect proved.contains("goes in your tally") and not speaks_of_stakes(proved)
  next = press(edit game, " ")
  expect next.contains("fork {number} of 9") and not next.contains("✗")
  expect press(edit game, "\t").contains("{stage.debut.title.pad_end(11)}proved 1 of 1")
}

test "wrong turns never end practice, and the help leads back to the case" {
  var game = App.new(1)
  _ = press(edit game, "\t1")
  for _ in 0..5 {
    expect press(edit game, keys_to_guess(practice_case(game), false)).contains("A wrong turn")
    screen = press(edit game, " ")
    expect screen.contains("Practice") and press(edit game, "? ") == screen
  }

  expect press(edit game, "?\t").contains("proved 0 of 5")
}

test "in practice too, a nudge admits it when there's no sure way left, until the next key" {
  no_way = "From here, no questioning is sure to settle it. You may have to guess."
  var game = App.new(1)
  expect press(edit game, "\t1a1\ra1\ra1\rn").contains(no_way)
  expect press(edit game, "z").contains("The guides will say no more. Time to choose.")
  expect press(edit game, "\t").contains("The Landing         Liar       proved 0 of 1")
}

test "practice leaves the journey alone, and looks the same whatever the journey's secret is" (
  presses: List<u8>,
) {
  set_time_limit(120s)
  var game = App.new(1)
  fork = press(edit game, "a1\rx{down}ab")
  before = game.journey
  visit = before.play.case.visit
  other = visit.fork.worlds_fitting(visit.heard).first_where(world => world.safe == 0)
  var twin = app.with_secret(game, other else panic("either path could be safe"), 2)

  // Space isn't pressed at the camp, where it would return to the journey.
  keys = [
    "\t1", "\t2", "\t3", "\tf1", "\ty2", "\tp53", "a1\r", "ab2\r", "n", "n\r", "g1\r", "g2\r", "x",
    " ", "??", "b",
  ]
  for key in ["\t1"] + presses.first_items(30).map(index => keys[index % keys.size]) {
    expect response(edit game, key) == response(edit twin, key)
  }

  expect press(edit game, "\t ") == fork and journey.is_same(game.journey, before)
}

test "a pattern's letter picks it, another replaces the pick, and the same one clears it" {
  pattern = each(Pattern.all)
  var game = App.new(1)
  camp = press(edit game, "\t")
  expect camp.contains("Picked: none") and camp.contains("{pattern.key} {pattern.title}")
  other = if pattern == :fox { "w" } else { "f" }
  for keys in ["{pattern.key}", "{other}{pattern.key.upper_ascii()}"] {
    expect press(edit game, keys).contains("Picked: {pattern.title} ")
    expect press(edit game, "{pattern.key}") == camp
  }
}

test "a letter picks nothing in a dialog, on another screen or in a window that's too small" {
  (keys, size) = each(
    ("\tj", (80, 24)),
    ("\tq", (80, 24)),
    ("\t?", (80, 24)),
    ("\t1", (80, 24)),
    ("\t1g1\r", (80, 24)),
    ("\t ", (80, 24)),
    ("\t", (79, 24)),
  )
  var game = App.new(1)
  game.note_save("the disk is full")
  _ = press(edit game, "a1\r\tt{keys}")
  for letter in "hlswrytfmpTF".chars {
    _ = press(edit game, "{letter}", size)
    expect game.practice.pick == :touchy
  }
}

test "the camp fits at 80 by 24 with the offer, the warning, the patterns and a refusal" {
  var game = app.offering(app.starting_at(:dunes, 1), Int.min_value())
  game.note_save("the disk is full")
  screen = press(edit game, "\t" + each("", "y", "p5"))
  rows = screen.lines().map(line => "{line.trim()}")
  page = game.camp().page().text().lines().map(line => "{line.trim()}")
  expect rows[..page.size] == page and rows[22].starts_with("The game isn't being saved")
  expect screen.contains("j will start island") and screen.contains("p Parrot")
  expect press(edit game, down) == screen
}

test "the camp says why 5 deals nothing with the Parrot, until the player does something else" {
  refusal = "Fork 5 has no case with the Parrot that can be solved without luck."
  var game = App.new(1)
  camp = press(edit game, "\tp5")
  expect camp.contains("THE CAMP") and camp.contains("Picked: Parrot") and camp.contains(refusal)
  expect not press(edit game, each("p", "f", "1\t", " \t")).contains("without luck")
}

test "whatever keys are pressed, a practice case posts the pick, and no journey's case changes" (
  seed: Int,
  presses: List<u8>,
) {
  set_time_limit(120s)
  var game = App.new(seed), unpicked = copy game, pick: Pattern? = none
  keys = ["\t", "\t1", "\t2", "\t5", "\t ", "g1\r ", "g2\r "]
  for index in presses.first_items(30) {
    // Enter would start a random island.
    if game.journey.phase is :crossed | :stranded { break }
    if index % 3 == 0 {
      pattern = Pattern.all[index / 3 % Pattern.all.size]
      pick = if pick == pattern { none } else { pattern }
      _ = press(edit game, "\t{pattern.key}")
      _ = press(edit unpicked, "\t")
    } else {
      key = keys[index / 3 % keys.size]
      _ = press(edit game, key)

      // After a refusal, only one game would have a case for the next keys.
      _ = press(edit unpicked, if game.practice.refused is none { key } else { "\t" })
    }

    expect game.practice.pick == pick and journey.is_same(game.journey, unpicked.journey)
    if game.practice.play is some(play) and pick is some(picked) {
      expect play.case.visit.fork.posted.has(picked)
    }
  }
}
