import ./app { App }
import ./journey
import ./player { down, escape, press }

test "Tab leads to the camp from every screen, which says so, and Space leads back to it as it was" {
  (keys, summary) = each(
    ("", "The Landing, fork 1 of 9, with 0 stars and 3 lanterns"),
    ("ab1\rg2\r a1\rxba", "The Singing Dunes, fork 2 of 9, with 1 star and 3 lanterns"),
    ("g1\r", "The Landing, fork 1 of 9, with 0 stars and 2 lanterns"),
    ("ab1\rg2\r", "The Landing, fork 1 of 9, with 1 star and 3 lanterns"),
    ("g1\r ".repeat(3), "Your last lantern went out at fork 1 of 9, with 0 stars"),
  )
  var game = App.new(1)
  screen = press(edit game, keys)
  before = game.journey
  expect screen.contains("Tab camp")
  if each(false, true) { expect press(edit game, "?").contains("Go to the camp") }
  camp = press(edit game, "\t")
  expect camp.contains(summary) and camp.contains("None has reached the ship yet.")
  expect press(edit game, "\t\rabn? ") == camp
  expect press(edit game, " ") == screen and journey.is_same(game.journey, before)
}

test "a window that's too small takes no Tab or j" {
  var game = App.new(1)
  _ = press(edit game, "\t", (79, 24))
  expect game.screen == :journey
  _ = press(edit game, "a1\r\tj")
  _ = press(edit game, "j", (79, 24))
  expect game.journey.is_under_way()
}

test "j asks first if a journey is under way, and only a second j gives that up" {
  var game = app.offering(App.new(1), 2)
  fork = press(edit game, "a1\rx")
  expect press(edit game, "\t").contains("j will start island 2.")
  expect press(edit game, "j \r\t1").contains("Start a new journey?")
  expect press(edit game, "{escape} ") == fork

  var fresh = App.new(2)
  expect press(edit game, "\tjj") == press(edit fresh, "")
    and journey.is_same(game.journey, fresh.journey)
  expect not press(edit game, "\t").contains("island 2")
}

test "j starts at once if no journey is under way, and only the first one is the offered island" {
  var game = app.offering(App.new(1), -2)
  expect press(edit game, "ab\tj").contains("Whom will you ask?") and game.journey.seed == -2
  expect press(edit game, "\tj").contains("fork 1 of 9") and game.journey.seed >= 0
}

test "the camp lists each fork's place, new pattern and tally, and all of it fits" {
  var game = app.offering(App.new(1), Int.min_value())
  screen = press(edit game, "\t2a1\r\t2n\t")
  rows = screen.lines().map(line => line.words().map(word => "{word}").join(" "))
  expect rows.filter(row => row.contains("proved")) == [
    "1 The Landing Liar proved 0 of 0",
    "2 The Singing Dunes Seesaw proved 0 of 2",
    "3 The Mangroves Wary proved 0 of 0",
    "4 The Green Dark Rival proved 0 of 0",
    "5 Thunder Falls Yeasayer proved 0 of 0",
    "6 The Toppled City Touchy proved 0 of 0",
    "7 The Crater Fox proved 0 of 0",
    "8 Cloud Ridge Mimic proved 0 of 0",
    "9 The Harbor Cliffs Parrot proved 0 of 0",
  ]
  expect rows[23] == "Space journey j new journey 1-9 practice ? help ↑↓ scroll q quit"
}

test "the camp fits at 80 by 24 with the offer, the warning, the patterns and a refusal" {
  var game = app.offering(app.starting_at(:dunes, 1), Int.min_value())
  game.note_save("the disk is full")
  screen = press(edit game, "\t" + each("", "y", "p5"))
  rows = screen.lines().map(line => "{line.trim()}")
  page = game.camp().page().text().lines().map(line => "{line.trim()}")
  expect rows[..page.size] == page and rows[22].starts_with("The game isn't being saved")
  expect screen.contains("j will start island") and screen.contains("p Parrot")
  expect press(edit game, down) == screen
}
