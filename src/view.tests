import ./app { offering, unsaved }
import ./player { down, escape, left, press, response, right, up }
import ./screen_kinds { every_kind }

// What these letters, digits and Enters do at a fork, for tests that need no screen.
pub fn actions_for(keys: Str) -> List<Action> {
  keys.char_list().map(key => action_for(if key == '\r' { :enter } else { :char(key) }))
}

// Returns the text on the screen after these keys are typed at the first fork of island 1.
fn screen_after(keys: Str, size: (Int, Int) = (80, 24)) -> Text {
  var app = App.new(1)
  press(edit app, keys, size)
}

// At the first fork of island 1, Aria is Honest, Bea is the Liar, and the Cove is safe.
test "a question is built from keys, asked by Enter, and goes in the transcript" {
  expect screen_after("").contains("3 questions left")
  expect screen_after("b").contains("Bea, beekeeper: “Hold still")
  expect screen_after("ab2").contains("“Aria, would Bea say the Cove is safe?”")
  expect screen_after("ab2").contains("3 questions left")

  screen = screen_after("a1\rBal\r")
  expect screen.contains("1 question left")
  expect screen.contains("#1 Aria, is the Reef safe?                        No")
  expect screen.contains("#2 Bea, is Aria the Liar?                         Yes")
}

test "the example in README.md runs as shown" {
  asked = screen_after("ab1\r")
  expect asked.contains("#1 Aria, would Bea say the Reef is safe?          Yes")
  expect asked.contains("h Honest   Never lies.") and asked.contains("l Liar     Always lies.")
  expect screen_after("ab1\rg2\r").lines()[..2].map(line => "{line.trim()}")
    == ["You take the Cove, and it's safe.", "★ Your answers proved it, and that earns a star."]
}

test "keys that aren't on offer do nothing, and a draft can be undone or dropped" {
  expect screen_after("c3zl\r\x7f") == screen_after("")
  expect screen_after("aa3\r") == screen_after("a")
  expect screen_after("ab1\x7f") == screen_after("ab")
  expect screen_after("ab1{escape}") == screen_after("")
}

test "Ctrl-H takes back a key, and isn't the letter h" {
  screen = screen_after("ab1\rg1\x082\r")
  expect screen.contains("You take the Cove") and screen.contains("earns a star")
  expect screen_after("\t\x08").contains("Picked: none")
  expect screen_after("\t1ab\x08") == screen_after("\t1a")
}

test "nobody answers once the questions are spent" {
  spent = "a1\ra1\ra1\r"
  expect screen_after(spent).contains("Time to choose")
  expect screen_after("{spent}a1\r") == screen_after(spent)
}

test "a path is only walked after Enter, and Space moves on" {
  expect screen_after("g1").contains("Take the Reef?")
  expect screen_after("g1\r").contains("wrong turn")
  expect screen_after("g2\r ").contains("Salt Flat")
}

const to_the_dunes = "ab1\rg2\r "

test "the fork says when the Seesaw always lies, and that they tell the truth otherwise" {
  screen = screen_after(to_the_dunes)
  expect screen.contains("Seesaw*  Always lies in their own 2nd answer, 4th and so on.")
  expect screen.contains("* Tells the truth at all other times.")
  expect screen.contains("4 questions left")
}

test "an explanation that counts on the Seesaw's lie has both halves of that rule in its record" {
  screen = screen_after("{to_the_dunes}bah\rb3\rg1\r")
  expect screen.contains("The answers had settled it: only the Salt Flat could be safe.")
  expect screen.contains("#1 Basil, is Ada Honest? Yes.")
  expect screen.contains("#2 Basil, is the Salt Flat safe? No.")
  expect screen.contains("Seesaw   Always lies in their own 2nd answer, 4th and so on.")
  expect screen.contains("Tells the truth at all other times.")
}

const as_heard = "Each step takes the earlier answers as you heard them."

test "a page with a step at #2 first says that the earlier answers are taken as heard" {
  screen = screen_after("\tp1ab2\rb1\rg{each(1, 2)}\r")
  expect screen.count(as_heard) == 1
  (above, some(below)) = screen.cut_text(as_heard) else panic("it's there")
  expect not above.contains("•")
  expect below.contains("No matter who follows which pattern, Basil would have lied at #2 and said")
}

test "a page whose steps are all at #1 doesn't say that answers are taken as heard" {
  screen = screen_after("ab1\rg1\r")
  expect screen.count(" at #1 ") == 2 and not screen.contains(as_heard)
}

test "a window that's too small says so, and takes no moves" {
  var app = App.new(1)
  expect press(edit app, "g1\r", (79, 24)).contains("at least 80 by 24")
  expect app.journey.phase == :questioning
}

// The notebook's marks beside the first line that has `text` in it.
fn margin(screen: Str, text: Str) -> Text {
  line = screen.lines().first_where(it => it.contains(text)) else panic("no line has {text}")
  (line.cut_text("│").1 else "").trim()
}

test "Space cycles a mark, and x crosses out and back" {
  for (keys, expected) in [(" ", "[✓]safe"), ("  ", "[✗]unsafe"), ("   ", "[?]"), ("    ", "[·]")] {
    expect margin(screen_after(keys), "1 Reef") == expected
  }

  expect margin(screen_after(" x"), "1 Reef") == "[✗]unsafe"
  expect screen_after("xx") == screen_after("")
}

test "the cursor reaches patterns and answers, and wraps around" {
  screen = screen_after("a1\r{down}{down} {right}x{up}{up}{up}x")
  expect margin(screen, "Never lies") == "✓  ✗"
  expect margin(screen, "#1") == "[✗]a lie"
  expect margin(screen_after("{up}{left}"), "Always lies") == "· [·]"
}

test "marking leaves a draft alone, and the next fork has a clean page" {
  expect screen_after("ab {down}1").contains("would Bea say the Reef is safe?")
  expect screen_after(" {up}xg2\r ") == screen_after("g2\r ")
}

test "two secrets that give the same answers give the same screens, up to a wrong turn" {
  var seen = Map<Text, Text>(), match_count = 0
  for seed in 0..150 {
    var app = App.new(seed)
    board_text = press(edit app, "abh\r")
    known = "{app.journey.play.names.guide(:a)} {app.journey.play.names.guide(:b)} {app.journey.play.case.visit}"
    expect seen.get_or_insert(known, board_text) == board_text

    debrief_text = press(edit app, "g1\r", (80, 40))
    if app.journey.phase is :walked(_, :wrong) {
      if seen.has("wrong {known}") { match_count += 1 }
      expect seen.get_or_insert("wrong {known}", debrief_text) == debrief_text
    }
  }

  expect match_count > 30
}

test "the trail shows how each fork was passed, and the title what's left" {
  expect screen_after("").contains("@┄┄┄┄┄┄┄○")
  expect screen_after("g2\r ").contains("●───────@┄")
  expect screen_after("ab1\rg2\r ").contains("★───────@┄")
  expect screen_after("ab1\rg2\r ").contains("The Singing Dunes  fork 2 of 9")
  expect screen_after("g1\r ").contains("Stars 0   Lanterns ●●○")
}

test "following the nudges passes a fork with no star, and the next star can still be earned" {
  var app = App.new(1)
  expect press(edit app, "n").contains("“Bea, would Aria say the Reef is safe?”")
  expect press(edit app, "\rn").contains("Take the Cove?")
  expect press(edit app, "\r").contains("You had a nudge")
  expect press(edit app, " ").contains("☆───────@")
  expect press(edit app, "a1\rb2\rg3\r").contains("earns a star")
}

test "a nudge costs the star even when the answers have already proved the path" {
  expect screen_after("ab1\rg2\r").contains("earns a star")
  nudged = screen_after("ab1\rn\r")
  expect nudged.contains("You take the Cove, and it's safe.") and nudged.contains("there's no star")
  expect screen_after("ab1\rn\r ").contains("Stars 0")
}

test "a nudge admits it when there's no sure way left" {
  spent = "a1\ra1\ra1\r"
  expect screen_after("{spent}n").contains("You may have to guess")
  expect screen_after("{spent}ng") == screen_after("{spent}g")
}

test "the help fits on the smallest screen, and leaves the fork as it was" {
  help = screen_after("ab?")
  expect help.contains("ISLAND OF LYING GUIDES") and help.contains("Show this page.")
  expect screen_after("ab?1x ") == screen_after("ab")
}

test "Enter or Esc closes the help and asks nothing, and its keys say where Space leads" {
  expect screen_after("a1?").lines()[23].trim().starts_with("Space play")
  closed = screen_after("a1?" + each("\r", escape))
  expect closed.contains("“Aria, is the Reef safe?”") and closed.contains("3 questions left")
  expect screen_after("a1\t?").lines()[23].trim().starts_with("Space back")
}

fn unsaved_screen_after(keys: Str) -> Text {
  var app = unsaved(App.new(1))
  press(edit app, keys)
}

test "every screen says that the game isn't being saved, and hides nothing to say it" {
  for keys in every_kind.map(it => it.keys) + ["\t9", "\t8abl"] {
    lines = unsaved_screen_after(keys).lines().map(line => "{line}")
    changed = screen_after(keys).lines().filter(line => not lines.has("{line}"))
    expect lines.any(line => line.contains("The game isn't being saved: the disk is full"))
    expect changed is [line] and line.trim().starts_with("────")
  }
}

fn are_alike(app: App, key: Char, other_key: Char, size: (Int, Int)) -> Bool {
  var one = copy app, other = copy app
  response(edit one, "{key}", size) == response(edit other, "{other_key}", size)
}

// The test that calls this runs once for each kind of screen, with and without the warning, and
// then for `q`'s question over a fork and over the help.
fn on_each_screen() -> App {
  // A random island would differ from one j to the next.
  var app = unsaved(offering(App.new(1), 2))
  if each(false, true) {
    expect press(edit app, each("a1\rq", "a1\r?q")).contains("Leave the island?")
  } else {
    kind = each(every_kind)
    expect press(edit app, kind.keys).contains(kind.landmark)
    if each(false, true) { app.note_save(none) }
  }

  app
}

test "on every screen, both bytes that terminals send for Backspace do the same" {
  app = on_each_screen()
  size = each((80, 24), (60, 20))
  expect are_alike(app, '\x08', '\x7f', size)
}

test "on every screen, a capital does just what its small letter does" {
  set_time_limit(120s)
  app = on_each_screen()
  size = each((80, 24), (60, 20))
  for letter in "abcdefghijklmnopqrstuvwxyz".bytes {
    expect are_alike(app, Char(letter.upper_ascii()), Char(letter), size)
  }
}

test "guessing ends in the dark, and Enter starts another island" {
  var app = App.new(1)
  while app.journey.phase != :stranded { _ = press(edit app, "g1\r ") }
  ending = press(edit app, "")
  expect ending.contains("Your last lantern goes out") and ending.contains("--seed 1.")
  expect press(edit app, "\r").contains("fork 1 of 9") and app.journey.lanterns == 3
}

test "no keys can make the game panic, at any size" (
  seed: u8,
  presses: List<u8>,
  columns: u8,
  rows: u8,
) {
  keys = [
    "a",
    "b",
    "c",
    "1",
    "2",
    "3",
    "5",
    "h",
    "l",
    "p",
    "g",
    "n",
    "x",
    "?",
    "\t",
    "j",
    " ",
    "\r",
    "n\r",
    "\x7f",
    up,
    left,
  ]
  var app = App.new(seed)
  for index in presses.first_items(60) { _ = press(edit app, keys[index % keys.size]) }
  _ = press(edit app, "", (columns, rows))
  expect app.journey.crossings.size >= Int(app.journey.stage())
}
