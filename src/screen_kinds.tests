// Each kind of screen, for the tests that have to hold on all of them.

// The keys that lead to a screen from the first fork of island 1, and some text that it shows.
pub data ScreenKind { keys: Text, landmark: Text }

fn kind(keys: Str, landmark: Str) -> ScreenKind { ScreenKind { keys, landmark } }

// Before any question, nudge or walk, so there's nothing to lose.
pub const before_play: List<ScreenKind> = [
  kind("", "Whom will you ask?"),
  kind("a", "Ask if a path is safe"),
  kind("ab", "or follows a pattern"),
  kind("ab1", "Enter ask"),
  kind("g", "Which path will you take?"),
  kind("g1", "Enter walk"),
  kind("?", "Show this page."),
  kind("\t", "THE CAMP"),
  kind("\tt", "Picked: Touchy"),
  kind("\tp5", "without luck"),
  kind("\t2", "Practice"),
  kind("\t2ab", "or follows a pattern"),
]

pub const after_play: List<ScreenKind> = [
  kind("a1\r", "2 questions left"),
  kind("n", "Enter ask"),
  kind("a1\ra1\ra1\rn", "You may have to guess"),
  kind("g1\r", "A wrong turn"),
  kind("g1\r ", "Lanterns ●●○"),
  kind("g2\r", "and it's safe"),
  kind("ab1\rg2\r a1\rb", "“Basil, …”  Ask if a path is safe"),
  kind("g1\r ".repeat(3), "Your last lantern goes out"),
  kind("a1\r?", "Show this page."),
  kind("a1\r\t", "THE CAMP"),
  kind("a1\r\tj", "Start a new journey?"),
  kind("\t1n", "Enter ask"),
  kind("\t1g1\r", "another case"),
  kind("\t1n\t", "proved 0 of 1"),
]

pub const every_kind: List<ScreenKind> = before_play + after_play
