import ./journey
import ./stakes { Crossing }

fn ending_after(crossings: [Crossing], lanterns: Size) -> Text {
  ending(journey.ended(crossings, lanterns)).text()
}

test "nine stars are free of guesses only if no lantern was lost" {
  stars = List.filled(9, Crossing.reasoned)
  expect ending_after(stars, 3).contains("Not one step was a guess")
  expect not ending_after(stars, 2).contains("Not one step was a guess")
}

test "a traveler who never guessed isn't called lucky" {
  expect ending_after(List.filled(9, Crossing.lucky), 3).contains("luckiest fool")
  expect not ending_after(List.filled(9, Crossing.nudged), 3).contains("luck")
}

// Whether the ending's second line is true of a journey. It's none for words that aren't known
// here, so nothing can be said that isn't checked.
fn is_deserved(line: Str, crossings: [Crossing], lanterns: Size) -> Bool? {
  stars = crossings.count(crossing => crossing == :reasoned)
  match line {
    "Not one step was a guess. For once, the guides have nothing to say." => {
      stars == 9 and lanterns == 3
    }
    "The guides have asked for harder patterns before you come again." => stars >= 6
    "The guides agree that you did well. Some of them mean it." => stars >= 3
    "The guides are already calling you the luckiest fool they ever met." => crossings.has(:lucky)
    "The guides suspect that somebody was whispering in your ear." => crossings.has(:nudged)
    "In time you learn a pattern of your own, and settle down at a fork as a guide." =>
      lanterns == 0
    else => none
  }
}

test "the ending is true of every mix of crossings, with any number of lanterns" {
  lanterns: Size = each(0..=3)
  passed = if lanterns == 0 { each(0..9) } else { 9 }
  for stars in 0..=passed {
    for nudges in 0..=passed - stars {
      crossings = List.filled(stars, Crossing.reasoned)
        + List.filled(nudges, Crossing.nudged)
        + List.filled(passed - stars - nudges, Crossing.lucky)
      text = ending_after(crossings, lanterns)
      lines = text.lines()
      expect lines[0].starts_with(
        if lanterns == 0 { "Your last lantern" } else { "You've crossed" }
      )
      expect is_deserved(lines[1], crossings, lanterns) == true
      expect lines[3] == "{stars} of 9 stars" and lines.size == 6 + passed
      for at, crossing in crossings { expect lines[4 + at].ends_with(" {crossing.name}") }
    }
  }
}
