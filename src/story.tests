import ./journey { Crossing }

fn ending_after(crossings: [Crossing], lanterns: Size) -> Text {
  ending(journey.ended(crossings, lanterns), 1).text()
}

test "nine stars are free of guesses only if no lantern was lost" {
  stars = List.filled(9, Crossing.reasoned)
  expect ending_after(stars, 3).contains("Not one step was a guess")
  expect not ending_after(stars, 2).contains("Not one step was a guess")
}

test "a traveler who never guessed isn't called lucky" {
  expect ending_after(List.filled(9, Crossing.lucky), 3).contains("luckiest fool")
  expect not ending_after(List.filled(9, Crossing.nudged), 3).contains("luck")
}
