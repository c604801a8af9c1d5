import ./climb { Stage }
import ./guides { World }
import ./journey

pub fn starting_at(stage: Stage, seed: Int) -> App {
  App { journey: journey.starting_at(stage, seed), practice: Practice.new(seed) }
}

// The game as it would be on another island, which has looked the same so far.
pub fn with_secret(app: App, secret: World, seed: Int) -> App {
  App { ..app, journey: journey.with_secret(app.journey, secret, seed) }
}

// The same game, whose next new journey is on this island.
pub fn offering(app: App, seed: Int) -> App { App { ..app, offered_seed: seed } }

// The same game, just after a save has failed.
pub fn unsaved(take app: App) -> App {
  var game = app
  game.note_save("the disk is full")
  game
}

test "without --seed, practice isn't drawn from the island's seed" {
  app = App.launch(none, none)
  expect app.practice.rng.stand_in() != Practice.new(app.journey.seed).rng.stand_in()
}
