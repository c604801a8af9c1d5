import codec
import ./app { App }
import ./climb { Stage }
import ./journey
import ./player { escape, keys_to_guess, press, response, right, up }

fn restarted(game: App) -> App {
  App.resumed(decode(game.saved().encode()) else panic("a save can be read"))
}

test "a game that's restarted after every move plays just as one that never stops" (
  seed: Int,
  presses: List<u8>,
) {
  set_time_limit(120s)
  moves = ["a1\r", "ab2\r", "b1\r", "n", "n\r", "g1\r", "g2\r", " ", "x", up, right, "\t1n\t "]
  var steady = app.offering(App.new(seed), 1), stopped = copy steady
  for index in presses.first_items(30) {
    // Enter would start a random island.
    if steady.journey.phase is :crossed | :stranded { break }
    keys = "{moves[index % moves.size]}{escape}"
    screen = response(edit steady, keys)
    _ = press(edit stopped, keys)
    stopped = restarted(stopped)
    expect response(edit stopped, " ") == screen
    expect journey.is_same(stopped.journey, steady.journey)
    expect stopped.practice.tallies == steady.practice.tallies and stopped.best == steady.best
  }
}

test "at every fork, the case, either explanation and what follows it come back as they were" {
  set_time_limit(120s)
  var game = app.starting_at(each(Stage.all), 1)
  for keys in ["a1\rx{up} ", keys_to_guess(game.journey.play.case, each(false, true)), " "] {
    var stopped = restarted(game)
    screen = response(edit game, keys, (80, 100))
    expect response(edit stopped, " {keys}", (80, 100)) == screen
    stopped = restarted(stopped)
    expect response(edit stopped, " ", (80, 100)) == screen
    expect journey.is_same(stopped.journey, game.journey)
  }
}

test "practice goes on to new cases after a restart, and the unfinished one is gone" {
  var game = App.new(1)
  _ = press(edit game, "\t4a1\r")
  var stopped = restarted(game)
  expect press(edit stopped, "") == press(edit game, "\t")
  expect press(edit stopped, "4") == press(edit game, "4")
  expect stopped.practice.play?.case == game.practice.play?.case
}

fn sample() -> List<u8> {
  var game = App.new(1)
  _ = press(edit game, "ab1\rg2\r a1\rx\t1n")
  game.saved().encode()
}

test "a save that's cut short, added to or changed by one bit can't be read" {
  file = sample()
  expect decode(file) is not none and decode("hello") is none and decode(file + [0]) is none
  for at in 0..file.size {
    expect decode(file[..at]) is none
    for bit in 0..8 {
      var damaged = copy file
      damaged[at] ^= u8(1) << bit
      expect decode(damaged) is none
    }
  }
}

// The first release's save after the keys in `sample`. Later releases have to go on reading it.
const first_release = """
  49736c616e64206f66204c79696e67204775696465730a914339ce853814ef28cc2e149e98d2e088a20d877ba3836a97
  94a344d578e8e9ec641fe1adb522ecc4e1e01f81ff4cb7fecabc851f764219efa1b7ddc81fe754ce9361277ee461c0f1
  1300827712aaf3c0a9c28119714400020200824c0a6d0f832d7a19f279fa04a1021f8990ae0082610a506bc020cdc1b0
  93008358255130179662c068f9c013e50302827f436bfa0264c068f9c013e5c068f9c068f903c00c8a0183df2775595f
  e1000062c1048d00c0cc0da902873ab2ea000100000000000000000000000000000000641f587fb73bac3ef3d71f34d4
  f379725a45211f267c6cbe6b7530611fa7d568d663f7d78c
  """

test "the first release's save still opens" {
  file = codec.from_hex(first_release.replace("\n", "")) else panic("it's in hex")
  var game = App.resumed(decode(file) else panic("it can't be read"))
  expect press(edit game, "").contains("proved 0 of 1")
  expect press(edit game, " ").contains("[✗]unsafe")
  expect press(edit game, "b2\rg3\r ").contains("Stars 2")
}
