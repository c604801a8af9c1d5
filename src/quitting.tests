// When `q` asks first, and what it leaves in the save.
import io
import server/scenarios { read_file_bytes }
import ./app { App, unsaved }
import ./machine {
  camp_at_the_second_fork, expect_shown, in_a_shell, on_a_machine, overwrite_save, quit,
  reach_the_second_fork, restart, save_bytes, screen, set_mode, start_afresh, type_until,
}
import ./player { escape, press, response }
import ./save_file
import ./screen_kinds { after_play, before_play, every_kind }

fn quits_after(take app: App, keys: Str, size: (Int, Int) = (80, 24)) -> Bool {
  var game = app
  response(edit game, keys, size).has_quit
}

test "q quits at once from every screen while the game is being saved" {
  expect quits_after(App.new(1), "{each(every_kind).keys}q")
}

test "while saving fails, q quits at once if there's nothing to lose" {
  expect quits_after(unsaved(App.new(1)), "{each(before_play).keys}q")
}

test "while saving fails, q asks before play is lost, Esc stays, and a second q quits" {
  has_caps_lock = each(false, true)
  q = if has_caps_lock { "Q" } else { "q" }
  keys = each(after_play).keys
  var game = unsaved(App.new(1))

  // Like any key, the z ends a notice.
  before = press(edit game, if has_caps_lock { "{keys.upper_ascii()}Z" } else { "{keys}z" })
  expect not quits_after(game, q) and quits_after(game, "{q}{q}")
  expect press(edit game, q).contains("Leave the island?")

  // No move is made behind the question, and the next q asks anew.
  expect press(edit game, "g1\r{escape}") == before
  expect not quits_after(game, q) and quits_after(game, "{q}{q}")
}

test "Q quits a window that's too small" { expect quits_after(unsaved(App.new(1)), "Q", (60, 20)) }

test "q writes a save that has gone, and needn't ask" with scenarios {
  on_a_machine(() => {
    game = reach_the_second_fork()
    in_a_shell(() => io.remove("S"))
    quit(game)
    expect read_file_bytes("S") is not none
    expect_shown(restart(), [camp_at_the_second_fork])
  })
}

test "q needn't write or ask if the save already holds everything" with scenarios {
  on_a_machine(() => {
    game = reach_the_second_fork()
    set_mode("S", 0o444)
    quit(game)
  })
}

test "q asks first if something else is in the save's place, and leaves it" with scenarios {
  on_a_machine(() => {
    game = reach_the_second_fork()
    other = each("", "my notes\n")
    if other == "" { overwrite_save(other) } else { in_a_shell(() => io.save("S", other)) }
    type_until(game, "q", ["Leave the island?", "This journey won't be saved."])
    quit(game)
    expect save_bytes() == other.bytes
  })
}

test "q asks first if a save that has gone can't be written again" with scenarios {
  on_a_machine(() => {
    game = reach_the_second_fork("--save locked/S")
    in_a_shell(() => io.remove("locked/S"))
    set_mode("locked", 0o555)
    type_until(game, "q", ["Leave the island?", "The game isn't being saved"])
    quit(game)
  })
}

test "on any screen, q quits without asking just when it leaves everything in the save" (
  place: u8,
  is_window_too_small: Bool,
  meddlings: List<save_file.Meddling>,
  is_capital: Bool,
) with scenarios {
  set_time_limit(300s)
  on_a_machine(() => {
    game = start_afresh()
    type_until(game, " ", ["Whom will you ask?"])
    kind = after_play[place % after_play.size]
    type_until(game, kind.keys, [kind.landmark])
    if is_window_too_small {
      game.resize(60, 20)
      expect_shown(game, ["Make the window"])
    }

    everything = save_bytes()
    in_a_shell(() => for meddling in meddlings { meddling.apply("S", everything) })
    found = read_file_bytes("S")
    key = if is_capital { "Q" } else { "q" }
    if found is none or found == everything {
      game.type_text(key)
      expect game.wait_for_exit(2s) == 0 and read_file_bytes("S") == everything
    } else {
      type_until(game, key, ["Leave the island?", "won't be saved"])
      quit(game)
      expect read_file_bytes("S") == found
    }
  })
}

test "q's question takes its warning back once the save is back" with scenarios {
  on_a_machine(() => {
    game = start_afresh()
    type_until(game, "\t1a1\r", ["2 questions left"])
    everything = save_bytes()
    overwrite_save("")
    type_until(game, "q", ["Your latest play won't be saved.", "isn't being saved"])
    overwrite_save(everything)
    type_until(game, "z", ["Your latest play is now saved."])
    expect not screen(game).contains("isn't being saved")
  })
}

test "q asks again if the save is lost while its question says that all is saved" with scenarios {
  on_a_machine(() => {
    game = reach_the_second_fork()
    everything = save_bytes()
    overwrite_save("")
    type_until(game, "q", ["This journey won't be saved."])
    overwrite_save(everything)
    type_until(game, "z", ["This journey is now saved."])
    overwrite_save("")
    type_until(game, "q", ["This journey won't be saved."])
    quit(game)
  })
}

test "q's question covers j's, and a window that's too small still has the warning" with scenarios {
  on_a_machine(() => {
    game = start_afresh()
    type_until(game, " a1\r", ["2 questions left"])
    overwrite_save("")
    type_until(game, "\tjq", ["Leave the island?"])
    type_until(game, escape, ["Start a new journey?"])
    asking = screen(game)
    game.type_text("?")
    scenarios.wait(1s)
    expect screen(game) == asking
    game.type_text(escape)
    scenarios.wait(1s)
    expect screen(game).contains("THE CAMP") and not screen(game).contains("Start a new journey?")

    game.resize(79, 24)
    expect_shown(game, [
      "Make the window at least 80 by 24, or press q to quit.",
      "The game isn't being saved: it has changed since it was read",
    ])
  })
}
