// Saving a game while the disk fails, or other games and programs use its file.
import sim
import server/scenarios { becomes_true, read_file_bytes, start_command, write_file }
import ./machine {
  camp_at_the_second_fork, expect_refused, expect_shown, kill, on_a_machine, overwrite_save, quit,
  reach_the_second_fork, restart, save_bytes, saved_journey, screen, set_mode, start, start_afresh,
  type_until,
}
import ./player { escape }

test "a file that isn't a save, or is in use, is refused and left as it was" with scenarios {
  on_a_machine(() => {
    quit(reach_the_second_fork())
    whole = save_bytes()
    for contents in [copy "hello".bytes, copy whole[..whole.size / 2], []] {
      write_file("S", contents)
      expect_refused("--seed 1 --save S", "island: S can't be read as a save")
    }

    write_file("S", whole)
    game = restart()
    expect_refused("--seed 1 --save S", "island: S is in use")
    type_until(game, " b2\r", ["3 questions left"])
    expect_refused("--seed 1 --save S", "island: S is in use")
    expect not screen(game).contains("isn't being saved")
  })
}

test "in a folder that can't be written to, the game says so until a save works" with scenarios {
  on_a_machine(() => {
    write_file("locked/other", "")
    set_mode("locked", 0o555)
    game = start("--seed 1 --save locked/S", "ISLAND OF LYING GUIDES")
    type_until(game, " ab1\r", ["Reef is safe?          Yes", "The game isn't being saved"])
    type_until(game, "q", ["Leave the island?"])

    // Esc stays, even if it's the key at which saving works again.
    set_mode("locked", 0o755)
    type_until(game, "{escape}x", ["[✗]unsafe"])
    expect not screen(game).contains("isn't being saved")

    // The frame that shows a move's result also says that it wasn't saved.
    set_mode("locked", 0o555)
    type_until(game, "a1\r", ["1 question left"])
    expect screen(game).contains("isn't being saved")

    // q tries once more, and needn't ask if that works.
    set_mode("locked", 0o755)
    quit(game)
    type_until(start("--save locked/S", "THE CAMP"), " ", ["1 question left"])
  })
}

test "of two games that start at once, exactly one plays" with scenarios {
  on_a_machine(() => {
    if each(false, true) { quit(start_afresh()) }

    // Either game may be held up at any step, but not for longer than the test waits.
    sim.set_max_delay(50ms)
    games = simulate(only: [], () => {
      started = [1, 2].map(seed => start_command("--seed {seed} --save S", has_terminal: true))
      scenarios.wait(2s)
      started
    })

    expect games.count(game => game.exit_code() == 1) == 1
    winner = games.first_where(game => game.exit_code() is none) else panic("neither plays")
    type_until(winner, " a1\r", ["2 questions left"])
    expect saved_journey().play.case.visit.heard.size == 1
  })
}

test "whatever fails, a result that was shown with no warning is in the save" with scenarios {
  set_time_limit(300s)
  on_a_machine(() => {
    game = start_afresh()
    type_until(game, " ab1\r", ["2 questions left"])
    simulate(() => {
      game.type_text("g1\r")
      scenarios.wait(1s)
    })

    was_shown = screen(game).contains("A wrong turn:")
    was_warned = screen(game).contains("isn't being saved")
    scenarios.power_loss()
    kept = saved_journey()
    expect kept.play.case.visit.heard.size == 1
    expect kept.lanterns == 2 or was_warned or not was_shown
  })
}

test "after a panic while the save is looked at, the game goes on and is saved" with scenarios {
  on_a_machine(() => {
    game = start_afresh()
    type_until(game, " ab1\r", ["2 questions left"])
    simulate(replay: "task_panic(Disk.read_at_yielding, 1)", () => {
      game.type_text("z")
      scenarios.wait(1s)
      type_until(game, "g1\r", ["A wrong turn:"])
    })

    expect saved_journey().lanterns == 2
    expect_refused("--seed 1 --save S", "island: S is in use")
  })
}

test "a backup that's copied over the save during a game is left alone" with scenarios {
  on_a_machine(() => {
    quit(reach_the_second_fork("--save B"))
    backup = read_file_bytes("B") else panic("there's no backup")
    game = start("--seed 2 --save S", "ISLAND OF LYING GUIDES")
    type_until(game, " ", ["3 questions left"])
    overwrite_save(backup)
    type_until(game, "a1\r", ["2 questions left", "The game isn't being saved"])
    type_until(game, "q", ["Leave the island?"])
    quit(game)
    expect save_bytes() == backup
    expect_shown(restart(), [camp_at_the_second_fork])
  })
}

test "saving stops while the save holds something else, and resumes once it's back" with scenarios {
  on_a_machine(() => {
    game = start("--seed 2 --save S", "ISLAND OF LYING GUIDES")
    type_until(game, " ", ["3 questions left"])
    ours = save_bytes()
    other = each(copy "my notes\n".bytes, List<u8>(), concat([ours, "!"]))
    overwrite_save(other)
    type_until(game, "a1\r", ["2 questions left", "The game isn't being saved"])
    expect save_bytes() == other

    overwrite_save(ours)
    game.type_text(escape)
    expect becomes_true(2s, () => not screen(game).contains("isn't being saved"))
    kill(game)
    type_until(restart(), " ", ["#1 ", "2 questions left"])
  })
}
