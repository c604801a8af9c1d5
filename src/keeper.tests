// These tests run the real main on a simulated machine. The first eight are the cases of the ticket
// for saving.
import file_details
import sim
import server/scenarios {
  HostProcess, becomes_true, main_host, read_file_bytes, start_command, write_file,
}
import ./journey { Journey }
import ./machine {
  at_home, camp_at_the_second_fork, expect_refused, expect_shown, heard_yes, in_a_shell, kill,
  on_a_machine, overwrite_save, quit, reach_the_second_fork, restart, save_bytes, saved_journey,
  screen, set_mode, start, start_afresh, type_until,
}
import ./player { escape, keys_to_guess, keys_to_prove, press }

test "a journey goes on from where it was quit" with scenarios {
  on_a_machine(() => {
    first = reach_the_second_fork()
    type_until(first, "a1\rx", ["[✗]unsafe"])
    quit(first)
    game = restart()
    expect_shown(game, [camp_at_the_second_fork])
    type_until(game, " ", [
      "#1 Ada, is the Crest safe?                        No",
      "3 questions left",
    ])
    expect_shown(game, ["1 Crest       │ [✗]unsafe"])
    type_until(game, "b2\r", ["#2 Basil, is the Hollow safe?                     No"])
    type_until(game, "g3\r", ["earns a star"])
    type_until(game, " ", ["Stars 2"])
  })
}

test "a kill doesn't give back a nudge" with scenarios {
  on_a_machine(() => {
    game = start_afresh()
    type_until(game, " ab1\rn", ["Take the Cove?"])
    kill(game)
    type_until(restart(), " g2\r", ["You take the Cove, and it's safe.", "there's no star"])
  })
}

test "a kill doesn't give back a lantern, or change the case that follows" with scenarios {
  on_a_machine(() => {
    game = start_afresh()
    type_until(game, " g1\r", ["A wrong turn:"])
    explanation = screen(game)
    kill(game)
    again = restart()
    expect_shown(again, ["fork 1 of 9, with 0 stars and 2 lanterns"])
    type_until(again, " ", [explanation])
    type_until(again, " ", ["a Ada", "b Bram"])
  })
}

test "--seed only offers its island while a journey is under way" with scenarios {
  on_a_machine(() => {
    first = reach_the_second_fork()
    type_until(first, "a1\r", ["3 questions left"])
    quit(first)
    game = start("--seed 2 --save S", "j will start island 2.")
    type_until(game, "j", ["Start a new journey?"])
    type_until(game, "{escape} ", ["The Singing Dunes  fork 2 of 9", "3 questions left"])
    type_until(game, "\tjj", ["fork 1 of 9", "Stars 0   Lanterns ●●●"])
    kill(game)
    expect journey.is_same(saved_journey(), Journey.new(2))
  })
}

test "practice is tallied and saved, and leaves the journey alone" with scenarios {
  on_a_machine(() => {
    game = start_afresh()
    type_until(game, " ab1\r\t9", ["Practice", " A  B  C  D ", "p Parrot", "4 questions left"])
    type_until(game, "a1\r\t", ["Parrot     proved 0 of 1"])
    type_until(game, "1ab1\r", ["2 questions left"])
    type_until(game, if heard_yes(game) { "g2\r" } else { "g1\r" }, ["and it's safe"])
    type_until(game, " ", ["Practice", "3 questions left"])
    type_until(game, "\t", ["Liar       proved 1 of 1"])
    quit(game)

    again = restart()
    expect_shown(again, ["Liar       proved 1 of 1", "Parrot     proved 0 of 1"])
    type_until(again, " ", ["a Aria", "b Bea", "2 questions left", "Stars 0   Lanterns ●●●"])
  })
}

// The keys for a journey on island 1, where each letter proves, guesses or takes a wrong turn.
fn keys_to_travel(turns: Str) -> Text {
  var game = App.new(1), keys = ""
  for turn in turns.chars {
    case = game.journey.play.case
    step = if turn == 'p' { keys_to_prove(case) } else { keys_to_guess(case, turn == 'g') }
    _ = press(edit game, "{step} ")
    keys.add("{step} ")
  }

  keys
}

test "the best journey is the one that reached the ship with the most stars" with scenarios {
  set_time_limit(300s)
  on_a_machine(() => {
    for (turns, ending) in [
      ("ppppppggg", "6 of 9 stars"),
      ("wwpppppppgg", "7 of 9 stars"),
      ("wwppppppppw", "8 of 9 stars"),
      ("pppgggggg", "3 of 9 stars"),
    ] {
      game = start_afresh()
      type_until(game, " {keys_to_travel(turns)}", [ending])
      quit(game)
    }

    expect_shown(restart(), ["Best journey  7 stars and 1 lantern\n"])
  })
}

test "a file that isn't a save, or is in use, is refused and left as it was" with scenarios {
  on_a_machine(() => {
    quit(reach_the_second_fork())
    whole = save_bytes()
    for contents in [copy "hello".bytes, copy whole[..whole.size / 2], []] {
      write_file("S", contents)
      expect_refused("--seed 1 --save S", "island: S can't be read as a save")
    }

    write_file("S", whole)
    game = restart()
    expect_refused("--seed 1 --save S", "island: S is in use")
    type_until(game, " b2\r", ["3 questions left"])
    expect_refused("--seed 1 --save S", "island: S is in use")
    expect not screen(game).contains("isn't being saved")
  })
}

test "in a folder that can't be written to, the game says so until a save works" with scenarios {
  on_a_machine(() => {
    write_file("locked/other", "")
    set_mode("locked", 0o555)
    game = start("--seed 1 --save locked/S", "ISLAND OF LYING GUIDES")
    type_until(game, " ab1\r", ["Reef is safe?          Yes", "The game isn't being saved"])
    type_until(game, "q", ["Leave the island?"])

    // Esc stays, even if it's the key at which saving works again.
    set_mode("locked", 0o755)
    type_until(game, "{escape}x", ["[✗]unsafe"])
    expect not screen(game).contains("isn't being saved")

    // The frame that shows a move's result also says that it wasn't saved.
    set_mode("locked", 0o555)
    type_until(game, "a1\r", ["1 question left"])
    expect screen(game).contains("isn't being saved")

    // q tries once more, and needn't ask if that works.
    set_mode("locked", 0o755)
    quit(game)
    type_until(start("--save locked/S", "THE CAMP"), " ", ["1 question left"])
  })
}

test "with no journey under way, --seed starts its island, and the tallies stay" with scenarios {
  on_a_machine(() => {
    game = start("--seed 2 --save S", "ISLAND OF LYING GUIDES")
    type_until(game, "\t3n", ["Enter ask"])
    kill(game)
    kill(start_afresh())
    again = restart()
    expect_shown(again, ["Wary       proved 0 of 1"])
    type_until(again, " ", ["a Aria", "b Bea"])
  })
}

test "with no save, a seed repeats its practice cases" with scenarios {
  on_a_machine(() => {
    screens = ["S", "T"].map(file => {
      game = start("--seed 1 --save {file}", "ISLAND OF LYING GUIDES")
      type_until(game, "\t4a1\rb2\rg1\r", ["another case"])
      screen(game)
    })

    expect screens[0] == screens[1]
  })
}

test "of two games that start at once, exactly one plays" with scenarios {
  on_a_machine(() => {
    if each(false, true) { quit(start_afresh()) }

    // Either game may be held up at any step, but not for longer than the test waits.
    sim.set_max_delay(50ms)
    games = simulate(only: [], () => {
      started = [1, 2].map(seed => start_command("--seed {seed} --save S", has_terminal: true))
      scenarios.wait(2s)
      started
    })

    expect games.count(game => game.exit_code() == 1) == 1
    winner = games.first_where(game => game.exit_code() is none) else panic("neither plays")
    type_until(winner, " a1\r", ["2 questions left"])
    expect saved_journey().play.case.visit.heard.size == 1
  })
}

test "whatever fails, a result that was shown with no warning is in the save" with scenarios {
  set_time_limit(300s)
  on_a_machine(() => {
    game = start_afresh()
    type_until(game, " ab1\r", ["2 questions left"])
    simulate(() => {
      game.type_text("g1\r")
      scenarios.wait(1s)
    })

    was_shown = screen(game).contains("A wrong turn:")
    was_warned = screen(game).contains("isn't being saved")
    scenarios.power_loss()
    kept = saved_journey()
    expect kept.play.case.visit.heard.size == 1
    expect kept.lanterns == 2 or was_warned or not was_shown
  })
}

test "after a panic while the save is looked at, the game goes on and is saved" with scenarios {
  on_a_machine(() => {
    game = start_afresh()
    type_until(game, " ab1\r", ["2 questions left"])
    simulate(replay: "task_panic(Disk.read_at_yielding, 1)", () => {
      game.type_text("z")
      scenarios.wait(1s)
      type_until(game, "g1\r", ["A wrong turn:"])
    })

    expect saved_journey().lanterns == 2
    expect_refused("--seed 1 --save S", "island: S is in use")
  })
}

test "a backup that's copied over the save during a game is left alone" with scenarios {
  on_a_machine(() => {
    quit(reach_the_second_fork("--save B"))
    backup = read_file_bytes("B") else panic("there's no backup")
    game = start("--seed 2 --save S", "ISLAND OF LYING GUIDES")
    type_until(game, " ", ["3 questions left"])
    overwrite_save(backup)
    type_until(game, "a1\r", ["2 questions left", "The game isn't being saved"])
    type_until(game, "q", ["Leave the island?"])
    quit(game)
    expect save_bytes() == backup
    expect_shown(restart(), [camp_at_the_second_fork])
  })
}

test "saving stops while the save holds something else, and resumes once it's back" with scenarios {
  on_a_machine(() => {
    game = start("--seed 2 --save S", "ISLAND OF LYING GUIDES")
    type_until(game, " ", ["3 questions left"])
    ours = save_bytes()
    other = each(copy "my notes\n".bytes, List<u8>(), concat([ours, "!"]))
    overwrite_save(other)
    type_until(game, "a1\r", ["2 questions left", "The game isn't being saved"])
    expect save_bytes() == other

    overwrite_save(ours)
    game.type_text(escape)
    expect becomes_true(2s, () => not screen(game).contains("isn't being saved"))
    kill(game)
    type_until(restart(), " ", ["#1 ", "2 questions left"])
  })
}

test "q writes a save that has gone, and needn't ask" with scenarios {
  on_a_machine(() => {
    game = reach_the_second_fork()
    in_a_shell(() => io.remove("S"))
    quit(game)
    expect read_file_bytes("S") is not none
    expect_shown(restart(), [camp_at_the_second_fork])
  })
}

test "q asks first if something else is in the save's place, and leaves it" with scenarios {
  on_a_machine(() => {
    game = reach_the_second_fork()
    other = each("", "my notes\n")
    if other == "" { overwrite_save(other) } else { in_a_shell(() => io.save("S", other)) }
    type_until(game, "q", ["Leave the island?", "This journey won't be saved."])
    quit(game)
    expect save_bytes() == other.bytes
  })
}

test "q asks first if a save that has gone can't be written again" with scenarios {
  on_a_machine(() => {
    game = reach_the_second_fork("--save locked/S")
    in_a_shell(() => io.remove("locked/S"))
    set_mode("locked", 0o555)
    type_until(game, "q", ["Leave the island?", "The game isn't being saved"])
    quit(game)
  })
}

// The keys that lead from the second fork to each kind of screen, and something that it shows.
const ways_to_screens = [
  ("a1\rb", "Ask if a path is safe"),
  ("?", "Show this page."),
  ("g1\r", "A wrong turn"),
  ("g1\r ".repeat(4), "Your last lantern goes out"),
  ("\t", "THE CAMP"),
  ("\tj", "Start a new journey?"),
  ("\t1n", "Enter ask"),
  ("\t1g1\r", "another case"),
]

test "on any screen, q quits without asking just when it leaves everything in the save" (
  place: u8,
  is_window_too_small: Bool,
  meddlings: List<save_file.Meddling>,
  is_capital: Bool,
) with scenarios {
  set_time_limit(300s)
  on_a_machine(() => {
    game = reach_the_second_fork()
    (keys, landmark) = ways_to_screens[place % ways_to_screens.size]
    type_until(game, keys, [landmark])
    if is_window_too_small {
      game.resize(60, 20)
      expect_shown(game, ["Make the window"])
    }

    everything = save_bytes()
    in_a_shell(() => for meddling in meddlings { meddling.apply("S", everything) })
    found = read_file_bytes("S")
    key = if is_capital { "Q" } else { "q" }
    if found is none or found == everything {
      game.type_text(key)
      expect game.wait_for_exit(2s) == 0 and read_file_bytes("S") == everything
    } else {
      type_until(game, key, ["Leave the island?", "won't be saved"])
      quit(game)
      expect read_file_bytes("S") == found
    }
  })
}

test "q needn't write or ask if the save already holds everything" with scenarios {
  on_a_machine(() => {
    game = reach_the_second_fork()
    set_mode("S", 0o444)
    quit(game)
  })
}

test "q asks again if the save is lost while its question says that all is saved" with scenarios {
  on_a_machine(() => {
    game = reach_the_second_fork()
    everything = save_bytes()
    overwrite_save("")
    type_until(game, "q", ["This journey won't be saved."])
    overwrite_save(everything)
    type_until(game, "z", ["This journey is now saved."])
    overwrite_save("")
    type_until(game, "q", ["This journey won't be saved."])
    quit(game)
  })
}

const usual_folder: Path = "/h/.local/share/island-of-lying-guides"

test "a link out of the game's folder is refused, and --save opens its file" with scenarios {
  at_home(() => {
    quit(reach_the_second_fork(""))
    link: Path = "{usual_folder}/save"
    target: Path = if each(false, true) { "/h/sync/save" } else { "../../../sync/save" }
    in_a_shell(() => {
      io.make_folders("/h/sync")
      io.rename(link, "/h/sync/save")
      file_details.make_symlink(target, link)
    })

    for options in ["", "--save {link.display()}"] {
      expect_refused(options, "save can't be read as a save")
    }

    expect_shown(start("--save /h/sync/save", "THE CAMP"), [camp_at_the_second_fork])
  })
}

test "the game's whole folder can be a link, which is read and saved through" with scenarios {
  at_home(() => {
    quit(reach_the_second_fork(""))
    in_a_shell(() => {
      io.rename(usual_folder, "/h/sync")
      file_details.make_symlink("/h/sync", usual_folder)
    })

    game = start("", camp_at_the_second_fork)
    type_until(game, " a1\r", ["3 questions left"])
    quit(game)
    type_until(start("--save /h/sync/save", "THE CAMP"), " ", ["3 questions left"])
  })
}

test "a bad option, --help and a folder for a save each say so, and make no file" with scenarios {
  at_home(() => {
    in_a_shell(() => io.make_folders("D"))
    expect scenarios.run_command("--seed x") == scenarios.CommandResult {
      exit_code: 2,
      stderr: "island: --seed has to be an integer (see --help)\n",
    }

    help = scenarios.run_command("--help")
    expect help.exit_code == 0
    expect help.stdout.contains("--seed N") and help.stdout.contains("--save FILE")
    expect scenarios.run_command("--save D") == scenarios.CommandResult {
      exit_code: 1,
      stderr: "island: D can't be read as a save: it's a folder\n",
    }

    expect main_host().edit_disk(disk => disk.files.is_empty())
  })
}

test "q's question takes its warning back once the save is back" with scenarios {
  on_a_machine(() => {
    game = start_afresh()
    type_until(game, "\t1a1\r", ["2 questions left"])
    everything = save_bytes()
    overwrite_save("")
    type_until(game, "q", ["Your latest play won't be saved.", "isn't being saved"])
    overwrite_save(everything)
    type_until(game, "z", ["Your latest play is now saved."])
    expect not screen(game).contains("isn't being saved")
  })
}

test "the ending's Enter starts the island that --seed offered" with scenarios {
  on_a_machine(() => {
    first = start_afresh()
    type_until(first, " g1\r g1\r ", ["Lanterns ●○○"])
    quit(first)
    game = start("--seed 2 --save S", "j will start island 2.")
    expect_shown(game, ["1 lantern\n"])
    type_until(game, " g1\r ", ["--seed 1."])
    type_until(game, "\r", ["fork 1 of 9", "a Ada", "b Basil", "Lanterns ●●●"])
    expect journey.is_same(saved_journey(), Journey.new(2))
    type_until(game, "\t", ["THE CAMP"])
    expect not screen(game).contains("will start island")
  })
}

test "q's question covers j's, and a window that's too small still has the warning" with scenarios {
  on_a_machine(() => {
    game = start_afresh()
    type_until(game, " a1\r", ["2 questions left"])
    overwrite_save("")
    type_until(game, "\tjq", ["Leave the island?"])
    type_until(game, escape, ["Start a new journey?"])
    asking = screen(game)
    game.type_text("?")
    scenarios.wait(1s)
    expect screen(game) == asking
    game.type_text(escape)
    scenarios.wait(1s)
    expect screen(game).contains("THE CAMP") and not screen(game).contains("Start a new journey?")

    game.resize(79, 24)
    expect_shown(game, [
      "Make the window at least 80 by 24, or press q to quit.",
      "The game isn't being saved: it has changed since it was read",
    ])
  })
}
