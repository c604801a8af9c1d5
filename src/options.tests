// What the command line does, and above all `--seed` when there's a save.
import io
import server/scenarios { main_host }
import ./journey { Journey }
import ./machine {
  at_home, expect_shown, in_a_shell, kill, on_a_machine, quit, reach_the_second_fork, restart,
  saved_journey, screen, start, start_afresh, type_until,
}
import ./player { escape }

test "a bad option, --help and a folder for a save each say so, and make no file" with scenarios {
  at_home(() => {
    in_a_shell(() => io.make_folders("D"))
    expect scenarios.run_command("--seed x") == scenarios.CommandResult {
      exit_code: 2,
      stderr: "island: --seed has to be an integer (see --help)\n",
    }

    help = scenarios.run_command("--help")
    expect help.exit_code == 0
    expect help.stdout.contains("--seed N") and help.stdout.contains("--save FILE")
    expect scenarios.run_command("--save D") == scenarios.CommandResult {
      exit_code: 1,
      stderr: "island: D can't be read as a save: it's a folder\n",
    }

    expect main_host().edit_disk(disk => disk.files.is_empty())
  })
}

test "with no save, a seed repeats its practice cases" with scenarios {
  on_a_machine(() => {
    screens = ["S", "T"].map(file => {
      game = start("--seed 1 --save {file}", "ISLAND OF LYING GUIDES")
      type_until(game, "\t4a1\rb2\rg1\r", ["another case"])
      screen(game)
    })

    expect screens[0] == screens[1]
  })
}

test "with no journey under way, --seed starts its island, and the tallies stay" with scenarios {
  on_a_machine(() => {
    game = start("--seed 2 --save S", "ISLAND OF LYING GUIDES")
    type_until(game, "\t3n", ["Enter ask"])
    kill(game)
    kill(start_afresh())
    again = restart()
    expect_shown(again, ["Wary       proved 0 of 1"])
    type_until(again, " ", ["a Aria", "b Bea"])
  })
}

test "--seed only offers its island while a journey is under way" with scenarios {
  on_a_machine(() => {
    first = reach_the_second_fork()
    type_until(first, "a1\r", ["3 questions left"])
    quit(first)
    game = start("--seed 2 --save S", "j will start island 2.")
    type_until(game, "j", ["Start a new journey?"])
    type_until(game, "{escape} ", ["The Singing Dunes  fork 2 of 9", "3 questions left"])
    type_until(game, "\tjj", ["fork 1 of 9", "Stars 0   Lanterns ●●●"])
    kill(game)
    expect journey.is_same(saved_journey(), Journey.new(2))
  })
}

test "the ending's Enter starts the island that --seed offered" with scenarios {
  on_a_machine(() => {
    first = start_afresh()
    type_until(first, " g1\r g1\r ", ["Lanterns ●○○"])
    quit(first)
    game = start("--seed 2 --save S", "j will start island 2.")
    expect_shown(game, ["1 lantern\n"])
    type_until(game, " g1\r ", ["--seed 1."])
    type_until(game, "\r", ["fork 1 of 9", "a Ada", "b Basil", "Lanterns ●●●"])
    expect journey.is_same(saved_journey(), Journey.new(2))
    type_until(game, "\t", ["THE CAMP"])
    expect not screen(game).contains("will start island")
  })
}
