// These tests run the real main on a fake terminal. Time is simulated, so waiting takes no time.
import sockets { FakeSignals }
import system { FakeDisk, FakeEnv, FakeLog, FakeStdin, FakeStdout }
import unix { FakeTerminal }

with Env = FakeEnv.new(),
  Fs, Disk, FileInfo, FileControl = FakeDisk.new(),
  Log = FakeLog.new(),
  Signals = FakeSignals.new(),
  Stdin = FakeStdin { input: [], stays_open: true },
  Stdout, Console = FakeStdout.new(),
  Terminal = FakeTerminal.new()

test "q quits, and the terminal is put back" {
  // If the q were lost, the program would rightly keep running.
  run_as_written()
  Stdin.after(1s, " ")
  Stdin.after(2s, "q")
  expect main() == 0 and Terminal.mode is :normal
  expect Stdout.out.contains("Patterns")
}

test "Q quits at once from the opening help page" {
  run_as_written()
  Stdin.after(1s, "Q")
  Stdin.after(2s, "\x03")  // This is only reached if Q did nothing.
  expect main() == 0 and Stdout.out.contains("ISLAND OF LYING GUIDES")
}

test "Ctrl-C isn't a success" {
  run_as_written()
  Stdin.after(1s, "\x03")
  expect main() == 130
}

test "the terminal is put back after SIGTERM" {
  run_as_written()  // If the signal were lost, the program would rightly keep running.
  Signals.after(1s, :term)
  _ = main()
  expect Terminal.mode is :normal and Signals.exit_signal == :term
}

test "it says so if there's no terminal" {
  Terminal.attached = false
  expect main() == 1 and Log.lines.any(line => line.contains("can't use the terminal"))
}

test "--seed chooses the island" {
  run_as_written()
  Env.arguments = ["--seed", "1"]
  Stdin.after(1s, " b")
  Stdin.after(2s, "q")
  expect main() == 0 and Stdout.out.contains("Aria") and Stdout.out.contains("beekeeper")
}

test "the save is in the user's data folder, which is made if it's missing" {
  run_as_written()
  (variables, path) = each(
    ([("HOME", "/h"), ("XDG_DATA_HOME", "")], "/h/.local/share/island-of-lying-guides/save"),
    ([("HOME", "/h"), ("XDG_DATA_HOME", "/x/y")], "/x/y/island-of-lying-guides/save"),
  )
  for (name, value) in variables { Env.vars[name] = value }
  Stdin.after(1s, "q")
  expect main() == 0 and Fs.files.keys() == [path]
}

test "with no home folder, the game plays on and says that it isn't being saved" {
  run_as_written()
  Stdin.after(1s, "q")
  expect main() == 0 and Stdout.out.contains("isn't being saved: there's no home folder")
}

test "a game that can't use the terminal makes no save" {
  Env.arguments = ["--save", "S"]
  Terminal.attached = false
  expect main() == 1 and Fs.files.is_empty()
}
