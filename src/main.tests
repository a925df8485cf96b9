// These tests run the real main on a fake terminal. Time is simulated, so waiting takes no time.
import sockets { FakeSignals }
import system { FakeDisk, FakeEnv, FakeLog, FakeStdin, FakeStdout }
import unix { FakeTerminal }
import ./entries { Entry }
import ./fixtures { shares_for }

with Env = FakeEnv.new(),
  Fs, Disk, FileInfo, FileControl = FakeDisk.new(),
  Log = FakeLog.new(),
  Signals = FakeSignals.new(),
  Stdin = FakeStdin { input: [], stays_open: true },
  Stdout, Console = FakeStdout.new(),
  Terminal = FakeTerminal.new()

test "q quits, and the terminal is put back" {
  // If the q were lost, the program would rightly keep running.
  run_as_written()
  Stdin.after(1s, "v")
  Stdin.after(2s, "q")
  expect main() == 0 and Terminal.mode is :normal
  expect Stdout.out.contains("Owner")
}

test "Ctrl-C exits with 130" {
  run_as_written()
  Stdin.after(1s, "\x03")
  expect main() == 130
}

test "the terminal is put back after SIGTERM" {
  run_as_written()  // If the signal were lost, the program would rightly keep running.
  Signals.after(1s, :term)
  _ = main()
  expect Terminal.mode is :normal and Signals.exit_signal == :term
}

test "with no terminal, the program says so and exits with 1" {
  Terminal.attached = false
  expect main() == 1 and Log.lines.any(line => line.contains("can't use the terminal"))
}

fn saved_entries() -> List<Entry> { storage.open("captable.json").1.history.entries }

test "a change just before the end is saved, and is there at the next start" {
  run_as_written()
  Stdin.after(1s, "sAda\r100\r{each("q", "\x03")}")
  _ = main()
  Stdin.after(1s, "sBen\r50\r")
  Signals.after(1100ms, :term)
  _ = main()
  expect saved_entries() == [shares_for("Ada", 100), shares_for("Ben", 50)]
}

test "a table that can't be saved says so, and is printed at the end" {
  run_as_written()
  Fs.free_bytes = 0
  Stdin.after(1s, "sAda\r100\r")
  Stdin.after(2s, "q")
  expect main() == 1
  expect Stdout.out.contains("Not saved") and Stdout.out.contains(`"owner": "Ada"`)
}

test "a file that isn't a table is left alone" {
  run_as_written()
  Fs.files["captable.json"] = copy "shopping list".bytes
  expect main() == 1 and Fs.files["captable.json"] == "shopping list"
}
