// These tests run the real main on a fake terminal. Time is simulated, so waiting takes no time.
import sockets { FakeSignals }
import system { FakeEnv, FakeLog, FakeStdin, FakeStdout }
import unix { FakeTerminal }
import ./desk

with Env = FakeEnv { vars: Map(), arguments: ["site"] },
  Fs, Disk, FileInfo, FileControl = desk.demo_disk(),
  Log = FakeLog.new(),
  Signals = FakeSignals.new(),
  Stdin = FakeStdin { input: [], stays_open: true },
  Stdout, Console = FakeStdout.new(),
  Terminal = FakeTerminal.new()

test "q quits, and the terminal is put back" {
  // If the q were lost, the program would rightly keep running.
  run_as_written()
  Stdin.after(2s, "q")
  expect main() == 0 and Terminal.mode is :normal
  expect Stdout.out.contains("Billing")
}

test "Ctrl-C isn't a success" {
  run_as_written()
  Stdin.after(1s, "\x03")
  expect main() == 130
}

test "the terminal is put back after SIGTERM" {
  run_as_written()  // If the signal were lost, the program would rightly keep running.
  Signals.after(1s, :term)
  _ = main()
  expect Terminal.mode is :normal and Signals.exit_signal == :term
}

test "it says so if there's no terminal" {
  Terminal.attached = false
  expect main() == 1 and Log.lines.any(line => line.contains("can't use the terminal"))
}

test "it says so if there's no such folder" {
  run_as_written()
  Env.arguments = ["nowhere"]
  expect main() == 1 and Log.lines.any(line => line.contains("no such file or folder"))
}

test "lanes that can't be read stop the program, and are left alone" {
  run_as_written()
  io.save("site/lanes.json", "shopping list")
  expect main() == 1 and Log.lines.any(line => line.contains("lanes.json is damaged"))
  expect io.read_text("site/lanes.json") == "shopping list"
}

test "a move is on the disk even if a signal follows at once" {
  run_as_written()
  Stdin.after(1s, "-")
  Signals.after(1100ms, :term)
  _ = main()
  expect lanes.load("site")[0].layers[..2] == ["crm", "hardening"]
}
