// These tests run the real main on a fake terminal. Time is simulated, so waiting takes no time.
import sockets { FakeSignals }
import system { FakeEnv, FakeLog, FakeStdin, FakeStdout }
import unix { FakeTerminal }

with Env = FakeEnv { vars: Map(), arguments: ["3"] },
  Log = FakeLog.new(),
  Signals = FakeSignals.new(),
  Stdin = FakeStdin { input: [], stays_open: true },
  Stdout, Console = FakeStdout.new(),
  Terminal = FakeTerminal.new()

test "q quits, and the terminal is put back" {
  // If the q were lost, the program would rightly keep running.
  run_as_written()
  Stdin.after(1s, "d")
  Stdin.after(2s, "qy")
  expect main() == 0 and Terminal.mode is :normal
  expect Stdout.out.contains("job 3")
}

test "Ctrl-C isn't a success" {
  run_as_written()
  Stdin.after(1s, "\x03")
  expect main() == 130
}

test "the terminal is put back after SIGTERM" {
  run_as_written()  // If the signal were lost, the program would rightly keep running.
  Signals.after(1s, :term)
  _ = main()
  expect Terminal.mode is :normal and Signals.exit_signal == :term
}

test "it says so if there's no terminal" {
  Terminal.attached = false
  expect main() == 1 and Log.lines.any(line => line.contains("can't use the terminal"))
}

test "a job number has to be a number in range" {
  run_as_written()
  Env.arguments = [each("drain", "-1", "4294967296")]
  expect main() == 2
}

test "--week starts a week, at the given job or at a random one" {
  run_as_written()
  words = each("--week 3", "3 --week", "--week", "3")
  Env.arguments = words.words().map(word => copy word)
  Stdin.after(1s, "qy")
  expect main() == 0 and Stdout.out.contains("Monday") == words.contains("--week")
  if words.contains("3") { expect Stdout.out.contains("job 3") }
}

test "--reel goes before or after the job's number, or without one, and with --week" {
  run_as_written()
  (words, gauge) = each(
    ("--reel 10 3", "of 10"),
    ("3 --reel 8", "of 8"),
    ("--reel 18 3", "of 18"),
    ("3", "of 18"),
    ("--week --reel 10 22", "of 10"),
    ("--reel 16", "of 16"),  // This reaches the fault of any job that's picked at random.
  )
  Env.arguments = words.words().map(word => copy word)
  Stdin.after(1s, "qy")
  expect main() == 0 and Stdout.out.contains(gauge)
}

test "any other reel is refused with the range, and no game starts" {
  run_as_written()
  words = each(
    "--reel 7 3",
    "--reel 19 3",
    "--reel 9.5 3",
    "3 --reel",
    "--reel --week",
    "--reel=",
    "--reel -10",
    "--reel long",
    "--reel 99999999999999999999",
  )
  Env.arguments = words.words().map(word => copy word)
  expect main() == 2 and Stdout.out.is_empty()
  expect Log.lines.any(line => line.contains("--reel takes a whole number from 8 to 18"))
}

test "a bad job number isn't blamed on the reel" {
  run_as_written()
  Env.arguments = ["--reel", "10", "drain"]
  expect main() == 2 and Log.lines.any(line => line.contains("JOB has to be an integer"))
}
