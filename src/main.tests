// These tests run the real main on a fake terminal. Time is simulated, so waiting takes no time.
import sockets { FakeSignals }
import system { FakeEnv, FakeLog, FakeStdin, FakeStdout }
import unix { FakeTerminal }
import extra/tui { Color }
import ./screen { Picture }

with Env = FakeEnv.new(),
  Log = FakeLog.new(),
  Signals = FakeSignals.new(),
  Stdin = FakeStdin { input: [], stays_open: true },
  Stdout, Console = FakeStdout.new(),
  Terminal = FakeTerminal.new()

test "Q and then Y quit, and the terminal is put back" {
  // If a key were lost, the program would rightly keep running.
  run_as_written()
  Stdin.after(1s, "1")
  Stdin.after(2s, each("qqy", "QQY"))
  expect main() == 0 and Terminal.mode is :normal
  expect Stdout.out.contains("straight")
}

test "Ctrl-C isn't a success" {
  run_as_written()
  Stdin.after(1s, "\x03")
  expect main() == 130
}

test "Ctrl-C quits a trip at once, even at the question" {
  run_as_written()
  Stdin.after(1s, each("4", "4q", "4qq"))
  Stdin.after(2s, "\x03")
  expect main() == 130
}

test "the terminal is put back after SIGTERM" {
  run_as_written()  // If the signal were lost, the program would rightly keep running.
  Signals.after(1s, :term)
  _ = main()
  expect Terminal.mode is :normal and Signals.exit_signal == :term
}

test "it says so if there's no terminal" {
  Terminal.attached = false
  expect main() == 1 and Log.lines.any(line => line.contains("can't use the terminal"))
}

test "a seed that isn't a number is refused" {
  Env.arguments = ["--seed", "soon"]
  expect main() == 2 and Terminal.mode is :normal
}

test "the car reaches the first rest stop by the clock" {
  run_as_written()
  Env.arguments = ["--seed", "1"]
  Stdin.after(1s, "2")
  Stdin.after(50s, "qqy")
  expect main() == 0 and Stdout.out.contains("REST STOP")
}

test "a leg is replayed to its end by the clock" {
  run_as_written()
  Env.arguments = ["--seed", "21"]
  Stdin.after(1s, "4")
  Stdin.after(45s, "r\r")
  Stdin.after(90s, "qqqqy")
  expect main() == 0 and Stdout.out.contains("frame 820")
}

// All that's drawn in the first ten seconds of a game against the computer.
fn drawn_with(seed: Str) -> List<u8> {
  Env.arguments = ["--seed", seed]
  Stdout.out.clear()
  Stdin.after(1s, "2")
  Stdin.after(11s, "qqy")
  expect main() == 0
  copy Stdout.out
}

test "a seed repeats its game, and another seed gives another" {
  run_as_written()
  first = drawn_with("7")
  expect drawn_with("7") == first
  expect drawn_with("8") != first
}

test "the faces are white in 16 colors, and a skin tone in more" {
  run_as_written()
  (term, skin) = each(("xterm", Color.white), ("xterm-256color", Color.numbered(222)))
  Env.vars["TERM"] = term
  Stdin.after(1s, "q")
  expect main() == 0

  var pane = tui.Pane.new(80, 24, 0)
  _ = pane.push(Stdout.out[..Stdout.out.find_bytes("Q quit") else panic("there's no title")])
  mouth = Picture.of(pane.frame(0)).rows[16][10]
  expect mouth.char == '‿' and mouth.background == skin
}
