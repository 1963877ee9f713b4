// These tests run the real main on a fake terminal. Time is simulated, so waiting takes no time.
import sockets { FakeSignals }
import system { FakeEnv, FakeLog, FakeStdin, FakeStdout }
import unix { FakeTerminal }
import extra/tui

with Env = FakeEnv.new(),
  Log = FakeLog.new(),
  Signals = FakeSignals.new(),
  Stdin = FakeStdin { input: [], stays_open: true },
  Stdout, Console = FakeStdout.new(),
  Terminal = FakeTerminal.new()

test "q and y quit, and the terminal is put back" {
  // If a key were lost, the program would rightly keep running.
  run_as_written()
  Stdin.after(1s, "\r ")
  Stdin.after(2s, "qy")
  expect main() == 0 and Terminal.mode is :normal
  expect Stdout.out.contains("Astrid")
}

test "Ctrl-C works anywhere, and isn't a success" {
  run_as_written()
  Stdin.after(1s, each("", "\r", "\rp", "\rl", "\rq", "\rlq") + "\x03")
  expect main() == 130
}

test "the terminal is put back after SIGTERM" {
  run_as_written()  // If the signal were lost, the program would rightly keep running.
  Signals.after(1s, :term)
  _ = main()
  expect Terminal.mode is :normal and Signals.exit_signal == :term
}

test "it says so if there's no terminal" {
  Terminal.attached = false
  expect main() == 1 and Log.lines.any(line => line.contains("can't use the terminal"))
}

// Presses Ctrl-C at this time, and returns what the terminal was showing.
fn screen_at(time: Duration) -> tui.Frame {
  Stdin.after(time, "\x03")
  expect main() == 130
  (drawn, _) = Stdout.out.cut_bytes("\x1b[?1049l")  // This leaves the full screen.
  var pane = tui.Pane.new(80, 24, 0)
  _ = pane.push(drawn)
  pane.frame(0)
}

test "the aim's sides are drawn to suit the terminal's colors" {
  run_as_written()
  (term, colorterm, has_faint_dots) = each(
    ("xterm", "", false),
    ("screen", "", false),
    ("linux", "", false),
    ("xterm", "truecolor", true),
  )
  Env.vars = Map.of_pairs([("TERM", term), ("COLORTERM", colorterm)])
  Stdin.after(1s, "\r")
  dots = screen_at(2s).runs()[1..21].flatten().filter(run => run.text.contains("·"))
  expect dots.sum(run => run.text.count("·")) == 18
  expect dots.all(run => run.style.color != run.style.background)
  expect dots.all(run => (run.style.color is :rgb(red, _, _) and red < 255) == has_faint_dots)
}
