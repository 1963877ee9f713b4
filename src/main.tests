// These tests run the real main on a fake terminal. Time is simulated, so waiting takes no time.
import sockets { FakeSignals }
import system { FakeEnv, FakeLog, FakeStdin, FakeStdout }
import unix { FakeTerminal }
import extra/tui
import ./player { escape, left }

with Env = FakeEnv.new(),
  Log = FakeLog.new(),
  Signals = FakeSignals.new(),
  Stdin = FakeStdin { input: [], stays_open: true },
  Stdout, Console = FakeStdout.new(),
  Terminal = FakeTerminal.new()

test "q and y quit, and the terminal is put back" {
  // If a key were lost, the program would rightly keep running.
  run_as_written()
  Stdin.after(1s, "\r ")
  Stdin.after(2s, "qy")
  expect main() == 0 and Terminal.mode is :normal
  expect Stdout.out.contains("Astrid")
}

test "Ctrl-C works anywhere, and isn't a success" {
  run_as_written()
  Stdin.after(1s, each("", "\r", "\rp", "\rl", "\rq", "\rlq") + "\x03")
  expect main() == 130
}

test "the terminal is put back after SIGTERM" {
  run_as_written()  // If the signal were lost, the program would rightly keep running.
  Signals.after(1s, :term)
  _ = main()
  expect Terminal.mode is :normal and Signals.exit_signal == :term
}

test "it says so if there's no terminal" {
  Terminal.attached = false
  expect main() == 1 and Log.lines.any(line => line.contains("can't use the terminal"))
}

// Presses Ctrl-C at this time, and returns what the terminal was showing.
fn screen_at(time: Duration) -> tui.Frame {
  Stdin.after(time, "\x03")
  expect main() == 130

  // Without this sequence, the terminal never leaves the full screen.
  drawn = Stdout.out.replace("\x1b[?1049l", "")
  var pane = tui.Pane.new(80, 24, 0)
  _ = pane.push(drawn)
  pane.frame(0)
}

test "the aim's sides are drawn to suit the terminal's colors" {
  run_as_written()
  (term, colorterm, has_faint_dots) = each(
    ("xterm", "", false),
    ("screen", "", false),
    ("linux", "", false),
    ("xterm", "truecolor", true),
  )
  Env.vars = Map.of_pairs([("TERM", term), ("COLORTERM", colorterm)])
  Stdin.after(1s, "\r")
  dots = screen_at(2s).runs()[1..21].flatten().filter(run => run.text.contains("·"))
  expect dots.sum(run => run.text.count("·")) == 18
  expect dots.all(run => run.style.color != run.style.background)
  expect dots.all(run => (run.style.color is :rgb(red, _, _) and red < 255) == has_faint_dots)
}

// Opens a look at the very start, types `first` and then `second` after this gap, and returns the
// screen a moment later.
fn screen_after_look(first: Str, gap: Duration, second: Str) -> Text {
  Stdin.after(1s, "\rl")
  if gap == 0s {
    Stdin.after(2s, first + second)
  } else {
    Stdin.after(2s, first)
    Stdin.after(2s + gap, second)
  }

  screen_at(2.3s).text()
}

fn is_looking(screen: Str) -> Bool { screen.contains("esc go on") }

// The map's row 16 is the screen's line 17.
fn boat_column(screen: Str) -> Int { tui.display_width(screen.lines()[17].cut_text("🚣").0) / 2 }

test "Escape closes a look, and a key that's close behind it counts too" {
  run_as_written()
  (key, column, voice) = each((left, 17, 30), (" ", 18, 27))
  screen = screen_after_look(escape, each(0ms, 20ms), key)
  expect not is_looking(screen) and boat_column(screen) == column
  expect screen.contains(" {voice}  Light")
}

test "an arrow is never an Escape, even if it comes in pieces" {
  run_as_written()
  arrow = escape + each("[", "O") + each("A", "B", "C", "D")
  split = each(1, 2)
  screen = screen_after_look(arrow[..split], each(0ms, 20ms), arrow[split..])
  expect is_looking(screen) and boat_column(screen) == 18
}

// What's on the screen once a look at the very start has been closed, and this key pressed in play.
table sign_of(key: Char) -> Str {
  ' '  => " 27  Light"
  's'  => " 29  Light"
  'l'  => " 2:20"
  'p'  => "Paused."
  'q'  => "Quit the game?"
  else => "p pause/restart/menu"
}

test "whatever key follows Escape, and however soon, both count" {
  run_as_written()
  key = Char(u8(each(0..128)))
  if key is '\x03' { return }  // Ctrl-C ends the program before it draws again.
  expect screen_after_look(escape, each(0ms, 45ms, 55ms), "{key}").contains(sign_of(key))
}

test "whatever key follows an Escape that takes back a q, the look is open again" {
  run_as_written()
  key = each("s", "[", "O", "]", left)
  screen = screen_after_look("q{escape}", each(0ms, 45ms), key)
  expect is_looking(screen) and screen.contains(if key == "s" { "Murmur" } else { "Shout" })
}

test "the question is still up after Ctrl-Z, and can be taken back" {
  run_as_written()
  Signals.after(2.05s, :cont)
  answer = each("", "n")
  screen = screen_after_look("sq\x1a", 100ms, "a{answer}")
  expect screen.contains("Quit the game?") == (answer == "")
    and is_looking(screen) == (answer == "n")
  expect screen.contains("Astrid → pen    Bruse stays") and screen.contains(" 2:25")
}
