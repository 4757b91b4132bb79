// A player at the built program, PROGRAM, which runs on a terminal of its own.
import exec
import tasks
import unix
import extra/tui

// `screen` is a terminal emulator, which has the output that's been read so far.
pub type Player { child: exec.Child, screen: tui.Pane }

pub fn Player.new() -> Player {
  program = Env.get("PROGRAM") else panic("PROGRAM isn't set")
  command = exec.any_program(program, ["--seed", "21"])
  options = exec.Start {
    input: :terminal,
    output: :terminal,
    rows: 24,
    columns: 80,
    settings: [exec.EnvVar { name: "TERM", value: "xterm-256color" }, exec.unset("NO_COLOR")],
    input_permit: exec.any_input(),
  }

  :started(child) = exec.start(command, options) else panic("it didn't start")
  Player { child, screen: tui.Pane.new(80, 24, 0) }
}

pub fn Player.press(self, keys: Str) {
  terminal = Exec.stream(@child, :input) else panic("it has no terminal")
  terminal.add(keys.bytes)
}

// It's none at the end.
fn Player.next_output(self) -> List<u8>? {
  terminal = Exec.stream(@child, :input) else panic("it has no terminal")
  tasks.limit_waits(10s, () => terminal.next())
}

pub fn Player.signal(self, kind: unix.SignalKind) {
  if Exec.signal(@child, kind, false) is not :done { panic("it didn't get the signal") }
}

pub fn Player.text(self) -> Text { @screen.frame(0).text() }

// Waits for a whole frame that has the text. The terminal takes no output between calls.
pub fn Player.wait_for(edit self, text: Str) {
  while @screen.is_updating() or not @text().contains(text) {
    output = @next_output() catch _ { none }
    _ = @screen.push(output else panic("it didn't show {text}, but {@text()}"))
  }
}

pub fn Player.quit_from_pause(edit self) {
  @press("q")
  @wait_for("Quit this trip?")
  @press("y")

  // Read to the end, since it can't end while the terminal's buffer is full.
  while @next_output() is not none {}
  if not exec.wait_for_end(@child) is :exited(0) { panic("it didn't end cleanly") }
}
