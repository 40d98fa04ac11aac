// Runs the built program, PROGRAM, on a terminal of its own, and follows what it draws.
import exec
import settings
import tasks
import extra/tui

pub const feed: Path = "feed.jsonl"

pub type Wallboard { child: exec.Child, screen: tui.Pane }

pub fn Wallboard.start() -> Wallboard {
  program = settings.program("PROGRAM") else panic("PROGRAM isn't set")
  options = exec.Start {
    input: :terminal,
    output: :terminal,
    rows: 24,
    columns: 80,
    input_permit: exec.any_input(),
  }

  :started(child) = exec.start("{program} feed.jsonl", options) else panic("it didn't start")
  Wallboard { child, screen: tui.Pane.new(80, 24, 0) }
}

pub fn Wallboard.press(self, keys: Str) {
  terminal = Exec.stream(@child, :input) else panic("it has no terminal")
  terminal.add(keys.bytes)
}

// Returns none once the program has closed the terminal.
fn Wallboard.next_output(self, limit: Duration) -> List<u8>? {
  terminal = Exec.stream(@child, :input) else panic("it has no terminal")
  tasks.limit_waits(limit, () => terminal.next())
}

// Runs of spaces count as one.
pub fn Wallboard.wait_for(edit self, text: Str) {
  deadline = Clock.monotonic() + 60s
  while not @screen.frame(0).text().words().list().join(" ").contains(text) {
    output = @next_output(deadline - Clock.monotonic()) catch _ { none }
    _ = @screen.push(output else panic("it didn't show {text}, but {@screen.frame(0).text()}"))
  }
}

pub fn Wallboard.quit(self) {
  @press("q")

  // Read to the end, since it can't end while the terminal's buffer is full.
  while @next_output(10s) is not none {}
  if not exec.wait_for_end(@child) is :exited(0) { panic("it didn't end cleanly") }
}
