// wallboard FEED
//
// Shows a hotline's waiting callers by language, and when each requested break can begin.
import cli
import io
import screen_io { ScreenIo }
import system
import terminal
import zone
import extra/term_ui as ui
import ./app { App }
import ./board { Board }
import ./feed { Feed }
import ./view

// Shows a hotline's waiting callers by language, and when each requested break can begin.
data Options {
  feed: cli.File,                   // the file that the phone system appends its events to
  target: PositiveTime = 30s,       // the longest wait that counts as prompt
  usual_break: PositiveTime = 15m,  // how long a break lasts, unless you change it in the queue
}

type PositiveTime = Duration where it > 0s, "must be longer than 0s"

Options is cli.Cli { feed as "FEED", usual_break as "--break" }

const refresh_interval = 500ms

// How long the program has to finish after a signal such as SIGTERM.
const time_to_stop = 5s

// The state holds a day's calls, which is too much to copy for each event as `ui.run` would.
fn run_on_screen(edit app: App) -> ui.Ending {
  (ending, received) = terminal.full_screen(time_to_stop, screen => with ScreenIo = screen.io() {
    ui.run_without_undo(view: (edit provider) => with ui.View = edit provider {
      if ui.every("refresh", refresh_interval) { app.refresh(Clock.now()) }
      view.show(edit app)
    })
  })

  // If a signal stopped the program, it exits by that signal once main has returned.
  if received is some(signal) { Signals.exit_with_signal(signal) }
  ending
}

fn main() -> u8 {
  options = cli.read<Options>("wallboard") catch e { return cli.report(e) }
  var app = App {
    board: Board.new(options.usual_break),
    feed: Feed.new(options.feed.path()),
    zone: zone.local(system.time_zone()) catch e { return io.report(2, "wallboard: {e}") },
    target: options.target,
    now: Clock.now(),
  }

  app.refresh(Clock.now())
  if app.feed.problem is some(problem) {
    return io.report(1, "wallboard: can't read the feed: {system.unquoted_line(problem)}")
  }

  ending = run_on_screen(edit app) catch e {
    return io.report(1, "wallboard: can't use the terminal: {e}")
  }

  match ending {
    :quit => 0
    :interrupted => 130  // as a shell reports Ctrl-C
  }
}
