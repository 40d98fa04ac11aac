// wallboard FEED
// wallboard --demo
//
// Shows a hotline's waiting callers by language, and when each requested break can begin.
import cli
import io
import screen_io { ScreenIo }
import system
import terminal
import zone
import extra/term_ui as ui
import ./app { App, Source, refresh_interval }
import ./board { Board }
import ./demo { Demo }
import ./feed { Feed }
import ./minimums { Minimums }
import ./settings { Settings, default_absent_after, default_break, default_lost_after }
import ./view

// Shows a hotline's waiting callers by language, and when each requested break can begin.
data Options {
  feed: cli.File?,             // the file that the phone system appends its events to
  demo: Bool,                  // show a made-up hotline instead
  target: PositiveTime = 30s,  // the longest wait that counts as prompt
  // how long a break lasts, unless you change it in the queue
  usual_break: PositiveTime = default_break,
  lost: PositiveTime = default_lost_after,  // how long until a call with no news is set aside
  absent: PositiveTime = default_absent_after,  // how long until an agent with no event is absent
  keep: MinimumLists,  // how many agents each language must keep, as in English=4,Spanish=2
} where demo == (feed is none), "give either a FEED or --demo"

type PositiveTime = Duration where it > 0s, "must be longer than 0s"

type MinimumLists = List<Text>
  where minimums_in(it) is not none,
    "must be like English=4,Spanish=2, with each language once and a number from 1 to 99"

Options is cli.Cli {
  feed as "FEED", usual_break as "--break", keep as "--keep LANGUAGE=N,..."
}

// A second `--keep` adds to the first, so that no minimum is silently dropped.
fn minimums_in(lists: [Text]) -> Minimums? {
  if lists.is_empty() { Minimums.new() } else { Minimums.parse(lists.join(",")) }
}

fn Options.settings(self) -> Settings {
  Settings {
    usual_break: @usual_break,
    lost_after: @lost,
    absent_after: @absent,
    minimums: minimums_in(@keep) else panic("the option's type has checked it"),
  }
}

// How long the program has to finish after a signal such as SIGTERM.
const time_to_stop = 5s

// The state holds a day's calls, which is too much to copy for each event as `ui.run` would.
fn run_on_screen(edit app: App) -> ui.Ending {
  (ending, received) = terminal.full_screen(time_to_stop, screen => with ScreenIo = screen.io() {
    ui.run_without_undo(view: (edit provider) => with ui.View = edit provider {
      if ui.every("refresh", refresh_interval) { app.refresh(Clock.now()) }
      view.show(edit app)
    })
  })

  // If a signal stopped the program, it exits by that signal once main has returned.
  if received is some(signal) { Signals.exit_with_signal(signal) }
  ending
}

fn main() -> u8 {
  options = cli.read<Options>("wallboard") catch e { return cli.report(e) }
  local_zone = zone.local(system.time_zone()) catch e { return io.report(2, "wallboard: {e}") }
  now = Clock.now()
  var board = Board.new(options.settings())
  source: Source = match options.feed {
    some(file) => :feed(Feed.new(file.path()))
    none => :demo(Demo.start(edit board, now, seed: Random.below(Int.max_value())))
  }

  var app = App { board, source, zone: local_zone, target: options.target, now }
  app.refresh(now)
  if app.source is :feed(feed) and feed.problem is some(problem) {
    return io.report(1, "wallboard: can't read the feed: {system.unquoted_line(problem)}")
  }

  ending = run_on_screen(edit app) catch e {
    return io.report(1, "wallboard: can't use the terminal: {e}")
  }

  match ending {
    :quit => 0
    :interrupted => 130  // as a shell reports Ctrl-C
  }
}
