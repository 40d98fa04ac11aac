// Runs the view on a feed, with no terminal. Each test that uses this provides a fake disk.
import io
import zone { Zone }
import extra/term_ui as ui
import extra/tui
import /test/keystrokes { click }
import ./app { App }
import ./board { Board }
import ./feed { Feed }
import ./helpers { feed_text, nine, queue_order }
import ./settings { Settings }
import ./view

// Three agents are free and three callers are waiting, but only Ana can help any of them.
pub const morning = """
  0 sign_in Ana Spanish Somali
  0 sign_in Ben English
  0 sign_in Cy English
  0 sign_in Dee English Spanish
  0 sign_in Eve English Somali
  100 call a English
  110 answer a Dee
  200 call b English
  290 hang_up b
  300 break Eve
  505 call c Somali
  560 call d Spanish
  590 call e Somali
  """

pub data Screen { app: App, session: ui.Session }

// A script's times count from 09:00, and the screen starts at 09:10, which is second 600.
pub fn Screen.new(
  script: Str,
  settings: Settings = Settings {},
  size: (Int, Int) = (80, 24),
) -> Screen {
  app = App {
    board: Board.new(settings),
    source: :feed(Feed.new("feed")),
    zone: Zone.new_utc(),
    target: 30s,
    now: nine + 10m,
  }

  var screen = Screen { app, session: ui.Session.new(size) }
  io.save("feed", "")
  screen.add(script)
  screen
}

// Appends to the feed, and lets the board read it.
pub fn Screen.add(edit self, script: Str) {
  io.open_to_write("feed").add(feed_text(nine, script))
  @wait(0s)
}

pub fn Screen.wait(edit self, time: Duration) {
  @session.advance(time)
  @app.refresh(@app.now + time)
  _ = @text()
}

pub fn Screen.press(edit self, keys: Str) {
  @session.send_keys(keys)
  _ = @text()
}

// Clicks near the left edge of the first row that has this text.
pub fn Screen.click_row(edit self, text: Str) {
  row = @text().lines().find_where(line => line.contains(text)) else panic("it's on the screen")
  @press(click(column: 3, row))
}

fn Screen.frame(edit self) -> tui.Frame {
  @session.render((edit provider) => with ui.View = edit provider { view.show(edit @app) })
}

pub fn Screen.text(edit self) -> Text { @frame().text() }

// The selected row of the list that has the focus.
pub fn Screen.highlighted(edit self) -> Text { ui.highlighted_text(@frame()) }

// Returns the style of the first place where the text is shown.
pub fn Screen.style_of(edit self, text: Str) -> tui.Style? {
  @frame().runs().flat_map(row => row).first_where(run => run.text.contains(text))?.style
}

// Runs of spaces count as one.
pub fn Screen.shows(edit self, text: Str) -> Bool {
  @text().words().list().join(" ").contains(text)
}

// The words in the break queue's panel alone.
pub fn Screen.queue_text(edit self) -> Text {
  text = @text()
  panel = text.lines().filter_map(line => line.cut_text("││").1).join(" ")
  panel.replace("│", " ").words().list().join(" ")
}

pub fn Screen.order(self) -> Text { queue_order(@app.board) }

// It's "agents", "queue" or "languages".
pub fn Screen.focus(self) -> Text { @session.focused_name() else panic("a list has the focus") }
