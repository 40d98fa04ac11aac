import system { FakeDisk }
import ./helpers { board_after, feed_text, keep, keeping }
import ./settings { Settings }

with Fs, Disk = FakeDisk.new()

const now = Moment.from_seconds(3600)
const script = "0 sign_in Zoë Somali\n1 call a Somali\n2 call b Somali\n9 answer a Zoë"

fn lines(steps: Str) -> Text { feed_text(Moment.epoch(), steps) }

fn write(contents: [u8]) { Fs.files["feed"] = copy contents }

test "it makes no difference where the phone system's writes are split" {
  whole = lines(script).into_bytes()
  var feed = Feed.new("feed"), board = Board.new()
  for size in [each(0..whole.size), whole.size, whole.size] {
    write(whole[..size])
    expect feed.catch_up(edit board, now) == :continued
  }

  expect board == board_after(script) and feed.bad_lines == 0 and feed.is_up()
}

test "a byte-order mark, CR LF and blank lines are accepted" {
  write("\u{feff}" + lines(script).replace("\n", "\r\n\r\n"))
  var feed = Feed.new("feed"), board = Board.new()
  _ = feed.catch_up(edit board, now)
  expect board == board_after(script) and feed.bad_lines == 0
}

test "bad lines are counted and explained, and the rest still apply" {
  (bad, complaint) = each(
    ("oops\n", "must be JSON, but has a syntax error at byte 0"),
    (lines("0 ready Cy"), "Cy isn't signed in"),
    (lines("0 hang_up z"), "that call isn't in progress"),
  )
  write(bad + "\n" + bad + lines(script))
  var feed = Feed.new("feed"), board = Board.new()
  _ = feed.catch_up(edit board, now)
  expect board == board_after(script)
  expect feed.bad_lines == 2 and feed.last_complaint == "line 3: {complaint}"
}

test "a file that's cut, rewritten or replaced is read from its start" {
  write(lines(script))
  var feed = Feed.new("feed"), board = Board.new()
  _ = feed.catch_up(edit board, now)

  next = each("", "0 sign_in Cy Hmong", "{script.replace("Somali", "Arabic")}\n10 hang_up a")
  if each(true, false) { write(lines(next)) } else { io.save("feed", lines(next)) }
  expect feed.catch_up(edit board, now) == :started_again
  expect board == board_after(next) and feed.bad_lines == 0
}

test "starting again empties the break queue, but keeps the usual length of a break" {
  write(lines(script))
  var feed = Feed.new("feed"), board = Board.new(Settings { usual_break: 7m })
  _ = feed.catch_up(edit board, now)
  board.request_break("Zoë")

  io.save("feed", lines(script))
  expect feed.catch_up(edit board, now) == :started_again
  expect board.queue.requests.is_empty() and board.settings.usual_break == 7m
}

test "starting again keeps the minimums" {
  write(lines(script))
  var feed = Feed.new("feed"), board = Board.new(keeping("Somali=2"))
  _ = feed.catch_up(edit board, now)

  io.save("feed", lines(script))
  expect feed.catch_up(edit board, now) == :started_again
    and board.settings.minimums == keep("Somali=2")
}

test "a new file that begins as README.md says keeps the agents' states and the callers' waits" {
  agents = "0 sign_in Ana Somali\n0 sign_in Ben Somali\n0 sign_in Cy English"
  write(lines("""
    {agents}
    1 call done English
    2 answer done Cy
    3 hang_up done
    4 ready Cy
    5 break Ben
    6 call a English
    26 answer a Cy
    30 transfer a Somali
    31 ready Cy
    40 call b Somali
    41 answer b Ana
    """))
  var feed = Feed.new("feed"), board = Board.new()
  _ = feed.catch_up(edit board, now)
  before = copy board

  io.save("feed", lines("""
    {agents}
    6 call a English
    26 answer a Cy
    30 transfer a Somali
    40 call b Somali
    41 answer b Ana
    41 wrap_up Ana
    5 break Ben
    31 ready Cy
    3600 sign_in Ben Somali
    """))
  expect feed.catch_up(edit board, now) == :started_again and feed.bad_lines == 0
  expect board.roster.agents() == before.roster.agents() and board.calls.live == before.calls.live
  expect board.roster.last_named.values().map(at => at.seconds()) == [41, 3600, 31]
  expect board.calls.last_heard == before.calls.last_heard
  expect board.last_event == Moment.from_seconds(3600)
}

test "the feed is down while the file is away, and then carries on" {
  write(lines(script))
  var feed = Feed.new("feed"), board = Board.new()
  expect not feed.is_up()
  _ = feed.catch_up(edit board, now)

  io.rename("feed", "away")
  _ = feed.catch_up(edit board, now)
  expect not feed.is_up() and feed.problem == `"feed": no such file or folder`

  io.rename("away", "feed")
  expect feed.catch_up(edit board, now) == :continued
  expect feed.is_up() and board == board_after(script)
}

test "a failing disk never makes it lose or repeat a line" {
  whole = lines(script).into_bytes()
  var feed = Feed.new("feed"), board = Board.new()
  for size in [40, 150, whole.size] {
    write(whole[..size])
    simulate(() => _ = feed.catch_up(edit board, now))
  }

  expect not feed.is_up() or board == board_after(script)
  _ = feed.catch_up(edit board, now)
  expect feed.is_up() and board == board_after(script) and feed.bad_lines == 0
}
