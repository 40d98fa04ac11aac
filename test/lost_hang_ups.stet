// Times the built program on long feeds, which must open about as fast when they've lost hang-ups.
import io
import ./driver { Wallboard, event, feed }

// The agents take the calls in turn, at 100,000 a day.
fn history(agents: Int, calls: Int, loses_hang_ups: Bool) -> Text {
  now = Clock.now()
  var lines = ""
  for n in 0..agents {
    lines.add(
      event(now - 192h, "\"event\":\"sign_in\",\"agent\":\"A{n}\",\"languages\":[\"English\"]")
    )
  }

  for n in 0..calls {
    (call, agent) = ("\"call\":\"{n}\"", "\"agent\":\"A{n % agents}\"")
    at = now - 864ms * (calls - n)
    lines.add(event(at, "\"event\":\"call\",{call},\"language\":\"English\""))
    lines.add(event(at, "\"event\":\"answer\",{call},{agent}"))
    if not (loses_hang_ups and n % 20 == 0) { lines.add(event(at, "\"event\":\"hang_up\",{call}")) }
    lines.add(event(at, "\"event\":\"ready\",{agent}"))
  }

  lines
}

fn time_to_open(file: Path, expected: Str) -> Duration {
  io.rename(file, feed, durable: false)
  start = Clock.monotonic()
  var board = Wallboard.start()
  board.wait_for(expected)
  time = Clock.monotonic() - start
  board.quit()
  io.rename(feed, file, durable: false)
  time
}

fn main() {
  io.save("whole", history(500, 700_000, loses_hang_ups: false), durable: false)
  io.save("lossy", history(500, 700_000, loses_hang_ups: true), durable: false)

  // Other scripts run beside this one, and can slow any one try.
  var times = List<(Duration, Duration)>()
  for _ in 0..3 {
    whole = time_to_open("whole", "agents free")
    lossy = time_to_open("lossy", "34,5")
    if lossy <= whole * 2 { return }
    times.push((whole, lossy))
  }

  panic("lost hang-ups more than doubled the time: {times}")
}
