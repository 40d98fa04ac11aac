// Times the built program on long feeds, which must open about as fast when they've lost hang-ups.
import io
import random
import ./driver { Wallboard, feed }
import ./feed_lines {
  answer, call, hang_up, ready, sign_in, sign_out, start_break, transfer, wrap_up,
}

// The agents take the calls in turn, at 100,000 a day. If the feed `is_varied`, it has every kind
// of event. `set_aside` is what the screen shows if one `hang_up` in 20 is lost.
data Hotline { agents: Int, calls: Int, is_varied: Bool, set_aside: Text }

fn Hotline.history(self, loses_hang_ups: Bool) -> Text {
  now = Clock.now()
  var lines = "", rng = random.new(1)
  for n in 0..@agents { lines.add(sign_in(now - 192h, "A{n}", ["English"])) }
  for n in 0..@calls {
    (id, agent) = ("{n}", "A{n % @agents}")
    at = now - 864ms * (@calls - n)
    lines.add(call(at, id, "English"))
    lines.add(answer(at, id, agent))
    if @is_varied {
      lines.add(match rng.below(7) {
        0 => transfer(at, id, "Somali")
        1 => answer(at, id, "A0")
        2 => wrap_up(at, agent)
        3 => start_break(at, agent)
        4 => sign_in(at, agent, ["English"])

        // Signing out clears an agent's calls, so this one takes none.
        5 => sign_in(at, "A{@agents}", ["English"])
        else => sign_out(at, "A{@agents}")
      })
    }

    if not (loses_hang_ups and n % 20 == 0) { lines.add(hang_up(at, id)) }
    lines.add(ready(at, agent))
  }

  lines
}

// Returns how long the file takes to open, and then to replace the feed of the running board.
fn times_to_show(file: Path, expected: Str) -> (Duration, Duration) {
  io.rename(file, feed, durable: false)
  started = Clock.monotonic()
  var board = Wallboard.start()
  board.wait_for(expected)
  to_open = Clock.monotonic() - started

  io.rename(feed, file, durable: false)
  io.save(feed, "", durable: false)
  board.wait_for("no events yet")
  board.wait_for("The feed was replaced")
  io.rename(file, feed, durable: false)
  replaced = Clock.monotonic()
  board.wait_for(expected)
  to_replace = Clock.monotonic() - replaced

  board.quit()
  io.rename(feed, file, durable: false)
  (to_open, to_replace)
}

fn Hotline.compare(self) {
  io.save("whole", @history(loses_hang_ups: false), durable: false)
  io.save("lossy", @history(loses_hang_ups: true), durable: false)

  // Other scripts run beside this one, and can slow any one try.
  for _ in 0..3 {
    whole = times_to_show("whole", "A0 free")
    lossy = times_to_show("lossy", @set_aside)
    Console.print("{@agents} agents: {whole} with every hang_up, and {lossy} with some lost")
    if lossy.0 <= whole.0 * 2 and lossy.1 <= whole.1 * 2 { return }
  }

  panic("lost hang-ups more than doubled the time")
}

fn main() {
  // About 34,580 calls are set aside, and one more every 17 seconds.
  Hotline { agents: 500, calls: 700_000, is_varied: false, set_aside: "34,5" }.compare()

  // Here one agent holds thousands of lost calls, so any event that goes through them will show.
  Hotline { agents: 2, calls: 300_000, is_varied: true, set_aside: "calls set aside" }.compare()
}
