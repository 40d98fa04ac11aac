// Opens the built program on a very large hotline's day, with a long queue at the end of it.
import io
import ./driver { Wallboard, feed }
import ./feed_lines { answer, call, hang_up, ready, sign_in }
import ./keystrokes { down, end }

const agents = 500
const languages = 40
const finished_calls = 100_000
const waiting_calls = 2000
const lost_calls = 5000

fn language(n: Int) -> Text { "L{n % languages}" }

fn a_large_day(now: Moment) -> Text {
  opening = now - 22h
  var lines = ""
  for n in 0..agents {
    lines.add(sign_in(opening, "A{n}", [language(n), language(n + 1), language(n * 7)]))
  }

  // Every fourth caller waits too long.
  for n in 0..finished_calls {
    (id, agent) = ("{n}", "A{n % agents}")
    arrival = opening + 700ms * n
    answered = arrival + if n % 4 == 0 { 45s } else { 5s }
    lines.add(call(arrival, id, language(n)))
    lines.add(answer(answered, id, agent))
    lines.add(hang_up(answered + 3m, id))
    lines.add(ready(answered + 4m, agent))
  }

  for n in 0..lost_calls { lines.add(call(opening, "l{n}", language(n))) }
  for n in 0..waiting_calls { lines.add(call(now, "w{n}", language(n))) }

  lines
}

fn main() {
  io.save(feed, a_large_day(Clock.now()), durable: false)
  var board = Wallboard.start()
  board.wait_for("500 agents free, but 1,500 callers uncovered")
  board.wait_for("5,000 calls set aside")
  board.press("pb")
  board.wait_for("1500 0 75%")
  board.wait_for("1 A0 15m wait")

  // With a minimum of 12 in every language, only 20 agents can be spared at once. Then 50 more ask.
  board.press("\t\t")
  for name in List.filled_by(languages, n => "L{n}").sorted() {
    board.wait_for("│ {name} ")
    board.press(">".repeat(12) + down)
  }

  board.press("\t" + "{down}b".repeat(50) + "\t{end}")
  board.wait_for("│51 A")
  board.wait_for("minimum has")
  board.press("x")
  board.wait_for("Press u to put it back.")
  board.press("u")
  board.wait_for("request is back")
  board.quit()
}
