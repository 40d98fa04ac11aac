// Appends to a real feed while the built program follows it, and queues, sends, cancels and puts
// back a break, which a minimum holds for a while.
import io
import ./driver { Wallboard, feed }
import ./feed_lines { answer, call, sign_in, start_break }
import ./keystrokes { down }

fn report(line: Str) { io.append_lines(feed, line) }

fn main() {
  report(sign_in(Clock.now(), "Ana", ["Somali"]))
  report(sign_in(Clock.now(), "Ben", ["Somali"]))
  var board = Wallboard.start()
  board.wait_for("2 agents free, and nobody is waiting")
  report(call(Clock.now(), "1", "Spanish"))
  board.wait_for("2 agents free, but 1 caller uncovered: Spanish 1")
  board.press("b")
  board.wait_for("GO NOW")
  board.press("\t\t{down}>>")
  board.wait_for("Needed for Somali minimum")
  board.press("<<\t")
  board.wait_for("GO NOW")
  board.press("s")
  board.wait_for("1 Ana 15m sent")
  board.press("x")
  board.wait_for("Press u to put it back.")
  board.press("u")
  board.wait_for("Ana's request is back")
  board.wait_for("1 Ana 15m sent")
  report(answer(Clock.now(), "1", "Ana"))
  board.wait_for("1 Ana 15m after call")
  report(start_break(Clock.now(), "Ben"))
  board.wait_for("Once Somali has cover")
  board.quit()
}
