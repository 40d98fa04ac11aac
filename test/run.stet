// Appends to a real feed while the built program follows it, and queues, sends, cancels and puts
// back a break, which a minimum holds for a while.
import io
import ./driver { Wallboard, event, feed }
import ./keystrokes { down }

fn report(fields: Str) { io.append_lines(feed, event(Clock.now(), fields)) }

fn main() {
  report(`"event":"sign_in","agent":"Ana","languages":["Somali"]`)
  report(`"event":"sign_in","agent":"Ben","languages":["Somali"]`)
  var board = Wallboard.start()
  board.wait_for("2 agents free, and nobody is waiting")
  report(`"event":"call","call":"1","language":"Spanish"`)
  board.wait_for("2 agents free, but 1 caller uncovered: Spanish 1")
  board.press("b")
  board.wait_for("GO NOW")
  board.press("\t\t{down}>>")
  board.wait_for("Needed for Somali minimum")
  board.press("<<\t")
  board.wait_for("GO NOW")
  board.press("s")
  board.wait_for("1 Ana 15m sent")
  board.press("x")
  board.wait_for("Press u to put it back.")
  board.press("u")
  board.wait_for("Ana's request is back")
  board.wait_for("1 Ana 15m sent")
  report(`"event":"answer","call":"1","agent":"Ana"`)
  board.wait_for("1 Ana 15m after call")
  report(`"event":"break","agent":"Ben"`)
  board.wait_for("Once Somali has cover")
  board.quit()
}
