// Sending an agent with `s`, and the two minutes that keep a GO NOW up long enough to be sent.
import system { FakeDisk }
import /src/screens { Screen }
import /src/settings { Settings }
import /test/keystrokes { down, up }

with Fs, Disk = FakeDisk.new()

test "an agent who's sent is counted as gone, though a colleague comes back early" {
  var screen = Screen.new("""
    0 sign_in Ana English Somali
    0 sign_in Ben English
    0 sign_in Cy Somali
    540 break Cy
    """)
  screen.press("b{down}b-" + each("", "\t{down}"))
  expect screen.shows("2 Ben 10m GO NOW")

  screen.wait(20s)
  screen.press("s")
  screen.add("620 ready Cy")
  screen.wait(1m)
  expect not screen.shows("GO NOW")
  expect screen.shows("1 Ana 15m from 09:21") and screen.shows("2 Ben 10m sent")
  expect screen.shows("│ English 0 – 0 1 0 0 – │") and screen.shows("2 agents free")

  screen.add("680 break Ben")
  expect screen.shows("1 Ana 15m from 09:22") and not screen.queue_text().contains("Ben")
}

test "only GO NOW can be sent, and it holds in any order until the agent answers a call" {
  var screen = Screen.new("0 sign_in Ana Somali\n0 sign_in Ben Somali")
  screen.press("b{down}bs")
  expect screen.shows("1 Ana 15m GO NOW") and screen.shows("2 Ben 15m from 09:25")

  screen.press("{up}s{down}f")
  expect screen.shows("1 Ben 15m from 09:25") and screen.shows("2 Ana 15m sent")

  screen.add("600 call a Somali\n600 call b Somali")
  expect screen.shows("1 agent free, but 1 caller uncovered")

  screen.wait(1m)
  screen.add("660 hang_up a\n660 answer b Ana")
  expect screen.shows("1 Ben 15m GO NOW") and screen.shows("2 Ana 15m from 09:26")
}

test "a sent request can't be changed, outlasts its length, and can be canceled" {
  var screen = Screen.new("0 sign_in Ana Somali\n0 sign_in Ben Somali\n0 sign_in Cy Somali")
  screen.press("b{down}b{down}b{up}s" + each("f", "+", "-"))
  expect screen.shows("2 Ben 15m sent") and screen.shows("Ben back 09:25 Somali #2")
  expect screen.text().contains("b queue  s send  x cancel  f first  + 5m  - 5m  p period  q quit")

  screen.wait(15m)
  screen.add("1500 ready Ben")
  expect screen.shows("2 Ben 15m sent") and screen.shows("Ben late back")
  expect screen.shows("1 Ana 15m GO NOW") and screen.shows("3 Cy 15m from 09:40")

  screen.press("x")
  expect screen.shows("Ben free") and screen.shows("2 Cy 15m GO NOW")
}

test "a sent request stays sent when its cover signs out" {
  var screen = Screen.new("540 sign_in Ana English\n540 sign_in Ben English")
  screen.press("bs")
  screen.wait(1m)
  screen.add("660 sign_out Ben")
  expect screen.shows("1 Ana 15m sent") and screen.shows("Ana back 09:25")
  expect screen.shows("│ English 0 – 0 0 0 0 – │") and screen.shows("0 agents free")
}

// Ben can go only while both Ana and Cy are there.
const ben_in_between = "0 sign_in Ana Somali\n0 sign_in Ben Somali English\n0 sign_in Cy English"

test "sending one GO NOW leaves another for two minutes" {
  (pause, cy_back) = each((1s, "09:26"), (1m, "09:26"), (2m, "09:27"))
  var screen = Screen.new(ben_in_between)
  screen.press("b{down}b{down}b")
  expect screen.shows("1 Ana 15m GO NOW") and screen.shows("3 Cy 15m GO NOW")
  expect screen.shows("2 Ben 15m from 09:25")

  screen.press("\ts")
  screen.wait(pause)
  expect screen.shows("3 Cy 15m GO NOW") and screen.shows("2 Ben 15m from 09:25")

  if each(true, false) {
    screen.press("{down}{down}s")
    expect screen.shows("3 Cy 15m sent")
  } else {
    screen.add("{600 + pause.seconds()} break Cy")
  }

  expect screen.shows("Cy back {cy_back}") and screen.shows("2 Ben 15m from {cy_back}")
}

test "a break that would run over two minutes into an earlier request's waits for it" {
  var screen = Screen.new(ben_in_between)
  screen.press("b{down}b{down}b+")
  expect screen.shows("3 Cy 20m from 09:40")

  screen.press("-\ts")
  screen.wait(each(2m + 1ms, 3m))
  expect screen.shows("3 Cy 15m from 09:40")
}

test "s says when it hasn't sent the agent, until it has" {
  var screen = Screen.new(ben_in_between)
  screen.press("bs{down}b{down}b" + each("", "\t{down}{down}"))
  screen.wait(3m)
  before = copy screen.app.board
  screen.press("s")
  expect screen.app.board == before
    and screen.shows("Cy wasn't sent, as their break can't begin now.")

  screen.press("-s")
  expect screen.shows("3 Cy 10m sent") and not screen.shows("wasn't sent")
  screen.press("s")
  expect screen.app.notice is none
}

test "a break of under two minutes still needs cover now" {
  var screen = Screen.new(ben_in_between, Settings { usual_break: 1m })
  screen.press("b{down}b{down}b")
  expect screen.shows("1 Ana 1m GO NOW") and screen.shows("3 Cy 1m GO NOW")
  expect screen.shows("2 Ben 1m from 09:11")
}
