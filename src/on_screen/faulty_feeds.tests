// What the screen shows when the feed's lines are out of order, repeated or spelled two ways.
// README.md lists these among the board's limits.
import system { FakeDisk }
import /src/screens { Screen }

with Fs, Disk = FakeDisk.new()

test "an agent's events apply in the file's order, whatever their dates" {
  var screen = Screen.new("""
    540 sign_in Ana English
    540 sign_in Ben English
    590 break Ben
    589 ready Ben
    """)
  screen.press("b")
  expect screen.shows("Ben free") and screen.shows("1 Ana 15m GO NOW")
  expect not screen.shows("bad line")
}

test "an answer that comes before its call leaves the caller waiting, and then abandoned" {
  var screen = Screen.new("""
    540 sign_in Ana English
    540 sign_in Ben English
    595 answer a Ben
    590 call a English
    """)
  expect screen.shows("1 bad line") and screen.shows("Ben on a call")
  expect screen.shows("│ English 1 0:10 0 2 0 0 – │")

  screen.add("600 hang_up a")
  expect screen.shows("1 bad line") and screen.shows("Ben wrapping up")
  expect screen.shows("│ English 0 – 0 2 0 1 0% │")
}

test "a call whose lines are all sent twice counts twice" {
  call = "550 call a English\n555 answer a Ana\n590 hang_up a\n"
  var screen = Screen.new("540 sign_in Ana English\n{call}{call}")
  expect screen.shows("│ English 0 – 0 1 2 0 100% │") and not screen.shows("bad line")
}

test "a language that's spelled another way is another language" {
  var screen = Screen.new("540 sign_in Ana Spanish\n590 call a spanish")
  expect screen.shows("1 agent free, but 1 caller uncovered: spanish 1")
  expect screen.shows("│ spanish 1 0:10 1 0 0 0 – │ │ Spanish 0 – 0 1 0 0 – │")
}
