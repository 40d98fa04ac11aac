// Putting back a canceled request with `u`. board.tests has more on when that's refused.
import io
import system { FakeDisk }
import /src/helpers { english, keeping }
import /src/screens { Screen }
import /src/settings { Settings }
import /test/keystrokes { down, up }

with Fs, Disk = FakeDisk.new()

test "u puts back a canceled request, with its length and everyone's advice" {
  var screen = Screen.new(english("Ana Ben Cy Dee"), keeping("English=3"))
  screen.press("b{down}b{down}b{up}+" + each("", "\t{down}"))
  expect screen.shows("1 Ana 15m GO NOW") and screen.shows("2 Ben 20m from 09:25")
  expect screen.shows("3 Cy 15m from 09:45")
  before = screen.queue_text()

  screen.press("x")
  expect screen.shows("Ben's request was canceled. Press u to put it back.")
  expect screen.shows("2 Cy 15m from 09:25")

  screen.press("u")
  expect screen.shows("Ben's request is back in the queue.") and screen.queue_text() == before

  screen.press("u")
  expect screen.shows("There's nothing to undo: the last canceled request was already put back.")
  expect screen.queue_text() == before
}

test "a request comes back first if those ahead of it have left" {
  var screen = Screen.new(english("Ana Ben Cy Dee"))
  screen.press("b{down}b{down}b{up}x")
  screen.add("600 break Ana")
  screen.press("{down}{down}bu")
  expect screen.order() == "Ben Cy Dee"
}

test "only the last cancel can be undone" {
  var screen = Screen.new(english("Ana Ben Cy Dee"))

  // Dee has no request, so an x on her cancels nothing.
  screen.press("b{down}b{down}b{up}{up}x{down}x" + each("", "{down}{down}x"))
  for _ in 0..2 {
    screen.press("u")
    expect screen.order() == "Ben Cy"
  }
}

test "a sent request comes back sent, and due back when it was" {
  var screen = Screen.new(english("Ana Ben"))
  screen.press("b{down}b{up}s")
  expect screen.shows("Ana back 09:25")
  screen.press("x")
  screen.wait(2m)
  screen.press("u")
  expect screen.shows("1 Ana 15m sent") and screen.shows("Ana back 09:25")
  expect screen.shows("2 Ben 15m from 09:25")
}

test "undo has no time limit, and works while the feed is silent" {
  var screen = Screen.new(english("Ana Ben"), Settings { absent_after: 100h })
  screen.press("bsx")
  screen.wait(48h)
  screen.press("u")
  expect screen.shows("1 Ana 15m sent") and screen.shows("Ana late back")
}

test "u works from the table, which keeps the focus" {
  var screen = Screen.new(english("Ana Ben Cy Dee"))
  screen.press("b{down}b{down}b{up}x{down}f\t\tu")
  expect screen.order() == "Cy Ana Ben"
  screen.press(">")
  expect screen.shows("English 0 – 0 4 1/1")
}

test "a replaced feed leaves nothing to undo" {
  var screen = Screen.new(english("Ana Ben"))
  screen.press("bx")
  io.save("feed", io.read("feed"))
  screen.wait(1s)
  screen.press("u")
  expect screen.order() == ""
  expect screen.shows("There's nothing to undo: you haven't canceled a request on this feed.")
}

test "a request that the feed took out can't be undone" {
  var screen = Screen.new(english("Ana Ben"))
  screen.press("b")
  screen.add(each("600 break Ana\n600 ready Ana", "600 sign_out Ana\n600 sign_in Ana English"))
  screen.press("u")
  expect screen.order() == "" and screen.shows("There's nothing to undo")
}

test "each notice about undo is whole at 80 columns, with a name of 16" {
  name = each("Agent-1041-north", "A明明明明明明明a")
  (script, notice) = each(
    ("", "{name}'s request is back in the queue."),
    ("600 break {name}", "Can't undo: {name} is already on a break."),
    ("600 sign_out {name}\n600 sign_out Ben", "Can't undo: {name} isn't signed in."),
    ("600 answer a {name}", "Can't undo: {name} was sent, but has since answered a call."),
    (
      "600 break {name}\n600 ready {name}",
      "Can't undo: {name} was sent, but has since been off duty.",
    ),
    ("600 break Ben", "Can't undo: {name} was sent, but is now needed for Kinyarwanda."),
  )
  var screen =
    Screen.new("0 sign_in {name} Kinyarwanda\n0 sign_in Ben Kinyarwanda\n0 call a Kinyarwanda")
  screen.press("bsx")
  expect screen.shows("{name}'s request was canceled. Press u to put it back.")
  screen.add(script)
  screen.press("u")
  expect screen.shows(notice)
}

test "the help line is whole under a notice" {
  var screen = Screen.new(english("Ana Ben"))
  screen.press("bxbu")
  expect screen.shows("Can't undo: Ana is already in the queue.")
  expect screen.shows("↑↓ tab move b queue s send x cancel f first + 5m - 5m p period q quit")
}
