import io
import system { FakeDisk }
import ./screens { Screen, morning }

with Fs, Disk = FakeDisk.new()

test "the board shows a shortage that the head count hides" {
  var screen = Screen.new(morning)
  expect screen.shows("last event 0:10 ago 09:10:00")
  expect screen.shows("Waiting Longest wait Uncovered Abandoned Within 30s 3 1:35 2 1 50%")
  expect screen.shows("3 agents free, but 2 callers uncovered: Somali 1, Spanish 1")
  expect screen.shows("│ Somali 2 1:35 1 1 0 0 – │ │ Spanish 1 0:40 1 2 0 0 – │")
  expect screen.shows("│ English 0 – 0 3 1 1 50% │")
}

test "a transferred caller's wait goes with them" {
  var screen = Screen.new(morning)
  screen.add("595 transfer a Hmong")
  expect screen.shows("│ Hmong 1 0:15 1 0 0 0 – │")
  screen.wait(1h)
  expect screen.shows("│ Hmong 1 1:00:15 1 0 0 0 – │")
}

test "p changes the period" {
  var screen = Screen.new(morning)
  screen.wait(2h)
  expect screen.shows("last hour") and screen.shows("English 0 – 0 3 0 0 –")
  screen.press("p")
  expect screen.shows("last 24 hours") and screen.shows("English 0 – 0 3 1 1 50%")
}

test "a tall screen has large numerals" {
  var screen = Screen.new(morning, size: (80, 30))
  expect screen.shows("━┫ ┃ : ━┫┗━┓")
}

test "trouble with the feed is shown" {
  var screen = Screen.new("")
  expect screen.shows("no events yet") and screen.shows("0 agents free, and nobody is waiting")

  screen.add("9000 ready Zed")
  expect screen.shows("1 bad line in the feed, last at line 1: Zed isn't signed in")
  expect screen.shows("last event is dated in the future")

  io.remove("feed")
  screen.wait(1s)
  expect screen.shows(`Can't read the feed: "feed": no such file or folder`)

  screen.add("601 sign_in Zed Hmong")
  expect screen.shows("The feed was replaced") and not screen.shows("Can't read")
  screen.wait(10s)
  expect not screen.shows("The feed was replaced")
}
