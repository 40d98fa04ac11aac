// Advice is withdrawn while the feed can't be read, or is silent.
import io
import system { FakeDisk }
import /src/screens { Screen, morning }
import /test/keystrokes { down }

with Fs, Disk = FakeDisk.new()

test "advice is withdrawn while the feed can't be read" {
  var screen = Screen.new(morning)
  screen.press("{down}b")
  io.rename("feed", "away")
  screen.wait(1s)
  expect screen.shows("1 Ben 15m wait") and not screen.shows("GO NOW") and not screen.shows(" ok ")

  io.rename("away", "feed")
  screen.wait(1s)
  expect screen.shows("1 Ben 15m GO NOW")
}

test "advice is withdrawn once the feed has been silent for 30 minutes" {
  var screen = Screen.new("-1260 sign_in Ana Somali\n-1260 sign_in Ben Somali")
  screen.press("bs")
  expect screen.queue_text().contains("1 Ana 15m wait The feed is silent")
  expect screen.shows("last event 31:00 ago") and screen.shows("Ben free Somali wait")

  screen.add("600 sign_in Ana Somali")
  expect screen.shows("1 Ana 15m GO NOW")
}

test "advice lasts until the header shows 30:00, and a sent request stays sent" {
  var screen =
    Screen.new("-1140 sign_in Ana Somali\n-1140 sign_in Ben Somali\n-1140 sign_in Cy Somali")
  screen.press("bs{down}b")
  screen.wait(1m - 1ms)
  expect screen.shows("last event 29:59 ago") and screen.shows("2 Ben 15m GO NOW")

  if each(true, false) {
    screen.wait(1ms)
  } else {
    io.remove("feed")
    screen.wait(0s)
  }

  expect screen.shows("1 Ana 15m sent") and screen.shows("2 Ben 15m wait")
}

test "a last event that's dated in the future is silence 30 minutes after it was read" {
  var screen = Screen.new("87000 sign_in Ana English\n87000 sign_in Ben English")
  screen.press("b")
  screen.wait(29m)
  expect screen.shows("1 Ana 15m GO NOW")

  // A line that can't be parsed isn't an event.
  io.open_to_write("feed").add(each("", "oops\n"))
  screen.wait(1m - 1ms)
  expect screen.shows("1 Ana 15m GO NOW")
  screen.wait(1ms)
  expect screen.queue_text().contains("1 Ana 15m wait The feed is silent")

  // Any event ends the silence, even one with the same date.
  screen.add(each("87000 sign_in Ben English", "87000 ready Zed"))
  expect screen.shows("1 Ana 15m GO NOW")
}
