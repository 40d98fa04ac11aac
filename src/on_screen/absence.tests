// Agents who become absent, because no recent event names them.
import system { FakeDisk }
import /src/helpers { english }
import /src/screens { Screen }
import /src/settings { Settings }
import /test/keystrokes { down, up }

with Fs, Disk = FakeDisk.new()

// In seconds, as a script's times are.
const day = 86_400

test "an agent who never signed out is absent, and isn't cover until their next event" {
  var screen = Screen.new("{600 - 3 * day} sign_in Ben English\n540 sign_in Ana English")
  screen.press("b{down}b")
  expect screen.shows("1 Ana 15m no cover") and screen.order() == "Ana"
  expect screen.shows("│Ben absent English – │") and screen.shows("Ben is absent.")
  expect screen.shows("│ English 0 – 0 1 0 0 – │") and screen.shows("1 agent free")

  screen.add("600 ready Ben")
  expect screen.shows("Ben free") and not screen.shows("bad line")
  expect screen.shows("1 Ana 15m GO NOW")
}

test "nobody waits for an agent who never came back from a break, until their new shift" {
  var screen = Screen.new("""
    {600 - day - 3600} sign_in Zoe Somali
    {600 - day} break Zoe
    540 sign_in Ana English Somali
    540 sign_in Ben English
    """)
  screen.press("b{down}b")
  expect screen.shows("1 Ana 15m no cover") and screen.shows("2 Ben 15m GO NOW")
  expect screen.shows("Zoe absent")

  screen.add("600 sign_in Zoe Somali")
  expect screen.shows("1 Ana 15m GO NOW") and screen.shows("2 Ben 15m from 09:25")
  expect screen.shows("Zoe free")
}

test "an agent who becomes absent leaves the queue, and comes back without their request" {
  var screen =
    Screen.new("570 sign_in Ana English\n600 sign_in Ben English", Settings { absent_after: 1m })
  screen.press("b{down}b{up}")
  screen.wait(30s - 1ms)
  expect screen.shows("1 Ana 15m GO NOW")

  screen.press(each("", "s"))
  screen.wait(1ms)
  expect screen.shows("Ana absent") and screen.shows("Ana counts as signed out.")
  expect screen.order() == "Ben" and screen.shows("1 Ben 15m no cover")

  screen.wait(5s)
  screen.add("635 ready Ana")
  expect screen.shows("Ana free") and screen.order() == "Ben" and screen.shows("1 Ben 15m GO NOW")
}

test "an agent on a long call becomes absent, and only an event that names them ends that" {
  script = """
    -600 sign_in Ben English Somali
    -600 call a English
    -600 answer a Ben
    540 sign_in Ana English
    """
  var screen = Screen.new(script, Settings { absent_after: 10m })
  screen.press("b")
  expect screen.shows("Ben absent") and screen.shows("1 Ana 15m no cover")
  expect screen.shows("│ English 0 – 0 1 1 0 100% │") and not screen.shows("│ Somali")

  has_hung_up = each(true, false)
  if has_hung_up {
    screen.add("600 hang_up a")
    expect screen.shows("Ben absent") and not screen.shows("bad line")
  }

  screen.add("600 ready Ben")
  expect screen.shows("│ Somali 0 – 0 1 0 0 – │") and screen.shows("1 Ana 15m GO NOW")
  if has_hung_up {
    expect screen.shows("Ben free") and screen.shows("2 agents free")
  } else {
    expect screen.shows("Ben on a call") and screen.shows("1 agent free")
  }
}

test "an absence between two reads ends a request, but an event from the future doesn't" {
  (read_at, dated, queue) =
    each((28_801, 28_799, "Ana"), (28_801, 28_800, ""), (28_799, 28_800, "Ana"))
  var screen = Screen.new(english("Ana"))
  screen.press("b")
  screen.app.now += 1s * (read_at - 600)
  screen.add("{dated} ready Ana")
  expect screen.shows("Ana free") and screen.order() == queue
}
