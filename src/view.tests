import io
import system { FakeDisk }
import /test/keystrokes { down, up }
import ./helpers { keep, keeping, no_limit }
import ./screens { Screen, morning }
import ./settings { Settings }

with Fs, Disk = FakeDisk.new()

test "the board shows a shortage that the head count hides" {
  var screen = Screen.new(morning)
  expect screen.shows("last event 0:10 ago 09:10:00")
  expect screen.shows("Waiting Longest wait Uncovered Abandoned Within 30s 3 1:35 2 1 50%")
  expect screen.shows("3 agents free, but 2 callers uncovered: Somali 1, Spanish 1")
  expect screen.shows("│ Somali 2 1:35 1 1 0 0 – │ │ Spanish 1 0:40 1 2 0 0 – │")
  expect screen.shows("│ English 0 – 0 3 1 1 50% │")
}

test "a transferred caller's wait goes with them" {
  var screen = Screen.new(morning)
  screen.add("595 transfer a Hmong")
  expect screen.shows("│ Hmong 1 0:15 1 0 0 0 – │")
  screen.wait(1h)
  expect screen.shows("│ Hmong 1 1:00:15 1 0 0 0 – │")
}

test "p changes the period" {
  var screen = Screen.new(morning)
  screen.wait(2h)
  expect screen.shows("last hour") and screen.shows("English 0 – 0 3 0 0 –")
  screen.press("p")
  expect screen.shows("last 24 hours") and screen.shows("English 0 – 0 3 1 1 50%")
  screen.press("p")
  expect screen.shows("last 15 minutes")
  screen.press("p")
  expect screen.shows("last hour")
}

// Ana answered call 1 five hours ago, call 2 has waited for four, and neither has a `hang_up`.
const two_lost_calls = """
  -17400 sign_in Ana Somali
  -17400 call 1 Somali
  -17400 answer 1 Ana
  -17000 ready Ana
  -13800 call 2 Spanish
  600 sign_in Ana Somali
  """

test "calls whose hang_up was lost are set aside" {
  var screen = Screen.new(two_lost_calls)
  screen.press("p")
  expect screen.shows("Ana free") and screen.shows("1 agent free, and nobody is waiting")
  expect screen.shows("2 calls set aside")
  expect screen.shows("last 24 hours") and screen.shows("│ Somali 0 – 0 1 1 0 100% │")
  expect screen.shows("Within 30s 0 – 0 0 100%")
}

test "a lost call's label goes to a new caller, but a transfer brings the old one back" {
  (event, wait) = each(("call", "0:00"), ("transfer", "4:00:00"))
  var screen = Screen.new(two_lost_calls)
  screen.add("600 {event} 2 Somali")
  expect screen.shows("│ Somali 1 {wait} 0 1 0 0 – │")
  expect screen.shows("1 call set aside") and not screen.shows("bad line")
}

test "each figure is in its own column" {
  var script = "0 sign_in Ana Somali\n"
  for n in 0..6 {
    script.add("0 call {n} Somali\n{20 * n} answer {n} Ana\n200 hang_up {n}\n")
  }

  for n in 0..3 { script.add("200 call {n} Somali\n210 hang_up {n}\n") }
  for n in 0..5 { script.add("{500 + n} call {n} Somali\n") }
  var screen = Screen.new(script + "590 ready Ana")
  expect screen.shows("Waiting Longest wait Uncovered Abandoned Within 30s 5 1:40 4 3 22%")
  expect screen.shows(
    "Language Waiting Longest Uncovered On duty Answered Abandoned Prompt │ │ Somali 5 1:40 4 1 6 3 22% │"
  )
}

test "a language shows its places, which one agent can't fill twice" {
  var screen = Screen.new(
    "0 sign_in Ana English Spanish\n0 sign_in Ben English",
    keeping("English=2,Spanish=1"),
  )
  expect screen.shows("Language Waiting Longest Uncovered On duty Keep Answered Abandoned Prompt")
  expect screen.shows("│ English 0 – 0 2 1/2 0 0 – │ │ Spanish 0 – 0 1 1/1 0 0 – │")
  expect screen.style_of("1/2") == caution and screen.style_of("1/1") == plain

  screen.add("600 sign_in Dee Spanish")
  expect screen.shows("│ English 0 – 0 2 2/2 0 0 – │ │ Spanish 0 – 0 2 1/1 0 0 – │")
}

test "uncovered callers come first, then empty places, even in a language that nobody speaks" {
  var screen = Screen.new(morning, keeping("Spanish=3,Haitian Creole=2,English=1"))
  expect screen.shows(
    "│ Somali 2 1:35 1 1 – 0 0 – │ │ Spanish 1 0:40 1 2 2/3 0 0 – │ │ Haitian Creole 0 – 0 0 0/2 0 0 – │ │ English 0 – 0 3 1/1 1 1 50% │"
  )
}

test "a language of 10 columns is whole beside the widest figures" {
  language = each("Vietnamese", "明".repeat(5))
  var script = ""
  for n in 0..99 { script.add("0 sign_in A{n} {language}\n") }
  for n in 0..1000 { script.add("-90000 call {n} {language}\n") }

  // Others fill the table until it scrolls.
  for n in 0..each(0, 20) { script.add("0 sign_in B{n} L{n}\n") }
  settings = Settings { lost_after: 48h, minimums: keep("{language}=99") }
  var screen = Screen.new(script, settings, size: (each(80, 81, 120), 24))
  expect screen.shows("│ {language} 1000 25:10:00 901 99 99/99 0 0 –")
}

test "a minimum can be changed in the table, and outlasts the feed" {
  script = "0 sign_in Ana English\n0 sign_in Ben English"
  var screen = Screen.new(script, keeping("English=1,Haitian Creole=2"))
  screen.press("b")
  expect screen.shows("│ Haitian Creole 0 – 0 0 0/2 0 0 – │ │ English 0 – 0 2 1/1")
  expect screen.shows("1 Ana 15m GO NOW") and not screen.shows("raise minimum")

  // The queue comes before the table.
  screen.press("\t")
  expect screen.highlighted().contains("1 Ana")
  screen.press("\t{down}>")
  expect screen.text().contains("> raise minimum  < lower minimum  p period  q quit")
  expect screen.shows("English 0 – 0 2 2/2") and screen.shows("1 Ana 15m no cover")

  io.save("feed", io.read("feed"))
  screen.wait(1s)
  expect screen.shows("The feed was replaced") and screen.shows("English 0 – 0 2 2/2")

  screen.press("{up}<<")
  expect not screen.shows("Haitian Creole") and screen.highlighted().is_empty()
  screen.press(each("<", ">"))
  expect screen.app.board.settings.minimums == keep("English=2")
}

test "a minimum stays between none and 99" {
  var screen = Screen.new("0 sign_in Ana English")
  screen.press("\t<>")
  expect screen.shows("English 0 – 0 1 1/1")
  screen.press(">".repeat(100))
  expect screen.shows("English 0 – 0 1 1/99")
  screen.press("<".repeat(98))
  expect screen.shows("English 0 – 0 1 1/1")
  screen.press("<")
  expect screen.shows("│ English 0 – 0 1 0 0 – │") and not screen.shows("Keep")
}

test "the selection follows its language when the rows move" {
  var screen = Screen.new("0 sign_in Ana English\n0 sign_in Ben Somali")
  screen.press("\t{down}>>>")
  expect screen.shows("│ Somali 0 – 0 1 1/3 0 0 – │ │ English")

  screen.press("\t")
  screen.add("600 call a Hmong")
  screen.press("<\t<")
  expect screen.app.board.settings.minimums == keep("Somali=2")
}

test "a click selects a language" {
  var screen = Screen.new("0 sign_in Ana English\n0 sign_in Ben Somali")
  screen.press(each("", "\t", "\t\t"))
  screen.click_row("│ Somali")
  screen.press(">")
  expect screen.app.board.settings.minimums == keep("Somali=1")
}

test "without the focus, the table doesn't scroll away from shortages to follow its selection" {
  var screen = Screen.new("0 sign_in Ana English")
  screen.press(each("", "\t\t"))
  for n in 0..10 { screen.add("600 call {n} L{n}") }
  expect screen.shows("│ L0 1 0:00 1")
}

test "a shortage is red, and a wait is yellow once it's over the target" {
  var screen = Screen.new("0 sign_in Ana Somali\n570 call a Somali\n595 wrap_up Ana")
  expect screen.style_of("uncovered: Somali") == alarm
  expect screen.style_of("0:30") == Style { bold: true }

  screen.add("600 ready Ana")
  screen.wait(1s)
  expect screen.style_of("every caller is covered") == good
  expect screen.style_of("0:31") == Style { ..caution, bold: true }
}

test "the feed's age is marked after five minutes, or if its clock is over a minute ahead" {
  (at, text, style) = each(
    (301, "last event 4:59 ago", muted),
    (300, "last event 5:00 ago", caution),
    (660, "last event 0:00 ago", muted),
    (661, "last event is dated in the future", caution),
  )
  var screen = Screen.new("{at} sign_in Ana Somali")
  expect screen.style_of(text) == style
}

test "the earliest and latest times, and names with control codes, can be shown" {
  // The earliest caller still waits, and the earliest agents are still there.
  settings = Settings { lost_after: no_limit, absent_after: no_limit }
  var screen = Screen.new("", settings, size: (80, each(24, 30)))
  at = each("0000-01-01T00:00:00+23:59", "9999-12-31T23:59:59-23:59")
  for fields in [
    `"event":"sign_in","agent":"A\u001b[2J\nna","languages":["\u009bSomali"]`,
    `"event":"sign_in","agent":"Ben","languages":["\u009bSomali"]`,
    `"event":"break","agent":"Ben"`,
    `"event":"call","call":"a","language":"\u009bSomali"`,
  ] {
    io.open_to_write("feed").add("\{\"at\":\"{at}\",{fields}}\n")
  }

  screen.wait(1s)
  screen.press("b")
  expect screen.shows("1 agent free, and every caller is covered") and not screen.shows("GO NOW")
  expect not screen.text().contains("\x1b") and not screen.text().contains("\u{9b}")
}

test "a tall screen has large numerals" {
  var screen = Screen.new(morning, size: (80, 30))
  expect screen.shows("━┫ ┃ : ━┫┗━┓")
}

test "trouble with the feed is shown" {
  var screen = Screen.new("")
  expect screen.shows("no events yet") and screen.shows("0 agents free, and nobody is waiting")

  screen.add("9000 ready Zed")
  expect screen.shows("1 bad line in the feed, last at line 1: Zed isn't signed in")
  expect screen.shows("last event is dated in the future")

  io.remove("feed")
  screen.wait(1s)
  expect screen.shows(`Can't read the feed: "feed": no such file or folder`)

  screen.add("601 sign_in Zed Hmong")
  expect screen.shows("The feed was replaced") and not screen.shows("Can't read")
  screen.wait(10s)
  expect not screen.shows("The feed was replaced")
}
