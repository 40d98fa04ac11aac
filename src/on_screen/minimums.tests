// How minimums hold breaks back. view.tests has how the table shows and changes them.
import system { FakeDisk }
import /src/helpers { english, keeping }
import /src/screens { Screen }
import /test/keystrokes { down }

with Fs, Disk = FakeDisk.new()

test "only as many are told to go as the minimum can spare" {
  var screen = Screen.new(english("Ana Ben Cy Dee"), keeping("English=2"))
  screen.press("b{down}b{down}b{down}b")
  expect screen.shows("│ English 0 – 0 4 2/2 0 0 – │")
  expect screen.shows("1 Ana 15m GO NOW") and screen.shows("2 Ben 15m GO NOW")
  expect screen.shows("3 Cy 15m from 09:25") and screen.shows("4 Dee 15m from 09:25")

  screen.press("\t-")
  expect screen.shows("3 Cy 15m from 09:20") and screen.shows("4 Dee 15m from 09:25")
}

test "with no minimum, all but one speaker are told to go" {
  var screen = Screen.new(english("Ana Ben Cy Dee"))
  screen.press("b{down}b{down}b{down}b")
  expect screen.text().count("GO NOW") == 3 and screen.shows("4 Dee 15m from 09:25")
}

test "a break can't count on one colleague for two places" {
  (minimums, advice) = each(
    ("English=2,Spanish=1", "from 09:25 Once Spanish minimum has cover"),
    ("English=2", "GO NOW"),
  )
  script = "0 sign_in Ana English Spanish\n{english("Ben Cy")}0 sign_in Dee Spanish"
  var screen = Screen.new(script, keeping(minimums))
  screen.press("{down}b{down}{down}b")
  expect screen.shows("1 Ben 15m GO NOW") and screen.queue_text().contains("2 Dee 15m {advice}")
}

test "an agent on a call fills a place, but one who's late back doesn't" {
  script = "{english("Ana Ben Cy")}0 call a English\n0 answer a Ben\n-600 break Cy\n0 wrap_up Ben"
  var screen = Screen.new(script, keeping("English=2"))
  screen.press("b")
  expect screen.queue_text().contains("1 Ana 15m wait English minimum: cover is late back")

  screen.add("600 ready Cy")
  expect screen.shows("1 Ana 15m GO NOW")

  screen.add("600 call b English\n600 call c English")
  expect screen.queue_text().contains("1 Ana 15m wait Needed for English callers")
}

test "a later request goes first only if it's back before its place is needed" {
  script = "0 sign_in Ana English Somali\n{english("Ben Cy")}0 sign_in Dee Somali\n300 break Dee"
  var screen = Screen.new(script, keeping("English=2"))
  screen.press("b{down}b")
  expect screen.shows("1 Ana 15m from 09:20") and screen.shows("2 Ben 15m from 09:35")

  screen.press("--")
  expect screen.shows("1 Ana 15m from 09:20") and screen.shows("2 Ben 5m GO NOW")
}

test "a new minimum takes effect at once, but unsends nobody" {
  script = "{english("Ana Ben Cy")}0 sign_in Dee Somali\n0 sign_in Eli Somali"
  var screen = Screen.new(script, keeping("English=3"))
  screen.press("b{down.repeat(3)}b")
  expect screen.queue_text().contains("1 Ana 15m no cover Needed for English minimum")
  expect screen.shows("2 Dee 15m GO NOW")

  screen.press("\t\t<")
  expect screen.shows("English 0 – 0 3 2/2") and screen.shows("1 Ana 15m GO NOW")

  screen.press("\t\ts\t>")
  expect screen.shows("English 0 – 0 2 2/3")
  expect screen.shows("1 Ana 15m sent") and screen.shows("2 Dee 15m GO NOW")

  screen.press("{down}>")
  expect screen.shows("Somali 0 – 0 2 1/1")
}

test "the agents' list follows the minimums, and gives its whole reason" {
  script =
    "{english("Ana Ben Cy")}0 sign_in Dee-Dee-Margaret Kinyarwanda\n0 sign_in Eli Kinyarwanda"
  var screen = Screen.new(script, keeping("English=2,Kinyarwanda=2"))
  screen.press("b{down}")
  expect screen.shows("Ben free English 09:25") and screen.shows("Eli free Kinyarwanda no")
  expect screen.shows("A break for Ben? Once English minimum has cover")

  screen.press("{down}{down}")
  expect screen.shows("│A break for Dee-Dee-Margaret? Needed for │")
  expect screen.shows("│Kinyarwanda minimum │")
}
