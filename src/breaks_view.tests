import io
import random
import system { FakeDisk }
import /test/keystrokes { down, end, home, page_down, page_up, up }
import ./helpers { english, keeping }
import ./screens { Screen, morning }
import ./settings { Settings }

with Fs, Disk = FakeDisk.new()

test "each agent shows whether they could take a break" {
  var screen = Screen.new(morning)
  expect screen.shows("Ana free Spanish, Somali 09:20") and screen.shows("Ben free English ok")
  expect screen.shows("Dee on a call English, Spanish wait")
  expect screen.shows("Eve back 09:20 English, Somali –")
  expect screen.shows("A break for Ana? Once Somali has cover")
}

test "an agent is shown as wrapping up, and as late from the moment that they're due" {
  var screen = Screen.new("0 sign_in Ana Somali\n0 sign_in Ben Somali\n0 wrap_up Ana\n0 break Ben")
  screen.wait(5m - 1s)
  expect screen.shows("Ana wrapping up Somali 09:15") and screen.shows("Ben back 09:15")
  screen.wait(1s)
  expect screen.shows("Ana wrapping up Somali wait") and screen.shows("Ben late back")
}

// Ana goes when Cy is back, so Ben is only ok if he'd be back by then to cover English.
test "an agent's outlook is for a break of the usual length" {
  (cy_left, outlook, reason) =
    each((300, "09:35", "Once English has cover"), (600, "ok", "Others can cover"))
  var screen = Screen.new("""
    0 sign_in Ana English Somali
    0 sign_in Ben English
    0 sign_in Cy Somali
    {cy_left} break Cy
    """)
  screen.press("b")
  expect screen.shows("Ana is queued: Once Somali has cover")
  screen.press(down)
  expect screen.shows("Ben free English {outlook}") and screen.shows("A break for Ben? {reason}")
}

test "the queue shows when each break can begin, and why" {
  var screen = Screen.new(morning)
  screen.press("b{down}b{down}{down}b")
  expect screen.shows("1 Ana 15m from 09:20") and screen.shows("│ Once Somali has cover")
  expect screen.shows("2 Ben 15m GO NOW") and screen.shows("Ben free English #2")
  expect screen.shows("3 Dee 15m from 09:35") and screen.shows("│ Once Spanish has cover")

  screen.add("600 break Ben")
  screen.wait(11m)
  expect screen.shows("Ben back 09:25") and screen.shows("Eve late back")
  expect screen.shows("1 Ana 15m wait") and screen.shows("│ Somali cover is late back")
}

test "the queue shows which of two agents with similar names may go" {
  var screen = Screen.new("0 sign_in Agent-1041 Somali Hmong\n0 sign_in Agent-1042 Somali")
  screen.press("b{down}b")
  expect screen.queue_text().contains("2 Agent-1042")
}

test "a name of any length is shown whole, before its own advice" {
  name = ("Zoë" + "-0123456789".repeat(4)).first_bytes(each(4..45))
  script = "0 sign_in {name} Somali\n0 sign_in 明 Somali"
  var screen = Screen.new(script, size: (each(80, 81, 120), 24))
  (keys, expected) = each(("", "1{name}15mGONOW"), ("f", "2{name}15mfrom09:25"))
  screen.press("b{down}b{keys}")
  expect screen.queue_text().replace(" ", "").contains(expected)
}

test "the agents' list tells two similar names apart" {
  var screen = Screen.new("0 sign_in Agent-1041-north Somali\n0 sign_in Agent-1041-south Somali")
  expect screen.shows("│Agent-1041-north free Somali ok │")
  expect screen.shows("│Agent-1041-south free Somali ok │")
}

test "the agents' list shows any name of up to 16 columns whole, beside its state and outlook" {
  width = each(1..=16)
  name = each("a".repeat(width), "é".repeat(width), "明".repeat(width / 2) + "a".repeat(width % 2))
  var script = "0 sign_in {name} English Somali Spanish\n0 wrap_up {name}"

  // Others fill the list until it scrolls, and one of them has a name that's too long.
  for n in 0..each(0, 20) { script.add("\n0 sign_in 林{"-0".repeat(n)} Hmong") }
  var screen = Screen.new(script, size: (each(80, 81, 120), 24))
  expect screen.highlighted().trim().starts_with("{name} ")
  expect screen.shows("│{name} wrapping up English")
    and screen.highlighted().trim().ends_with(" no")
}

test "a request can be changed from either list" {
  var screen = Screen.new("0 sign_in Ana Somali\n0 sign_in Ben Somali")
  screen.press("b{down}b" + each("", "\t{down}"))
  screen.press("++-f")
  expect screen.shows("1 Ben 20m GO NOW") and screen.shows("2 Ana 15m from 09:30")
  screen.press("x")
  expect screen.shows("1 Ana 15m GO NOW") and not screen.shows("2 Ben")
}

test "- shortens a break by five minutes, unless that would leave nothing" {
  var screen =
    Screen.new("540 sign_in Ana English\n540 sign_in Ben English", Settings { usual_break: 7m })
  screen.press("b{down}b{up}")
  for _ in 0..2 {
    screen.press("-")
    expect screen.shows("1 Ana 2m GO NOW") and screen.shows("2 Ben 7m from 09:12")
  }

  screen.press("+")
  expect screen.shows("1 Ana 7m GO NOW") and screen.shows("2 Ben 7m from 09:17")
}

test "an agent who's sent is counted as gone, though a colleague comes back early" {
  var screen = Screen.new("""
    0 sign_in Ana English Somali
    0 sign_in Ben English
    0 sign_in Cy Somali
    540 break Cy
    """)
  screen.press("b{down}b-" + each("", "\t{down}"))
  expect screen.shows("2 Ben 10m GO NOW")

  screen.wait(20s)
  screen.press("s")
  screen.add("620 ready Cy")
  screen.wait(1m)
  expect not screen.shows("GO NOW")
  expect screen.shows("1 Ana 15m from 09:21") and screen.shows("2 Ben 10m sent")
  expect screen.shows("│ English 0 – 0 1 0 0 – │") and screen.shows("2 agents free")

  screen.add("680 break Ben")
  expect screen.shows("1 Ana 15m from 09:22") and not screen.queue_text().contains("Ben")
}

test "only GO NOW can be sent, and it holds in any order until the agent answers a call" {
  var screen = Screen.new("0 sign_in Ana Somali\n0 sign_in Ben Somali")
  screen.press("b{down}bs")
  expect screen.shows("1 Ana 15m GO NOW") and screen.shows("2 Ben 15m from 09:25")

  screen.press("{up}s{down}f")
  expect screen.shows("1 Ben 15m from 09:25") and screen.shows("2 Ana 15m sent")

  screen.add("600 call a Somali\n600 call b Somali")
  expect screen.shows("1 agent free, but 1 caller uncovered")

  screen.wait(1m)
  screen.add("660 hang_up a\n660 answer b Ana")
  expect screen.shows("1 Ben 15m GO NOW") and screen.shows("2 Ana 15m from 09:26")
}

test "a sent request can't be changed, outlasts its length, and can be canceled" {
  var screen = Screen.new("0 sign_in Ana Somali\n0 sign_in Ben Somali\n0 sign_in Cy Somali")
  screen.press("b{down}b{down}b{up}s" + each("f", "+", "-"))
  expect screen.shows("2 Ben 15m sent") and screen.shows("Ben back 09:25 Somali #2")
  expect screen.text().contains("b queue  s send  x cancel  f first  + 5m  - 5m  p period  q quit")

  screen.wait(15m)
  screen.add("1500 ready Ben")
  expect screen.shows("2 Ben 15m sent") and screen.shows("Ben late back")
  expect screen.shows("1 Ana 15m GO NOW") and screen.shows("3 Cy 15m from 09:40")

  screen.press("x")
  expect screen.shows("Ben free") and screen.shows("2 Cy 15m GO NOW")
}

test "a sent request stays sent when its cover signs out" {
  var screen = Screen.new("540 sign_in Ana English\n540 sign_in Ben English")
  screen.press("bs")
  screen.wait(1m)
  screen.add("660 sign_out Ben")
  expect screen.shows("1 Ana 15m sent") and screen.shows("Ana back 09:25")
  expect screen.shows("│ English 0 – 0 0 0 0 – │") and screen.shows("0 agents free")
}

// Ben can go only while both Ana and Cy are there.
const ben_in_between = "0 sign_in Ana Somali\n0 sign_in Ben Somali English\n0 sign_in Cy English"

test "sending one GO NOW leaves another for two minutes" {
  (pause, cy_back) = each((1s, "09:26"), (1m, "09:26"), (2m, "09:27"))
  var screen = Screen.new(ben_in_between)
  screen.press("b{down}b{down}b")
  expect screen.shows("1 Ana 15m GO NOW") and screen.shows("3 Cy 15m GO NOW")
  expect screen.shows("2 Ben 15m from 09:25")

  screen.press("\ts")
  screen.wait(pause)
  expect screen.shows("3 Cy 15m GO NOW") and screen.shows("2 Ben 15m from 09:25")

  if each(true, false) {
    screen.press("{down}{down}s")
    expect screen.shows("3 Cy 15m sent")
  } else {
    screen.add("{600 + pause.seconds()} break Cy")
  }

  expect screen.shows("Cy back {cy_back}") and screen.shows("2 Ben 15m from {cy_back}")
}

test "a break that would run over two minutes into an earlier request's waits for it" {
  var screen = Screen.new(ben_in_between)
  screen.press("b{down}b{down}b+")
  expect screen.shows("3 Cy 20m from 09:40")

  screen.press("-\ts")
  screen.wait(each(2m + 1ms, 3m))
  expect screen.shows("3 Cy 15m from 09:40")
}

test "s says when it hasn't sent the agent, until it has" {
  var screen = Screen.new(ben_in_between)
  screen.press("bs{down}b{down}b" + each("", "\t{down}{down}"))
  screen.wait(3m)
  before = copy screen.app.board
  screen.press("s")
  expect screen.app.board == before
    and screen.shows("Cy wasn't sent, as their break can't begin now.")

  screen.press("-s")
  expect screen.shows("3 Cy 10m sent") and not screen.shows("wasn't sent")
  screen.press("s")
  expect screen.app.notice is none
}

test "a break of under two minutes still needs cover now" {
  var screen = Screen.new(ben_in_between, Settings { usual_break: 1m })
  screen.press("b{down}b{down}b")
  expect screen.shows("1 Ana 1m GO NOW") and screen.shows("3 Cy 1m GO NOW")
  expect screen.shows("2 Ben 1m from 09:11")
}

test "the selection stays on its agent when another signs in" {
  var screen = Screen.new(morning)
  screen.press(down)
  screen.add("600 sign_in Abe English")
  screen.press("b")
  expect screen.shows("1 Ben 15m")
}

test "when the selected request leaves the queue, no key acts on another" {
  var screen = Screen.new(english("Ana Ben Cy"))
  screen.press("b{down}b\t{down}")
  screen.add("600 break Ben")
  screen.press("xs+")
  expect screen.shows("1 Ana 15m GO NOW")

  screen.press("{down}x")
  expect not screen.shows("1 Ana")
}

test "when the selected agent signs out, no key acts on another" {
  var screen = Screen.new(english("Ana Ben Cy"))
  screen.press("b{down}")
  screen.add("600 sign_out Ben")
  screen.add("600 sign_in Ben English")
  screen.press(each("x", "s", "+", "b"))
  expect screen.shows("1 Ana 15m GO NOW") and not screen.shows("#2")
}

test "a click selects a row when nothing is selected, and gives its list the focus" {
  var screen = Screen.new(english("Ana Ben Cy"))
  screen.press("{down}b\t")
  screen.add("600 sign_out Ben\n600 sign_in Dee English")
  screen.press(each("", "{down}b\t"))
  screen.click_row("│Cy")
  expect screen.seen_selected() == "Cy" and screen.focus() == "agents"
}

test "a request that's refused says why" {
  var screen = Screen.new(morning)
  screen.press("bb")
  expect screen.shows("Ana is already in the queue.")
  screen.press(down.repeat(4) + "b")
  expect screen.shows("Eve is already on a break.")
}

test "advice is withdrawn while the feed can't be read" {
  var screen = Screen.new(morning)
  screen.press("{down}b")
  io.rename("feed", "away")
  screen.wait(1s)
  expect screen.shows("1 Ben 15m wait") and not screen.shows("GO NOW") and not screen.shows(" ok ")

  io.rename("away", "feed")
  screen.wait(1s)
  expect screen.shows("1 Ben 15m GO NOW")
}

test "advice is withdrawn once the feed has been silent for 30 minutes" {
  var screen = Screen.new("-1260 sign_in Ana Somali\n-1260 sign_in Ben Somali")
  screen.press("bs")
  expect screen.queue_text().contains("1 Ana 15m wait The feed is silent")
  expect screen.shows("last event 31:00 ago") and screen.shows("Ben free Somali wait")

  screen.add("600 sign_in Ana Somali")
  expect screen.shows("1 Ana 15m GO NOW")
}

test "advice lasts until the header shows 30:00, and a sent request stays sent" {
  var screen =
    Screen.new("-1140 sign_in Ana Somali\n-1140 sign_in Ben Somali\n-1140 sign_in Cy Somali")
  screen.press("bs{down}b")
  screen.wait(1m - 1ms)
  expect screen.shows("last event 29:59 ago") and screen.shows("2 Ben 15m GO NOW")

  if each(true, false) {
    screen.wait(1ms)
  } else {
    io.remove("feed")
    screen.wait(0s)
  }

  expect screen.shows("1 Ana 15m sent") and screen.shows("2 Ben 15m wait")
}

test "a last event that's dated in the future is silence 30 minutes after it was read" {
  var screen = Screen.new("87000 sign_in Ana English\n87000 sign_in Ben English")
  screen.press("b")
  screen.wait(29m)
  expect screen.shows("1 Ana 15m GO NOW")

  // A line that can't be parsed isn't an event.
  io.open_to_write("feed").add(each("", "oops\n"))
  screen.wait(1m - 1ms)
  expect screen.shows("1 Ana 15m GO NOW")
  screen.wait(1ms)
  expect screen.queue_text().contains("1 Ana 15m wait The feed is silent")

  // Any event ends the silence, even one with the same date.
  screen.add(each("87000 sign_in Ben English", "87000 ready Zed"))
  expect screen.shows("1 Ana 15m GO NOW")
}

const day = 86_400

test "an agent who never signed out is absent, and isn't cover until their next event" {
  var screen = Screen.new("{600 - 3 * day} sign_in Ben English\n540 sign_in Ana English")
  screen.press("b{down}b")
  expect screen.shows("1 Ana 15m no cover") and screen.order() == "Ana"
  expect screen.shows("│Ben absent English – │") and screen.shows("Ben is absent.")
  expect screen.shows("│ English 0 – 0 1 0 0 – │") and screen.shows("1 agent free")

  screen.add("600 ready Ben")
  expect screen.shows("Ben free") and not screen.shows("bad line")
  expect screen.shows("1 Ana 15m GO NOW")
}

test "nobody waits for an agent who never came back from a break, until their new shift" {
  var screen = Screen.new("""
    {600 - day - 3600} sign_in Zoe Somali
    {600 - day} break Zoe
    540 sign_in Ana English Somali
    540 sign_in Ben English
    """)
  screen.press("b{down}b")
  expect screen.shows("1 Ana 15m no cover") and screen.shows("2 Ben 15m GO NOW")
  expect screen.shows("Zoe absent")

  screen.add("600 sign_in Zoe Somali")
  expect screen.shows("1 Ana 15m GO NOW") and screen.shows("2 Ben 15m from 09:25")
  expect screen.shows("Zoe free")
}

test "an agent who becomes absent leaves the queue, and comes back without their request" {
  var screen =
    Screen.new("570 sign_in Ana English\n600 sign_in Ben English", Settings { absent_after: 1m })
  screen.press("b{down}b{up}")
  screen.wait(30s - 1ms)
  expect screen.shows("1 Ana 15m GO NOW")

  screen.press(each("", "s"))
  screen.wait(1ms)
  expect screen.shows("Ana absent") and screen.shows("Ana counts as signed out.")
  expect screen.order() == "Ben" and screen.shows("1 Ben 15m no cover")

  screen.wait(5s)
  screen.add("635 ready Ana")
  expect screen.shows("Ana free") and screen.order() == "Ben" and screen.shows("1 Ben 15m GO NOW")
}

test "an agent on a long call becomes absent, and only an event that names them ends that" {
  script = """
    -600 sign_in Ben English Somali
    -600 call a English
    -600 answer a Ben
    540 sign_in Ana English
    """
  var screen = Screen.new(script, Settings { absent_after: 10m })
  screen.press("b")
  expect screen.shows("Ben absent") and screen.shows("1 Ana 15m no cover")
  expect screen.shows("│ English 0 – 0 1 1 0 100% │") and not screen.shows("│ Somali")

  has_hung_up = each(true, false)
  if has_hung_up {
    screen.add("600 hang_up a")
    expect screen.shows("Ben absent") and not screen.shows("bad line")
  }

  screen.add("600 ready Ben")
  expect screen.shows("│ Somali 0 – 0 1 0 0 – │") and screen.shows("1 Ana 15m GO NOW")
  if has_hung_up {
    expect screen.shows("Ben free") and screen.shows("2 agents free")
  } else {
    expect screen.shows("Ben on a call") and screen.shows("1 agent free")
  }
}

test "an absence between two reads ends a request, but an event from the future doesn't" {
  (read_at, dated, queue) =
    each((28_801, 28_799, "Ana"), (28_801, 28_800, ""), (28_799, 28_800, "Ana"))
  var screen = Screen.new(english("Ana"))
  screen.press("b")
  screen.app.now += 1s * (read_at - 600)
  screen.add("{dated} ready Ana")
  expect screen.shows("Ana free") and screen.order() == queue
}

test "a wrap_up leaves an agent on their break, due back at the same time" {
  var screen = Screen.new(
    english("Ana Ben") + """
      0 call a English
      0 answer a Ben
      300 break Ben
      540 hang_up a
      540 wrap_up Ben
      """
  )
  screen.press("b")
  expect screen.shows("Ben back 09:20") and screen.shows("1 Ana 15m from 09:20")
  expect screen.shows("│ English 0 – 0 1 1 0 100% │") and not screen.shows("bad line")

  screen.add("600 ready Ben")
  expect screen.shows("1 Ana 15m GO NOW")
}

test "only as many are told to go as the minimum can spare" {
  var screen = Screen.new(english("Ana Ben Cy Dee"), keeping("English=2"))
  screen.press("b{down}b{down}b{down}b")
  expect screen.shows("│ English 0 – 0 4 2/2 0 0 – │")
  expect screen.shows("1 Ana 15m GO NOW") and screen.shows("2 Ben 15m GO NOW")
  expect screen.shows("3 Cy 15m from 09:25") and screen.shows("4 Dee 15m from 09:25")

  screen.press("\t-")
  expect screen.shows("3 Cy 15m from 09:20") and screen.shows("4 Dee 15m from 09:25")
}

test "with no minimum, all but one speaker are told to go" {
  var screen = Screen.new(english("Ana Ben Cy Dee"))
  screen.press("b{down}b{down}b{down}b")
  expect screen.text().count("GO NOW") == 3 and screen.shows("4 Dee 15m from 09:25")
}

test "a break can't count on one colleague for two places" {
  (minimums, advice) = each(
    ("English=2,Spanish=1", "from 09:25 Once Spanish minimum has cover"),
    ("English=2", "GO NOW"),
  )
  script = "0 sign_in Ana English Spanish\n{english("Ben Cy")}0 sign_in Dee Spanish"
  var screen = Screen.new(script, keeping(minimums))
  screen.press("{down}b{down}{down}b")
  expect screen.shows("1 Ben 15m GO NOW") and screen.queue_text().contains("2 Dee 15m {advice}")
}

test "an agent on a call fills a place, but one who's late back doesn't" {
  script = "{english("Ana Ben Cy")}0 call a English\n0 answer a Ben\n-600 break Cy\n0 wrap_up Ben"
  var screen = Screen.new(script, keeping("English=2"))
  screen.press("b")
  expect screen.queue_text().contains("1 Ana 15m wait English minimum: cover is late back")

  screen.add("600 ready Cy")
  expect screen.shows("1 Ana 15m GO NOW")

  screen.add("600 call b English\n600 call c English")
  expect screen.queue_text().contains("1 Ana 15m wait Needed for English callers")
}

test "a later request goes first only if it's back before its place is needed" {
  script = "0 sign_in Ana English Somali\n{english("Ben Cy")}0 sign_in Dee Somali\n300 break Dee"
  var screen = Screen.new(script, keeping("English=2"))
  screen.press("b{down}b")
  expect screen.shows("1 Ana 15m from 09:20") and screen.shows("2 Ben 15m from 09:35")

  screen.press("--")
  expect screen.shows("1 Ana 15m from 09:20") and screen.shows("2 Ben 5m GO NOW")
}

test "a new minimum takes effect at once, but unsends nobody" {
  script = "{english("Ana Ben Cy")}0 sign_in Dee Somali\n0 sign_in Eli Somali"
  var screen = Screen.new(script, keeping("English=3"))
  screen.press("b{down.repeat(3)}b")
  expect screen.queue_text().contains("1 Ana 15m no cover Needed for English minimum")
  expect screen.shows("2 Dee 15m GO NOW")

  screen.press("\t\t<")
  expect screen.shows("English 0 – 0 3 2/2") and screen.shows("1 Ana 15m GO NOW")

  screen.press("\t\ts\t>")
  expect screen.shows("English 0 – 0 2 2/3")
  expect screen.shows("1 Ana 15m sent") and screen.shows("2 Dee 15m GO NOW")

  screen.press("{down}>")
  expect screen.shows("Somali 0 – 0 2 1/1")
}

test "the agents' list follows the minimums, and gives its whole reason" {
  script =
    "{english("Ana Ben Cy")}0 sign_in Dee-Dee-Margaret Kinyarwanda\n0 sign_in Eli Kinyarwanda"
  var screen = Screen.new(script, keeping("English=2,Kinyarwanda=2"))
  screen.press("b{down}")
  expect screen.shows("Ben free English 09:25") and screen.shows("Eli free Kinyarwanda no")
  expect screen.shows("A break for Ben? Once English minimum has cover")

  screen.press("{down}{down}")
  expect screen.shows("│A break for Dee-Dee-Margaret? Needed for │")
  expect screen.shows("│Kinyarwanda minimum │")
}

test "u puts back a canceled request, with its length and everyone's advice" {
  var screen = Screen.new(english("Ana Ben Cy Dee"), keeping("English=3"))
  screen.press("b{down}b{down}b{up}+" + each("", "\t{down}"))
  expect screen.shows("1 Ana 15m GO NOW") and screen.shows("2 Ben 20m from 09:25")
  expect screen.shows("3 Cy 15m from 09:45")
  before = screen.queue_text()

  screen.press("x")
  expect screen.shows("Ben's request was canceled. Press u to put it back.")
  expect screen.shows("2 Cy 15m from 09:25")

  screen.press("u")
  expect screen.shows("Ben's request is back in the queue.") and screen.queue_text() == before

  screen.press("u")
  expect screen.shows("There's nothing to undo: the last canceled request was already put back.")
  expect screen.queue_text() == before
}

test "a request comes back first if those ahead of it have left" {
  var screen = Screen.new(english("Ana Ben Cy Dee"))
  screen.press("b{down}b{down}b{up}x")
  screen.add("600 break Ana")
  screen.press("{down}{down}bu")
  expect screen.order() == "Ben Cy Dee"
}

test "only the last cancel can be undone" {
  var screen = Screen.new(english("Ana Ben Cy Dee"))

  // Dee has no request, so an x on her cancels nothing.
  screen.press("b{down}b{down}b{up}{up}x{down}x" + each("", "{down}{down}x"))
  for _ in 0..2 {
    screen.press("u")
    expect screen.order() == "Ben Cy"
  }
}

test "a sent request comes back sent, and due back when it was" {
  var screen = Screen.new(english("Ana Ben"))
  screen.press("b{down}b{up}s")
  expect screen.shows("Ana back 09:25")
  screen.press("x")
  screen.wait(2m)
  screen.press("u")
  expect screen.shows("1 Ana 15m sent") and screen.shows("Ana back 09:25")
  expect screen.shows("2 Ben 15m from 09:25")
}

test "undo has no time limit, and works while the feed is silent" {
  var screen = Screen.new(english("Ana Ben"), Settings { absent_after: 100h })
  screen.press("bsx")
  screen.wait(48h)
  screen.press("u")
  expect screen.shows("1 Ana 15m sent") and screen.shows("Ana late back")
}

test "u works from the table, which keeps the focus" {
  var screen = Screen.new(english("Ana Ben Cy Dee"))
  screen.press("b{down}b{down}b{up}x{down}f\t\tu")
  expect screen.order() == "Cy Ana Ben"
  screen.press(">")
  expect screen.shows("English 0 – 0 4 1/1")
}

test "u moves no focus or selection, even if it refills an empty queue" {
  var screen = Screen.new(english("Ana Ben"))
  screen.press(each("b{down}", "b{down}b") + "\tx" + each("", "\t"))
  before = (screen.focus(), screen.seen_selected(), screen.app.selected_language)
  screen.press("u")
  expect screen.shows("1 Ana 15m GO NOW") and screen.app.selected_request is :nothing
  expect (screen.focus(), screen.seen_selected(), screen.app.selected_language) == before
}

test "a replaced feed leaves nothing to undo" {
  var screen = Screen.new(english("Ana Ben"))
  screen.press("bx")
  io.save("feed", io.read("feed"))
  screen.wait(1s)
  screen.press("u")
  expect screen.order() == ""
  expect screen.shows("There's nothing to undo: you haven't canceled a request on this feed.")
}

test "a request that the feed took out can't be undone" {
  var screen = Screen.new(english("Ana Ben"))
  screen.press("b")
  screen.add(each("600 break Ana\n600 ready Ana", "600 sign_out Ana\n600 sign_in Ana English"))
  screen.press("u")
  expect screen.order() == "" and screen.shows("There's nothing to undo")
}

test "each notice about undo is whole at 80 columns, with a name of 16" {
  name = each("Agent-1041-north", "A明明明明明明明a")
  (script, notice) = each(
    ("", "{name}'s request is back in the queue."),
    ("600 break {name}", "Can't undo: {name} is already on a break."),
    ("600 sign_out {name}\n600 sign_out Ben", "Can't undo: {name} isn't signed in."),
    ("600 answer a {name}", "Can't undo: {name} was sent, but has since answered a call."),
    (
      "600 break {name}\n600 ready {name}",
      "Can't undo: {name} was sent, but has since been off duty.",
    ),
    ("600 break Ben", "Can't undo: {name} was sent, but is now needed for Kinyarwanda."),
  )
  var screen =
    Screen.new("0 sign_in {name} Kinyarwanda\n0 sign_in Ben Kinyarwanda\n0 call a Kinyarwanda")
  screen.press("bsx")
  expect screen.shows("{name}'s request was canceled. Press u to put it back.")
  screen.add(script)
  screen.press("u")
  expect screen.shows(notice)
}

test "the help line is whole under a notice" {
  var screen = Screen.new(english("Ana Ben"))
  screen.press("bxbu")
  expect screen.shows("Can't undo: Ana is already in the queue.")
  expect screen.shows("↑↓ tab move b queue s send x cancel f first + 5m - 5m p period q quit")
}

type Somali = ana | eve
type Step = key(u8) | starts_break(Somali) | returns(Somali) | signs_out(Somali) | resize(u8, u8)

test "whatever is pressed, at any size, the two Somali speakers are never both sent" (
  steps: List<Step>,
) {
  var screen = Screen.new("0 sign_in ana Somali\n0 sign_in eve Somali")
  for step in steps.first_items(25) {
    match step {
      :key(choice) => {
        events = screen.session.active_events()
        if not events.is_empty() { screen.session.send_event(events[choice % events.size]) }
      }
      :starts_break(agent) => screen.add("600 break {agent.name}")
      :returns(agent) => screen.add("600 sign_in {agent.name} Somali\n600 ready {agent.name}")
      :signs_out(agent) => screen.add("600 sign_out {agent.name}")
      :resize(columns, rows) => screen.session.resize((Int(columns / 2), Int(rows / 6)))
    }

    on_duty = screen.app.board.roster.agents().count(agent => not agent.is_on_break())
    expect screen.text().count("GO NOW") <= max(on_duty - 1, 0)
  }
}

const team: List<Name> = ["Ana", "Ben", "Cy", "Dee"]

const moves = [up, down, home, end, page_up, page_down]

fn Screen.seen_selected(edit self) -> Name? {
  row = @highlighted()
  team.first_where(name => row.contains(name))
}

fn Screen.names_in(self, list: Str) -> List<Name> {
  match list {
    "agents" => @app.board.roster.agents().map(agent => agent.name)
    "queue" => @app.board.queue.requests.map(request => request.agent)
    "languages" => []
    else => panic("there are three lists")
  }
}

fn Screen.requests_apart_from(self, name: Name?) -> List<Request> {
  @app.board.queue.requests.filter(request => request.agent != name)
}

test "a key acts only on the highlighted agent, and only a move highlights another" {
  set_time_limit(120s)
  var rng = random.new(each(0..100))
  var screen = Screen.new(team.map(name => "0 sign_in {name} English").join("\n"))
  screen.press("b{down}b{down}b")
  var chosen = Map<Text, Name>.of_pairs([("agents", "Cy"), ("queue", "Ana")])
  for _ in 0..40 {
    (list, seen, name) = (screen.focus(), screen.seen_selected(), team[rng.below(team.size)])
    match rng.below(22) {
      0..=5 => {
        screen.press(moves[rng.below(moves.size)])
        if seen is none {
          expect screen.seen_selected() == screen.names_in(list).first()
        }

        if screen.seen_selected() is some(moved_to) { chosen[list] = moved_to }
      }
      6..=12 => {
        others = screen.requests_apart_from(seen)
        screen.press(["b", "b", "b", "s", "x", "f", "+", "-"][rng.below(8)])
        expect screen.requests_apart_from(seen) == others

        // No language is highlighted, so this does nothing.
        if list != "languages" {
          minimums = copy screen.app.board.settings.minimums
          screen.press(">")
          expect screen.app.board.settings.minimums == minimums
        }
      }
      13 | 14 => screen.press("\t")
      15 | 16 => screen.add("600 {["break", "sign_out"][rng.below(2)]} {name}")
      19 if rng.chance(0.3) => {
        io.save("feed", "")
        screen.add("600 sign_in {name} English")
      }
      20 | 21 => screen.press("u")
      else => screen.add("600 sign_in {name} English\n600 ready {name}")
    }

    chosen.retain((each, selected) => screen.names_in(each).has(selected))
    expect screen.seen_selected() == chosen.get(screen.focus())
  }
}
