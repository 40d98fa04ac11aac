import system { FakeDisk }
import /test/keystrokes { down, up }
import ./helpers { english }
import ./screens { Screen, morning }
import ./settings { Settings }

with Fs, Disk = FakeDisk.new()

test "each agent shows whether they could take a break" {
  var screen = Screen.new(morning)
  expect screen.shows("Ana free Spanish, Somali 09:20") and screen.shows("Ben free English ok")
  expect screen.shows("Dee on a call English, Spanish wait")
  expect screen.shows("Eve back 09:20 English, Somali –")
  expect screen.shows("A break for Ana? Once Somali has cover")
}

test "an agent is shown as wrapping up, and as late from the moment that they're due" {
  var screen = Screen.new("0 sign_in Ana Somali\n0 sign_in Ben Somali\n0 wrap_up Ana\n0 break Ben")
  screen.wait(5m - 1s)
  expect screen.shows("Ana wrapping up Somali 09:15") and screen.shows("Ben back 09:15")
  screen.wait(1s)
  expect screen.shows("Ana wrapping up Somali wait") and screen.shows("Ben late back")
}

// Ana goes when Cy is back, so Ben is only ok if he'd be back by then to cover English.
test "an agent's outlook is for a break of the usual length" {
  (cy_left, outlook, reason) =
    each((300, "09:35", "Once English has cover"), (600, "ok", "Others can cover"))
  var screen = Screen.new("""
    0 sign_in Ana English Somali
    0 sign_in Ben English
    0 sign_in Cy Somali
    {cy_left} break Cy
    """)
  screen.press("b")
  expect screen.shows("Ana is queued: Once Somali has cover")
  screen.press(down)
  expect screen.shows("Ben free English {outlook}") and screen.shows("A break for Ben? {reason}")
}

test "the queue shows when each break can begin, and why" {
  var screen = Screen.new(morning)
  screen.press("b{down}b{down}{down}b")
  expect screen.shows("1 Ana 15m from 09:20") and screen.shows("│ Once Somali has cover")
  expect screen.shows("2 Ben 15m GO NOW") and screen.shows("Ben free English #2")
  expect screen.shows("3 Dee 15m from 09:35") and screen.shows("│ Once Spanish has cover")

  screen.add("600 break Ben")
  screen.wait(11m)
  expect screen.shows("Ben back 09:25") and screen.shows("Eve late back")
  expect screen.shows("1 Ana 15m wait") and screen.shows("│ Somali cover is late back")
}

test "the queue shows which of two agents with similar names may go" {
  var screen = Screen.new("0 sign_in Agent-1041 Somali Hmong\n0 sign_in Agent-1042 Somali")
  screen.press("b{down}b")
  expect screen.queue_text().contains("2 Agent-1042")
}

test "a name of any length is shown whole, before its own advice" {
  name = ("Zoë" + "-0123456789".repeat(4)).first_bytes(each(4..45))
  script = "0 sign_in {name} Somali\n0 sign_in 明 Somali"
  var screen = Screen.new(script, size: (each(80, 81, 120), 24))
  (keys, expected) = each(("", "1{name}15mGONOW"), ("f", "2{name}15mfrom09:25"))
  screen.press("b{down}b{keys}")
  expect screen.queue_text().replace(" ", "").contains(expected)
}

test "the agents' list tells two similar names apart" {
  var screen = Screen.new("0 sign_in Agent-1041-north Somali\n0 sign_in Agent-1041-south Somali")
  expect screen.shows("│Agent-1041-north free Somali ok │")
  expect screen.shows("│Agent-1041-south free Somali ok │")
}

test "the agents' list shows any name of up to 16 columns whole, beside its state and outlook" {
  width = each(1..=16)
  name = each("a".repeat(width), "é".repeat(width), "明".repeat(width / 2) + "a".repeat(width % 2))
  var script = "0 sign_in {name} English Somali Spanish\n0 wrap_up {name}"

  // Others fill the list until it scrolls, and one of them has a name that's too long.
  for n in 0..each(0, 20) { script.add("\n0 sign_in 林{"-0".repeat(n)} Hmong") }
  var screen = Screen.new(script, size: (each(80, 81, 120), 24))
  expect screen.highlighted().trim().starts_with("{name} ")
  expect screen.shows("│{name} wrapping up English")
    and screen.highlighted().trim().ends_with(" no")
}

test "a request can be changed from either list" {
  var screen = Screen.new("0 sign_in Ana Somali\n0 sign_in Ben Somali")
  screen.press("b{down}b" + each("", "\t{down}"))
  screen.press("++-f")
  expect screen.shows("1 Ben 20m GO NOW") and screen.shows("2 Ana 15m from 09:30")
  screen.press("x")
  expect screen.shows("1 Ana 15m GO NOW") and not screen.shows("2 Ben")
}

test "- shortens a break by five minutes, unless that would leave nothing" {
  var screen =
    Screen.new("540 sign_in Ana English\n540 sign_in Ben English", Settings { usual_break: 7m })
  screen.press("b{down}b{up}")
  for _ in 0..2 {
    screen.press("-")
    expect screen.shows("1 Ana 2m GO NOW") and screen.shows("2 Ben 7m from 09:12")
  }

  screen.press("+")
  expect screen.shows("1 Ana 7m GO NOW") and screen.shows("2 Ben 7m from 09:17")
}

test "a request that's refused says why" {
  var screen = Screen.new(morning)
  screen.press("bb")
  expect screen.shows("Ana is already in the queue.")
  screen.press(down.repeat(4) + "b")
  expect screen.shows("Eve is already on a break.")
}

test "a wrap_up leaves an agent on their break, due back at the same time" {
  var screen = Screen.new(
    english("Ana Ben") + """
      0 call a English
      0 answer a Ben
      300 break Ben
      540 hang_up a
      540 wrap_up Ben
      """
  )
  screen.press("b")
  expect screen.shows("Ben back 09:20") and screen.shows("1 Ana 15m from 09:20")
  expect screen.shows("│ English 0 – 0 1 1 0 100% │") and not screen.shows("bad line")

  screen.add("600 ready Ben")
  expect screen.shows("1 Ana 15m GO NOW")
}

type Somali = ana | eve
type Step = key(u8) | starts_break(Somali) | returns(Somali) | signs_out(Somali) | resize(u8, u8)

test "whatever is pressed, at any size, the two Somali speakers are never both sent" (
  steps: List<Step>,
) {
  var screen = Screen.new("0 sign_in ana Somali\n0 sign_in eve Somali")
  for step in steps.first_items(25) {
    match step {
      :key(choice) => {
        events = screen.session.active_events()
        if not events.is_empty() { screen.session.send_event(events[choice % events.size]) }
      }
      :starts_break(agent) => screen.add("600 break {agent.name}")
      :returns(agent) => screen.add("600 sign_in {agent.name} Somali\n600 ready {agent.name}")
      :signs_out(agent) => screen.add("600 sign_out {agent.name}")
      :resize(columns, rows) => screen.session.resize((Int(columns / 2), Int(rows / 6)))
    }

    on_duty = screen.app.board.roster.agents().count(agent => not agent.is_on_break())
    expect screen.text().count("GO NOW") <= max(on_duty - 1, 0)
  }
}
