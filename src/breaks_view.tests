import io
import random
import system { FakeDisk }
import /test/keystrokes { down, end, home, page_down, page_up, up }
import ./break_queue { Request }
import ./events { Name }
import ./helpers { english, keeping }
import ./screens { Screen, morning }
import ./settings { Settings }

with Fs, Disk = FakeDisk.new()

test "each agent shows whether they could take a break" {
  var screen = Screen.new(morning)
  expect screen.shows("Ana free Spanish, Somali 09:20") and screen.shows("Ben free English ok")
  expect screen.shows("Dee on a call English, Spanish wait")
  expect screen.shows("Eve back 09:20 English, Somali –")
  expect screen.shows("A break for Ana? Once Somali has cover")
}

test "an agent is shown as wrapping up, and as late from the moment that they're due" {
  var screen = Screen.new("0 sign_in Ana Somali\n0 sign_in Ben Somali\n0 wrap_up Ana\n0 break Ben")
  screen.wait(5m - 1s)
  expect screen.shows("Ana wrapping up Somali 09:15") and screen.shows("Ben back 09:15")
  screen.wait(1s)
  expect screen.shows("Ana wrapping up Somali wait") and screen.shows("Ben late back")
}

// Ana goes when Cy is back, so Ben is only ok if he'd be back by then to cover English.
test "an agent's outlook is for a break of the usual length" {
  (cy_left, outlook, reason) =
    each((300, "09:35", "Once English has cover"), (600, "ok", "Others can cover"))
  var screen = Screen.new("""
    0 sign_in Ana English Somali
    0 sign_in Ben English
    0 sign_in Cy Somali
    {cy_left} break Cy
    """)
  screen.press("b")
  expect screen.shows("Ana is queued: Once Somali has cover")
  screen.press(down)
  expect screen.shows("Ben free English {outlook}") and screen.shows("A break for Ben? {reason}")
}

test "the queue shows when each break can begin, and why" {
  var screen = Screen.new(morning)
  screen.press("b{down}b{down}{down}b")
  expect screen.shows("1 Ana 15m from 09:20") and screen.shows("│ Once Somali has cover")
  expect screen.shows("2 Ben 15m GO NOW") and screen.shows("Ben free English #2")
  expect screen.shows("3 Dee 15m from 09:35") and screen.shows("│ Once Spanish has cover")

  screen.add("600 break Ben")
  screen.wait(11m)
  expect screen.shows("Ben back 09:25") and screen.shows("Eve late back")
  expect screen.shows("1 Ana 15m wait") and screen.shows("│ Somali cover is late back")
}

test "the queue shows which of two agents with similar names may go" {
  var screen = Screen.new("0 sign_in Agent-1041 Somali Hmong\n0 sign_in Agent-1042 Somali")
  screen.press("b{down}b")
  expect screen.queue_text().contains("2 Agent-1042")
}

test "a name of any length is shown whole, before its own advice" {
  name = ("Zoë" + "-0123456789".repeat(4)).first_bytes(each(4..45))
  script = "0 sign_in {name} Somali\n0 sign_in 明 Somali"
  var screen = Screen.new(script, size: (each(80, 81, 120), 24))
  (keys, expected) = each(("", "1{name}15mGONOW"), ("f", "2{name}15mfrom09:25"))
  screen.press("b{down}b{keys}")
  expect screen.queue_text().replace(" ", "").contains(expected)
}

test "the agents' list tells two similar names apart" {
  var screen = Screen.new("0 sign_in Agent-1041-north Somali\n0 sign_in Agent-1041-south Somali")
  expect screen.shows("│Agent-1041-north free Somali ok │")
  expect screen.shows("│Agent-1041-south free Somali ok │")
}

test "the agents' list shows any name of up to 16 columns whole, beside its state and outlook" {
  width = each(1..=16)
  name = each("a".repeat(width), "é".repeat(width), "明".repeat(width / 2) + "a".repeat(width % 2))
  var script = "0 sign_in {name} English Somali Spanish\n0 wrap_up {name}"

  // Others fill the list until it scrolls, and one of them has a name that's too long.
  for n in 0..each(0, 20) { script.add("\n0 sign_in 林{"-0".repeat(n)} Hmong") }
  var screen = Screen.new(script, size: (each(80, 81, 120), 24))
  expect screen.highlighted().trim().starts_with("{name} ")
  expect screen.shows("│{name} wrapping up English")
    and screen.highlighted().trim().ends_with(" no")
}

test "a request can be changed from either list" {
  var screen = Screen.new("0 sign_in Ana Somali\n0 sign_in Ben Somali")
  screen.press("b{down}b" + each("", "\t{down}"))
  screen.press("++-f")
  expect screen.shows("1 Ben 20m GO NOW") and screen.shows("2 Ana 15m from 09:30")
  screen.press("x")
  expect screen.shows("1 Ana 15m GO NOW") and not screen.shows("2 Ben")
}

test "- shortens a break by five minutes, unless that would leave nothing" {
  var screen =
    Screen.new("540 sign_in Ana English\n540 sign_in Ben English", Settings { usual_break: 7m })
  screen.press("b{down}b{up}")
  for _ in 0..2 {
    screen.press("-")
    expect screen.shows("1 Ana 2m GO NOW") and screen.shows("2 Ben 7m from 09:12")
  }

  screen.press("+")
  expect screen.shows("1 Ana 7m GO NOW") and screen.shows("2 Ben 7m from 09:17")
}

test "the selection stays on its agent when another signs in" {
  var screen = Screen.new(morning)
  screen.press(down)
  screen.add("600 sign_in Abe English")
  screen.press("b")
  expect screen.shows("1 Ben 15m")
}

test "when the selected request leaves the queue, no key acts on another" {
  var screen = Screen.new(english("Ana Ben Cy"))
  screen.press("b{down}b\t{down}")
  screen.add("600 break Ben")
  screen.press("xs+")
  expect screen.shows("1 Ana 15m GO NOW")

  screen.press("{down}x")
  expect not screen.shows("1 Ana")
}

test "when the selected agent signs out, no key acts on another" {
  var screen = Screen.new(english("Ana Ben Cy"))
  screen.press("b{down}")
  screen.add("600 sign_out Ben")
  screen.add("600 sign_in Ben English")
  screen.press(each("x", "s", "+", "b"))
  expect screen.shows("1 Ana 15m GO NOW") and not screen.shows("#2")
}

test "a click selects a row when nothing is selected, and gives its list the focus" {
  var screen = Screen.new(english("Ana Ben Cy"))
  screen.press("{down}b\t")
  screen.add("600 sign_out Ben\n600 sign_in Dee English")
  screen.press(each("", "{down}b\t"))
  screen.click_row("│Cy")
  expect screen.seen_selected() == "Cy" and screen.focus() == "agents"
}

test "a request that's refused says why" {
  var screen = Screen.new(morning)
  screen.press("bb")
  expect screen.shows("Ana is already in the queue.")
  screen.press(down.repeat(4) + "b")
  expect screen.shows("Eve is already on a break.")
}

test "a wrap_up leaves an agent on their break, due back at the same time" {
  var screen = Screen.new(
    english("Ana Ben") + """
      0 call a English
      0 answer a Ben
      300 break Ben
      540 hang_up a
      540 wrap_up Ben
      """
  )
  screen.press("b")
  expect screen.shows("Ben back 09:20") and screen.shows("1 Ana 15m from 09:20")
  expect screen.shows("│ English 0 – 0 1 1 0 100% │") and not screen.shows("bad line")

  screen.add("600 ready Ben")
  expect screen.shows("1 Ana 15m GO NOW")
}

test "only as many are told to go as the minimum can spare" {
  var screen = Screen.new(english("Ana Ben Cy Dee"), keeping("English=2"))
  screen.press("b{down}b{down}b{down}b")
  expect screen.shows("│ English 0 – 0 4 2/2 0 0 – │")
  expect screen.shows("1 Ana 15m GO NOW") and screen.shows("2 Ben 15m GO NOW")
  expect screen.shows("3 Cy 15m from 09:25") and screen.shows("4 Dee 15m from 09:25")

  screen.press("\t-")
  expect screen.shows("3 Cy 15m from 09:20") and screen.shows("4 Dee 15m from 09:25")
}

test "with no minimum, all but one speaker are told to go" {
  var screen = Screen.new(english("Ana Ben Cy Dee"))
  screen.press("b{down}b{down}b{down}b")
  expect screen.text().count("GO NOW") == 3 and screen.shows("4 Dee 15m from 09:25")
}

test "a break can't count on one colleague for two places" {
  (minimums, advice) = each(
    ("English=2,Spanish=1", "from 09:25 Once Spanish minimum has cover"),
    ("English=2", "GO NOW"),
  )
  script = "0 sign_in Ana English Spanish\n{english("Ben Cy")}0 sign_in Dee Spanish"
  var screen = Screen.new(script, keeping(minimums))
  screen.press("{down}b{down}{down}b")
  expect screen.shows("1 Ben 15m GO NOW") and screen.queue_text().contains("2 Dee 15m {advice}")
}

test "an agent on a call fills a place, but one who's late back doesn't" {
  script = "{english("Ana Ben Cy")}0 call a English\n0 answer a Ben\n-600 break Cy\n0 wrap_up Ben"
  var screen = Screen.new(script, keeping("English=2"))
  screen.press("b")
  expect screen.queue_text().contains("1 Ana 15m wait English minimum: cover is late back")

  screen.add("600 ready Cy")
  expect screen.shows("1 Ana 15m GO NOW")

  screen.add("600 call b English\n600 call c English")
  expect screen.queue_text().contains("1 Ana 15m wait Needed for English callers")
}

test "a later request goes first only if it's back before its place is needed" {
  script = "0 sign_in Ana English Somali\n{english("Ben Cy")}0 sign_in Dee Somali\n300 break Dee"
  var screen = Screen.new(script, keeping("English=2"))
  screen.press("b{down}b")
  expect screen.shows("1 Ana 15m from 09:20") and screen.shows("2 Ben 15m from 09:35")

  screen.press("--")
  expect screen.shows("1 Ana 15m from 09:20") and screen.shows("2 Ben 5m GO NOW")
}

test "a new minimum takes effect at once, but unsends nobody" {
  script = "{english("Ana Ben Cy")}0 sign_in Dee Somali\n0 sign_in Eli Somali"
  var screen = Screen.new(script, keeping("English=3"))
  screen.press("b{down.repeat(3)}b")
  expect screen.queue_text().contains("1 Ana 15m no cover Needed for English minimum")
  expect screen.shows("2 Dee 15m GO NOW")

  screen.press("\t\t<")
  expect screen.shows("English 0 – 0 3 2/2") and screen.shows("1 Ana 15m GO NOW")

  screen.press("\t\ts\t>")
  expect screen.shows("English 0 – 0 2 2/3")
  expect screen.shows("1 Ana 15m sent") and screen.shows("2 Dee 15m GO NOW")

  screen.press("{down}>")
  expect screen.shows("Somali 0 – 0 2 1/1")
}

test "the agents' list follows the minimums, and gives its whole reason" {
  script =
    "{english("Ana Ben Cy")}0 sign_in Dee-Dee-Margaret Kinyarwanda\n0 sign_in Eli Kinyarwanda"
  var screen = Screen.new(script, keeping("English=2,Kinyarwanda=2"))
  screen.press("b{down}")
  expect screen.shows("Ben free English 09:25") and screen.shows("Eli free Kinyarwanda no")
  expect screen.shows("A break for Ben? Once English minimum has cover")

  screen.press("{down}{down}")
  expect screen.shows("│A break for Dee-Dee-Margaret? Needed for │")
  expect screen.shows("│Kinyarwanda minimum │")
}

test "u puts back a canceled request, with its length and everyone's advice" {
  var screen = Screen.new(english("Ana Ben Cy Dee"), keeping("English=3"))
  screen.press("b{down}b{down}b{up}+" + each("", "\t{down}"))
  expect screen.shows("1 Ana 15m GO NOW") and screen.shows("2 Ben 20m from 09:25")
  expect screen.shows("3 Cy 15m from 09:45")
  before = screen.queue_text()

  screen.press("x")
  expect screen.shows("Ben's request was canceled. Press u to put it back.")
  expect screen.shows("2 Cy 15m from 09:25")

  screen.press("u")
  expect screen.shows("Ben's request is back in the queue.") and screen.queue_text() == before

  screen.press("u")
  expect screen.shows("There's nothing to undo: the last canceled request was already put back.")
  expect screen.queue_text() == before
}

test "a request comes back first if those ahead of it have left" {
  var screen = Screen.new(english("Ana Ben Cy Dee"))
  screen.press("b{down}b{down}b{up}x")
  screen.add("600 break Ana")
  screen.press("{down}{down}bu")
  expect screen.order() == "Ben Cy Dee"
}

test "only the last cancel can be undone" {
  var screen = Screen.new(english("Ana Ben Cy Dee"))

  // Dee has no request, so an x on her cancels nothing.
  screen.press("b{down}b{down}b{up}{up}x{down}x" + each("", "{down}{down}x"))
  for _ in 0..2 {
    screen.press("u")
    expect screen.order() == "Ben Cy"
  }
}

test "a sent request comes back sent, and due back when it was" {
  var screen = Screen.new(english("Ana Ben"))
  screen.press("b{down}b{up}s")
  expect screen.shows("Ana back 09:25")
  screen.press("x")
  screen.wait(2m)
  screen.press("u")
  expect screen.shows("1 Ana 15m sent") and screen.shows("Ana back 09:25")
  expect screen.shows("2 Ben 15m from 09:25")
}

test "undo has no time limit, and works while the feed is silent" {
  var screen = Screen.new(english("Ana Ben"), Settings { absent_after: 100h })
  screen.press("bsx")
  screen.wait(48h)
  screen.press("u")
  expect screen.shows("1 Ana 15m sent") and screen.shows("Ana late back")
}

test "u works from the table, which keeps the focus" {
  var screen = Screen.new(english("Ana Ben Cy Dee"))
  screen.press("b{down}b{down}b{up}x{down}f\t\tu")
  expect screen.order() == "Cy Ana Ben"
  screen.press(">")
  expect screen.shows("English 0 – 0 4 1/1")
}

test "u moves no focus or selection, even if it refills an empty queue" {
  var screen = Screen.new(english("Ana Ben"))
  screen.press(each("b{down}", "b{down}b") + "\tx" + each("", "\t"))
  before = (screen.focus(), screen.seen_selected(), screen.app.selected_language)
  screen.press("u")
  expect screen.shows("1 Ana 15m GO NOW") and screen.app.selected_request is :nothing
  expect (screen.focus(), screen.seen_selected(), screen.app.selected_language) == before
}

test "a replaced feed leaves nothing to undo" {
  var screen = Screen.new(english("Ana Ben"))
  screen.press("bx")
  io.save("feed", io.read("feed"))
  screen.wait(1s)
  screen.press("u")
  expect screen.order() == ""
  expect screen.shows("There's nothing to undo: you haven't canceled a request on this feed.")
}

test "a request that the feed took out can't be undone" {
  var screen = Screen.new(english("Ana Ben"))
  screen.press("b")
  screen.add(each("600 break Ana\n600 ready Ana", "600 sign_out Ana\n600 sign_in Ana English"))
  screen.press("u")
  expect screen.order() == "" and screen.shows("There's nothing to undo")
}

test "each notice about undo is whole at 80 columns, with a name of 16" {
  name = each("Agent-1041-north", "A明明明明明明明a")
  (script, notice) = each(
    ("", "{name}'s request is back in the queue."),
    ("600 break {name}", "Can't undo: {name} is already on a break."),
    ("600 sign_out {name}\n600 sign_out Ben", "Can't undo: {name} isn't signed in."),
    ("600 answer a {name}", "Can't undo: {name} was sent, but has since answered a call."),
    (
      "600 break {name}\n600 ready {name}",
      "Can't undo: {name} was sent, but has since been off duty.",
    ),
    ("600 break Ben", "Can't undo: {name} was sent, but is now needed for Kinyarwanda."),
  )
  var screen =
    Screen.new("0 sign_in {name} Kinyarwanda\n0 sign_in Ben Kinyarwanda\n0 call a Kinyarwanda")
  screen.press("bsx")
  expect screen.shows("{name}'s request was canceled. Press u to put it back.")
  screen.add(script)
  screen.press("u")
  expect screen.shows(notice)
}

test "the help line is whole under a notice" {
  var screen = Screen.new(english("Ana Ben"))
  screen.press("bxbu")
  expect screen.shows("Can't undo: Ana is already in the queue.")
  expect screen.shows("↑↓ tab move b queue s send x cancel f first + 5m - 5m p period q quit")
}

type Somali = ana | eve
type Step = key(u8) | starts_break(Somali) | returns(Somali) | signs_out(Somali) | resize(u8, u8)

test "whatever is pressed, at any size, the two Somali speakers are never both sent" (
  steps: List<Step>,
) {
  var screen = Screen.new("0 sign_in ana Somali\n0 sign_in eve Somali")
  for step in steps.first_items(25) {
    match step {
      :key(choice) => {
        events = screen.session.active_events()
        if not events.is_empty() { screen.session.send_event(events[choice % events.size]) }
      }
      :starts_break(agent) => screen.add("600 break {agent.name}")
      :returns(agent) => screen.add("600 sign_in {agent.name} Somali\n600 ready {agent.name}")
      :signs_out(agent) => screen.add("600 sign_out {agent.name}")
      :resize(columns, rows) => screen.session.resize((Int(columns / 2), Int(rows / 6)))
    }

    on_duty = screen.app.board.roster.agents().count(agent => not agent.is_on_break())
    expect screen.text().count("GO NOW") <= max(on_duty - 1, 0)
  }
}

const team: List<Name> = ["Ana", "Ben", "Cy", "Dee"]

const moves = [up, down, home, end, page_up, page_down]

fn Screen.seen_selected(edit self) -> Name? {
  row = @highlighted()
  team.first_where(name => row.contains(name))
}

fn Screen.names_in(self, list: Str) -> List<Name> {
  match list {
    "agents" => @app.board.roster.agents().map(agent => agent.name)
    "queue" => @app.board.queue.requests.map(request => request.agent)
    "languages" => []
    else => panic("there are three lists")
  }
}

fn Screen.requests_apart_from(self, name: Name?) -> List<Request> {
  @app.board.queue.requests.filter(request => request.agent != name)
}

test "a key acts only on the highlighted agent, and only a move highlights another" {
  set_time_limit(120s)
  var rng = random.new(each(0..100))
  var screen = Screen.new(team.map(name => "0 sign_in {name} English").join("\n"))
  screen.press("b{down}b{down}b")
  var chosen = Map<Text, Name>.of_pairs([("agents", "Cy"), ("queue", "Ana")])
  for _ in 0..40 {
    (list, seen, name) = (screen.focus(), screen.seen_selected(), team[rng.below(team.size)])
    match rng.below(22) {
      0..=5 => {
        screen.press(moves[rng.below(moves.size)])
        if seen is none {
          expect screen.seen_selected() == screen.names_in(list).first()
        }

        if screen.seen_selected() is some(moved_to) { chosen[list] = moved_to }
      }
      6..=12 => {
        others = screen.requests_apart_from(seen)
        screen.press(["b", "b", "b", "s", "x", "f", "+", "-"][rng.below(8)])
        expect screen.requests_apart_from(seen) == others

        // No language is highlighted, so this does nothing.
        if list != "languages" {
          minimums = copy screen.app.board.settings.minimums
          screen.press(">")
          expect screen.app.board.settings.minimums == minimums
        }
      }
      13 | 14 => screen.press("\t")
      15 | 16 => screen.add("600 {["break", "sign_out"][rng.below(2)]} {name}")
      19 if rng.chance(0.3) => {
        io.save("feed", "")
        screen.add("600 sign_in {name} English")
      }
      20 | 21 => screen.press("u")
      else => screen.add("600 sign_in {name} English\n600 ready {name}")
    }

    chosen.retain((each, selected) => screen.names_in(each).has(selected))
    expect screen.seen_selected() == chosen.get(screen.focus())
  }
}
