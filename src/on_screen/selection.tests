// A key never acts on an agent whom the supervisor didn't see selected.
import io
import random
import system { FakeDisk }
import /src/break_queue { Request }
import /src/events { Name }
import /src/helpers { english }
import /src/screens { Screen, morning }
import /test/keystrokes { down, end, home, page_down, page_up, up }

with Fs, Disk = FakeDisk.new()

const team: List<Name> = ["Ana", "Ben", "Cy", "Dee"]

const moves = [up, down, home, end, page_up, page_down]

fn Screen.seen_selected(edit self) -> Name? {
  row = @highlighted()
  team.first_where(name => row.contains(name))
}

fn Screen.names_in(self, list: Str) -> List<Name> {
  match list {
    "agents" => @app.board.roster.agents().map(agent => agent.name)
    "queue" => @app.board.queue.requests.map(request => request.agent)
    "languages" => []
    else => panic("there are three lists")
  }
}

fn Screen.requests_apart_from(self, name: Name?) -> List<Request> {
  @app.board.queue.requests.filter(request => request.agent != name)
}

test "the selection stays on its agent when another signs in" {
  var screen = Screen.new(morning)
  screen.press(down)
  screen.add("600 sign_in Abe English")
  screen.press("b")
  expect screen.shows("1 Ben 15m")
}

test "when the selected request leaves the queue, no key acts on another" {
  var screen = Screen.new(english("Ana Ben Cy"))
  screen.press("b{down}b\t{down}")
  screen.add("600 break Ben")
  screen.press("xs+")
  expect screen.shows("1 Ana 15m GO NOW")

  screen.press("{down}x")
  expect not screen.shows("1 Ana")
}

test "when the selected agent signs out, no key acts on another" {
  var screen = Screen.new(english("Ana Ben Cy"))
  screen.press("b{down}")
  screen.add("600 sign_out Ben")
  screen.add("600 sign_in Ben English")
  screen.press(each("x", "s", "+", "b"))
  expect screen.shows("1 Ana 15m GO NOW") and not screen.shows("#2")
}

test "a click selects a row when nothing is selected, and gives its list the focus" {
  var screen = Screen.new(english("Ana Ben Cy"))
  screen.press("{down}b\t")
  screen.add("600 sign_out Ben\n600 sign_in Dee English")
  screen.press(each("", "{down}b\t"))
  screen.click_row("│Cy")
  expect screen.seen_selected() == "Cy" and screen.focus() == "agents"
}

test "u moves no focus or selection, even if it refills an empty queue" {
  var screen = Screen.new(english("Ana Ben"))
  screen.press(each("b{down}", "b{down}b") + "\tx" + each("", "\t"))
  before = (screen.focus(), screen.seen_selected(), screen.app.selected_language)
  screen.press("u")
  expect screen.shows("1 Ana 15m GO NOW") and screen.app.selected_request is :nothing
  expect (screen.focus(), screen.seen_selected(), screen.app.selected_language) == before
}

test "a key acts only on the highlighted agent, and only a move highlights another" {
  set_time_limit(120s)
  var rng = random.new(each(0..100))
  var screen = Screen.new(team.map(name => "0 sign_in {name} English").join("\n"))
  screen.press("b{down}b{down}b")
  var chosen = Map<Text, Name>.of_pairs([("agents", "Cy"), ("queue", "Ana")])
  for _ in 0..40 {
    (list, seen, name) = (screen.focus(), screen.seen_selected(), team[rng.below(team.size)])
    match rng.below(22) {
      0..=5 => {
        screen.press(moves[rng.below(moves.size)])
        if seen is none {
          expect screen.seen_selected() == screen.names_in(list).first()
        }

        if screen.seen_selected() is some(moved_to) { chosen[list] = moved_to }
      }
      6..=12 => {
        others = screen.requests_apart_from(seen)
        screen.press(["b", "b", "b", "s", "x", "f", "+", "-"][rng.below(8)])
        expect screen.requests_apart_from(seen) == others

        // No language is highlighted, so this does nothing.
        if list != "languages" {
          minimums = copy screen.app.board.settings.minimums
          screen.press(">")
          expect screen.app.board.settings.minimums == minimums
        }
      }
      13 | 14 => screen.press("\t")
      15 | 16 => screen.add("600 {["break", "sign_out"][rng.below(2)]} {name}")
      19 if rng.chance(0.3) => {
        io.save("feed", "")
        screen.add("600 sign_in {name} English")
      }
      20 | 21 => screen.press("u")
      else => screen.add("600 sign_in {name} English\n600 ready {name}")
    }

    chosen.retain((each, selected) => screen.names_in(each).has(selected))
    expect screen.seen_selected() == chosen.get(screen.focus())
  }
}
