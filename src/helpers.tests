// Short ways to write events, small generated call centers, and a slow, obvious matching to compare
// the real one with.
import random
import time
import ./board { Board }
import ./events { Language }
import ./minimums { Minimums }
import ./roster { Agent }
import ./settings { Settings }

pub const languages: List<Language> = ["English", "Somali", "Spanish", "Tagalog"]

// For `lost_after` or `absent_after`. It isn't reached, even by an event from the year 0.
pub const no_limit = 24h * 365 * 3000

// 09:00 UTC on 2027-01-07.
pub const nine = Moment.from_seconds(1_799_312_400)

// The time that `play` gives to this second of a script.
pub fn second(n: Int) -> Moment { Moment.from_seconds(n) }

// Makes a free agent from words such as "Ana Spanish English".
pub fn agent(words: Str) -> Agent {
  list: List<Language> = words.words().map(word => copy word)
  Agent { name: list[0], languages: copy list[1..] }
}

// Takes what `--keep` does, or "" for no minimums.
pub fn keep(text: Str) -> Minimums {
  if text.is_empty() { return Minimums.new() }
  Minimums.parse(text) else panic("it's a valid list")
}

// The default settings, with these minimums.
pub fn keeping(text: Str) -> Settings { Settings { minimums: keep(text) } }

// Makes up to six agents in every kind of state. Some of those on a break are late at `now`.
pub fn any_agents(edit rng: random.Rng, now: Moment) -> List<Agent> {
  List.filled_by(rng.below(7), i => {
    spoken: List<Language> = [languages[rng.below(4)], languages[rng.below(4)]]
    free = Agent { name: "agent {i}", languages: spoken }
    match rng.below(9) {
      5 => Agent { ..free, calls: Set.of(["call {i}"]) }
      6 => Agent { ..free, status: :wrapping_up }
      7 | 8 => Agent { ..free, status: :on_break(now + 5m * (rng.below(5) - 1)) }
      else => free
    }
  })
}

pub fn any_callers(edit rng: random.Rng) -> List<Language> {
  List.filled_by(rng.below(7), _ => languages[rng.below(4)])
}

// Gives about half of the languages a minimum of up to 3.
pub fn any_minimums(edit rng: random.Rng) -> Minimums {
  var entries = List<Text>()
  for language in languages {
    if rng.chance(0.5) { entries.push("{language}={rng.between(1, 3)}") }
  }

  keep(entries.join(","))
}

// Tries every way to give each caller a free agent of their own.
pub fn can_answer_all(agents: [Agent], callers: [Language]) -> Bool {
  first = callers.first() else return true
  for i, candidate in agents {
    if candidate.status is :ready
        and candidate.calls.is_empty()
        and candidate.languages.has(first) {
      var others = copy agents
      _ = others.remove(i)
      if can_answer_all(others, callers[1..]) { return true }
    }
  }

  false
}

// Takes each caller in turn, if they can be answered together with those already taken.
pub fn answerable(agents: [Agent], callers: [Language]) -> List<Language> {
  var taken = List<Language>()
  for caller in callers {
    if can_answer_all(agents, taken + [caller]) { taken.push(caller) }
  }

  taken
}

// Returns the language of each place that's filled. `wanted` has a minimum for each of `languages`.
pub fn filled_places(agents: [Agent], wanted: [Int]) -> List<Language> {
  var places = List<Language>()
  for place in 1..=(wanted.max() else 0) {
    for i, language in languages {
      if place <= wanted[i] { places.push(language) }
    }
  }

  on_duty = agents.filter(each => each.status is not :on_break(_))
  answerable(on_duty.map(each => Agent { name: each.name, languages: each.languages }), places)
}

// Turns a script into a feed. Each line of the script is a number of seconds after `start`, an
// event, and that event's values, as in "20 answer call7 Ana".
pub fn feed_text(start: Moment, script: Str) -> Text {
  var feed = ""
  for line in script.lines() {
    words = line.words().list()
    at = start + 1s * (words[0].to_int() else panic("a line begins with its time"))
    fields = match words[1] {
      "sign_in" => "\"agent\":\"{words[2]}\",\"languages\":[\"{words[3..].join(`","`)}\"]"
      "call" | "transfer" => "\"call\":\"{words[2]}\",\"language\":\"{words[3]}\""
      "answer" => "\"call\":\"{words[2]}\",\"agent\":\"{words[3]}\""
      "hang_up" => "\"call\":\"{words[2]}\""
      else => "\"agent\":\"{words[2]}\""
    }

    feed.add("\{\"at\":\"{time.format(at)}\",\"event\":\"{words[1]}\",{fields}}\n")
  }

  feed
}

// A script that signs in agents who speak only English.
pub fn english(names: Str) -> Text {
  names.words().map(name => "0 sign_in {name} English\n").join("")
}

// The script's times count from the epoch, and each event is read at its own time.
pub fn play(edit board: Board, script: Str) {
  for line in feed_text(Moment.epoch(), script).lines() {
    event = events.parse(line)
    board.apply(event, read_at: event.at)
  }
}

pub fn board_after(script: Str) -> Board {
  var board = Board.new()
  play(edit board, script)
  board
}

// The names in the break queue, as in "Ana Ben".
pub fn queue_order(board: Board) -> Text {
  board.queue.requests.map(request => request.agent).join(" ")
}
