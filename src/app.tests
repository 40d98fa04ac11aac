// Draws feeds, with bad lines, wrong clocks and the supervisor's keys among them, and after each
// step compares all that the screen is drawn from with the model's.
import io
import random
import system { FakeDisk }
import ./figures
import ./helpers { any_minimums, can_answer_all, feed_text, filled_places, languages, no_limit }
import ./minimums { Minimums }
import ./model { Model }
import ./settings { Settings }

with Fs, Disk = FakeDisk.new()

// There are few of each, so that events often name the same one.
const names: List<Name> = ["Ana", "Ben", "Cy", "Dee", "Eve"]
const call_ids = ["a", "b", "c", "d"]

// In seconds. Sums of these often fall exactly on the target, or at the edge of a period.
const pauses = [0, 0, 0, 0, 0, 1, 1, 10, 10, 20, 20, 30, 900, 3600, 86_400]
const clock_errors = [0, 0, 0, 0, 0, 0, 0, 0, 0, 0, 0, 0, 0, 0, -10, 10, -90_000, 90_000]
const periods = [(Period.quarter_hour, 900), (Period.hour, 3600), (Period.day, 86_400)]

const lost_limits = [30s, 2h, no_limit]
const absent_limits = [30s, 1h, 8h]

fn any_event(edit rng: random.Rng) -> Text {
  (name, call) = (names[rng.below(names.size)], call_ids[rng.below(call_ids.size)])
  (language, second_language) = (languages[rng.below(4)], languages[rng.below(3)])
  match rng.below(24) {
    0..=3 => "sign_in {name} {language} {second_language}"
    4..=7 => "ready {name}"
    8 => "wrap_up {name}"
    9 | 10 => "break {name}"
    11 => "sign_out {name}"
    12..=15 => "call {call} {language}"
    16..=18 => "answer {call} {name}"
    19 | 20 => "transfer {call} {language}"
    else => "hang_up {call}"
  }
}

// The real board and the model, which are given the same steps.
data Pair { app: App, model: Model }

fn Pair.new(settings: Settings = Settings {}) -> Pair {
  io.save("feed", "", durable: false)
  app = App {
    board: Board.new(settings),
    source: :feed(Feed.new("feed")),
    zone: Zone.new_utc(),
    target: 30s,
    now: Moment.epoch(),
  }

  model = Model {
    usual_break: settings.usual_break,
    lost_after: settings.lost_after.seconds(),
    absent_after: settings.absent_after.seconds(),
    wanted: languages.map(language => settings.minimums.wanted(language)),
  }

  Pair { app, model }
}

// `now` is the time of the next refresh.
fn Pair.report(edit self, line: Str, now: Int = 0) {
  io.open_to_write("feed").add(feed_text(Moment.epoch(), line))
  @model.take_line(line, now)
}

fn Pair.refresh(edit self, now: Moment) {
  @app.refresh(now)
  @model.pass_time(now.seconds())
}

fn Pair.press(edit self, key: Char, name: Name) {
  @model.press(key, name, @app.now.seconds(), @app.plan().advice_for(name) == :go_now)
  match key {
    'b' => @app.request_break(name)
    's' => @app.send(name)
    'x' => @app.cancel_break(name)
    'f' => @app.board.move_to_front(name)
    '+' => @app.board.lengthen_break(name)
    else => @app.board.shorten_break(name)
  }
}

fn Pair.undo(edit self) {
  @model.undo(@app.now.seconds())
  @app.undo_cancel()
}

fn Pair.press_in_table(edit self, key: Char, at: Size) {
  @model.press_in_table(key, at)
  if key == '>' {
    @app.board.raise_minimum(languages[at])
  } else {
    @app.board.lower_minimum(languages[at])
  }
}

fn Pair.expect_same_state(self) {
  expect @app.plan().agents() == @model.agents(@app.now.seconds())
  expect @app.board.roster.absent == @model.absent()
  expect @app.board.queue.requests.map(request => (request.agent, request.length)) == @model.queue()
  expect @app.board.calls.count_lost(@app.now) == @model.set_aside(@app.now.seconds())
  expect @app.source is :feed(feed) and feed.bad_lines == @model.bad_lines
}

fn Pair.expect_same_figures(self, period: Period, seconds: Int) {
  expect figures.measure(@app.board.calls, @app.plan(), @app.now, period, @app.target)
    == @model.figures(@app.now.seconds(), seconds, target: 30)
}

// Judges the advice by what would happen in the model if all who are sent or told to go left.
fn Pair.expect_safe_advice(self) {
  plan = @app.plan()
  on_duty = @model.agents(@app.now.seconds()).filter(agent => agent.status is not :on_break(_))
  staying = on_duty.filter(agent => plan.advice_for(agent.name) != :go_now)
  expect can_answer_all(staying, @model.covered(@app.now.seconds()))
  expect filled_places(staying, @model.wanted) == filled_places(on_duty, @model.wanted)
  for language in on_duty.flat_map(agent => agent.languages) {
    expect staying.any(agent => agent.languages.has(language))
  }

  for agent in @model.agents(@app.now.seconds()) {
    advice = plan.advice_for(agent.name)
    expect (advice is not none) == @model.requests.any(request => request.agent == agent.name)
    expect (advice == :sent)
      == @model.requests.any(request => request.agent == agent.name and request.sent_at is not none)
    if advice is some(given) and given is not :sent {
      expect (given == :feed_is_down(:silent)) == @model.is_silent(@app.now.seconds())
    }

    if advice == :go_now { expect agent.status is :ready and agent.calls.is_empty() }
  }
}

const feeds_of_each_kind = 500

// Absences keep the queue short, so most of the feeds have none.
table FeedKind  | has_minimums: Bool | has_absences: Bool {
  plain         | false              | false
  with_minimums | true               | false
  with_absences | true               | true
}

// No two kinds of feed share a seed.
fn seeded(kind: Int, number: Int) -> random.Rng { random.new(kind * feeds_of_each_kind + number) }

test "the board agrees with a plain model of the hotline" {
  set_time_limit(120s)
  kind = each(FeedKind.all)
  var rng = seeded(Int(kind), each(0..feeds_of_each_kind)), now = 0
  minimums = if kind.has_minimums { any_minimums(edit rng) } else { Minimums.new() }
  absent_after = if kind.has_absences {
    absent_limits[rng.below(absent_limits.size)]
  } else {
    no_limit
  }

  usual_break = 1m * rng.between(1, 20)
  lost_after = lost_limits[rng.below(lost_limits.size)]
  var pair = Pair.new(Settings { usual_break, lost_after, absent_after, minimums })
  for name in names[..rng.below(names.size + 1)] {
    pair.report("0 sign_in {name} {languages[rng.below(2)]}")
  }

  pair.refresh(Moment.epoch())
  for _ in 0..70 {
    now += pauses[rng.below(pauses.size)]
    if rng.chance(0.3) {
      pair.press("bbbbxf+-".char_list()[rng.below(8)], names[rng.below(names.size)])
    } else if rng.chance(0.1) and rng.choice(pair.model.queue()) is some((name, _)) {
      pair.press('s', name)
    } else {
      pair.report("{now + clock_errors[rng.below(clock_errors.size)]} {any_event(edit rng)}", now)
    }

    if kind.has_minimums and rng.chance(0.1) {
      pair.press_in_table(if rng.chance(0.4) { '>' } else { '<' }, rng.below(4))
    }

    pair.refresh(Moment.from_seconds(now))
    pair.expect_same_state()
    for (period, seconds) in periods { pair.expect_same_figures(period, seconds) }
    pair.expect_safe_advice()
  }
}

type UndoFeedKind = all_present | with_absences

// The feeds above seldom have a long queue, or a sent request that's canceled.
test "undo agrees with the model, whatever happens after the cancel" {
  set_time_limit(120s)
  kind = each(UndoFeedKind.all)
  var rng = seeded(Int(kind), each(0..feeds_of_each_kind))
  minimums = if rng.chance(0.5) { Minimums.new() } else { any_minimums(edit rng) }
  absent_after = if kind is :with_absences { 200s } else { no_limit }
  var pair = Pair.new(Settings { minimums, absent_after })
  for name in names { pair.report("0 sign_in {name} {languages[rng.below(2)]}") }
  pair.refresh(Moment.epoch())
  for now in 0..600 by 100 {
    for name in names { pair.press('b', name) }
    (canceled, _) = rng.choice(pair.model.queue()) else return
    for key in ["x", "+x", "sx", "f-sx"][rng.below(4)].chars { pair.press(key, canceled) }

    // Some agents are heard from, and some of the rest become absent.
    if kind is :with_absences {
      for name in names.filter(_ => rng.chance(0.6)) { pair.report("{now} ready {name}", now) }
      pair.refresh(Moment.from_seconds(now))
    }

    for _ in 0..rng.below(8) {
      match rng.below(8) {
        0..=3 => pair.press("bssssffx".char_list()[rng.below(8)], names[rng.below(names.size)])
        4..=6 => pair.report("{now} {any_event(edit rng)}", now)
        else => pair.press_in_table(if rng.chance(0.5) { '>' } else { '<' }, rng.below(2))
      }

      pair.refresh(Moment.from_seconds(now))
      if rng.chance(0.1) { pair.undo() }
    }

    pair.undo()
    pair.expect_same_state()
    pair.expect_safe_advice()
  }
}

test "a finished call is forgotten after a day, so memory doesn't grow for ever" {
  var pair = Pair.new()
  pair.report("0 call a Somali")
  pair.report("10 hang_up a")
  pair.refresh(Moment.from_seconds(10) + 24h)
  expect pair.app.board.calls.ended.size == 1
  pair.refresh(Moment.from_seconds(11) + 24h)
  expect pair.app.board.calls.ended.is_empty()
}

test "a bad line doesn't withdraw advice, but a long silence or a failed read does" {
  var pair = Pair.new()
  for line in ["0 sign_in Ana Somali", "0 sign_in Ben Somali", "0 ready Zed"] { pair.report(line) }
  pair.refresh(Moment.epoch() + 29m)
  pair.press('b', "Ana")
  expect pair.app.plan().advice_for("Ana") == :go_now

  pair.refresh(Moment.epoch() + 5h)
  expect pair.app.plan().advice_for("Ana") == :feed_is_down(:silent)

  io.remove("feed")
  pair.refresh(Moment.epoch() + 6h)
  expect pair.app.plan().advice_for("Ana") == :feed_is_down(:unreadable)
}
