import ./figures
import ./helpers { keeping }

test "over a shift of constant requests, every language always has a speaker on duty" {
  set_time_limit(120s)
  seed = each(1, 2)
  var board = Board.new(), rng = random.new(seed), rested = Set<Name>()
  var demo = Demo.start(edit board, Moment.epoch(), seed)
  for _ in 0..8 * 3600 {
    if rng.below(120) == 0 {
      name = staff[rng.below(staff.size)].agent
      board.request_break(name) catch _ { board.move_to_front(name) }
    }

    demo.advance(edit board, 1s)
    var spoken = Set<Language>()
    for agent in board.roster.agents() {
      if agent.status is :on_break(_) {
        rested.add(agent.name)
      } else {
        spoken.extend(agent.languages)
      }
    }

    expect demand.all(((language, _)) => spoken.has(language))
  }

  // Mei alone speaks Mandarin. Everyone else gets a turn.
  expect rested.size == staff.size - 1 and not rested.has("Mei")

  // Each call is counted once, though some were transferred.
  plan = board.plan(demo.now, outage: none)
  total = figures.measure(board.calls, plan, demo.now, :day, target: 30s).total
  expect total.waiting + total.answered + total.abandoned == demo.call_count
}

test "when everyone asks at once, all have a break, and no place is ever empty" {
  set_time_limit(120s)
  var board = Board.new(keeping("English=4,Spanish=2"))
  var demo = Demo { now: Moment.epoch(), rng: random.new(each(1, 2)) }
  for agent in staff {
    demo.report(edit board, :sign_in(agent))
    board.request_break(agent.agent)
  }

  for _ in 0..2 * 3600 {
    demo.advance(edit board, 1s)
    places = board.settings.minimums.fill(board.roster.agents())
    expect places.count("English") == 4 and places.count("Spanish") == 2
  }

  // Mei alone speaks Mandarin.
  expect board.queue.requests.map(request => request.agent) == ["Mei"]
}

test "an agent who's sent starts their break" {
  var board = Board.new(), demo = Demo { now: Moment.epoch(), rng: random.new(1) }
  for agent in staff { demo.report(edit board, :sign_in(agent)) }
  board.request_break("Ben")
  board.send("Ben", demo.now, outage: none)
  expect board.queue.requests[0].sent_at == demo.now

  demo.advance(edit board, 10m)
  expect board.queue.requests.is_empty() and board.roster.get("Ben")?.status is some(:on_break(_))
}
