import random
import ./helpers {
  agent, answerable, any_agents, any_callers, any_minimums, can_answer_all, filled_places, keep,
  languages,
}

const now = Moment.from_seconds(36_000)

fn away(words: Str, back_in: Duration) -> Agent {
  Agent { ..agent(words), status: :on_break(now + back_in) }
}

fn talking(words: Str) -> Agent { Agent { ..agent(words), calls: Set.of(["7"]) } }

// Books 15 minutes for each of the first `count` agents, in order.
fn advice_for(
  count: Size,
  agents: List<Agent>,
  waiting: List<Language> = [],
  minimums: Str = "",
) -> List<Advice> {
  var plan = Plan.new(agents, waiting, now, outage: none, keep(minimums))
  for i in 0..count { plan.book(i, 15m) }
  plan.advice.filter_map(advice => advice)
}

test "two speakers of a language take turns, and others needn't wait for them" {
  expect advice_for(3, [
    agent("A Somali"),
    agent("B Somali"),
    agent("C English"),
    talking("D English"),
  ]) == [:go_now, :from(now + 15m, :speaker("Somali")), :go_now]
}

test "the only speaker is never sent, and holds nobody up" {
  expect advice_for(2, [agent("A English Somali"), agent("B English")])
    == [:no_cover(:speaker("Somali")), :go_now]
}

test "a break waits until every one of the agent's languages has cover" {
  expect advice_for(1, [agent("A Somali Spanish"), away("B Somali", 9m), away("C Spanish", 4m)])
    == [:from(now + 9m, :speaker("Somali"))]
}

test "someone who's late back isn't counted on" {
  expect advice_for(1, [agent("A Somali"), away("B Somali", each(0s, -1h))])
    == [:awaits_return(:speaker("Somali"))]
}

test "an agent who's finishing a call keeps their turn" {
  expect advice_for(2, [talking("A Somali"), agent("B Somali")])
    == [:after_call, :from(now + 15m, :speaker("Somali"))]
  expect advice_for(2, [talking("A Somali"), agent("B Somali"), away("C Somali", -1m)])
    == [:after_call, :from(now + 15m, :speaker("Somali"))]
}

test "a later request may go first only if it's over within two minutes of being needed as cover" {
  back_in = each(13m - 1us, 13m, 14m, 15m)
  agents = [agent("A Somali English"), agent("B English"), away("C Somali", back_in)]
  expect advice_for(2, agents) == [
    :from(now + back_in, :speaker("Somali")),
    if back_in >= 13m { :go_now } else { :from(now + back_in + 15m, :speaker("English")) },
  ]
}

test "a break that can't begin now has to be over before it's needed as cover" {
  agents = [
    agent("A Somali English"),
    agent("B English Thai"),
    away("C Somali", 15m),
    away("D Thai", 1s),
  ]
  expect advice_for(2, agents)
    == [:from(now + 15m, :speaker("Somali")), :from(now + 30m, :speaker("English"))]
}

test "a later request can't go first by counting on someone who's late back" {
  agents = [
    agent("A Somali English"),
    agent("B English"),
    away("C Somali", 5m),
    away("D English", -1h),
  ]
  expect advice_for(2, agents)
    == [:from(now + 5m, :speaker("Somali")), :from(now + 20m, :speaker("English"))]
}

test "a break is forecast for when a colleague is due back, though another is late" {
  expect advice_for(1, [agent("A Somali"), away("B Somali", 5m), away("C Somali", -1h)])
    == [:from(now + 5m, :speaker("Somali"))]
}

test "a caller holds back an agent, even by way of a multilingual colleague" {
  agents = [agent("A English"), agent("B English Somali"), talking("C English Somali")]
  expect advice_for(1, agents, ["English"]) == [:go_now]
  expect advice_for(1, agents, ["English", "Somali"]) == [:callers_first("English")]
}

test "two agents can't both leave the same caller to each other" {
  expect advice_for(2, [agent("A Somali"), agent("B Somali"), talking("C Somali")], ["Somali"])
    == [:go_now, :callers_first("Somali")]
}

test "a busy agent is told if a caller will need them next" {
  expect advice_for(1, [talking("A Somali"), talking("B Somali")], ["Somali"])
    == [:callers_first("Somali")]
}

test "a busy agent isn't held for a caller who's already covered" {
  expect advice_for(1, [talking("A Somali"), agent("B Somali")], ["Somali"]) == [:after_call]
}

test "a busy agent is held if they'd free a multilingual colleague for an uncovered caller" {
  agents = [talking("A English"), agent("B English Somali")]
  expect advice_for(1, agents, ["English", "Somali"]) == [:callers_first("English")]
}

test "a busy agent is held if they'd take a caller over from someone ahead of them" {
  expect advice_for(2, [agent("A Somali"), talking("B Somali"), talking("C Somali")], ["Somali"])
    == [:callers_first("Somali"), :callers_first("Somali")]
}

test "an agent who's held by callers keeps their turn" {
  agents = [talking("A Somali"), talking("B Somali"), away("C Somali", -1m)]
  expect advice_for(2, agents, ["Somali"])
    == [:callers_first("Somali"), :from(now + 15m, :speaker("Somali"))]
}

test "there's no advice without a feed" {
  outage = each(Outage.all)
  plan = Plan.new([agent("A Somali"), agent("B Somali")], [], now, outage)
  expect plan.advise(0, 15m) == :feed_is_down(outage)
}

test "a shortage doesn't hold an agent whose leaving costs no place" {
  agents = [agent("A English"), agent("B Somali"), agent("C English"), agent("D Somali")]
  expect advice_for(2, agents, minimums: "English=3,Somali=1,Hmong=1")
    == [:no_cover(:minimum("English")), :go_now]
}

test "a break waits for a colleague who can free another for its place" {
  agents = [agent("A English"), agent("B English Somali"), away("C Somali", 5m)]
  expect advice_for(1, agents, minimums: "English=1,Somali=1")
    == [:from(now + 5m, :minimum("English"))]
}

test "a break can't begin when a colleague returns to an empty place" {
  agents = [agent("A English"), agent("B English"), away("C English", 5m), away("D English", 9m)]
  expect advice_for(1, agents, minimums: "English=3") == [:from(now + 9m, :minimum("English"))]
}

test "a request whose place waits for someone late keeps its turn, and shows other breaks' end" {
  agents = [agent("A English"), agent("B English"), agent("C English"), away("D English", -1m)]
  expect advice_for(2, agents, minimums: "English=3")
    == [:awaits_return(:minimum("English")), :from(now + 15m, :minimum("English"))]
}

test "a break that can fit without someone who's late doesn't count on them" {
  agents = [agent("A English"), agent("B English"), away("C English", 5m), away("D English", -1m)]
  expect advice_for(1, agents, minimums: "English=2") == [:from(now + 5m, :minimum("English"))]
}

fn is_late(agent: Agent) -> Bool { agent.status is :on_break(due_back) and due_back <= now }

// Others speak the language, but every one of them is late back.
fn has_only_late_cover(agents: [Agent], asking: Agent, language: Language) -> Bool {
  others = agents.filter(other => other.name != asking.name and other.languages.has(language))
  not others.is_empty() and others.all(is_late)
}

// A model of the forecast, which tries each minute. `breaks` has the agent, start and end of each.
// Whoever is late stays away, but a request that has nobody else to wait for keeps its turn.
fn fits(agents: [Agent], breaks: [(Int, Int, Int)], asking: Int, start: Int, minutes: Int) -> Bool {
  awaited =
    agents[asking].languages.filter(each => has_only_late_cover(agents, agents[asking], each))
  for minute in start..start + minutes {
    var spoken = copy awaited
    for i, other in agents {
      is_away = is_late(other)
        or breaks.any(((who, from, to)) => who == i and from <= minute < to)
        or (other.status is :on_break(due_back) and now + 1m * minute < due_back)
      if i != asking and not is_away { spoken.extend(other.languages) }
    }

    if not agents[asking].languages.all(language => spoken.has(language)) { return false }
  }

  true
}

// Whether the places would be fewer without `asking` than with them. Only `present` are on duty.
fn costs_a_place(present: [Agent], asking: Agent, wanted: [Int]) -> Bool {
  others = present
    .filter(other => other.name != asking.name)
    .map(other => Agent { ..other, status: :ready })
  filled_places(others, wanted).size < filled_places(others + [asking], wanted).size
}

// The same model for places. Whoever is late stays away, unless the break can't fit without them.
fn keeps_places(
  agents: [Agent],
  wanted: [Int],
  breaks: [(Int, Int, Int)],
  asking: Int,
  minute: Int,
) -> Bool {
  awaits_late = costs_a_place(agents.filter(other => not is_late(other)), agents[asking], wanted)
  var present = List<Agent>()
  for i, other in agents {
    is_away = (is_late(other) and not awaits_late)
      or breaks.any(((who, from, to)) => who == i and from <= minute < to)
      or (other.status is :on_break(due_back) and now + 1m * minute < due_back)
    if not is_away { present.push(other) }
  }

  not costs_a_place(present, agents[asking], wanted)
}

type HotlineKind = plain | with_minimums

const hotlines_of_each_kind = 2000

// No two kinds of hotline share a seed.
fn HotlineKind.seeded(self, number: Int) -> random.Rng {
  random.new(Int(self) * hotlines_of_each_kind + number)
}

// One that has minimums has more agents to meet them.
fn any_hotline(edit rng: random.Rng, kind: HotlineKind) -> (List<Agent>, List<Language>, Minimums) {
  var agents = any_agents(edit rng, now)
  callers = any_callers(edit rng)
  if kind is :plain { return (agents, callers, Minimums.new()) }

  for other in any_agents(edit rng, now).first_items(3) {
    agents.push(Agent { ..other, name: "other {other.name}" })
  }

  (agents, callers, any_minimums(edit rng))
}

test "each break is booked at the first minute that it fits, and nobody is kept back needlessly" {
  set_time_limit(120s)
  kind = each(HotlineKind.all)
  var rng = kind.seeded(each(0..hotlines_of_each_kind))
  (agents, callers, minimums) = any_hotline(edit rng, kind)
  wanted: List<Int> = languages.map(language => minimums.wanted(language))
  covered = answerable(agents, callers)
  var plan = Plan.new(agents, callers, now, outage: none, minimums)
  var breaks = List<(Int, Int, Int)>(), staying = agents
  for i, asking in agents {
    if asking.status is :on_break(_) or rng.chance(0.2) { continue }
    minutes = rng.between(1, 20)
    plan.book(i, 1m * minutes)
    advice = plan.advice[i] else panic("it was just booked")

    // Nothing changes once the last break is over.
    all_back = max(breaks.map(((_, _, to)) => to).max() else 0, 15)
    is_safe =
      List.filled_by(Size(all_back + minutes), n => keeps_places(agents, wanted, breaks, i, n))
    start = List.filled_by(Size(all_back + 1), n => n).find_where(n => {
      // A break that begins now needn't fit in its last two minutes, but must in its first.
      checked = if n == 0 { max(minutes - 2, 1) } else { minutes }
      is_safe[n..n + checked].all(safe => safe) and fits(agents, breaks, i, n, checked)
    })

    expect (advice is :no_cover(_)) == (start is none)
    if advice is :from(_, :minimum(language))
        | :awaits_return(:minimum(language))
        | :no_cover(:minimum(language)) {
      expect asking.languages.has(language) and minimums.wanted(language) > 0
    }

    // The reason for a time is one that still held a minute earlier.
    if advice is :from(_, need) and start is some(minute) {
      match need {
        :speaker(_) => expect not fits(agents, breaks, i, minute - 1, 1)
        :minimum(_) => expect not is_safe[minute - 1]
      }
    }

    if start is some(minute) {
      breaks.push((i, minute, minute + minutes))
      expect (if advice is :from(time, _) { time } else { now }) == now + 1m * minute
    }

    others = staying.filter(other => other.name != asking.name)
    is_free = asking.status is :ready and asking.calls.is_empty()
    match advice {
      :go_now => {
        expect is_free and can_answer_all(others, covered)
        expect filled_places(others, wanted) == filled_places(agents, wanted)
        staying = others
      }
      :callers_first(_) => expect not is_free or not can_answer_all(others, covered)
      :after_call => expect not is_free
      :awaits_return(:speaker(language)) => expect has_only_late_cover(agents, asking, language)
      :awaits_return(:minimum(_)) =>
        expect costs_a_place(agents.filter(other => not is_late(other)), asking, wanted)
      :no_cover(:minimum(_)) => expect costs_a_place(agents, asking, wanted)
      :no_cover(:speaker(language)) =>
        expect agents.count(other => other.languages.has(language)) == 1
      :from(_, _) => {}
      :sent | :already_on_break | :feed_is_down(_) => panic("none of these is so")
    }
  }
}

// Books 15 minutes for each agent in the queue, and returns what the last of them is told.
fn last_advice(
  agents: List<Agent>,
  callers: List<Language>,
  minimums: Minimums,
  queue: [Size],
) -> Advice? {
  var plan = Plan.new(agents, callers, now, outage: none, minimums)
  for i in queue { plan.book(i, 15m) }
  plan.advice[try queue.last()]
}

test "a busy agent is told \"after call\" just when they'd be told to go if it ended now" {
  kind = each(HotlineKind.all)
  var rng = kind.seeded(each(0..hotlines_of_each_kind))
  (agents, callers, minimums) = any_hotline(edit rng, kind)
  var queue = List<Size>()
  for i, asking in agents {
    if asking.status is :on_break(_) or rng.chance(0.2) { continue }
    queue.push(i)
    if asking.status is :ready and asking.calls.is_empty() { continue }

    var afterward = copy agents
    afterward[i] = Agent { ..asking, status: :ready, calls: Set() }
    advice = last_advice(agents, callers, minimums, queue)
    match last_advice(afterward, callers, minimums, queue) {
      some(:go_now) => expect advice == :after_call
      some(:callers_first(_)) => expect advice is some(:callers_first(_))
      other => expect advice == other
    }
  }
}

// The breaks are all of one length, and none is under way, so none has used any of its two minutes.
test "all who are told to go can be sent within two minutes, in any order" {
  set_time_limit(120s)
  kind = each(HotlineKind.all)
  var rng = kind.seeded(each(0..hotlines_of_each_kind))
  (everyone, callers, minimums) = any_hotline(edit rng, kind)
  var agents = everyone.filter(each => each.status is not :on_break(_)), told = List<Size>()
  for step in 0..10 {
    time = now + 2m * step / 9
    var plan = Plan.new(agents, callers, time, outage: none, minimums)
    for i, asking in agents {
      if asking.status is not :on_break(_) { plan.book(i, 15m) }
      if step == 0 and plan.advice[i] == :go_now { told.push(i) }
    }

    expect told.all(i => plan.advice[i] == :go_now)
    if told.is_empty() { return }
    if rng.chance(0.7) {
      agents[told.remove(rng.below(told.size))].status = :on_break(time + 15m)
    }
  }
}
