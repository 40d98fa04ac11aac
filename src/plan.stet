// Works out when each requested break can begin. Requests are booked in the order of the queue,
// and each is fitted around the breaks that are under way and those booked before it.
import ./cover { Cover, covering, is_best }
import ./events { Language, Name }
import ./forecast { Span }
import ./minimums { Minimums, are_candidates, are_rightly_placed }
import ./roster { Agent }
import ./schedule { Need, Schedule }
import ./staffing { Staffing }

pub type Advice =
  | go_now
  | sent                     // The supervisor has sent the agent, who now counts as on a break.
  | after_call               // Nothing else is in the way.
  | callers_first(Language)  // A waiting caller needs the agent.
  | from(Moment, Need)       // Until then, other breaks leave nobody else to meet the need.
  | awaits_return(Need)      // It can't be met until someone who's late is back.
  | no_cover(Need)           // It couldn't be met even if everyone else were on duty.
  | already_on_break
  | feed_is_down(Outage)

// Why the board may no longer know what's happening in the room.
pub type Outage = unreadable | silent

// The plan refers to an agent by their position in `agents()`.
pub type Plan {
  // Each waiting caller's language, with the longest wait first.
  pub readonly waiting: List<Language>,
  // Who covers those callers.
  pub readonly callers: Staffing,
  pub readonly minimums: Minimums,
  // Who fills the places that the minimums give.
  pub readonly places: Staffing,
  // What each agent is told, or none if they have no request.
  pub readonly advice: List<Advice?>,
  schedule: Schedule,
  // A speaker of one of these who came free would go to cover an uncovered caller, or to let an
  // earlier request go.
  needed: Set<Language> = Set(),
  outage: Outage?,
}
  claim @advice.size == @agents().size and @schedule.size() == @agents().size
  claim keeps_speakers(@agents(), @advice)

  // The cover is for these callers, and leaves none of them out needlessly.
  claim is_best(@agents(), @callers.current.duties, @waiting)
  claim every language: Language {
    covering(@callers.current.duties, language) <= @waiting.count(each => each == language)
  }

  // If all who are told to go do so, each language that has a speaker on duty still has one.
  claim every agent in @agents() {
    every language in agent.languages {
      agent.status is :on_break(_) or any i, other in @agents() {
        other.languages.has(language) and other.status is not :on_break(_) and @advice[i] != :go_now
      }
    }
  }

  // Nobody who's told to go is among those who remain, and `Staffing` claims that those cover as
  // many callers in each language as before.
  claim every i, given in @advice {
    if given == :go_now {
      @callers.remaining.duties[i] is :unavailable and @outage is none
    }
  }

  // The places are filled by these agents, and no language has more than its minimum gives.
  claim are_rightly_placed(@agents(), @places.current)
    and are_candidates(@agents(), @places.current.agents)
  claim every language: Language {
    covering(@places.current.duties, language) <= @minimums.wanted(language)
  }

  // In the same way, those who remain can fill as many places in each language as before.
  claim every i, given in @advice {
    if given == :go_now { @places.remaining.duties[i] is :unavailable }
  }

  // Nobody is sent away from a call.
  claim every i, agent in @agents() {
    if @advice[i] == :go_now { agent.status is :ready and agent.calls.is_empty() }
  }

spec fn keeps_speakers(agents: [Agent], advice: [Advice?]) -> Bool {
  every agent in agents {
    every language in agent.languages {
      agent.is_on_break()
        or any i in 0..agents.size { stays_for(language, agents[i], advice.get(i) else none) }
    }
  }
}

// An agent who may be told to go at any moment keeps their turn, so nobody can count on them.
fn is_leaving(advice: Advice?) -> Bool { advice is some(:go_now | :after_call | :callers_first(_)) }

fn stays_for(language: Language, agent: Agent, advice: Advice?) -> Bool {
  agent.speaks(language) and not agent.is_on_break() and not is_leaving(advice)
}

// `agents` are those who are present, and anyone who's been sent is given as on a break.
pub fn Plan.new(
  take agents: List<Agent>,
  take waiting: List<Language>,
  now: Moment,
  outage: Outage?,
  take minimums: Minimums = Minimums.new(),
) -> Plan {
  claim identical(result.agents(), agents[..])
  claim result.waiting == waiting and result.outage == outage
  claim result.minimums == minimums and result.places.current == minimums.fill(agents)
  claim every given in result.advice { given is none }

  places = Staffing.new(minimums.fill(agents))
  advice: List<Advice?> = List.filled(agents.size, none)
  callers = Staffing.new(Cover.new(agents, waiting))
  schedule = Schedule.new(callers.current.agents, minimums, now)
  var plan = Plan { waiting, callers, minimums, places, advice, schedule, outage }
  for language in Set.of(plan.waiting) {
    if plan.is_short(language) { plan.callers.current.add_relief(language, edit plan.needed) }
  }

  plan
}

pub fn Plan.agents(self) -> [Agent] { @callers.current.agents }

pub fn Plan.position_of(self, name: Name) -> Size? {
  @agents().find_where(agent => agent.name == name)
}

// Returns none if the agent has no break booked.
pub fn Plan.advice_for(self, name: Name) -> Advice? { @advice[try @position_of(name)] }

// Books a break for an agent who hasn't got one booked.
pub fn Plan.book(edit self, agent: Size, length: Duration) {
  require agent < @agents().size
  claim identical(@callers.current, old @callers.current)
    and @waiting == old @waiting
    and @outage == old @outage
  claim @minimums == old @minimums and @places.current == old @places.current
  claim @advice[agent] is some(given) and given is not :sent
  claim every i, given in @advice { i == agent or given == (old @advice)[i] }

  advice = @advise(agent, length)
  if advice is :go_now {
    @callers.let_go(agent)
    @places.let_go(agent)
  }

  if advice is :callers_first(language) { @callers.remaining.add_relief(language, edit @needed) }

  start = match advice {
    :go_now | :after_call | :callers_first(_) | :awaits_return(_) => some(@schedule.now)
    :from(time, _) => time
    :sent | :no_cover(_) | :already_on_break | :feed_is_down(_) => none
  }

  if start is some(time) {
    @schedule.add_break(agent, Span { start: time, end: time + length })
  }

  @advice[agent] = advice
}

// There's nothing to book for a request that's been sent, since its agent is given as on a break.
pub fn Plan.mark_sent(edit self, agent: Size) {
  require agent < @agents().size

  @advice[agent] = :sent
}

// Returns what the agent would be told, if theirs were the next break to be booked.
pub fn Plan.advise(self, agent: Size, length: Duration) -> Advice {
  require agent < @agents().size
  claim result is not :sent
  claim if result is :go_now {
    @outage is none and @callers.remaining.without(agent) is not none
  }

  claim if result is :go_now { @places.remaining.without(agent) is not none }
  claim if result is :go_now { @agents()[agent].is_free() }
  claim if is_leaving(result) {
    every language in @agents()[agent].languages { @has_other_speaker(agent, language) }
  }

  asking = @agents()[agent]
  if @outage is some(outage) { return :feed_is_down(outage) }
  if asking.is_on_break() { return :already_on_break }
  match @schedule.earliest_start(agent, length) {
    :no_cover(need) => return :no_cover(need)
    :from(time, need) => return :from(time, need)
    :now => {}
  }

  // There's no forecast for a language whose other speakers are all late back.
  for language in asking.languages {
    if not @has_other_speaker(agent, language) { return :awaits_return(:speaker(language)) }
  }

  // If a place would be lost now, then the break fitted only by counting on someone who's late.
  if @places.needs(agent) is some(language) { return :awaits_return(:minimum(language)) }
  if @callers.needs(agent) is some(language) { return :callers_first(language) }
  if asking.is_free() { return :go_now }

  // The clearest reason is a language that the board shows as short.
  reason = asking.languages.first_where(language => @is_short(language))
    else asking.languages.first_where(language => @needed.has(language))
  if reason is some(language) { :callers_first(language) } else { :after_call }
}

// Returns a language that would lose its last speaker on duty, a place or a caller's cover if the
// agent left now, and everyone else stayed.
pub fn Plan.needs(self, agent: Size) -> Language? {
  require agent < @agents().size
  claim if result is none {
    every language in @agents()[agent].languages {
      any other in @agents() {
        other.name != @agents()[agent].name
          and other.languages.has(language)
          and other.status is not :on_break(_)
      }
    }
  }

  leaving = @agents()[agent]
  for language in leaving.languages {
    is_spoken = @agents().any(other => {
      other.name != leaving.name and not other.is_on_break() and other.speaks(language)
    })

    if not is_spoken { return language }
  }

  @places.current.needs(agent) else @callers.current.needs(agent)
}

fn Plan.is_short(self, language: Language) -> Bool {
  @callers.current.count(language) < @waiting.count(each => each == language)
}

fn Plan.has_other_speaker(self, agent: Size, language: Language) -> Bool {
  for i, other in @agents() {
    if i != agent and stays_for(language, other, @advice[i]) { return true }
  }

  false
}
