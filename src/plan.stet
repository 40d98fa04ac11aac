// Works out when each requested break can begin. Requests are booked in the order of the queue,
// and each is fitted around the breaks that are under way and those booked before it.
import ./cover { Cover, covering, is_best }
import ./events { Language, Name }
import ./forecast { Span }
import ./minimums { Minimums, are_candidates, are_rightly_placed }
import ./roster { Agent }
import ./schedule { Need, Schedule }

pub type Advice =
  | go_now
  | sent                     // The supervisor has sent the agent, who now counts as on a break.
  | after_call               // Nothing else is in the way.
  | callers_first(Language)  // A waiting caller needs the agent.
  | from(Moment, Need)       // Until then, other breaks leave nobody else to meet the need.
  | awaits_return(Need)      // It can't be met until someone who's late is back.
  | no_cover(Need)           // It couldn't be met even if everyone else were on duty.
  | already_on_break
  | feed_is_down(Outage)

// Why the board may no longer know what's happening in the room.
pub type Outage = unreadable | silent

// `cover` is the matching as things stand, and `remaining` is one without those who are told to go.
// `places` and `remaining_places` are the same for the places that `minimums` gives.
// `advice` has an entry for each of the cover's agents. A speaker of a `needed`
// language who came free would go to cover an uncovered caller, or to let an earlier request go.
pub type Plan {
  pub readonly cover: Cover,
  pub readonly advice: List<Advice?>,
  pub readonly waiting: List<Language>,
  pub readonly minimums: Minimums,
  pub readonly places: Cover,
  remaining: Cover,
  remaining_places: Cover,
  schedule: Schedule,
  needed: Set<Language> = Set(),
  outage: Outage?,
}
  claim @advice.size == @cover.agents.size and @schedule.size() == @cover.agents.size
  claim @remaining.agents == @cover.agents and @remaining_places.agents == @places.agents
  claim keeps_speakers(@cover.agents, @advice)

  // The cover is for these callers, and leaves none of them out needlessly.
  claim is_best(@cover.agents, @cover.duties, @waiting)
  claim every language: Language {
    covering(@cover.duties, language) <= @waiting.count(each => each == language)
  }

  // If all who are told to go do so, each language that has a speaker on duty still has one.
  claim every agent in @cover.agents {
    every language in agent.languages {
      agent.status is :on_break(_) or any i, other in @cover.agents {
        other.languages.has(language) and other.status is not :on_break(_) and @advice[i] != :go_now
      }
    }
  }

  // And as many callers are covered in each language as before, by the agents who stay.
  claim every language: Language {
    covering(@remaining.duties, language) == covering(@cover.duties, language)
  }
  claim every i, given in @advice {
    if given == :go_now { @remaining.duties[i] is :unavailable and @outage is none }
  }

  // The places are filled by these agents, and no language has more than its minimum gives.
  claim are_rightly_placed(@cover.agents, @places) and are_candidates(@cover.agents, @places.agents)
  claim every language: Language {
    covering(@places.duties, language) <= @minimums.wanted(language)
  }

  // If all who are told to go do so, those who stay can fill as many in each language as before.
  claim every language: Language {
    covering(@remaining_places.duties, language) == covering(@places.duties, language)
  }
  claim every i, given in @advice {
    if given == :go_now { @remaining_places.duties[i] is :unavailable }
  }

  // Nobody is sent away from a call.
  claim every i, agent in @cover.agents {
    if @advice[i] == :go_now { agent.status is :ready and agent.calls.is_empty() }
  }

spec fn keeps_speakers(agents: [Agent], advice: [Advice?]) -> Bool {
  every agent in agents {
    every language in agent.languages {
      agent.is_on_break()
        or any i in 0..agents.size { stays_for(language, agents[i], advice.get(i) else none) }
    }
  }
}

// An agent who may be told to go at any moment keeps their turn, so nobody can count on them.
fn is_leaving(advice: Advice?) -> Bool { advice is some(:go_now | :after_call | :callers_first(_)) }

fn stays_for(language: Language, agent: Agent, advice: Advice?) -> Bool {
  agent.speaks(language) and not agent.is_on_break() and not is_leaving(advice)
}

// `waiting` has each caller's language, with the longest wait first.
pub fn Plan.new(
  take agents: List<Agent>,
  take waiting: List<Language>,
  now: Moment,
  outage: Outage?,
  take minimums: Minimums = Minimums.new(),
) -> Plan {
  claim identical(result.cover.agents[..], agents[..])
  claim result.waiting == waiting and result.outage == outage
  claim result.minimums == minimums and result.places == minimums.fill(agents)
  claim every given in result.advice { given is none }

  advice: List<Advice?> = List.filled(agents.size, none)
  places = minimums.fill(agents)
  cover = Cover.new(agents, waiting)
  var plan = Plan {
    cover,
    advice,
    minimums,
    places,
    remaining: cover,
    remaining_places: places,
    schedule: Schedule.new(cover.agents, minimums, now),
    waiting,
    outage,
  }

  for language in Set.of(plan.waiting) {
    if plan.is_short(language) { plan.cover.add_relief(language, edit plan.needed) }
  }

  plan
}

pub fn Plan.position_of(self, name: Name) -> Size? {
  @cover.agents.find_where(agent => agent.name == name)
}

// Returns none if the agent has no break booked.
pub fn Plan.advice_for(self, name: Name) -> Advice? { @advice[try @position_of(name)] }

// Books a break for an agent who hasn't got one booked.
pub fn Plan.book(edit self, agent: Size, length: Duration) {
  require agent < @cover.agents.size
  claim identical(@cover, old @cover) and @waiting == old @waiting and @outage == old @outage
  claim @minimums == old @minimums and @places == old @places
  claim @advice[agent] is some(given) and given is not :sent
  claim every i, given in @advice { i == agent or given == (old @advice)[i] }

  advice = @advise(agent, length)
  if advice is :go_now {
    @remaining = @remaining.without(agent) else panic("an agent who's told to go isn't needed")
    @remaining_places = @remaining_places.without(agent) else panic("nor is a place left empty")
  }

  if advice is :callers_first(language) { @remaining.add_relief(language, edit @needed) }

  start = match advice {
    :go_now | :after_call | :callers_first(_) | :awaits_return(_) => some(@schedule.now)
    :from(time, _) => time
    :sent | :no_cover(_) | :already_on_break | :feed_is_down(_) => none
  }

  if start is some(time) {
    @schedule.add_break(agent, Span { start: time, end: time + length })
  }

  @advice[agent] = advice
}

// There's nothing to book for a request that's been sent, since its agent is given as on a break.
pub fn Plan.mark_sent(edit self, agent: Size) {
  require agent < @cover.agents.size

  @advice[agent] = :sent
}

// Returns what the agent would be told, if theirs were the next break to be booked.
pub fn Plan.advise(self, agent: Size, length: Duration) -> Advice {
  require agent < @cover.agents.size
  claim result is not :sent
  claim if result is :go_now { @outage is none and @remaining.without(agent) is not none }
  claim if result is :go_now { @remaining_places.without(agent) is not none }
  claim if result is :go_now { @cover.agents[agent].is_free() }
  claim if is_leaving(result) {
    every language in @cover.agents[agent].languages { @has_other_speaker(agent, language) }
  }

  asking = @cover.agents[agent]
  if @outage is some(outage) { return :feed_is_down(outage) }
  if asking.is_on_break() { return :already_on_break }
  match @schedule.earliest_start(agent, length) {
    :no_cover(need) => return :no_cover(need)
    :from(time, need) => return :from(time, need)
    :now => {}
  }

  // There's no forecast for a language whose other speakers are all late back.
  for language in asking.languages {
    if not @has_other_speaker(agent, language) { return :awaits_return(:speaker(language)) }
  }

  // If a place would be lost now, then the break fitted only by counting on someone who's late.
  if @remaining_places.needs(agent) is some(language) { return :awaits_return(:minimum(language)) }
  if @remaining.needs(agent) is some(language) { return :callers_first(language) }
  if asking.is_free() { return :go_now }

  // The clearest reason is a language that the board shows as short.
  reason = asking.languages.first_where(language => @is_short(language))
    else asking.languages.first_where(language => @needed.has(language))
  if reason is some(language) { :callers_first(language) } else { :after_call }
}

// Returns a language that would lose its last speaker on duty, a place or a caller's cover if the
// agent left now, and everyone else stayed.
pub fn Plan.needs(self, agent: Size) -> Language? {
  require agent < @cover.agents.size
  claim if result is none {
    every language in @cover.agents[agent].languages {
      any other in @cover.agents {
        other.name != @cover.agents[agent].name
          and other.languages.has(language)
          and other.status is not :on_break(_)
      }
    }
  }

  leaving = @cover.agents[agent]
  for language in leaving.languages {
    is_spoken = @cover.agents.any(other => {
      other.name != leaving.name and not other.is_on_break() and other.speaks(language)
    })

    if not is_spoken { return language }
  }

  @places.needs(agent) else @cover.needs(agent)
}

fn Plan.is_short(self, language: Language) -> Bool {
  @cover.count(language) < @waiting.count(each => each == language)
}

fn Plan.has_other_speaker(self, agent: Size, language: Language) -> Bool {
  for i, other in @cover.agents {
    if i != agent and stays_for(language, other, @advice[i]) { return true }
  }

  false
}
