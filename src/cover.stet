// Matches free agents to waiting callers. A head count can say that there are enough agents while
// the matching leaves a caller with nobody who speaks their language.
import ./events { Language }
import ./roster { Agent }

pub type Duty = unavailable | spare | covers(Language)

// `duties` has one entry for each agent, so nobody can cover two calls.
pub type Cover { pub readonly agents: Frozen<List<Agent>>, pub readonly duties: List<Duty> }
  claim are_possible(@agents, @duties)

spec fn is_possible(agent: Agent, duty: Duty) -> Bool {
  match duty {
    :unavailable => true
    :spare => agent.status is :ready and agent.calls.is_empty()
    :covers(language) =>
      agent.status is :ready and agent.calls.is_empty() and agent.languages.has(language)
  }
}

spec fn are_possible(agents: [Agent], duties: [Duty]) -> Bool {
  duties.size == agents.size and every i in 0..agents.size { is_possible(agents[i], duties[i]) }
}

pub spec fn covering(duties: [Duty], language: Language) -> Int {
  duties.count(duty => duty == :covers(language))
}

// `waiting` has each caller's language, with the longest wait first. Covers as many callers as can
// be covered at once, and where there's a choice, those who have waited longest.
pub fn Cover.new(take agents: List<Agent>, waiting: [Language]) -> Cover {
  claim result.agents == agents
  claim every language: Language {
    covering(result.duties, language) <= waiting.count(each => each == language)
  }

  var duties = agents.map(agent => if agent.is_free() { Duty.spare } else { Duty.unavailable })

  // Covering one caller never frees an agent for another, so a language that's short stays short.
  var short = Set<Language>()
  for language in waiting {
    if short.has(language) { continue }
    var searched = Set<Language>()
    if not cover_one_more(agents, edit duties, language, edit searched) { short.add(language) }
  }

  Cover { agents: Frozen.of(agents), duties }
}

// Returns how many of the language's callers are covered.
pub fn Cover.count(self, language: Language) -> Size {
  claim result == covering(@duties, language)

  @duties.count(duty => duty == :covers(language))
}

// Returns a way to cover the same callers without this agent, or none if they're needed.
pub fn Cover.without(self, agent: Size) -> Cover? {
  require agent < @agents.size
  claim if result is some(rest) {
    rest.agents == @agents
      and rest.duties[agent] is :unavailable
      and every language: Language {
        covering(rest.duties, language) == covering(@duties, language)
      }
      and every i in 0..@duties.size {
        if @duties[i] is :unavailable { rest.duties[i] is :unavailable }
      }
  }

  var duties = copy @duties, searched = Set<Language>()
  if replace(edit duties[agent], :unavailable) is :covers(language) {
    if not cover_one_more(@agents, edit duties, language, edit searched) { return none }
  }

  Cover { agents: @agents, duties }
}

// Looks for an augmenting path: a spare speaker of `language`, or else a speaker who can be moved
// from another language because that one can be covered again in the same way.
fn cover_one_more(
  agents: [Agent],
  edit duties: List<Duty>,
  language: Language,
  edit searched: Set<Language>,
) -> Bool {
  proved require are_possible(agents, duties)
  claim are_possible(agents, duties)
  claim if not result { duties == old duties }
  claim every i in 0..duties.size {
    if (old duties)[i] is :unavailable { duties[i] is :unavailable }
  }

  claim if result {
    every other: Language {
      covering(duties, other) == covering(old duties, other) + if other == language { 1 } else { 0 }
    }
  }

  searched.add(language)
  for i, agent in agents {
    if duties[i] is :spare and agent.speaks(language) {
      duties[i] = :covers(language)
      return true
    }
  }

  for i, agent in agents {
    :covers(covered) = duties[i] else continue
    if not agent.speaks(language) or searched.has(covered) { continue }

    other = copy covered
    duties[i] = :covers(language)
    if cover_one_more(agents, edit duties, other, edit searched) { return true }
    duties[i] = :covers(other)
  }

  false
}
