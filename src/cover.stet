// Matches free agents to *demands*, each of which takes one speaker of its language. A demand is a
// waiting caller, or one of the places that a minimum gives (minimums.stet). A head count can say
// that there are enough agents while the matching leaves a demand with nobody who speaks its
// language.
part cover_proofs

import ./events { Language }
import ./roster { Agent }

pub type Duty = unavailable | spare | covers(Language)

// `duties` has one entry for each agent, so nobody can cover two demands.
pub type Cover { pub readonly agents: Frozen<List<Agent>>, pub readonly duties: List<Duty> }
  claim are_possible(@agents, @duties)

spec fn is_possible(agent: Agent, duty: Duty) -> Bool {
  match duty {
    :unavailable => true
    :spare => agent.status is :ready and agent.calls.is_empty()
    :covers(language) =>
      agent.status is :ready and agent.calls.is_empty() and agent.languages.has(language)
  }
}

spec fn are_possible(agents: [Agent], duties: [Duty]) -> Bool {
  duties.size == agents.size and every i in 0..agents.size { is_possible(agents[i], duties[i]) }
}

pub spec fn covering(duties: [Duty], language: Language) -> Int {
  duties.count(duty => duty == :covers(language))
}

spec fn demands_in(demands: [Language], language: Language) -> Int {
  demands.count(each => each == language)
}

// `other` covers all of the demands in `ahead` that `duties` does. Within a language, the demands
// that are covered are the first in line.
spec fn keeps_covered(other: [Duty], duties: [Duty], ahead: [Language]) -> Bool {
  every language: Language {
    covering(other, language) >= min(covering(duties, language), demands_in(ahead, language))
  }
}

// No matching covers more of `language`, unless it uncovers one of the demands in `ahead`.
spec fn is_full(agents: [Agent], duties: [Duty], ahead: [Language], language: Language) -> Bool {
  opaque
  every other: List<Duty> {
    if are_possible(agents, other) and keeps_covered(other, duties, ahead) {
      covering(other, language) <= covering(duties, language)
    }
  }
}

// Each demand is covered, or else can't be without uncovering one that's ahead of it.
pub spec fn is_best(agents: [Agent], duties: [Duty], demands: [Language]) -> Bool {
  every at, language in demands {
    covering(duties, language) > demands_in(demands[..at], language)
      or is_full(agents, duties, demands[..at], language)
  }
}

// `demands` has each one's language, with the most pressing first. Covers as many as can be covered
// at once, and where there's a choice, the earlier ones.
pub fn Cover.new(take agents: List<Agent>, demands: [Language]) -> Cover {
  claim identical(result.agents[..], agents[..])
  claim every language: Language {
    covering(result.duties, language) <= demands.count(each => each == language)
  }

  claim is_best(agents, result.duties, demands)

  var duties = agents.map(agent => if agent.is_free() { Duty.spare } else { Duty.unavailable })

  // Covering one demand never frees an agent for another, so a language that's short stays short.
  var short = Set<Language>()
  for at, language in demands {
    invariant every each: Language {
      covering(duties, each) <= demands_in(demands[..at], each)
        and if short.has(each) {
          is_full(agents, duties, demands[..at], each)
        } else {
          covering(duties, each) == demands_in(demands[..at], each)
        }
    }

    invariant is_best(agents, duties, demands[..at])

    spec before = duties
    if not short.has(language) {
      var searched = Set<Language>()
      if not cover_one_more(agents, edit duties, language, edit searched) {
        proof failed_search_is_full(agents, duties, demands[..at], language, searched)
        short.add(language)
      }
    }

    prove every each: Language {
      if short.has(each) { is_full(agents, duties, demands[..at + 1], each) }
    } by {
      stays_full(agents, before, duties, demands[..at], demands[..at + 1], each)
    }

    prove every i in 0..at {
      if is_full(agents, before, demands[..i], demands[i]) {
        is_full(agents, duties, demands[..i], demands[i])
      }
    } by {
      stays_full(agents, before, duties, demands[..i], demands[..i], demands[i])
    }
  }

  Cover { agents: Frozen.of(agents), duties }
}

// Returns how many of the language's demands are covered.
pub fn Cover.count(self, language: Language) -> Size {
  claim result == covering(@duties, language)

  @duties.count(duty => duty == :covers(language))
}

// Returns a way to cover the same demands without this agent, or none if they're needed.
pub fn Cover.without(self, agent: Size) -> Cover? {
  require agent < @agents.size
  claim if result is some(rest) {
    rest.agents == @agents
      and rest.duties[agent] is :unavailable
      and every language: Language {
        covering(rest.duties, language) == covering(@duties, language)
      }
      and every i in 0..@duties.size {
        if @duties[i] is :unavailable { rest.duties[i] is :unavailable }
      }
  }

  var duties = copy @duties, searched = Set<Language>()
  if replace(edit duties[agent], :unavailable) is :covers(language) {
    if not cover_one_more(@agents, edit duties, language, edit searched) { return none }
  }

  Cover { agents: @agents, duties }
}

// Returns the language that the agent covers, if the others can't make up for them.
pub fn Cover.needs(self, agent: Size) -> Language? {
  require agent < @agents.size

  if @duties[agent] is :covers(language) and @without(agent) is none { language } else { none }
}

// Adds the languages in which one more free speaker would help with `language`'s demands: that one,
// and any from which its speakers could then be moved, directly or through other agents.
pub fn Cover.add_relief(self, language: Language, edit relief: Set<Language>) {
  if relief.has(language) { return }
  relief.add(language)
  for i, agent in @agents {
    if @duties[i] is :covers(covered) and agent.speaks(language) {
      @add_relief(covered, edit relief)
    }
  }
}

// Looks for an augmenting path: a spare speaker of `language`, or else a speaker who can be moved
// from another language because that one can be covered again in the same way.
fn cover_one_more(
  agents: [Agent],
  edit duties: List<Duty>,
  language: Language,
  edit searched: Set<Language>,
) -> Bool {
  proved require are_possible(agents, duties)
  claim are_possible(agents, duties)
  claim if not result { duties == old duties }
  claim every i in 0..duties.size {
    ((old duties)[i] is :unavailable) == (duties[i] is :unavailable)
  }

  claim if result {
    every other: Language {
      covering(duties, other) == covering(old duties, other) + if other == language { 1 } else { 0 }
    }
  }

  // A search that fails has tried every speaker of each language that it reached.
  claim searched.has(language) and searched.has_all(old searched)
  claim if not result {
    every each: Language {
      if searched.has(each) and not (old searched).has(each) {
        is_exhausted(agents, duties, each, searched)
      }
    }
  }

  searched.add(language)
  for i, agent in agents {
    if duties[i] is :spare and agent.speaks(language) {
      duties[i] = :covers(language)
      return true
    }
  }

  for i, agent in agents {
    invariant duties == old duties and searched.has(language) and searched.has_all(old searched)
    invariant every j in 0..i {
      not agents[j].languages.has(language) or is_stuck(duties[j], searched)
    }

    invariant every each: Language {
      if searched.has(each) and not (old searched).has(each) and each != language {
        is_exhausted(agents, duties, each, searched)
      }
    }

    :covers(covered) = duties[i] else continue
    if not agent.speaks(language) or searched.has(covered) { continue }

    other = copy covered
    duties[i] = :covers(language)
    if cover_one_more(agents, edit duties, other, edit searched) { return true }
    duties[i] = :covers(other)
  }

  false
}
