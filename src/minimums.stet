// How many agents the supervisor wants each language to keep. A minimum of 4 gives a language
// four places, which are matched to agents just as callers are.
import unicode
import ./cover { Cover, covering, is_best }
import ./events { Language }
import ./roster { Agent }

const largest_minimum = 99

type Minimum = Int where 1 <= it <= largest_minimum

pub type Minimums { by_language: Map<Language, Minimum> }

pub fn Minimums.new() -> Minimums { Minimums { by_language: Map() } }

// Reads a list such as "English=4,Haitian Creole=2". Spaces around a name or a number are
// ignored.
pub fn Minimums.parse(text: Str) -> Minimums? {
  var by_language = Map<Language, Minimum>()
  for entry in text.split(',') {
    (name, some(digits)) = entry.cut('=') else return none
    language = try Language.of(unicode.trim(name))
    if by_language.has(language) { return none }
    by_language[language] = try Minimum.of(try unicode.trim(digits).parse_digits(10))
  }

  Minimums { by_language }
}

// Returns 0 for a language with no minimum.
pub fn Minimums.wanted(self, language: Language) -> Size { @by_language.get(language) else 0 }

// Returns the languages that have a minimum, in order of name.
pub fn Minimums.languages(self) -> List<Language> {
  claim every language: Language {
    result.count(each => each == language) == min(@wanted(language), 1)
  }

  @by_language.keys().sorted()
}

pub fn Minimums.raise(edit self, language: Language) {
  claim @wanted(language) == min((old self).wanted(language) + 1, 99)
  claim every other: Language {
    other == language or @wanted(other) == (old self).wanted(other)
  }

  if Minimum.of(@wanted(language) + 1) is some(minimum) { @by_language[language] = minimum }
}

pub fn Minimums.lower(edit self, language: Language) {
  claim @wanted(language) == max((old self).wanted(language) - 1, 0)
  claim every other: Language {
    other == language or @wanted(other) == (old self).wanted(other)
  }

  if Minimum.of(@wanted(language) - 1) is some(minimum) {
    @by_language[language] = minimum
  } else {
    _ = @by_language.swap_remove(language)
  }
}

// Returns each place's language: every first place, then every second, and so on.
pub fn Minimums.places(self) -> List<Language> {
  claim every language: Language { result.count(each => each == language) == @wanted(language) }

  languages = @languages()
  var places = List<Language>()
  for rank in 0..largest_minimum {
    invariant every language: Language {
      places.count(each => each == language) == min(rank, @wanted(language))
    }

    places.append(languages.filter(language => @wanted(language) > rank))
  }

  places
}

// Each agent fills at most one place, while on duty, in a language that they speak.
pub spec fn are_rightly_placed(agents: [Agent], places: Cover) -> Bool {
  places.duties.size == agents.size and every i, agent in agents {
    if places.duties[i] is :covers(language) {
      agent.languages.has(language) and agent.status is not :on_break(_)
    }
  }
}

// `candidates` are the same agents, who can be given a place just if they're on duty.
pub spec fn are_candidates(agents: [Agent], candidates: [Agent]) -> Bool {
  candidates.size == agents.size and every i, agent in agents {
    candidates[i].languages == agent.languages
      and candidates[i].is_free() == (agent.status is not :on_break(_))
  }
}

// Fills as many places as possible, and where there's a choice, the earlier ones.
pub fn Minimums.fill(self, agents: [Agent]) -> Cover {
  claim are_rightly_placed(agents, result)
  claim every language: Language { covering(result.duties, language) <= @wanted(language) }

  // A place is empty only if those on duty can't fill it as well as the earlier ones.
  claim is_best(result.agents, result.duties, @places())
  claim are_candidates(agents, result.agents)

  Cover.new(agents.map(as_if_free), @places())
}

// A call doesn't stop an agent from filling a place.
fn as_if_free(agent: Agent) -> Agent {
  if agent.is_on_break() { agent } else { Agent { ..agent, status: :ready, calls: Set() } }
}
