// How many agents the supervisor wants each language to keep. A minimum of 4 gives a language
// four places, which are matched to agents just as callers are.
import ./cover { Cover }
import ./events { Language }
import ./roster { Agent }

const largest_minimum = 99

type Minimum = Int where 1 <= it <= largest_minimum

pub type Minimums { by_language: Map<Language, Minimum> }

pub fn Minimums.new() -> Minimums { Minimums { by_language: Map() } }

// Reads a list such as "English=4,Haitian Creole=2".
pub fn Minimums.parse(text: Str) -> Minimums? {
  var by_language = Map<Language, Minimum>()
  for entry in text.split(',') {
    (name, some(digits)) = entry.cut('=') else return none
    language = try Language.of(name)
    if by_language.has(language) { return none }
    by_language[language] = try Minimum.of(try digits.parse_digits(10))
  }

  Minimums { by_language }
}

// Returns 0 for a language with no minimum.
pub fn Minimums.wanted(self, language: Language) -> Size { @by_language.get(language) else 0 }

// Returns the languages that have a minimum, in order of name.
pub fn Minimums.languages(self) -> List<Language> { @by_language.keys().sorted() }

pub fn Minimums.raise(edit self, language: Language) {
  if Minimum.of(@wanted(language) + 1) is some(minimum) { @by_language[language] = minimum }
}

pub fn Minimums.lower(edit self, language: Language) {
  if Minimum.of(@wanted(language) - 1) is some(minimum) {
    @by_language[language] = minimum
  } else {
    _ = @by_language.swap_remove(language)
  }
}

// Returns each place's language: every first place, then every second, and so on.
pub fn Minimums.places(self) -> List<Language> {
  var places = List<(Size, Language)>()
  for language, wanted in @by_language {
    for rank in 0..wanted { places.push((rank, language)) }
  }

  places.sorted().map(((_, language)) => language)
}

// Fills as many places as possible, and where there's a choice, the earlier ones.
pub fn Minimums.fill(self, agents: [Agent]) -> Cover {
  Cover.new(agents.map(as_if_free), @places())
}

// A call doesn't stop an agent from filling a place.
fn as_if_free(agent: Agent) -> Agent {
  if agent.is_on_duty() { Agent { ..agent, status: :ready, calls: [] } } else { agent }
}
