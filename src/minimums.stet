// How many agents the supervisor wants each language to keep.
import ./events { Language }

const largest_minimum = 99

type Minimum = Int where 1 <= it <= largest_minimum

pub type Minimums { by_language: Map<Language, Minimum> }

pub fn Minimums.new() -> Minimums { Minimums { by_language: Map() } }

// Reads a list such as "English=4,Haitian Creole=2".
pub fn Minimums.parse(text: Str) -> Minimums? {
  var by_language = Map<Language, Minimum>()
  for entry in text.split(',') {
    (name, some(digits)) = entry.cut('=') else return none
    language = try Language.of(name)
    if by_language.has(language) { return none }
    by_language[language] = try Minimum.of(try digits.parse_digits(10))
  }

  Minimums { by_language }
}

// Returns 0 for a language with no minimum.
pub fn Minimums.wanted(self, language: Language) -> Size { @by_language.get(language) else 0 }

// Returns the languages that have a minimum, in order of name.
pub fn Minimums.languages(self) -> List<Language> { @by_language.keys().sorted() }
