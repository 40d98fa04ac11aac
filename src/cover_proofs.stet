// Why a search that fails shows that no other matching does better.
//
// The search ends with a set of languages whose free speakers all cover demands in that set. Any
// other matching has only those same agents for the set, so it can't cover more of one of its
// languages without covering less of another.
part of cover

// No speaker of `language` is spare, and any who covers a demand does so in a searched language.
spec fn is_exhausted(
  agents: [Agent],
  duties: [Duty],
  language: Language,
  searched: Set<Language>,
) -> Bool {
  every i, agent in agents {
    not agent.languages.has(language) or is_stuck(duties.get(i) else :unavailable, searched)
  }
}

spec fn is_stuck(duty: Duty, searched: Set<Language>) -> Bool {
  match duty {
    :unavailable => true
    :spare => false
    :covers(language) => searched.has(language)
  }
}

spec fn uses_everyone(agents: [Agent], duties: [Duty]) -> Bool {
  duties.size == agents.size
    and every i, agent in agents { not agent.is_free() or duties[i] is not :unavailable }
}

spec fn covers_one_of(duty: Duty, languages: [Language]) -> Bool {
  duty is :covers(language) and languages.has(language)
}

spec fn covering_any(duties: [Duty], languages: [Language]) -> Int {
  duties.count(duty => covers_one_of(duty, languages))
}

proof fn failed_search_is_full(
  agents: [Agent],
  duties: [Duty],
  ahead: [Language],
  language: Language,
  searched: Set<Language>,
) {
  require uses_everyone(agents, duties), searched.has(language)
  require every each: Language { covering(duties, each) <= demands_in(ahead, each) }
  require every each: Language {
    not searched.has(each) or is_exhausted(agents, duties, each, searched)
  }

  claim is_full(agents, duties, ahead, language)

  prove every other: List<Duty> {
    if are_possible(agents, other) and keeps_covered(other, duties, ahead) {
      covering(other, language) <= covering(duties, language)
    }
  } by {
    prove every i in 0..agents.size {
      if covers_one_of(other[i], searched.keys()) { covers_one_of(duties[i], searched.keys()) }
    }

    needs_no_more_agents(other, duties, searched.keys())
    gain_in_one_is_gain_in_all(other, duties, searched.keys(), language)
  }
}

proof fn needs_no_more_agents(other: [Duty], duties: [Duty], languages: [Language]) {
  require other.size == duties.size
  require every i in 0..duties.size {
    if covers_one_of(other[i], languages) { covers_one_of(duties[i], languages) }
  }

  claim covering_any(other, languages) <= covering_any(duties, languages)

  if duties.size > 0 {
    needs_no_more_agents(other[..other.size - 1], duties[..duties.size - 1], languages)
  }
}

proof fn gain_in_one_is_gain_in_all(
  other: [Duty],
  duties: [Duty],
  languages: [Language],
  language: Language,
) {
  require every each: Language { covering(other, each) >= covering(duties, each) }
  claim covering_any(other, languages) - covering_any(duties, languages)
    >= if languages.has(language) {
      covering(other, language) - covering(duties, language)
    } else {
      0
    }

  if languages.size > 0 {
    gain_in_one_is_gain_in_all(other, duties, languages[..languages.size - 1], language)

    // The last language adds to both sides, and no less to `other`'s.
    last_language_adds(other, languages)
    last_language_adds(duties, languages)
  }
}

proof fn last_language_adds(duties: [Duty], languages: [Language]) {
  require languages.size > 0

  spec last = languages[languages.size - 1]
  spec rest = languages[..languages.size - 1]
  claim covering_any(duties, languages)
    == covering_any(duties, rest) + if rest.has(last) { 0 } else { covering(duties, last) }
}

// Covering more demands in other languages, or having more demands ahead, never makes room.
proof fn stays_full(
  agents: [Agent],
  duties: [Duty],
  later: [Duty],
  ahead: [Language],
  more_ahead: [Language],
  language: Language,
) {
  require is_full(agents, duties, ahead, language)
  require every each: Language {
    covering(later, each) >= covering(duties, each)
      and demands_in(more_ahead, each) >= demands_in(ahead, each)
  }

  claim is_full(agents, later, more_ahead, language)
}
