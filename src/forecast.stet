// Who would fill the places at each time to come, as agents leave for breaks and return.
//
// A long queue takes tens of thousands of searches, so this has its own matching, on numbered
// languages, which is far quicker than a Cover. It needn't prefer one place to another, since it
// asks only whether fewer would be filled.
import ./events { Language }
import ./minimums { Minimums }
import ./roster { Agent }

// The time from `start` up to, but not including, `end`.
pub data Span { start: Moment, end: Moment }

pub fn Span.overlap(self, other: Span) -> Span? {
  common = Span { start: max(@start, other.start), end: min(@end, other.end) }
  if common.start < common.end { common } else { none }
}

// What an agent does about places. They're `unavailable` while on a break, or if they speak no
// language that has a minimum. `fills` has a position in the forecast's `languages`.
type Role = unavailable | spare | fills(Size)

// A time in which nobody leaves or returns. It starts at the end of the one before.
data Stretch { end: Moment, roles: List<Role> }

// `speakers` lists the agents for each of `languages`. `stretches` are in order of time, and
// `afterward` is for when all the breaks are over.
pub type Forecast {
  languages: List<Language>,
  speakers: List<List<Size>>,
  stretches: List<Stretch> = [],
  afterward: List<Role>,
}
  claim @speakers.size == @languages.size and is_in_range(@speakers, @afterward)
  claim every stretch in @stretches {
    stretch.roles.size == @afterward.size and is_in_range(@speakers, stretch.roles)
  }

// Each number that stands for an agent or a language is a position in its list.
spec fn is_in_range(speakers: [List<Size>], roles: [Role]) -> Bool {
  every agents in speakers {
    every agent in agents { agent < roles.size }
  }
    and every role in roles {
      if role is :fills(language) { language < speakers.size }
    }
}

// The number of agents.
pub fn Forecast.size(self) -> Size { @afterward.size }

// Starts with every agent on duty.
pub fn Forecast.new(agents: [Agent], minimums: Minimums) -> Forecast {
  claim result.size() == agents.size

  languages = minimums.languages()
  speakers = languages.map(language => speakers_of(agents, language))

  // Those who can't fill any place are left out, so that their breaks take no work.
  var roles = agents.map(agent => {
    if languages.any(language => agent.speaks(language)) { Role.spare } else { Role.unavailable }
  })

  for number, language in languages {
    invariant is_in_range(speakers, roles) and roles.size == agents.size

    for _ in 0..minimums.wanted(language) {
      var searched = List.filled(speakers.size, false)
      if not fill_one_more(speakers, edit roles, number, edit searched) { break }
    }
  }

  Forecast { languages, speakers, afterward: roles }
}

fn speakers_of(agents: [Agent], language: Language) -> List<Size> {
  claim every agent in result { agent < agents.size }

  var speakers = List<Size>()
  for i, agent in agents {
    if agent.speaks(language) { speakers.push(i) }
  }

  speakers
}

// Takes the agent away for good.
pub fn Forecast.leave_out(edit self, agent: Size) {
  require agent < @size()
  claim @size() == (old self).size()

  _ = remove(@speakers, edit @afterward, agent)
  for edit stretch in @stretches { _ = remove(@speakers, edit stretch.roles, agent) }
}

pub fn Forecast.add_break(edit self, agent: Size, span: Span) {
  require agent < @size()
  claim @size() == (old self).size()

  if @afterward[agent] is :unavailable { return }
  @split(span.start)
  @split(span.end)
  for edit stretch in @stretches {
    if span.start < stretch.end <= span.end { _ = remove(@speakers, edit stretch.roles, agent) }
  }
}

// Makes sure that a stretch ends at this time.
fn Forecast.split(edit self, end: Moment) {
  at = @stretches.find_where(stretch => stretch.end >= end)
    else return @stretches.push(Stretch { end, roles: @afterward })

  if @stretches[at].end > end { @stretches.insert(at, Stretch { ..@stretches[at], end }) }
}

// Returns a language if the agent's leaving would cost a place even once all the breaks are over.
pub fn Forecast.always_needs(self, agent: Size) -> Language? {
  require agent < @size()

  @needs(@afterward, agent)
}

// Of the stretches that overlap `span`, finds the last in which the agent's leaving would cost a
// place. Returns its end, and the language whose place the agent fills then.
pub fn Forecast.needs_until(self, agent: Size, span: Span) -> (Moment, Language)? {
  require agent < @size()

  for i, stretch in reverse @stretches {
    if stretch.end <= span.start { break }
    if i > 0 and @stretches[i - 1].end >= span.end { continue }
    if @needs(stretch.roles, agent) is some(language) { return (stretch.end, language) }
  }

  none
}

fn Forecast.needs(self, roles: [Role], agent: Size) -> Language? {
  proved require is_in_range(@speakers, roles) and agent < roles.size

  :fills(number) = roles[agent] else return none
  var others = copy roles
  if remove(@speakers, edit others, agent) { none } else { @languages[number] }
}

// Takes the agent away, and returns whether the others can fill as many places.
fn remove(speakers: [List<Size>], edit roles: List<Role>, agent: Size) -> Bool {
  proved require is_in_range(speakers, roles) and agent < roles.size
  claim is_in_range(speakers, roles) and roles.size == old roles.size

  :fills(language) = replace(edit roles[agent], :unavailable) else return true
  var searched = List.filled(speakers.size, false)
  fill_one_more(speakers, edit roles, language, edit searched)
}

// Looks for a spare speaker, or else one whose own place can be filled again in the same way.
fn fill_one_more(
  speakers: [List<Size>],
  edit roles: List<Role>,
  language: Size,
  edit searched: List<Bool>,
) -> Bool {
  proved require is_in_range(speakers, roles)
    and language < speakers.size
    and searched.size == speakers.size
  claim is_in_range(speakers, roles)
    and roles.size == old roles.size
    and searched.size == speakers.size

  searched[language] = true
  for agent in speakers[language] {
    if roles[agent] is :spare {
      roles[agent] = :fills(language)
      return true
    }
  }

  for agent in speakers[language] {
    :fills(other) = roles[agent] else continue
    if not searched[other] and fill_one_more(speakers, edit roles, other, edit searched) {
      roles[agent] = :fills(language)
      return true
    }
  }

  false
}
