// Who would fill the places at each time to come, as agents leave for breaks and return.
import ./cover { Cover }
import ./events { Language }

// The time from `start` up to, but not including, `end`.
pub data Span { start: Moment, end: Moment }

// A time in which nobody leaves or returns. It starts at the end of the one before.
data Stretch { end: Moment, places: Cover }

// `stretches` are in order of time, and `afterward` is for when all the breaks are over.
pub type Forecast { stretches: List<Stretch> = [], afterward: Cover }

pub fn Forecast.new(take places: Cover) -> Forecast { Forecast { afterward: places } }

pub fn Forecast.add_absence(edit self, agent: Size, absence: Span) {
  if @afterward.duties[agent] is :unavailable { return }
  @split(absence.start)
  @split(absence.end)
  for edit stretch in @stretches {
    if absence.start < stretch.end <= absence.end { stretch.places.remove(agent) }
  }
}

// Makes sure that a stretch ends at this time.
fn Forecast.split(edit self, end: Moment) {
  at = @stretches.find_where(stretch => stretch.end >= end)
    else return @stretches.push(Stretch { end, places: @afterward })

  if @stretches[at].end > end { @stretches.insert(at, Stretch { ..@stretches[at], end }) }
}

// Returns a language if the agent's leaving would cost a place even once all the breaks are over.
pub fn Forecast.always_needs(self, agent: Size) -> Language? { @afterward.needs(agent) }

// Of the stretches that overlap `absence`, finds the last in which the agent's leaving would cost a
// place. Returns its end, and the language whose place the agent fills then.
pub fn Forecast.needs_until(self, agent: Size, absence: Span) -> (Moment, Language)? {
  for i, stretch in reverse @stretches {
    if stretch.end <= absence.start { break }
    if i > 0 and @stretches[i - 1].end >= absence.end { continue }
    if stretch.places.needs(agent) is some(language) { return (stretch.end, language) }
  }

  none
}
