// The breaks that are under way or booked, and the earliest time at which another would fit. It
// looks only at speakers and places. Calls and callers are the plan's concern.
import ./events { Language }
import ./forecast { Forecast, Span }
import ./minimums { Minimums }
import ./roster { Agent }

// What a language has to keep while an agent is away.
pub type Need = speaker(Language) | minimum(Language)

pub type Start =
  | now
  | from(Moment, Need)  // Until then, other breaks leave nobody else to meet the need.
  | no_cover(Need)      // It couldn't be met even if everyone else were on duty.

// A time when no colleague who speaks the language is expected to be on duty.
data Gap { span: Span, language: Language }

// Something that keeps a break from starting before `end`.
data Obstacle { end: Moment, need: Need }

// A break that begins now may run this far into those forecast for earlier requests. Otherwise a
// GO NOW that only just fits would be gone before the supervisor could send it.
const allowance = 2m

pub type Schedule {
  agents: Frozen<List<Agent>>,
  pub readonly now: Moment,
  // Each agent's break, if they have one. If it has ended by `now`, they're late back.
  breaks: List<Span?>,
  // Who would fill the places if those who are late back stayed away.
  expected: Forecast,
  // Who would fill them if they all came back now.
  if_all_return: Forecast,
}
  claim @breaks.size == @agents.size
  claim @expected.size() == @agents.size and @if_all_return.size() == @agents.size

// The number of agents.
pub fn Schedule.size(self) -> Size { @agents.size }

// Starts with the breaks that are under way.
pub fn Schedule.new(take agents: Frozen<List<Agent>>, minimums: Minimums, now: Moment) -> Schedule {
  claim result.size() == agents.size

  breaks: List<Span?> = agents.map(agent => {
    if agent.status is :on_break(due_back) { Span { start: now, end: due_back } } else { none }
  })

  if_all_return = Forecast.new(agents, minimums)
  var expected = copy if_all_return, under_way = List<(Size, Span)>()
  for agent, away in breaks {
    span = away else continue
    if span.end <= now { expected.leave_out(agent) } else { under_way.push((agent, span)) }
  }

  // With the longest first, each break changes only the forecast's first stretch.
  var schedule = Schedule { agents, now, breaks, expected, if_all_return }
  for (agent, span) in reverse under_way.sorted_by(((_, each)) => each.end) {
    schedule.add_break(agent, span)
  }

  schedule
}

pub fn Schedule.add_break(edit self, agent: Size, span: Span) {
  require agent < @size()
  claim @size() == (old self).size()

  @breaks[agent] = span
  @expected.add_break(agent, span)
  @if_all_return.add_break(agent, span)
}

pub fn Schedule.earliest_start(self, agent: Size, length: Duration) -> Start {
  require agent < @size()

  if @lasting_need(agent) is some(need) { return :no_cover(need) }

  // A break that can't fit without someone who's late keeps its turn, as if they were back.
  forecast = if @expected.always_needs(agent) is none { @expected } else { @if_all_return }
  gaps = @gaps_without(agent)

  var last = find_obstacle(agent, @span_to_fit_now(length), gaps, forecast) else return :now
  loop {
    span = Span { start: last.end, end: last.end + length }
    last = find_obstacle(agent, span, gaps, forecast) else return :from(last.end, last.need)
  }
}

// Returns the part of a break that has to fit if it's to begin now. However short the break is,
// that includes its first instant.
fn Schedule.span_to_fit_now(self, length: Duration) -> Span {
  Span { start: @now, end: @now + max(length - allowance, 1us) }
}

// Returns a need that the others can't meet even once they're all back.
fn Schedule.lasting_need(self, agent: Size) -> Need? {
  require agent < @size()

  for language in @agents[agent].languages {
    if @is_only_speaker(agent, language) { return :speaker(language) }
  }

  :minimum(try @if_all_return.always_needs(agent))
}

fn Schedule.is_only_speaker(self, agent: Size, language: Language) -> Bool {
  every i, other in @agents { i == agent or not other.speaks(language) }
}

// Returns the gaps that the agent's languages would have, in order of their starts.
fn Schedule.gaps_without(self, agent: Size) -> List<Gap> {
  require agent < @size()

  var gaps = @agents[agent].languages.filter_map(language => @gap_without(agent, language))
  gaps.sort_by(gap => gap.span.start)
  gaps
}

// Each colleague has at most one break, so a language has at most one gap.
fn Schedule.gap_without(self, agent: Size, language: Language) -> Gap? {
  var all_away: Span? = none
  for i, other in @agents {
    if i == agent or not other.speaks(language) { continue }
    away = @breaks[i] else return none

    // Nobody knows when a late agent will be back, so the break has to fit around the others.
    if away.end <= @now { continue }
    all_away = if all_away is some(so_far) { try so_far.overlap(away) } else { away }
  }

  Gap { span: try all_away, language }
}

// Returns what would keep the agent from being away for the whole span, if anything.
fn find_obstacle(agent: Size, span: Span, gaps: [Gap], forecast: Forecast) -> Obstacle? {
  require agent < forecast.size()

  for gap in gaps {
    if gap.span.start < span.end and span.start < gap.span.end {
      return Obstacle { end: gap.span.end, need: :speaker(gap.language) }
    }
  }

  (end, language) = try forecast.needs_until(agent, span)
  Obstacle { end, need: :minimum(language) }
}
