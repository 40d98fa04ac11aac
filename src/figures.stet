// The numbers on the board, for each language and for the whole hotline.
import ./calls { Caller, Calls, Outcome }
import ./events { Language }
import ./plan { Plan }
import ./roster { Agent }

// How far back answered and abandoned calls are counted.
pub table Period | length: Duration | title: Str   | next: Period {
  quarter_hour   | 15m              | "15 minutes" | :hour
  hour           | 1h               | "hour"       | :day
  day            | 24h              | "24 hours"   | :quarter_hour
}

pub data Tally {
  waiting: Size = 0,
  covered: Size = 0,
  longest_wait: Duration? = none,
  on_duty: Size = 0,
  answered: Size = 0,
  answered_promptly: Size = 0,
  abandoned: Size = 0,
}

// `wanted` is the language's minimum, or 0, and `filled` is how many of those places are filled.
pub data Row { language: Language, tally: Tally, filled: Size = 0, wanted: Size = 0 }

// The languages with uncovered callers come first in `rows`, then those with empty places, and
// otherwise they're in order of name.
pub data Figures { rows: List<Row>, total: Tally, free_agents: Size }

pub fn Tally.uncovered(self) -> Int { @waiting - @covered }

pub fn Row.has_empty_places(self) -> Bool { @filled < @wanted }

fn Row.group(self) -> Int {
  if @tally.uncovered() > 0 { 0 } else if @has_empty_places() { 1 } else { 2 }
}

// An abandoned call counts against the share. It's rounded down, so that 100% means every call.
pub fn Tally.percent_prompt(self) -> Int? {
  count = @answered + @abandoned
  if count == 0 { none } else { 100 * @answered_promptly / count }
}

fn Tally.add_caller(edit self, wait: Duration) {
  @waiting += 1
  @longest_wait = max(@longest_wait else 0s, wait)
}

fn Tally.add_outcome(edit self, outcome: Outcome, target: Duration) {
  if outcome.is_answered { @answered += 1 } else { @abandoned += 1 }
  if outcome.is_answered and outcome.wait <= target { @answered_promptly += 1 }
}

// The tally counts each of the language's callers and outcomes once. If `only` is none, it's the
// tally of all languages together.
spec fn counts(
  tally: Tally,
  only: Language?,
  callers: [Caller],
  outcomes: [Outcome],
  target: Duration,
) -> Bool {
  tally.waiting == callers.count(each => is_in(each.language, only))
    and tally.abandoned
      == outcomes.count(each => is_in(each.language, only) and not each.is_answered)
    and tally.answered == outcomes.count(each => is_in(each.language, only) and each.is_answered)
    and tally.answered_promptly == outcomes.count(
      each => is_in(each.language, only) and each.is_answered and each.wait <= target
    )
}

spec fn is_in(language: Language, only: Language?) -> Bool { only is none or only == language }

spec fn all_count(
  tallies: Map<Language, Tally>,
  total: Tally,
  callers: [Caller],
  outcomes: [Outcome],
  target: Duration,
) -> Bool {
  counts(total, none, callers, outcomes, target) and every language: Language {
    counts(tallies.get(language) else Tally {}, language, callers, outcomes, target)
  }
}

// A call is answered promptly if its whole wait is at most `target`.
pub fn measure(calls: Calls, plan: Plan, now: Moment, period: Period, target: Duration) -> Figures {
  spec callers = calls.waiting(now)
  spec outcomes = calls.outcomes_since(now - period.length)
  claim counts(result.total, none, callers, outcomes, target)
  claim every row in result.rows { counts(row.tally, row.language, callers, outcomes, target) }

  // No language has two rows, and one with no row has nothing to count.
  claim result.rows.all_distinct(row => row.language)
  claim every language: Language {
    result.rows.any(row => row.language == language)
      or counts(Tally {}, language, callers, outcomes, target)
  }

  claim every row in result.rows {
    row.tally.covered == plan.callers.current.count(row.language)
  }

  // A language with a minimum has a row, and each row has the plan's places.
  claim every language in plan.minimums.languages() {
    result.rows.any(row => row.language == language)
  }

  claim every row in result.rows {
    row.filled == plan.places.current.count(row.language)
      and row.wanted == plan.minimums.wanted(row.language)
  }

  cover = plan.callers.current
  var (tallies, total) = count_all(calls, cover.agents, now, period, target)
  kept = plan.minimums.languages()
  for at, language in kept {
    invariant all_count(tallies, total, callers, outcomes, target)
    invariant every each in kept[..at] { tallies.has(each) }

    _ = tallies.get_or_insert(language, Tally {})
  }

  var rows = tallies.map((language, tally) => Row {
    language,
    tally: Tally { ..tally, covered: cover.count(language) },
    filled: plan.places.current.count(language),
    wanted: plan.minimums.wanted(language),
  })

  prove every language: Language {
    if tallies.has(language) { rows.any(row => row.language == language) }
  }

  rows.sort_by(row => (row.group(), row.language[..]))
  total.covered = rows.sum(row => row.tally.covered)
  Figures { rows, total, free_agents: cover.agents.count(agent => agent.is_free()) }
}

// Returns a tally for each language that's spoken or has calls, and their total.
fn count_all(
  calls: Calls,
  agents: [Agent],
  now: Moment,
  period: Period,
  target: Duration,
) -> (Map<Language, Tally>, Tally) {
  spec callers = calls.waiting(now)
  claim all_count(result.0, result.1, callers, calls.outcomes_since(now - period.length), target)

  var tallies = Map<Language, Tally>(), total = Tally {}
  for agent in agents {
    invariant all_count(tallies, total, [], [], target)

    if not agent.is_on_break() { total.on_duty += 1 }
    for language in Set.of(agent.languages) {
      invariant all_count(tallies, total, [], [], target)

      edit tally = tallies.get_or_insert(language, Tally {})
      if not agent.is_on_break() { tally.on_duty += 1 }
    }
  }

  for at, caller in calls.waiting(now) {
    invariant all_count(tallies, total, callers[..at], [], target)

    tallies.get_or_insert(caller.language, Tally {}).add_caller(caller.wait)
    total.add_caller(caller.wait)
  }

  from = now - period.length
  spec var seen: [Outcome] = []
  calls.each_outcome(from, outcome => {
    invariant all_count(tallies, total, callers, seen, target)

    spec seen = seen + [outcome]
    tallies.get_or_insert(outcome.language, Tally {}).add_outcome(outcome, target)
    total.add_outcome(outcome, target)
  })

  prove seen == calls.ended.filter(outcome => outcome.at >= from) + calls.answered_since(from)

  (tallies, total)
}
