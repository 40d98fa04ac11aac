// The numbers on the board, for each language and for the whole hotline.
import ./calls { Calls, Outcome }
import ./cover { Cover }
import ./events { Language }

// How far back answered and abandoned calls are counted.
pub table Period | length: Duration | title: Str   | next: Period {
  quarter_hour   | 15m              | "15 minutes" | :hour
  hour           | 1h               | "hour"       | :day
  day            | 24h              | "24 hours"   | :quarter_hour
}

pub data Tally {
  waiting: Size = 0,
  covered: Size = 0,
  longest_wait: Duration? = none,
  on_duty: Size = 0,
  answered: Size = 0,
  answered_promptly: Size = 0,
  abandoned: Size = 0,
}

pub data Row { language: Language, tally: Tally }

// The languages with uncovered callers come first in `rows`, and otherwise they're in order of
// name.
pub data Figures { rows: List<Row>, total: Tally, free_agents: Size }

pub fn Tally.uncovered(self) -> Int { @waiting - @covered }

// An abandoned call counts against the share. It's rounded down, so that 100% means every call.
pub fn Tally.percent_prompt(self) -> Int? {
  count = @answered + @abandoned
  if count == 0 { none } else { 100 * @answered_promptly / count }
}

fn Tally.add_caller(edit self, wait: Duration) {
  @waiting += 1
  @longest_wait = max(@longest_wait else 0s, wait)
}

fn Tally.add_outcome(edit self, outcome: Outcome, target: Duration) {
  if outcome.is_answered { @answered += 1 } else { @abandoned += 1 }
  if outcome.is_answered and outcome.wait <= target { @answered_promptly += 1 }
}

// A call is answered promptly if its whole wait is at most `target`.
pub fn measure(
  calls: Calls,
  cover: Cover,
  now: Moment,
  period: Period,
  target: Duration,
) -> Figures {
  var tallies = Map<Language, Tally>(), total = Tally {}
  for agent in cover.agents {
    if agent.is_on_duty() { total.on_duty += 1 }
    for language in Set.of(agent.languages) {
      edit tally = tallies.get_or_insert(language, Tally {})
      if agent.is_on_duty() { tally.on_duty += 1 }
    }
  }

  for caller in calls.waiting(now) {
    tallies.get_or_insert(caller.language, Tally {}).add_caller(caller.wait)
    total.add_caller(caller.wait)
  }

  calls.each_outcome(now - period.length, outcome => {
    tallies.get_or_insert(outcome.language, Tally {}).add_outcome(outcome, target)
    total.add_outcome(outcome, target)
  })

  var rows = tallies.map((language, tally) => Row {
    language,
    tally: Tally { ..tally, covered: cover.count(language) },
  })

  rows.sort_by(row => (row.tally.uncovered() == 0, row.language[..]))
  total.covered = rows.sum(row => row.tally.covered)
  Figures { rows, total, free_agents: cover.agents.count(agent => agent.is_free()) }
}
