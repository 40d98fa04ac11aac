// How times and figures are put into words.
import zone { Zone }
import ./figures { Figures, Tally }

pub const no_value = "–"

pub fn stopwatch(time: Duration) -> Text {
  require time >= 0s

  seconds = time.seconds()
  if time < 1h { return "{seconds / 60}:{(seconds % 60).zero_pad(2)}" }
  "{seconds / 3600}:{(seconds / 60 % 60).zero_pad(2)}:{(seconds % 60).zero_pad(2)}"
}

pub fn clock(zone: Zone, at: Moment) -> Text {
  time = zone.to_local(at).time
  "{time.hour.zero_pad(2)}:{time.minute.zero_pad(2)}:{time.second.zero_pad(2)}"
}

pub fn longest_wait(tally: Tally) -> Text { stopwatch(tally.longest_wait else return no_value) }

pub fn prompt_share(tally: Tally) -> Text { "{tally.percent_prompt() else return no_value}%" }

// Sets the head count beside what the matching found.
pub fn headline(figures: Figures) -> Text {
  free = figures.free_agents.with_noun("agent", "agents")
  total = figures.total
  if total.waiting == 0 { return "{free} free, and nobody is waiting" }
  if total.uncovered() == 0 { return "{free} free, and every caller is covered" }

  shortages = figures.rows
    .filter(row => row.tally.uncovered() > 0)
    .map(row => "{row.language} {row.tally.uncovered()}")
  link = if figures.free_agents == 0 { "and" } else { "but" }
  "{free} free, {link} {total.uncovered().with_noun("caller", "callers")} uncovered: {shortages.join(", ")}"
}
