// How times, figures and advice are put into words.
import zone { Zone }
import ./figures { Figures, Tally }
import ./plan { Advice }

pub const no_value = "–"

pub fn stopwatch(time: Duration) -> Text {
  require time >= 0s

  seconds = time.seconds()
  if time < 1h { return "{seconds / 60}:{(seconds % 60).zero_pad(2)}" }
  "{seconds / 3600}:{(seconds / 60 % 60).zero_pad(2)}:{(seconds % 60).zero_pad(2)}"
}

pub fn clock(zone: Zone, at: Moment) -> Text {
  time = zone.to_local(at).time
  "{time.hour.zero_pad(2)}:{time.minute.zero_pad(2)}:{time.second.zero_pad(2)}"
}

// It's rounded up, so that a break is never shown as starting before it's safe.
pub fn minute(zone: Zone, at: Moment) -> Text { clock(zone, at.round_up(1m))[..5] }

pub fn length(time: Duration) -> Text { "{time.round_up(1m) / 1m}m" }

pub fn longest_wait(tally: Tally) -> Text { stopwatch(tally.longest_wait else return no_value) }

pub fn prompt_share(tally: Tally) -> Text { "{tally.percent_prompt() else return no_value}%" }

// Sets the head count beside what the matching found.
pub fn headline(figures: Figures) -> Text {
  free = figures.free_agents.with_noun("agent", "agents")
  total = figures.total
  if total.waiting == 0 { return "{free} free, and nobody is waiting" }
  if total.uncovered() == 0 { return "{free} free, and every caller is covered" }

  shortages = figures.rows
    .filter(row => row.tally.uncovered() > 0)
    .map(row => "{row.language} {row.tally.uncovered()}")
  link = if figures.free_agents == 0 { "and" } else { "but" }
  "{free} free, {link} {total.uncovered().with_noun("caller", "callers")} uncovered: {shortages.join(", ")}"
}

// When a break that's in the queue can begin.
pub fn verdict(advice: Advice, zone: Zone) -> Text {
  claim (result == "GO NOW") == (advice is :go_now)

  match advice {
    :go_now => "GO NOW"
    :sent => "sent"
    :after_call => "after call"
    :callers_first(_) | :awaits_return(_) | :feed_is_down(_) => "wait"
    :from(time, _) => "from {minute(zone, time)}"
    :no_cover(_) => "no cover"
    :already_on_break => no_value
  }
}

// When a break could begin if it were asked for. This never says "go", since any two of these
// breaks may rule each other out.
pub fn outlook(advice: Advice, zone: Zone) -> Text {
  match advice {
    :go_now => "ok"
    :after_call => "soon"
    :callers_first(_) | :awaits_return(_) | :feed_is_down(_) => "wait"
    :from(time, _) => minute(zone, time)
    :no_cover(_) => "no"
    :sent | :already_on_break => no_value
  }
}

pub fn reason(advice: Advice) -> Text {
  match advice {
    :go_now => "Others can cover"
    :sent => "Counted as on a break"
    :after_call => "Once the call is done"
    :callers_first(language) => "Needed for {language} callers"
    :from(_, :speaker(language)) => "Once {language} has cover"
    :from(_, :minimum(language)) => "Once {language} minimum has cover"
    :awaits_return(:speaker(language)) => "{language} cover is late back"
    :awaits_return(:minimum(language)) => "{language} minimum: cover is late back"
    :no_cover(:speaker(language)) => "The only {language} speaker"
    :no_cover(:minimum(language)) => "Needed for {language} minimum"
    :already_on_break => "Already on one"
    :feed_is_down(:unreadable) => "The feed can't be read"
    :feed_is_down(:silent) => "The feed is silent"
  }
}
