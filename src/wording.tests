import ./figures { Row }
import ./helpers { nine }

fn minute_after_nine(time: Duration) -> Text { minute(Zone.new_utc(), nine + time) }

test minute_after_nine {
  0s        => "09:00"
  1us       => "09:01"
  29s       => "09:01"
  60s       => "09:01"
  59m + 1s  => "10:00"
  15h - 30s => "00:00"
}

test "a break is shown at the first whole minute that's safe" (ms: u16) {
  safe = nine + 20ms * Int(ms)
  first =
    List.filled_by(30, n => n).find_where(n => nine + 1m * n >= safe) else panic("it's sooner")
  advice = Advice.from(safe, :speaker("Somali"))
  expect verdict(advice, Zone.new_utc()) == "from 09:{first.zero_pad(2)}"
  expect outlook(advice, Zone.new_utc()) == "09:{first.zero_pad(2)}"
}

// What's shown in the queue, in the agents' Break column, and as the reason.
fn words_for(advice: Advice) -> (Text, Text, Text) {
  (verdict(advice, Zone.new_utc()), outlook(advice, Zone.new_utc()), reason(advice))
}

test words_for {
  :go_now                            => ("GO NOW", "ok", "Others can cover")
  :sent                              => ("sent", "–", "Counted as on a break")
  :after_call                        => ("after call", "soon", "Once the call is done")
  :callers_first("Somali")           => ("wait", "wait", "Needed for Somali callers")
  :from(nine, :speaker("Somali"))    => ("from 09:00", "09:00", "Once Somali has cover")
  :awaits_return(:speaker("Somali")) => ("wait", "wait", "Somali cover is late back")
  :no_cover(:speaker("Somali"))      => ("no cover", "no", "The only Somali speaker")
  :from(nine, :minimum("Thai"))      => ("from 09:00", "09:00", "Once Thai minimum has cover")
  :awaits_return(:minimum("Thai"))   => ("wait", "wait", "Thai minimum: cover is late back")
  :no_cover(:minimum("Thai"))        => ("no cover", "no", "Needed for Thai minimum")
  :already_on_break                  => ("–", "–", "Already on one")
  :feed_is_down(:silent)             => ("wait", "wait", "The feed is silent")
  :feed_is_down(:unreadable)         => ("wait", "wait", "The feed can't be read")
}

test stopwatch {
  0s            => "0:00"
  59.9s         => "0:59"
  1h - 1s       => "59:59"
  1h            => "1:00:00"
  26h + 3m + 4s => "26:03:04"
}

test length {
  1s       => "1m"
  15m      => "15m"
  90m + 1s => "91m"
}

fn headline_for(free_agents: Size, somali: Tally) -> Text {
  english = Row { language: "English", tally: Tally {} }
  rows: List<Row> = [Row { language: "Somali", tally: somali }, english]
  headline(Figures { rows, total: somali, free_agents })
}

test headline_for {
  1, Tally {}                         => "1 agent free, and nobody is waiting"
  2, Tally { waiting: 2, covered: 2 } => "2 agents free, and every caller is covered"
  2, Tally { waiting: 2, covered: 1 } => "2 agents free, but 1 caller uncovered: Somali 1"
  0, Tally { waiting: 2 }             => "0 agents free, and 2 callers uncovered: Somali 2"
}
