import ./helpers { board_after }

fn figures_after(script: Str, at: Int, period: Period = :hour) -> Figures {
  board = board_after(script)
  now = Moment.from_seconds(at)
  measure(board.calls, board.plan(now, outage: none), now, period, target: 30s)
}

test "a shortage shows though there are more free agents than callers" {
  figures = figures_after(
    """
      0 sign_in Ana Spanish Somali Somali
      0 sign_in Ben English
      0 sign_in Cy English
      0 sign_in Dee English
      0 sign_in Eve Spanish Arabic
      0 break Eve
      10 call a Somali
      20 call b Spanish
      30 call c Spanish
      """,
    at: 100,
  )
  expect figures.free_agents == 4 and figures.total.uncovered() == 2
  expect figures.total == Tally { waiting: 3, covered: 1, longest_wait: 90s, on_duty: 4 }
  expect figures.rows == [
    Row { language: "Spanish", tally: Tally { waiting: 2, longest_wait: 80s, on_duty: 1 } },
    Row { language: "Arabic", tally: Tally {} },
    Row { language: "English", tally: Tally { on_duty: 3 } },
    Row {
      language: "Somali",
      tally: Tally { waiting: 1, covered: 1, longest_wait: 90s, on_duty: 1 },
    },
  ]
}

test "a caller shows up even if nobody speaks their language" {
  expect figures_after("0 call a Hmong", at: 5).rows
    == [Row { language: "Hmong", tally: Tally { waiting: 1, longest_wait: 5s } }]
}

const four_calls = """
  0 sign_in Ana English Somali
  0 call just_in_time English
  30 answer just_in_time Ana
  40 hang_up just_in_time
  40 call late English
  71 answer late Ana
  80 hang_up late
  80 call gave_up English
  85 hang_up gave_up
  100 call transferred English
  120 answer transferred Ana
  130 transfer transferred Somali
  150 answer transferred Ana
  """

test "the share counts abandoned calls, and judges a transferred one by its whole wait" {
  figures = figures_after(four_calls, at: 200)
  expect figures.rows.map(row => row.tally) == [
    Tally { on_duty: 1, answered: 2, answered_promptly: 1, abandoned: 1 },
    Tally { on_duty: 1, answered: 1 },
  ]
  expect figures.rows.map(row => row.tally.percent_prompt()) == [33, 0]
  expect figures.total.percent_prompt() == 25
}

test "only the period's calls count" {
  expect figures_after(four_calls, at: 985, :quarter_hour).total
    == Tally { on_duty: 1, answered: 1, abandoned: 1 }
  expect figures_after(four_calls, at: 4000, :hour).total.percent_prompt() is none
  expect figures_after(four_calls, at: 4000, :day).total.percent_prompt() == 25
}

expect Tally { answered: 1000, answered_promptly: 999 }.percent_prompt() == 99
