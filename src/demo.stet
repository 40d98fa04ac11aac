// A made-up hotline, for trying the board without a phone system. It reports ordinary events, and
// its agents take their breaks when the board tells them to.
import random
import ./board { Board }
import ./events {
  Answer, Arrival, ByAgent, Change, Event, HangUp, Language, Name, SignIn, Transfer,
}
import ./roster { Agent }

const staff: List<SignIn> = [
  SignIn { agent: "Amina", languages: ["Somali", "Arabic"] },
  SignIn { agent: "Ben", languages: ["English"] },
  SignIn { agent: "Carmen", languages: ["Spanish", "English"] },
  SignIn { agent: "Dana", languages: ["English"] },
  SignIn { agent: "Diego", languages: ["Spanish"] },
  SignIn { agent: "Grace", languages: ["English"] },
  SignIn { agent: "Hodan", languages: ["Somali", "English"] },
  SignIn { agent: "Linh", languages: ["Vietnamese", "English"] },
  SignIn { agent: "Mei", languages: ["Mandarin", "Vietnamese"] },
  SignIn { agent: "Omar", languages: ["Arabic", "English"] },
  SignIn { agent: "Rosa", languages: ["Spanish", "English"] },
  SignIn { agent: "Sam", languages: ["English"] },
]

const first_requests: List<Name> = ["Hodan", "Amina", "Ben", "Mei"]

// Each language, and the mean time between its calls.
const demand: List<(Language, Duration)> = [
  ("English", 90s),
  ("Spanish", 130s),
  ("Somali", 7m),
  ("Vietnamese", 8m),
  ("Arabic", 9m),
  ("Mandarin", 15m),
]

const warm_up = 1h

// Nobody hangs up before they've waited this long.
const least_patience = 30s

// These are the mean times until each thing happens.
const time_to_answer = 8s
const time_to_give_up = 3m
const time_to_finish_call = 4m
const time_to_transfer = 45m
const time_to_wrap_up = 25s
const time_to_leave = 45s
const time_to_come_back = 30s

pub type Demo { pub readonly now: Moment, rng: random.Rng, call_count: Size = 0 }

// Fills an empty board with the hour before `now`, and a few requests.
pub fn Demo.start(edit board: Board, now: Moment, seed: Int) -> Demo {
  var demo = Demo { now: now - warm_up, rng: random.new(seed) }
  for agent in staff { demo.report(edit board, :sign_in(agent)) }
  demo.advance(edit board, warm_up)
  for name in first_requests {
    board.request_break(name) catch _ { panic("everyone is on duty, and nobody is queued") }
  }

  demo
}

pub fn Demo.advance(edit self, edit board: Board, time: Duration) {
  for _ in 0..time.seconds() {
    @now += 1s
    @move_callers(edit board)
    plan = board.plan(@now, outage: none)
    for agent in board.roster.agents() {
      is_told_to_go = plan.advice_for(agent.name) is some(:go_now | :sent)
      change = @next_change(board, agent, is_told_to_go) else continue
      @report(edit board, change)
    }
  }
}

fn Demo.move_callers(edit self, edit board: Board) {
  for (language, interval) in demand {
    if @happens(interval) {
      @call_count += 1
      @report(edit board, :call(Arrival { call: "call {@call_count}", language }))
    }
  }

  for caller in board.calls.waiting(@now) {
    if caller.wait >= least_patience and @happens(time_to_give_up) {
      @report(edit board, :hang_up(HangUp { call: caller.id }))
    }
  }
}

// Returns what the agent does in this second, if anything.
fn Demo.next_change(edit self, board: Board, agent: Agent, is_told_to_go: Bool) -> Change? {
  if agent.calls.keys().first() is some(call) {
    if @happens(time_to_finish_call) { return :hang_up(HangUp { call }) }
    if not @happens(time_to_transfer) { return none }
    return :transfer(Transfer { call, language: demand[@rng.below(demand.size)].0 })
  }

  by_agent = ByAgent { agent: agent.name }
  match agent.status {
    :wrapping_up => if @happens(time_to_wrap_up) { return :ready(by_agent) }
    :on_break(due_back) => if @now >= due_back and @happens(time_to_come_back) {
      return :ready(by_agent)
    }
    :ready if is_told_to_go => if @happens(time_to_leave) { return :start_break(by_agent) }
    :ready => if @happens(time_to_answer) {
      callers = board.calls.waiting(@now)
      caller = try callers.first_where(each => agent.speaks(each.language))
      return :answer(Answer { call: caller.id, agent: agent.name })
    }
  }

  none
}

// Returns whether something that takes `mean_time` on average happens in this second.
fn Demo.happens(edit self, mean_time: Duration) -> Bool { @rng.below(mean_time.seconds()) == 0 }

fn Demo.report(self, edit board: Board, take change: Change) {
  board.apply(Event { at: @now, change }, @now) catch _ {
    panic("the demo names only what it has made")
  }
}
