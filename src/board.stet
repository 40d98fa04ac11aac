// All that the board knows: what the feed has reported, and the supervisor's queue of breaks and
// settings. This file has what the supervisor's keys do, apart from `x` and `u`.
part board_events, board_plan, board_undo

import ./agent_rules
import ./break_queue { BreakQueue, Request }
import ./call_rules
import ./calls { Calls }
import ./events { CallId, Change, Event, Language, Name }
import ./plan { Outage, Plan }
import ./roster { Agent, Roster }
import ./settings { Settings }

// Why an agent can't join the queue.
pub type Refusal = not_signed_in | absent | already_on_break | already_queued

pub type Board {
  pub readonly settings: Settings,
  pub readonly calls: Calls,
  pub readonly roster: Roster,
  pub readonly queue: BreakQueue,
  pub readonly last_event: Moment? = none,
  pub readonly undo: Undo = :nothing_canceled,
}
  // Each request is from an agent who's signed in, and isn't absent or on a break.
  claim every request in @queue.requests {
    @roster.get(request.agent) is some(agent) and agent.status is not :on_break(_)
  }
  claim every request in @queue.requests { not @roster.absent.has(request.agent) }

  // The calls and the roster have the limits that the settings give.
  claim @calls.lost_after == @settings.lost_after
  claim @roster.absent_after == @settings.absent_after

pub fn Board.new(take settings: Settings = Settings {}) -> Board {
  Board {
    calls: Calls.new(settings.lost_after),
    roster: Roster.new(settings.absent_after),
    queue: BreakQueue.new(),
    settings,
  }
}

fn Board.refusal_to_queue(self, name: Name) -> Refusal? {
  agent = @roster.get(name) else return :not_signed_in
  if @roster.absent.has(name) { return :absent }
  if agent.is_on_break() { return :already_on_break }
  if @queue.position_of(name) is not none { :already_queued } else { none }
}

pub fn Board.request_break(edit self, name: Name) {
  if @refusal_to_queue(name) is some(refusal) { fail refusal }
  @queue.insert(@queue.requests.size, Request { agent: name, length: @settings.usual_break })
}

// Marks the request as sent, if it says GO NOW.
pub fn Board.send(edit self, name: Name, now: Moment, outage: Outage?) {
  spec may_go = (old self).plan(now, outage).advice_for(name) == :go_now
  claim @queue.requests.size == (old @queue.requests).size
  claim every i, before in old @queue.requests {
    @queue.requests[i]
      == if may_go and before.agent == name { Request { ..before, sent_at: now } } else { before }
  }

  if @queue.position_of(name) is none { return }
  if @plan(now, outage).advice_for(name) != :go_now { return }
  @queue.mark_sent(name, now)
  @undo.note(name, :was_sent)
}

pub fn Board.move_to_front(edit self, name: Name) { @queue.move_to_front(name) }

pub fn Board.lengthen_break(edit self, name: Name) { @queue.lengthen(name) }

pub fn Board.shorten_break(edit self, name: Name) { @queue.shorten(name) }

pub fn Board.raise_minimum(edit self, language: Language) { @settings.minimums.raise(language) }

pub fn Board.lower_minimum(edit self, language: Language) { @settings.minimums.lower(language) }
