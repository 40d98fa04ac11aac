// All that the board knows: what the feed has reported, and the supervisor's queue of breaks
// and minimums.
part board_plan, board_undo

import ./agent_rules
import ./break_queue { BreakQueue, Request }
import ./call_rules
import ./calls { Calls, default_lost_after }
import ./events { Answer, ByAgent, CallId, Event, Language, Name, SignIn }
import ./minimums { Minimums }
import ./plan { Outage, Plan }
import ./roster { Agent, Roster, Status, default_absent_after }

pub table Refusal  | message: Str {
  not_signed_in    | "isn't signed in"
  absent           | "is absent"
  already_on_break | "is already on a break"
  already_queued   | "is already in the queue"
  answered_call    | "was sent, but has since answered a call"
  went_off_duty    | "was sent, but has since been off duty"
}

pub type Board {
  pub readonly calls: Calls,
  pub readonly roster: Roster,
  pub readonly queue: BreakQueue,
  pub readonly usual_break: Duration,
  pub readonly minimums: Minimums,
  pub readonly last_event: Moment? = none,
  pub readonly undo: Undo = :nothing_canceled,
}
  // Each request is from an agent who's signed in, and isn't absent or on a break.
  claim every request in @queue.requests {
    @roster.get(request.agent) is some(agent) and agent.status is not :on_break(_)
  }
  claim every request in @queue.requests { not @roster.absent.has(request.agent) }

pub fn Board.new(
  usual_break: Duration,
  lost_after: Duration = default_lost_after,
  take minimums: Minimums = Minimums.new(),
  absent_after: Duration = default_absent_after,
) -> Board {
  Board {
    calls: Calls.new(lost_after),
    roster: Roster.new(absent_after),
    queue: BreakQueue.new(),
    usual_break,
    minimums,
  }
}

// Fails if the event names a call or an agent that isn't known. What it says about the rest still
// takes effect, or else a busy agent could look free, or a waiting caller be left off the board.
pub fn Board.apply(edit self, event: Event, read_at: Moment) {
  claim call_rules.call_starts_a_wait(old @calls, event, @calls)
  claim call_rules.answer_ends_the_wait(old @calls, event, @calls)
  claim call_rules.transfer_keeps_the_wait(old @calls, event, @calls)
  claim call_rules.news_puts_off_loss(old @calls, event, @calls)
  claim call_rules.callers_stay_until_hang_up(old @calls, event, @calls)
  claim call_rules.other_calls_are_unchanged(old @calls, event, @calls)
  claim call_rules.each_call_is_held_once(old @calls, event, @calls)
  claim @calls.lost_after == (old @calls).lost_after

  claim agent_rules.answer_takes_the_call(event, @roster)
  claim agent_rules.agents_keep_their_calls(old @roster, event, @roster)
  claim agent_rules.new_caller_has_no_agent(old @calls, event, @roster)
  claim agent_rules.only_sign_in_sets_languages(old @roster, event, @roster)
  claim agent_rules.news_puts_off_absence(old @roster, event, @roster)
  claim agent_rules.new_shift_begins_ready(old @roster, event, @roster)
  claim agent_rules.nobody_else_becomes_ready(old @roster, event, @roster)
  claim agent_rules.those_who_go_stay_off_duty(old @roster, event, @roster)
  claim agent_rules.breaks_last_until_ended(old @roster, event, @roster)
  claim @roster.absent_after == (old @roster).absent_after

  spec was_absent = agent_rules.names_absent_agent(old @roster, event, read_at)
  claim agent_rules.absence_ends_a_request(event, was_absent, @queue)
  claim agent_rules.sent_agents_stay_sent(old @queue, event, was_absent, @queue)

  // No event gives anything to undo, takes it away, or changes the request that would come back.
  claim @undo.request() == (old @undo).request()

  // Only the supervisor changes a minimum.
  claim @minimums == old @minimums

  // Any event shows that the feed is alive, even one that's refused.
  claim @last_event == event.at

  at = event.at
  @last_event = at

  // The agent may have become absent since `note_absences` was called. But an event that's dated in
  // the future doesn't cost them their request.
  if event.change is :sign_in(SignIn { agent, .. })
      | :answer(Answer { agent, .. })
      | :ready(ByAgent { agent })
      | :wrap_up(ByAgent { agent })
      | :start_break(ByAgent { agent }) {
    if @roster.is_absent_by(agent, min(at, read_at)) { @mark_absent(agent) }
  }

  match event.change {
    :sign_in(change) => @roster.sign_in(change.agent, change.languages, at)
    :ready(change) => @roster.set_status(change.agent, :ready, at)
    :wrap_up(change) => @roster.set_status(change.agent, :wrapping_up, at)
    :start_break(change) => {
      due_back = at + (@queue.length_for(change.agent) else @usual_break)
      @note_off_duty(change.agent)
      @roster.set_status(change.agent, :on_break(due_back), at)
    }
    :sign_out(change) => {
      @note_off_duty(change.agent)
      @roster.sign_out(change.agent)
    }
    :call(change) => {
      if @calls.is_lost(change.call, at) { @roster.release_call(change.call) }
      @calls.arrive(change.call, change.language, at)
    }
    :answer(change) => {
      @queue.unsend(change.agent)
      @undo.note(change.agent, :answered_call)
      @roster.take_call(change.agent, change.call, at) catch unknown_agent {
        @calls.answer(change.call, at)
        fail unknown_agent
      }

      @calls.answer(change.call, at)
    }
    :transfer(change) => {
      @roster.release_call(change.call)
      @calls.transfer(change.call, change.language, at) catch problem {
        @calls.arrive(change.call, change.language, at)
        fail problem
      }
    }
    :hang_up(change) => {
      @roster.release_call(change.call)
      @calls.hang_up(change.call, at)
    }
  }
}

// Call this whenever the clock moves or events have been applied, before the board is used.
pub fn Board.note_absences(edit self, now: Moment) {
  claim every name: Name {
    @roster.is_present(name)
      == ((old @roster).is_present(name) and not @roster.is_unheard_of(name, now))
  }

  // Everyone stays in the roster as they were, and those who are present keep their requests.
  claim @roster.last_named == (old @roster).last_named
  claim every name: Name { @roster.get(name) == (old @roster).get(name) }
  claim every request in old @queue.requests {
    @queue.requests.has(request) == @roster.is_present(request.agent)
  }

  names = @roster.last_named.keys()
  for at, name in names {
    invariant every each: Name {
      @roster.absent.has(each)
        == ((old @roster).absent.has(each)
          or (names[..at].has(each) and (old @roster).is_unheard_of(each, now)))
    }

    if @roster.is_absent_by(name, now) { @mark_absent(name) }
  }
}

fn Board.mark_absent(edit self, name: Name) {
  proved require @roster.get(name) is not none

  @note_off_duty(name)
  @roster.mark_absent(name)
}

pub fn Board.forget_before(edit self, from: Moment) {
  // Only finished calls from before then are forgotten, however long a caller has waited.
  claim @calls.live == (old @calls).live and @calls.last_heard == (old @calls).last_heard
  claim @calls.ended == (old @calls).ended.filter(outcome => outcome.at >= from)

  @calls.forget_before(from)
}

fn Board.refusal_to_queue(self, name: Name) -> Refusal? {
  agent = @roster.get(name) else return :not_signed_in
  if @roster.absent.has(name) { return :absent }
  if not agent.is_on_duty() { return :already_on_break }
  if @queue.position_of(name) is not none { :already_queued } else { none }
}

pub fn Board.request_break(edit self, name: Name) {
  if @refusal_to_queue(name) is some(refusal) { fail refusal }
  @queue.insert(@queue.requests.size, Request { agent: name, length: @usual_break })
}

// Call this before the roster changes. The agent's request leaves the queue, with no undo.
fn Board.note_off_duty(edit self, name: Name) {
  was_cover = @roster.get(name) is some(agent)
    and not @roster.absent.has(name)
    and @queue.status_of(agent) is not :on_break(_)
  @queue.remove(name)
  @undo.note(name, :went_off_duty(was_cover))
}

// Marks the request as sent, if it says GO NOW.
pub fn Board.send(edit self, name: Name, now: Moment, outage: Outage?) {
  spec may_go = (old self).plan(now, outage).advice_for(name) == :go_now
  claim @queue.requests.size == (old @queue.requests).size
  claim every i, before in old @queue.requests {
    @queue.requests[i]
      == if may_go and before.agent == name { Request { ..before, sent_at: now } } else { before }
  }

  if @queue.position_of(name) is none { return }
  if @plan(now, outage).advice_for(name) != :go_now { return }
  @queue.mark_sent(name, now)
  @undo.note(name, :was_sent)
}

pub fn Board.move_to_front(edit self, name: Name) { @queue.move_to_front(name) }

pub fn Board.lengthen_break(edit self, name: Name) { @queue.lengthen(name) }

pub fn Board.shorten_break(edit self, name: Name) { @queue.shorten(name) }

pub fn Board.raise_minimum(edit self, language: Language) { @minimums.raise(language) }

pub fn Board.lower_minimum(edit self, language: Language) { @minimums.lower(language) }
