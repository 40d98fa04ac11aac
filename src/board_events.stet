// What the feed's events, and the passing of time, do to the board.
part of board

// Fails if the event names a call or an agent that isn't known. What it says about the rest still
// takes effect, or else a busy agent could look free, or a waiting caller be left off the board.
pub fn Board.apply(edit self, event: Event, read_at: Moment) {
  claim call_rules.call_starts_a_wait(old @calls, event, @calls)
  claim call_rules.answer_ends_the_wait(old @calls, event, @calls)
  claim call_rules.transfer_keeps_the_wait(old @calls, event, @calls)
  claim call_rules.news_puts_off_loss(old @calls, event, @calls)
  claim call_rules.callers_stay_until_hang_up(old @calls, event, @calls)
  claim call_rules.other_calls_are_unchanged(old @calls, event, @calls)
  claim call_rules.each_call_is_held_once(old @calls, event, @calls)

  claim agent_rules.answer_takes_the_call(event, @roster)
  claim agent_rules.agents_keep_their_calls(old @roster, event, @roster)
  claim agent_rules.new_caller_has_no_agent(old @calls, event, @roster)
  claim agent_rules.only_sign_in_sets_languages(old @roster, event, @roster)
  claim agent_rules.news_puts_off_absence(event, @roster)
  claim agent_rules.other_absences_are_unchanged(old @roster, event, @roster)
  claim agent_rules.new_shift_begins_ready(old @roster, event, @roster)
  claim agent_rules.nobody_else_becomes_ready(old @roster, event, @roster)
  claim agent_rules.those_who_go_stay_off_duty(old @roster, event, @roster)
  claim agent_rules.breaks_last_until_ended(old @roster, event, @roster)

  spec was_absent = agent_rules.names_absent_agent(old @roster, event, read_at)
  claim agent_rules.absence_ends_a_request(event, was_absent, @queue)
  claim agent_rules.sent_agents_stay_sent(old @queue, event, was_absent, @queue)

  // No event gives anything to undo, takes it away, or changes the request that would come back.
  claim @undo.request() == (old @undo).request()

  // No event changes a minimum, or any other setting.
  claim @settings == old @settings

  // Any event shows that the feed is alive, even one that's refused.
  claim @last_event == event.at

  at = event.at
  @last_event = at

  // An absence may have begun since the feed was last read, and it takes the agent's request before
  // this event ends it. It has to have begun by our clock too, in case the event's date is ahead.
  if named_agent(event.change) is some(name) { @note_if_absent(name, min(at, read_at)) }

  match event.change {
    :sign_in(change) => @roster.sign_in(change.agent, change.languages, at)
    :ready(change) => @roster.set_status(change.agent, :ready, at)
    :wrap_up(change) => @roster.set_status(change.agent, :wrapping_up, at)
    :start_break(change) => {
      due_back = at + (@queue.length_for(change.agent) else @settings.usual_break)
      @note_off_duty(change.agent)
      @roster.set_status(change.agent, :on_break(due_back), at)
    }
    :sign_out(change) => {
      @note_off_duty(change.agent)
      @roster.sign_out(change.agent)
    }
    :call(change) => {
      if @calls.is_lost(change.call, at) { @roster.release_call(change.call) }
      @calls.arrive(change.call, change.language, at)
    }
    :answer(change) => {
      @queue.unsend(change.agent)
      @undo.note(change.agent, :answered_call)
      @roster.take_call(change.agent, change.call, at) catch unknown_agent {
        @calls.answer(change.call, at)
        fail unknown_agent
      }

      @calls.answer(change.call, at)
    }
    :transfer(change) => {
      @roster.release_call(change.call)
      @calls.transfer(change.call, change.language, at) catch problem {
        @calls.arrive(change.call, change.language, at)
        fail problem
      }
    }
    :hang_up(change) => {
      @roster.release_call(change.call)
      @calls.hang_up(change.call, at)
    }
  }
}

// The claims have their own `Change.agent_name`, so that a slip here can't change them too.
fn named_agent(change: Change) -> read Name? {
  match change {
    :sign_in(report) => report.agent
    :answer(report) => report.agent
    :ready(report) | :wrap_up(report) | :start_break(report) | :sign_out(report) => report.agent
    :call(_) | :transfer(_) | :hang_up(_) => none
  }
}

// Call this whenever the clock moves or events have been applied, before the board is used.
pub fn Board.note_absences(edit self, now: Moment) {
  claim every name: Name {
    @roster.is_present(name)
      == ((old @roster).is_present(name) and not @roster.is_unheard_of(name, now))
  }

  // Everyone stays in the roster as they were, and those who are present keep their requests.
  claim @roster.last_named == (old @roster).last_named
  claim every name: Name { @roster.get(name) == (old @roster).get(name) }
  claim every request in old @queue.requests {
    @queue.requests.has(request) == @roster.is_present(request.agent)
  }

  names = @roster.last_named.keys()
  for at, name in names {
    invariant every each: Name {
      @roster.absent.has(each)
        == ((old @roster).absent.has(each)
          or (names[..at].has(each) and (old @roster).is_unheard_of(each, now)))
    }

    @note_if_absent(name, now)
  }
}

fn Board.note_if_absent(edit self, name: Name, time: Moment) {
  claim every other: Name {
    other == name or @roster.is_present(other) == (old @roster).is_present(other)
  }

  if not @roster.is_absent_by(name, time) { return }
  @note_off_duty(name)
  @roster.mark_absent(name)
}

// Call this before the roster changes. The agent's request leaves the queue, with no undo.
fn Board.note_off_duty(edit self, name: Name) {
  was_cover = @roster.get(name) is some(agent)
    and not @roster.absent.has(name)
    and @queue.status_of(agent) is not :on_break(_)
  @queue.remove(name)
  @undo.note(name, :went_off_duty(was_cover))
}

pub fn Board.forget_before(edit self, from: Moment) {
  // Only finished calls from before then are forgotten, however long a caller has waited.
  claim @calls.live == (old @calls).live and @calls.last_heard == (old @calls).last_heard
  claim @calls.ended == (old @calls).ended.filter(outcome => outcome.at >= from)

  @calls.forget_before(from)
}
