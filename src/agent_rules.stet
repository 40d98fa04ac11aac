// What any event does to the agents and their requests, even if it's a bad line. `Board.apply`
// claims each of these rules, about the state before and after it. They're for proofs, and never
// run.
import ./break_queue { BreakQueue }
import ./call_rules { replaces_lost_call }
import ./calls { Calls }
import ./events { Event, Name }
import ./roster { Roster }

// The event names an agent who's absent by its date, and also by the board's clock.
pub spec fn names_absent_agent(before: Roster, event: Event, read_at: Moment) -> Bool {
  event.change.agent_name() is some(name) and before.is_unheard_of(name, min(event.at, read_at))
}

// A `sign_in` that's dated when the agent was already absent begins a new shift.
spec fn is_new_shift(before: Roster, event: Event) -> Bool {
  event.change is :sign_in(change) and before.is_unheard_of(change.agent, event.at)
}

pub spec fn answer_takes_the_call(event: Event, after: Roster) -> Bool {
  if event.change is :answer(change) and after.get(change.agent) is some(agent) {
    agent.calls.has(change.call)
  }
}

// An agent keeps a call until an event about that call, or their own sign-out.
pub spec fn agents_keep_their_calls(before: Roster, event: Event, after: Roster) -> Bool {
  every name: Name {
    if before.get(name) is some(was) and after.get(name) is some(agent) {
      every id in was.calls { event.change.call_id() == id or agent.calls.has(id) }
    }
  }
}

// A new caller doesn't make anyone busy who had a lost call with the same label.
pub spec fn new_caller_has_no_agent(before: Calls, event: Event, after: Roster) -> Bool {
  if replaces_lost_call(before, event) and event.change is :call(change) {
    every name: Name {
      if after.get(name) is some(agent) { not agent.calls.has(change.call) }
    }
  }
}

// An agent counts as a speaker of just the languages that they last signed in with.
pub spec fn only_sign_in_sets_languages(before: Roster, event: Event, after: Roster) -> Bool {
  every name: Name {
    if event.change is :sign_in(change) and change.agent == name {
      after.get(name) is some(agent) and agent.languages == change.languages
    } else if after.get(name) is some(agent) {
      before.get(name) is some(was) and agent.languages == was.languages
    }
  }
}

// An event that names an agent brings them back, and starts the time until they're absent again.
pub spec fn news_puts_off_absence(event: Event, after: Roster) -> Bool {
  every name: Name {
    if event.change.agent_name() == name {
      after.get(name) is none or (after.is_present(name) and after.last_named.get(name) == event.at)
    }
  }
}

// It brings nobody else back, and doesn't change when they'll be absent.
pub spec fn other_absences_are_unchanged(before: Roster, event: Event, after: Roster) -> Bool {
  every name: Name {
    if event.change.agent_name() != name {
      after.is_present(name) == before.is_present(name)
        and after.last_named.get(name) == before.last_named.get(name)
    }
  }
}

pub spec fn new_shift_begins_ready(before: Roster, event: Event, after: Roster) -> Bool {
  if is_new_shift(before, event) and event.change is :sign_in(change) {
    after.get(change.agent) is some(agent) and agent.status is :ready
  }
}

// An agent becomes ready only by reporting it, or by signing in when they were signed out or
// absent.
pub spec fn nobody_else_becomes_ready(before: Roster, event: Event, after: Roster) -> Bool {
  says_ready = event.change is :ready(_) or is_new_shift(before, event)
  every name: Name {
    if after.get(name) is some(agent) and agent.status is :ready {
      before.get(name) is none
        or (before.get(name) is some(was) and was.status is :ready)
        or (says_ready and event.change.agent_name() == name)
    }
  }
}

// Someone who has gone is off duty, and only an event that names an agent changes whether they are.
pub spec fn those_who_go_stay_off_duty(before: Roster, event: Event, after: Roster) -> Bool {
  every name: Name {
    if event.change.agent_name() != name {
      after.is_on_duty(name) == before.is_on_duty(name)
    } else if event.change is :start_break(_) | :sign_out(_) {
      not after.is_on_duty(name)
    }
  }
}

// A break lasts, with the same time due back, until its agent is ready, answers, signs out or
// begins a new shift.
pub spec fn breaks_last_until_ended(before: Roster, event: Event, after: Roster) -> Bool {
  ends_break = event.change is :ready(_) | :answer(_) | :sign_out(_) or is_new_shift(before, event)
  every name: Name {
    if before.get(name) is some(was) and was.status is :on_break(_) {
      (ends_break and event.change.agent_name() == name)
        or (after.get(name) is some(agent) and agent.status == was.status)
    }
  }
}

// Someone who was absent comes back without their request.
pub spec fn absence_ends_a_request(event: Event, was_absent: Bool, after: BreakQueue) -> Bool {
  if was_absent {
    every request in after.requests { event.change.agent_name() != request.agent }
  }
}

// An agent stays sent until they start the break, sign out, answer a call or are absent.
pub spec fn sent_agents_stay_sent(
  before: BreakQueue,
  event: Event,
  was_absent: Bool,
  after: BreakQueue,
) -> Bool {
  ends_sending = event.change is :start_break(_) | :sign_out(_) | :answer(_) or was_absent
  every name: Name {
    if ends_sending and event.change.agent_name() == name {
      not after.is_sent(name)
    } else {
      after.is_sent(name) == before.is_sent(name)
    }
  }
}
