// What any event does to the calls, even if it's a bad line. `Board.apply` claims each of these
// rules, about the calls before and after it. They're for proofs, and never run.
import ./calls { Call, Calls, Outcome }
import ./events { CallId, Event }

// A `call` takes the label of one that was lost by then. Otherwise a second one is a repeat.
pub spec fn replaces_lost_call(before: Calls, event: Event) -> Bool {
  event.change is :call(change) and before.is_lost(change.call, event.at)
}

spec fn is_repeat(before: Calls, event: Event) -> Bool {
  event.change is :call(change)
    and before.live.has(change.call)
    and not replaces_lost_call(before, event)
}

// A new caller starts waiting, from nothing. A repeat changes nothing about the call, not even when
// it will be lost.
pub spec fn call_starts_a_wait(before: Calls, event: Event, after: Calls) -> Bool {
  if is_repeat(before, event) {
    after == before
  } else if event.change is :call(change) {
    after.live.get(change.call)
      == Call { language: change.language, earlier_wait: 0s, stage: :waiting(event.at) }
  }
}

// A caller who's answered stops waiting, even if the agent is unknown.
pub spec fn answer_ends_the_wait(before: Calls, event: Event, after: Calls) -> Bool {
  if event.change is :answer(change) and before.live.get(change.call) is some(was) {
    after.live.get(change.call) is some(call)
      and call.language == was.language
      and call.stage == :answered(event.at)
  }
}

// A transfer puts the caller in the new queue at once, and never sets their wait back.
pub spec fn transfer_keeps_the_wait(before: Calls, event: Event, after: Calls) -> Bool {
  if event.change is :transfer(change) {
    after.live.get(change.call) is some(call)
      and call.language == change.language
      and call.stage is :waiting(_)
      and if before.live.get(change.call) is some(was) {
        (was.stage is :waiting(_) or call.stage == :waiting(event.at))
          and every now: Moment { call.wait(now) >= was.wait(now) }
      }
  }
}

// A `call`, `answer` or `transfer` starts the time until the call is lost again, unless it's a
// repeat.
pub spec fn news_puts_off_loss(before: Calls, event: Event, after: Calls) -> Bool {
  if event.change.call_id() is some(id) and not is_repeat(before, event) {
    every now: Moment {
      after.is_lost(id, now)
        == (event.change is not :hang_up(_) and now - event.at >= after.lost_after)
    }
  }
}

// A caller is kept, even if they're lost, until they hang up or are replaced. No event changes the
// wait so far.
pub spec fn callers_stay_until_hang_up(before: Calls, event: Event, after: Calls) -> Bool {
  if event.change is :hang_up(change) {
    not after.live.has(change.call)
  } else if not replaces_lost_call(before, event) {
    every id: CallId {
      if before.live.get(id) is some(was) {
        after.live.get(id) is some(call) and call.wait(event.at) == was.wait(event.at)
      }
    }
  }
}

pub spec fn other_calls_are_unchanged(before: Calls, event: Event, after: Calls) -> Bool {
  every id: CallId {
    if event.change.call_id() != id {
      after.live.get(id) == before.live.get(id)
        and after.last_heard.get(id) == before.last_heard.get(id)
    }
  }
}

// A call is added when it's first heard of, and moves to `ended` at its hang-up, with its whole
// wait. One that's replaced moves there only if it was answered.
pub spec fn each_call_is_held_once(before: Calls, event: Event, after: Calls) -> Bool {
  known = if event.change.call_id() is some(id) { before.live.get(id) } else { none }
  ends = event.change is :hang_up(_)
    or (replaces_lost_call(before, event) and known?.stage is some(:answered(_)))
  is_new = event.change is :call(_) | :transfer(_) and (known is none or ends)
  added = if is_new { 1 } else { 0 }

  after.total() == before.total() + added
    and if ends and known is some(call) {
      after.ended
        == before.ended + [
          Outcome {
            at: if call.stage is :answered(at) { at } else { event.at },
            language: call.language,
            wait: call.wait(event.at),
            is_answered: call.stage is :answered(_),
          },
        ]
    } else {
      after.ended == before.ended
    }
}
