// The calls that are in progress, how long each caller has waited, and how each call turned out.
import ./events { CallId, Language }

pub type Stage = waiting(since: Moment) | answered(at: Moment)

// `earlier_wait` is the time spent in queues before this stage. Time spent talking isn't waiting.
pub data Call { language: Language, earlier_wait: Duration, stage: Stage }

pub data Outcome { at: Moment, language: Language, wait: Duration, is_answered: Bool }

pub data Caller { id: CallId, language: Language, wait: Duration }

pub table CallProblem | message: Str {
  unknown_call        | "that call isn't in progress"
  repeated_call       | "that call is already in progress"
}

// A lost call stays in `live`, in case it turns out to be real. `last_heard` has the time of each
// call's last `call`, `answer` or `transfer`. It's apart from `live` because an agent can be kept
// busy by a call that's known only from its `answer`.
pub type Calls {
  pub readonly live: Map<CallId, Call>,
  pub readonly ended: List<Outcome>,
  pub readonly last_heard: Map<CallId, Moment>,
  pub readonly lost_after: Duration,
}

pub spec fn Calls.total(self) -> Int { @live.size + @ended.size }

pub fn Call.wait(self, now: Moment) -> Duration {
  // A wait keeps pace with the clock while the caller is in a queue, and otherwise stands still.
  claim if @stage is :waiting(since) and since < now {
    result == @earlier_wait + (now - since)
  } else {
    result == @earlier_wait
  }

  match @stage {
    // The phone system's clock may be ahead of ours, and that mustn't take away from a wait.
    :waiting(since) => @earlier_wait + max(now - since, 0s)
    :answered(_) => @earlier_wait
  }
}

// Returns how the call would count if it ended now.
fn Call.outcome(self, now: Moment) -> Outcome {
  Outcome {
    at: if @stage is :answered(at) { at } else { now },
    language: @language,
    wait: @wait(now),
    is_answered: @stage is :answered(_),
  }
}

pub fn Calls.new(lost_after: Duration) -> Calls {
  Calls { live: Map(), ended: [], last_heard: Map(), lost_after }
}

// Whether the call is set aside, because the feed has probably lost its `hang_up`.
pub fn Calls.is_lost(self, id: CallId, now: Moment) -> Bool {
  @last_heard.get(id) is some(at) and now - at >= @lost_after
}

pub fn Calls.count_lost(self, now: Moment) -> Size {
  @last_heard.count((id, _) => @is_lost(id, now))
}

// A second arrival is refused, since it would start the caller's wait again. But if the first call
// is lost, this is a new caller. The old one then counts only if they were answered.
pub fn Calls.arrive(edit self, id: CallId, language: Language, at: Moment) {
  if @live.get(id) is some(earlier) {
    if not @is_lost(id, at) { fail CallProblem.repeated_call }
    if earlier.stage is :answered(_) { @ended.push(earlier.outcome(at)) }
  }

  @last_heard[id] = at
  @live[id] = Call { language, earlier_wait: 0s, stage: :waiting(at) }
}

pub fn Calls.answer(edit self, id: CallId, at: Moment) {
  claim every other: CallId { other == id or @live.get(other) == (old @live).get(other) }

  // Answering stops the wait where it is.
  claim if (old @live).get(id) is some(before) {
    every later: Moment {
      @live.get(id) is some(after) and after.wait(later) == before.wait(at)
    }
  }

  @last_heard[id] = at
  edit call = @live.get(id) else fail CallProblem.unknown_call
  call.earlier_wait = call.wait(at)
  call.stage = :answered(at)
}

// Puts the caller in the queue for `language`, from another queue or from an agent.
pub fn Calls.transfer(edit self, id: CallId, language: Language, at: Moment) {
  claim fails == not (old @live).has(id)
  claim every other: CallId { other == id or @live.get(other) == (old @live).get(other) }

  // The caller is waiting in the new queue, with exactly the wait that they had.
  claim if (old @live).get(id) is some(before) {
    @live.get(id) is some(after)
      and after.language == language
      and after.stage is :waiting(_)
      and after.wait(at) == before.wait(at)
  }

  // Nor does the caller ever show a shorter wait than if they hadn't been transferred.
  claim if (old @live).get(id) is some(before) {
    every now: Moment {
      @live.get(id) is some(after) and after.wait(now) >= before.wait(now)
    }
  }

  edit call = @live.get(id) else fail CallProblem.unknown_call
  call.language = language
  if call.stage is :answered(_) { call.stage = :waiting(at) }
  @last_heard[id] = at
}

pub fn Calls.hang_up(edit self, id: CallId, at: Moment) {
  _ = @last_heard.swap_remove(id)
  call = @live.swap_remove(id) else fail CallProblem.unknown_call
  @ended.push(call.outcome(at))
}

spec fn Calls.is_waiting(self, caller: Caller, now: Moment) -> Bool {
  @live.get(caller.id) is some(call)
    and call.stage is :waiting(_)
    and not @is_lost(caller.id, now)
    and caller.language == call.language
    and caller.wait == call.wait(now)
}

// Returns the callers who are waiting and not lost, with the longest wait first.
pub fn Calls.waiting(self, now: Moment) -> List<Caller> {
  claim result.size
    == @live.count((id, call) => call.stage is :waiting(_) and not @is_lost(id, now))
  claim every caller in result { @is_waiting(caller, now) }
  claim result.all_distinct(caller => caller.id)
  claim every i in 1..result.size { result[i - 1].wait >= result[i].wait }

  var callers = List<Caller>()
  for id, call in @live {
    invariant every caller in callers { @is_waiting(caller, now) and not _rest.has(caller.id) }

    if call.stage is :waiting(_) and not @is_lost(id, now) {
      callers.push(Caller { id, language: call.language, wait: call.wait(now) })
    }
  }

  callers.sort_by(caller => (-caller.wait, caller.id[..]))
  callers
}

// What `each_outcome` visits. It's never built, since a day's calls are too many to copy for each
// draw.
pub spec fn Calls.outcomes_since(self, from: Moment) -> [Outcome] {
  @ended.filter(outcome => outcome.at >= from) + @answered_since(from)
}

// Visits each call that was last answered, or was abandoned, at `from` or later. A caller who's
// back in a queue has no outcome for now, so a transferred call counts once.
pub fn Calls.each_outcome(self, from: Moment, visit: fn(Outcome)) {
  for outcome in @ended {
    if outcome.at >= from { visit(outcome) }
  }

  for outcome in @answered_since(from) { visit(outcome) }
}

// Returns the outcomes so far of the calls that are still with an agent.
pub fn Calls.answered_since(self, from: Moment) -> List<Outcome> {
  claim result == @live.values()
    .filter(call => call.stage is :answered(at) and at >= from)
    .map(call => call.outcome(from))

  var outcomes = List<Outcome>()
  for _, call in @live {
    if call.stage is :answered(at) and at >= from { outcomes.push(call.outcome(from)) }
  }

  outcomes
}

pub fn Calls.forget_before(edit self, from: Moment) { @ended.retain(outcome => outcome.at >= from) }
