// Canceling a request with `x`, and putting it back with `u`. `Undo.note` records what has happened
// in between, and `Board.refusal_to_undo` has the whole rule for when the request can't come back.
part of board

pub type Undo = nothing_canceled | of(Canceled) | used_up

pub data Canceled {
  request: Request,
  // The agents whose requests were ahead of this one, and haven't left the queue since.
  ahead: List<Name>,
  // The last thing that its agent has done since that would end being sent.
  lapse: Lapse? = none,
  // Whether someone who counted as cover has been sent or gone off duty since.
  has_anyone_left: Bool = false,
}

pub type Lapse = answered_call | went_off_duty

pub type CantUndo =
  | nothing_canceled
  | used_up
  | refused(Name, Refusal)
  | lapsed(Name, Lapse)
  | needed(Name, Language)

// What undo has to be told about an agent.
type News = was_sent | answered_call | went_off_duty(was_cover: Bool)

pub spec fn Undo.request(self) -> Request? {
  if self is :of(canceled) { canceled.request } else { none }
}

pub fn Board.cancel_break(edit self, name: Name) {
  position = @queue.position_of(name) else return
  ahead = @queue.requests[..position].map(request => request.agent)
  @undo = :of(Canceled { request: @queue.remove_at(position), ahead })
}

fn Undo.note(edit self, name: Name, news: News) {
  if edit self is :of(canceled) {
    is_own = canceled.request.agent == name
    match news {
      :was_sent => canceled.has_anyone_left = true
      :answered_call => if is_own { canceled.lapse = :answered_call }
      :went_off_duty(was_cover) => {
        if is_own { canceled.lapse = :went_off_duty }
        if was_cover { canceled.has_anyone_left = true }
        canceled.ahead.retain(each => each != name)
      }
    }
  }
}

fn Board.refusal_to_undo(self, canceled: Canceled, now: Moment) -> CantUndo? {
  name = canceled.request.agent
  if @refusal_to_queue(name) is some(refusal) { return :refused(name, refusal) }

  // The rest is about a request that was sent, which comes back sent or not at all.
  if canceled.request.sent_at is none { return none }
  if canceled.lapse is some(lapse) { return :lapsed(name, lapse) }

  // A colleague who has left may have been told to go because this agent was staying.
  if not canceled.has_anyone_left { return none }
  plan = @plan(now, outage: none)
  agent = plan.position_of(name) else panic("the agent is signed in")
  :needed(name, try plan.needs(agent))
}

// Puts back the request that was last canceled, and returns whose it is.
pub fn Board.undo_cancel(edit self, now: Moment) -> Name {
  claim if fails { identical(self, old self) }
  claim if succeeds { @undo.request() is none }

  // The canceled request is added just as it was, and the others are as they were, in order.
  claim if succeeds {
    (old @undo).request() is some(request)
      and request.agent == result
      and @queue.position_of(result) is some(position)
      and position <= (old @queue.requests).size
      and @queue.requests
        == (old @queue.requests)[..position] + [request] + (old @queue.requests)[position..]
  }

  // Once a colleague has left, a language's last speaker on duty isn't marked as sent again.
  claim if succeeds
      and @queue.is_sent(result)
      and old @undo is :of(before)
      and before.has_anyone_left {
    @roster.get(result) is some(agent) and every language in agent.languages {
      any other in (old self).plan(now, outage: none).agents() {
        other.name != result
          and other.languages.has(language)
          and @roster.is_on_duty(other.name)
          and not (old @queue).is_sent(other.name)
      }
    }
  }

  :of(canceled) = @undo else {
    fail if @undo is :used_up { CantUndo.used_up } else { CantUndo.nothing_canceled }
  }

  if @refusal_to_undo(canceled, now) is some(refusal) { fail refusal }
  name = canceled.request.agent
  last_ahead = @queue.requests.find_last_where(request => canceled.ahead.has(request.agent))
  @queue.insert(if last_ahead is some(position) { position + 1 } else { 0 }, canceled.request)
  @undo = :used_up
  name
}

// Nothing calls this. It's here to prove that a cancel can always be undone at once, at any time,
// and that the queue is then just as it was.
pub fn undo_reverses_cancel(take board: Board, name: Name, now: Moment) -> Bool {
  require board.queue.position_of(name) is not none
  claim succeeds and result

  before = copy board.queue.requests
  board.cancel_break(name)
  was_canceled = board.queue.position_of(name) is none
  _ = board.undo_cancel(now)
  was_canceled and board.queue.requests == before
}
