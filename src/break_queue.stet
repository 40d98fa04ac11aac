// The supervisor's queue of break requests. The board decides who may join it, and who may be sent.
import ./events { Name }
import ./roster { Agent, Status }

// `sent_at` is when the supervisor sent the agent, who may be leaving before the feed reports it.
pub data Request { agent: Name, length: Duration, sent_at: Moment? = none }

pub type BreakQueue { pub readonly requests: List<Request> }
  claim @requests.all_distinct(request => request.agent)

const length_step = 5m

pub spec fn BreakQueue.is_sent(self, name: Name) -> Bool {
  @requests.any(request => request.agent == name and request.sent_at is not none)
}

pub fn BreakQueue.new() -> BreakQueue { BreakQueue { requests: [] } }

pub fn BreakQueue.position_of(self, name: Name) -> Size? {
  @requests.find_where(request => request.agent == name)
}

// A request that's been sent can be canceled, but not changed.
pub fn BreakQueue.position_if_unsent(self, name: Name) -> Size? {
  position = try @position_of(name)
  if @requests[position].sent_at is none { position } else { none }
}

pub fn BreakQueue.length_for(self, name: Name) -> Duration? {
  @requests[try @position_of(name)].length
}

// An agent who's been sent counts as on a break, whatever the feed has reported.
pub fn BreakQueue.status_of(self, agent: Agent) -> Status {
  for request in @requests {
    if request.sent_at is some(at) and request.agent == agent.name {
      return :on_break(at + request.length)
    }
  }

  agent.status
}

pub fn BreakQueue.insert(edit self, position: Size, take request: Request) {
  proved require position <= @requests.size and @position_of(request.agent) is none

  @requests.insert(position, request)
}

pub fn BreakQueue.remove_at(edit self, position: Size) -> Request {
  proved require position < @requests.size

  @requests.remove(position)
}

pub fn BreakQueue.remove(edit self, name: Name) {
  @requests.retain(request => request.agent != name)
}

pub fn BreakQueue.mark_sent(edit self, name: Name, now: Moment) {
  if @position_of(name) is some(position) { @requests[position].sent_at = now }
}

pub fn BreakQueue.unsend(edit self, name: Name) {
  if @position_of(name) is some(position) { @requests[position].sent_at = none }
}

pub fn BreakQueue.move_to_front(edit self, name: Name) {
  position = @position_if_unsent(name) else return
  request = @requests.remove(position)
  @requests.insert(0, request)
}

pub fn BreakQueue.lengthen(edit self, name: Name) {
  position = @position_if_unsent(name) else return
  @requests[position].length += length_step
}

pub fn BreakQueue.shorten(edit self, name: Name) {
  position = @position_if_unsent(name) else return
  if @requests[position].length > length_step { @requests[position].length -= length_step }
}
