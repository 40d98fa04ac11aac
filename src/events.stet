// What the phone system reports, and how a line of the feed says it.
import format
import json { Json }

pub type Name = Text where not it.is_blank(), "can't be blank"
pub type Language = Name
pub type Languages = List<Language> where not it.is_empty(), "can't be empty"

// The phone system's own label for a call. It's all that the board knows about a caller.
pub type CallId = Name

pub data Event { at: Moment, change: Change }

pub type Change =
  | sign_in(SignIn)
  | ready(ByAgent)
  | wrap_up(ByAgent)
  | start_break(ByAgent)
  | sign_out(ByAgent)
  | call(Arrival)
  | answer(Answer)
  | transfer(Transfer)
  | hang_up(HangUp)

pub data SignIn { agent: Name, languages: Languages }
pub data ByAgent { agent: Name }
pub data Arrival { call: CallId, language: Language }
pub data Answer { call: CallId, agent: Name }
pub data Transfer { call: CallId, language: Language }
pub data HangUp { call: CallId }

pub Change is Json {
  tag = :member("event")
  start_break as "break"
}

pub spec fn Change.call_id(self) -> CallId? {
  match self {
    :call(change) => change.call
    :answer(change) => change.call
    :transfer(change) => change.call
    :hang_up(change) => change.call
    :sign_in(_) | :ready(_) | :wrap_up(_) | :start_break(_) | :sign_out(_) => none
  }
}

pub spec fn Change.agent_name(self) -> Name? {
  match self {
    :sign_in(change) => change.agent
    :answer(change) => change.agent
    :ready(change) | :wrap_up(change) | :start_break(change) | :sign_out(change) => change.agent
    :call(_) | :transfer(_) | :hang_up(_) => none
  }
}

data Line is Json { at: Moment, change: format.Flat<Change> }

// Fields that the board has no use for, such as a caller's number, are dropped here.
pub fn parse(line: [u8]) -> Event {
  Line { at, change } = json.decode<Line>(line)
  Event { at, change: change.value }
}
