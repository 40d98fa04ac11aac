// Each kind of event as a line of the feed. They're written from README.md, and not by the
// program's own types. Nothing is escaped, so a name can't have a quote or a backslash.
import time

fn line(at: Moment, event: Str, fields: Str) -> Text {
  "\{\"at\":\"{time.format(at)}\",\"event\":\"{event}\",{fields}}\n"
}

fn field(name: Str, value: Str) -> Text { "\"{name}\":\"{value}\"" }

pub fn sign_in(at: Moment, agent: Str, languages: [Text]) -> Text {
  line(at, "sign_in", "{field("agent", agent)},\"languages\":[\"{languages.join(`","`)}\"]")
}

pub fn ready(at: Moment, agent: Str) -> Text { line(at, "ready", field("agent", agent)) }

pub fn wrap_up(at: Moment, agent: Str) -> Text { line(at, "wrap_up", field("agent", agent)) }

pub fn start_break(at: Moment, agent: Str) -> Text { line(at, "break", field("agent", agent)) }

pub fn sign_out(at: Moment, agent: Str) -> Text { line(at, "sign_out", field("agent", agent)) }

pub fn call(at: Moment, id: Str, language: Str) -> Text {
  line(at, "call", "{field("call", id)},{field("language", language)}")
}

pub fn answer(at: Moment, id: Str, agent: Str) -> Text {
  line(at, "answer", "{field("call", id)},{field("agent", agent)}")
}

pub fn transfer(at: Moment, id: Str, language: Str) -> Text {
  line(at, "transfer", "{field("call", id)},{field("language", language)}")
}

pub fn hang_up(at: Moment, id: Str) -> Text { line(at, "hang_up", field("call", id)) }
