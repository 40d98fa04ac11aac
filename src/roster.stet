// The agents who are signed in, what each is doing, and who has probably gone without signing out.
//
// An agent is *absent* if no recent event names them, and otherwise *present*. They're *on duty* if
// they're present and not on a break. Only the Roster knows who's absent, so an Agent by itself
// can't say whether they're on duty.
import ./events { CallId, Language, Languages, Name }

pub type Status = ready | wrapping_up | on_break(due_back: Moment)

// `calls` is kept apart from `status`, so that a `ready` which arrives early can't free an agent
// who's still talking. There can be several, as when a caller is put on hold.
pub data Agent {
  name: Name,
  languages: Languages,
  status: Status = :ready,
  calls: Set<CallId> = Set(),
}

pub data NotSignedIn { agent: Name }

// An absent agent stays in `by_name`, so that they can come back as they were. `last_named` has the
// date of the last event that named each agent. Lost calls pile up, so no event may go through an
// agent's calls, and `taken_by` has the only agent who could have each one.
pub type Roster {
  by_name: Map<Name, Agent> = Map(),
  taken_by: Map<CallId, Name> = Map(),
  pub readonly last_named: Map<Name, Moment> = Map(),
  pub readonly absent: Set<Name> = Set(),
  pub readonly absent_after: Duration,
}
  claim every name, agent in @by_name { agent.name == name }
  claim every name: Name {
    if @last_named.has(name) or @absent.has(name) { @by_name.has(name) }
  }
  claim every name, agent in @by_name {
    every id: CallId {
      if agent.calls.has(id) { @taken_by.get(id) == name }
    }
  }

pub fn Agent.speaks(self, language: Language) -> Bool { @languages.has(language) }

// An agent who's late back is still on their break, whatever time they were due.
pub fn Agent.is_on_break(self) -> Bool { @status is :on_break(_) }

pub fn Agent.is_free(self) -> Bool { @status is :ready and @calls.is_empty() }

pub fn Roster.new(absent_after: Duration) -> Roster { Roster { absent_after } }

pub fn Roster.get(self, name: Name) -> read Agent? { @by_name.get(name) }

pub spec fn Roster.is_present(self, name: Name) -> Bool {
  @get(name) is not none and not @absent.has(name)
}

// The limit has passed since the date of the last event that named the agent.
pub spec fn Roster.is_unheard_of(self, name: Name, time: Moment) -> Bool {
  @last_named.get(name) is some(at) and time - at >= @absent_after
}

pub spec fn Roster.is_on_duty(self, name: Name) -> Bool {
  @is_present(name) and @get(name) is some(agent) and agent.status is not :on_break(_)
}

// Returns the agents in order of name, including those who are absent.
pub fn Roster.agents(self) -> List<Agent> {
  claim @is_listed_by(result)

  @by_name.values().sorted_by(agent => agent.name[..])
}

// The list has everyone who's signed in, as they are now, once each, and nobody else.
pub spec fn Roster.is_listed_by(self, agents: [Agent]) -> Bool {
  agents.all_distinct(agent => agent.name)
    and every agent in agents { @get(agent.name) == agent }
    and every name: Name {
      if @get(name) is some(agent) { agents.has(agent) }
    }
}

pub fn Roster.is_absent_by(self, name: Name, time: Moment) -> Bool {
  @last_named.get(name) is some(at) and time - at >= @absent_after
}

pub fn Roster.mark_absent(edit self, name: Name) {
  proved require @get(name) is not none

  @absent.add(name)
}

fn Roster.hear_from(edit self, name: Name, at: Moment) {
  proved require @by_name.has(name)
  claim every other: Name {
    other == name or @absent.has(other) == (old @absent).has(other)
  }

  @last_named[name] = at
  @absent.swap_remove(name)
}

// Signing in again changes only the agent's languages, unless it's a new shift after an absence.
pub fn Roster.sign_in(edit self, name: Name, languages: Languages, at: Moment) {
  is_new_shift = @is_absent_by(name, at)
  edit agent = @by_name.get_or_insert(name, Agent { name, languages })
  agent.languages = languages
  if is_new_shift { agent.status = :ready }
  @hear_from(name, at)
}

pub fn Roster.sign_out(edit self, name: Name) {
  if @by_name.swap_remove(name) is none { fail NotSignedIn { agent: name } }
  @last_named.swap_remove(name)
  @absent.swap_remove(name)
}

pub fn Roster.set_status(edit self, name: Name, status: Status, at: Moment) {
  edit agent = @by_name.get(name) else fail NotSignedIn { agent: name }

  // A break outlasts a wrap-up, and if it's reported twice, it still ends when it was first due to.
  if not agent.is_on_break() or status is :ready { agent.status = status }
  @hear_from(name, at)
}

// The agent takes the call from whoever had it, and will be wrapping up once it's over.
pub fn Roster.take_call(edit self, name: Name, id: CallId, at: Moment) {
  @release_call(id)
  edit agent = @by_name.get(name) else fail NotSignedIn { agent: name }
  agent.status = :wrapping_up
  agent.calls.add(id)
  @taken_by[id] = name
  @hear_from(name, at)
}

pub fn Roster.release_call(edit self, id: CallId) {
  claim every name: Name {
    if (old self).get(name) is some(before) {
      @get(name) is some(after)
        and after.status == before.status
        and not after.calls.has(id)
        and every call in before.calls { call == id or after.calls.has(call) }
    } else {
      @get(name) is none
    }
  }

  name = @taken_by.swap_remove(id) else return
  if edit @by_name.get(name) is some(agent) { agent.calls.swap_remove(id) }
}
