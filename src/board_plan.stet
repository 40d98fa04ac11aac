// Makes the plan from what the board knows, and claims the plan's promises of the real agents.
part of board

// The agent is as the feed reported them, but has no lost calls, and is on a break if they've been
// sent.
spec fn Board.is_counted_as(self, agent: Agent, now: Moment) -> Bool {
  @roster.is_present(agent.name)
    and @roster.get(agent.name) is some(reported)
    and agent.languages == reported.languages
    and every id: CallId {
      agent.calls.has(id) == (reported.calls.has(id) and not @calls.is_lost(id, now))
    }
    and (agent.status == reported.status or @queue.is_sent(agent.name))
    and every request in @queue.requests {
      if request.agent == agent.name and request.sent_at is some(at) {
        agent.status == :on_break(at + request.length)
      }
    }
}

// The list has everyone who's signed in and not absent, once each, and nobody else.
pub spec fn Board.is_counted_by(self, agents: [Agent], now: Moment) -> Bool {
  agents.all_distinct(agent => agent.name)
    and every agent in agents { @is_counted_as(agent, now) }
    and every name: Name {
      if @roster.is_present(name) { agents.any(agent => agent.name == name) }
    }
}

// Returns the agents in order of name, as the figures and the advice count them.
fn Board.agents(self, now: Moment) -> List<Agent> {
  claim @is_counted_by(result, now)

  @roster.agents().filter(agent => not @roster.absent.has(agent.name)).map(agent => Agent {
    ..agent,
    status: @queue.status_of(agent),
    calls: agent.calls.filter(id => not @calls.is_lost(id, now)),
  })
}

// Makes the plan from scratch, so no advice outlasts the facts that it was based on.
pub fn Board.plan(self, now: Moment, outage: Outage?) -> Plan {
  claim never panics except ["deep recursion"]

  // It's made from the real agents and callers, so Plan's claims are about them too.
  claim @is_counted_by(result.agents(), now)
  claim result.waiting == @calls.waiting(now).map(caller => caller.language)
  claim result.minimums == @settings.minimums
    and result.places.current == @settings.minimums.fill(result.agents())

  // Each request is given advice, and nobody else is.
  claim every request in @queue.requests { result.advice_for(request.agent) is not none }
  claim every i, agent in result.agents() {
    result.advice[i] is none or @queue.requests.any(request => request.agent == agent.name)
  }

  // A request reads "sent" just if it is, whatever its place and the state of the feed.
  claim every request in @queue.requests {
    (result.advice_for(request.agent) == :sent) == (request.sent_at is not none)
  }

  // Whoever is told to go has no call that isn't lost, and the feed is up.
  claim every name: Name {
    if result.advice_for(name) == :go_now {
      outage is none
        and @roster.get(name) is some(agent)
        and agent.status is :ready
        and every id in agent.calls { @calls.is_lost(id, now) }
    }
  }

  // If they all go, along with all who've been sent, none of them leaves a language without a
  // speaker on duty.
  claim every name: Name {
    if @roster.get(name) is some(agent) and @roster.is_on_duty(name) and not @queue.is_sent(name) {
      every language in agent.languages {
        any other in result.agents() {
          other.languages.has(language)
            and @roster.is_on_duty(other.name)
            and not @queue.is_sent(other.name)
            and result.advice_for(other.name) != :go_now
        }
      }
    }
  }

  waiting = @calls.waiting(now).map(caller => caller.language)
  var plan = Plan.new(@agents(now), waiting, now, outage, @settings.minimums)
  for request in @queue.requests {
    agent = plan.position_of(request.agent) else panic("a request is dropped at sign-out")
    if request.sent_at is none { plan.book(agent, request.length) } else { plan.mark_sent(agent) }
  }

  plan
}
